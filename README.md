# Chain a Number Together

A full-screen terminal trainer for long numbers. Each digit has a consonant sound, you cover the number with words that have those sounds, and you picture the words as a story. Recall rounds then ask for the words, and later the digits, and find your weakest link.

    ╭─ meter ─╮ ╭─ tulip ─╮ ╭ notch ╮
    │ 3  1  4 │═│ 1  5  9 │═╎ 2  6  ╎═5 3 5
    ╰─m──t──r─╯ ╰─t──l──p─╯ ╰╌n╌╌ch╌╯ · · ·

| 0 | 1 | 2 | 3 | 4 | 5 | 6 | 7 | 8 | 9 |
|-|-|-|-|-|-|-|-|-|-|
| s z | t d th | n ng | m | r | l | j ch sh zh | k g | f v | p b |

Vowels, h, w and y are free, and it's the sound that counts, so "knight" is 21.

## Running it

    stet release -o out/chain
    out/chain

Type `31415926` and Enter, and then `meter tulip notch` and Enter. Ctrl-R starts a round. The word that you're choosing is green if the rest can be finished and red if it can't, and digits that the list can't cover are marked ×.

| Screen | Keys |
|-|-|
| Your numbers | Enter opens one, `w` recalls its words, `d` recalls its digits, `n` adds one, `x` deletes one, `q` quits |
| A chain | Type a word or choose one with ↑ ↓, and place it with Enter or Space. ← → Home End move along the chain, where a new word replaces the old one. Tab goes to the next gap, Delete or Ctrl-D removes a word, Ctrl-Z undoes the last change, Esc goes back |
| A round | Enter or Space answers, Tab shows the answer and counts as a miss, Esc stops |

Your work is saved as you go, in `$XDG_DATA_HOME/chain` or else `~/.local/share/chain`.

## Your own words
The built-in list has about 1,500 words. To use your own instead, write a word and its sounds on each line:

    printf 'tomato T M T\nbutter B AH1 T ER0\n' > mine.txt
    out/chain import mine.txt
    out/chain built-in          # goes back

The sounds are ARPAbet's, as in the CMU Pronouncing Dictionary: S Z T D TH DH N NG M R ER L JH CH SH ZH K G F V P B. Vowels can be left out. Give a word two lines if it has two pronunciations. `#` begins a comment.

## What's proved
- The sounds of a completed chain's words decode to exactly its number, including leading zeros.
- A word is suggested exactly when it's in the list, it fits, and the list can cover every digit that would still be free. A gap is judged impossible only if no run of the list's words covers it.
- Placing, replacing or removing a word keeps every other word, in order and with its history. Recording an answer adds it to that link alone.
- The link that's named weakest has a miss among its last five answers, and one is named whenever any link has.

## What's only tested
Reading a number or a word list; the order of the suggestions and their counts of words left, which are compared with a search of every way; judging an answer and choosing the link that it's recorded for; how misses are weighed; undo; the screens and keys, including that they show the results above; and saving, with a full disk, a power loss and two copies at once. A test also runs the built program with 136,000 words and 100,000 digits.

Each saved chain is checked against its number as it's loaded. The built-in pronunciations were written by hand, and only a few of them are tested.
