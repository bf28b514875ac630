# Chain a Number Together

This is a full-screen terminal program that helps you to remember long numbers. Each digit has a consonant sound, you cover the number with words that have those sounds, and you picture the words as a story. Recall rounds then ask for the words, and later the digits, and find your weakest link.

    ╭─ meter ─╮ ╭─ tulip ─╮ ╭ notch ╮
    │ 3  1  4 │═│ 1  5  9 │═╎ 2  6  ╎═5 3 5
    ╰─m──t──r─╯ ╰─t──l──p─╯ ╰╌n╌╌ch╌╯ · · ·

| 0 | 1 | 2 | 3 | 4 | 5 | 6 | 7 | 8 | 9 |
|-|-|-|-|-|-|-|-|-|-|
| s z | t d th | n ng | m | r | l | j ch sh zh | k g | f v | p b |

Vowels, h, w and y are free, and it's the sound that counts, so "knight" is 21.

## Running it
Build it, and start it in a terminal of 40 columns by 12 rows or more. It looks best from 80 by 24.

    stet release -o out/chain
    out/chain

### Your first number
The first screen asks for a number. If you already have some, press `n` to get there.

1. Type `31415926` and press Enter. The chain opens, and suggests words for its first digits.
2. Type `meter tulip notch` and press Enter. The chain is complete, so picture each word doing something to the next.
3. Press Ctrl-R for a word round, which shows each link's digits and asks for its word. Type `meter tulip notch` and press Enter.
4. Press `d` for a digit round, which shows only how many digits each link has. Type `314 195 26`, with that slip in the middle, and press Enter.

The summary shows where you went wrong:

    You recalled 2 of 3.
    The weakest link is tulip (159), after meter. Picture it anew, or replace it.

Press `e` to replace that word, or Esc and then `q` to quit. Your work is saved as you go.

While you build a chain, the word that you're choosing is green if the rest can be finished and red if it can't, and digits that no words can cover are marked ×. A round needs a complete chain, and a digit round opens once you've recalled each of its words.

### Keys
| Screen | Keys |
|-|-|
| Your numbers | Enter opens one, `w` recalls its words, `d` recalls its digits, `n` adds one, `c` changes its digits or name, `x` deletes one, `m` opens your own words, `q` quits |
| A chain | Type a word or choose one with ↑ ↓, and place it with Enter. Once you've typed something, Space places it too. ← → Home End move along the chain, where a new word replaces the old one. Tab goes to the next gap, Delete or Ctrl-D removes a word, Ctrl-Z undoes the last change, Ctrl-N adds a word of your own, Ctrl-R starts a word round, Esc clears your typing or else goes back |
| A round | Enter or Space answers, Tab shows the answer and counts as a miss, Esc stops |
| A round's summary | `w` recalls the words, `d` recalls the digits, `e` opens the chain, Esc goes back to your numbers |
| Your words | `n` adds one, `x` deletes one, Esc goes back |
| The form for a number or a word | Tab changes fields, Enter accepts it, Esc cancels |

## Changing a number
On the list of numbers, `c` opens the selected number's digits and name. Enter saves them and opens the chain, and Esc changes nothing. Your words keep their histories, and new digits are gaps to fill. A word in the end that the old and new digits share moves along with it, and the others stay as far from the first digit as they were. Here is what happens to 31415926 as meter, tulip and notch:

| The new digits | The chain |
|-|-|
| 3141592653 | meter tulip notch 53 |
| 0031415926 | 00 meter tulip notch |
| 31415826 | meter 158 notch |
| 331415926 | 3314 tulip notch |

A word that no longer matches its digits is dropped with its history, as tulip is from 31415826, and so is one whose digits a moved word takes. That can't be undone, so Enter first asks, and names the words that would be lost. `y` makes the change, and Esc returns to the form. A word can be dropped even if you didn't touch its digits: in 331415926 the first 3 counts as the start that's shared, so meter doesn't move, and it doesn't match 331. To add digits at both ends, make two changes, since otherwise there's no shared end for the words to move with.

## Your own words
Your own words count for every number, on top of whichever list is in use. On 841, type `frodo`, press Ctrl-N, give its sounds as `f-r-d` or `F R OW1 D OW0`, and press Enter. That adds the word and places it. As you type, the form shows the digits, whether they fit, and whether the chain could then be finished. Ctrl-Z takes back the placing, and the word stays yours.

The editor marks your words `mine`, and suggests them ahead of others that finish as soon and are as long. On the list of numbers, `m` shows them all. If you delete one, the chains that use it keep it, with its history.

To add many at once, quit the trainer and write them as a list's lines:

    printf 'frodo F R D\nnudge N AH1 JH\n' > mine.txt
    out/chain add mine.txt
    out/chain mine              # prints them all, as lines that `add` reads

They're saved in the notebook. Older notebooks still open, but once this version has saved one, earlier versions refuse it.

## Another list
The built-in list has about 1,500 words. To use another instead, write a word and its sounds on each line:

    printf 'tomato T M T\nbutter B AH1 T ER0\n' > list.txt
    out/chain import list.txt
    out/chain built-in          # goes back

The sounds are ARPAbet's, as in the CMU Pronouncing Dictionary: S Z T D TH DH N NG M R ER L JH CH SH ZH K G F V P B. Vowels can be left out, and TH and DH count as the same. Give a word two lines if it has two pronunciations. `#` begins a comment.

A word ends at its first space, so a phrase needs hyphens, as in `vitamin-d`. Only spaces separate a word from its sounds. Otherwise a word can get the wrong digits with no warning: `vitamin d V T M N D` is read as "vitamin" with an extra D in front, and `cat;K AE1 T` as "cat;k" with only a T. `import`, `add` and the form do refuse a word with a comma after its first character, as in `cat,K AE1 T`.

You can type a word in any capitals, and with any of the apostrophes `' ‘ ’ ʼ`, any of the hyphens `- ‐ ‑`, and σ or ς. It's still shown with the one that your list gave it. Accents, ß, İ and ı count, so "cafe" isn't "café", "strasse" isn't "straße", "istanbul" isn't "İstanbul" and "ILIK" isn't "ılık".

## Your saved work
Your numbers, their histories and your own words are in the file `notebook`, in `$XDG_DATA_HOME/chain` or else `~/.local/share/chain`. Only one copy of the program can use that folder at a time.

If the folder goes missing, the next save makes it again with the whole notebook, though not an imported list. If another trainer reaches a new or restored folder first, yours says "Not saved" and keeps trying until that one quits. With nothing new to save, quitting doesn't put back a deleted folder or notebook, since you may have deleted a secret number on purpose.

### Recovering a notebook
If something else changes the notebook while the trainer is running, as a restored backup or a sync tool does, the next save first keeps what it finds as `notebook.kept-1`, or under the lowest number that's free. The two are never merged. The screen names the kept file, and its path is printed on the way out. Only you can read it, and the trainer never overwrites it. To go back to it, quit and copy it over the notebook:

    cd ~/.local/share/chain
    cp notebook notebook.mine       # if you may want today's work again
    cp notebook.kept-1 notebook

The trainer looks just before it writes, so a change that lands between the look and the write can be missed.

## What's proved
These hold for every input, though no proof rules out a crash. They stop short of reading the keys and drawing the screen.

- **Chains.** A completed chain decodes to exactly the digits that you typed, including leading zeros, going by the sounds that its words were given. Placing, replacing or removing a word leaves the others on their digits with their histories, and undo brings back the chain as it was.
- **Suggestions.** Every suggested word leaves a remainder that the list and your own words can cover, and no such word is left out if it starts with what you've typed. The counts of words left, the × marks, the preview's color and the kind of message are true of the chain, and so are the checks on a new word's fit.
- **Changing a number.** No word is dropped without a question, agreeing drops exactly the words in that question, and the rest keep their histories. Nothing that's done to one number changes another.
- **Your own words.** In the trainer, only adding and deleting change them, and neither changes any link but the one where you place a word. `chain add` keeps the chains and words that it loaded.
- **Rounds.** An answer counts only for the link that's being asked for, and is right exactly when it's that link's word or digits. A weakest link is named whenever some link has a miss among its last five answers, and it's one of those links.
- **Saving.** A notebook reads back as it was saved if the file is intact, and work only counts as saved once its write has succeeded. A notebook that can't be read at the start is never overwritten. A save checks the folder's lock first, and keeps a copy of any outside change that it finds. Noticing that the folder was replaced, and reading the file for that comparison, are only tested.

Each saved chain is also checked against its number every time that it's loaded, and a notebook with one that doesn't match is refused. Damage to a name, a spelling or a history may go unnoticed.

## What's only tested
- The keys, the wording and the drawing are tested, along with the order of the suggestions, where the cursor goes and how misses are weighed. Only the editor, the form for a new word and the question about a change are tried at every size from 40 by 12 to 90 by 24.
- So are the digit for each sound, a number's punctuation, which spellings count as the same, and reading, adding and printing lists of words.
- When saves happen, and what becomes of the folder and kept files, are tested with full disks, power losses, moved folders, two copies at once and older notebooks.
- The built-in pronunciations were written by hand. They're compared with spelling rules and not with a dictionary, so a wrong one could pass.
- The built program is run with 136,000 listed words, as many of your own, and 100,000 digits.

`stet prove --thorough` checks the proofs, and `stet test --thorough --scripts` runs the tests. `stet prove --list-claims` prints exactly what's claimed.
