# Chain a Number Together

A full-screen terminal trainer for long numbers. Each digit has a consonant sound, you cover the number with words that have those sounds, and you picture the words as a story. Recall rounds then ask for the words, and later the digits, and find your weakest link.

    ╭─ meter ─╮ ╭─ tulip ─╮ ╭ notch ╮
    │ 3  1  4 │═│ 1  5  9 │═╎ 2  6  ╎═5 3 5
    ╰─m──t──r─╯ ╰─t──l──p─╯ ╰╌n╌╌ch╌╯ · · ·

| 0 | 1 | 2 | 3 | 4 | 5 | 6 | 7 | 8 | 9 |
|-|-|-|-|-|-|-|-|-|-|
| s z | t d th | n ng | m | r | l | j ch sh zh | k g | f v | p b |

Vowels, h, w and y are free, and it's the sound that counts, so "knight" is 21.

## Running it

    stet release -o out/chain
    out/chain

It needs a terminal of 40 columns by 12 rows or more, and looks best from 80 by 24. Type `31415926` and Enter, and then `meter tulip notch` and Enter. Ctrl-R starts a round. The word that you're choosing is green if the rest can be finished and red if it can't, and digits that no words can cover are marked ×.

| Screen | Keys |
|-|-|
| Your numbers | Enter opens one, `w` recalls its words, `d` recalls its digits, `n` adds one, `c` changes its digits or name, `x` deletes one, `m` opens your own words, `q` quits |
| A chain | Type a word or choose one with ↑ ↓, and place it with Enter. Once you've typed something, Space places it too. ← → Home End move along the chain, where a new word replaces the old one. Tab goes to the next gap, Delete or Ctrl-D removes a word, Ctrl-Z undoes the last change, Ctrl-N adds a word of your own, Esc goes back |
| Your words | `n` adds one, `x` deletes one, Esc goes back |
| A new word | Tab changes fields, Enter adds it, Esc cancels |
| A round | Enter or Space answers, Tab shows the answer and counts as a miss, Esc stops |

Your work is saved as you go, in `$XDG_DATA_HOME/chain` or else `~/.local/share/chain`. If that folder goes missing, the next save makes it again with the whole notebook, though not an imported list. Only one copy can use it at a time. If another trainer reaches a new or restored folder first, yours says "Not saved" and keeps trying until that one quits.

If something else changes the `notebook` there while the trainer is running, as a restored backup or a sync tool does, the next save first keeps what it finds as `notebook.kept-1`, or under the lowest number that's free. The two are never merged. The screen names the kept file, and its path is printed on the way out. Only you can read it, and the trainer never overwrites it. To go back to it, quit and copy it over the notebook:

    cd ~/.local/share/chain
    cp notebook notebook.mine       # if you may want today's work again
    cp notebook.kept-1 notebook

The trainer looks just before it writes, so a change that lands between the look and the write can be missed.

## Changing a number
On the list, `c` opens the selected number's digits and name. Enter saves them and opens the chain, and Esc changes nothing. Your words keep their histories, and new digits are gaps to fill. A word in the end that the old and new digits share moves along with it, and the others stay as far from the first digit as they were. With 31415926 as meter, tulip and notch:

| The new digits | The chain |
|-|-|
| 3141592653 | meter tulip notch 53 |
| 0031415926 | 00 meter tulip notch |
| 31415826 | meter 158 notch |
| 331415926 | 3314 tulip notch |

A word that no longer matches its digits is dropped with its history, as tulip is from 31415826, and so is one whose digits a moved word takes. That can't be undone, so Enter first asks, and names the words that would be lost. `y` makes the change, and Esc returns to the form. A word can be dropped even if you didn't touch its digits: in 331415926 the first 3 counts as the start that's shared, so meter doesn't move, and it doesn't match 331. To add digits at both ends, make two changes, since otherwise there's no shared end for the words to move with.

## Your own words
Your own words count for every number, on top of whichever list is in use. On 841, type `frodo`, press Ctrl-N, give its sounds as `f-r-d` or `F R OW1 D OW0`, and press Enter. That adds the word and places it. As you type, the form shows the digits, whether they fit, and whether the chain could then be finished. Ctrl-Z takes back the placing, and the word stays yours.

The editor marks your words `mine`, and suggests them ahead of others that finish as soon and are as long. On the list of numbers, `m` shows them all. If you delete one, the chains that use it keep it, with its history.

To add many at once, quit the trainer and write them as a list's lines:

    printf 'frodo F R D\nnudge N AH1 JH\n' > mine.txt
    out/chain add mine.txt
    out/chain mine              # prints them all, as lines that `add` reads

They're saved in the notebook. Older notebooks still open, but once this version has saved one, earlier versions refuse it.

## Another list
The built-in list has about 1,500 words. To use another instead, write a word and its sounds on each line:

    printf 'tomato T M T\nbutter B AH1 T ER0\n' > list.txt
    out/chain import list.txt
    out/chain built-in          # goes back

The sounds are ARPAbet's, as in the CMU Pronouncing Dictionary: S Z T D TH DH N NG M R ER L JH CH SH ZH K G F V P B. Vowels can be left out, and TH and DH count as the same. Give a word two lines if it has two pronunciations. `#` begins a comment. Spaces separate a word from its sounds, so `import`, `add` and the form refuse a word with a comma after its first character, as in `cat,K AE1 T`.

You can type a word in any capitals, and with any of the apostrophes `' ‘ ’ ʼ`, any of the hyphens `- ‐ ‑`, and σ or ς. It's still shown with the one that your list gave it. Accents, ß and İ count, so "cafe" isn't "café", "strasse" isn't "straße" and "istanbul" isn't "İstanbul".

## What's proved
Each proof covers every input, for the calls that return. None rules out a panic.

**Numbers and chains**
- A new chain is for exactly the digits that were typed, including leading zeros, and the sounds of a completed chain's words decode to exactly those digits. That goes by the sounds that the list gives.
- Placing, replacing or removing a word leaves every other word on its own digits, with its history. A new word starts with no history, and choosing the word that's already there changes nothing, in any spelling that counts as the same.
- In the editor, undo brings back the chain as it was before you last placed or removed a word.
- Nothing that's done to one number changes another.
- Changing a number gives it exactly the digits and the name in the form, apart from spaces around the name. It keeps its place on the list, and opens with nothing to undo. Digits that are refused change nothing, and your typing is kept.
- After that change, each word that's wholly in the shared end has moved with it. Any other word stays where it was if it matches the digits there and no moved word is on them, and is otherwise dropped. Every word that's kept has the history that it had.
- A change that would drop a word leaves the notebook alone and asks, and any other is made at once. The question holds the words that would be dropped, in the chain's order, and agreeing drops exactly those. That only `y` agrees, and how the question is drawn, are only tested.
- No word is dropped if the digits stay the same, as when you rename a number, or if you only add digits at the end. That the form starts with the old digits is only tested.

**Your own words**
- In the trainer, only adding and deleting change them. A new word goes at the end, unless it counts as one that you have, and deleting removes just the selected one. A word that's refused changes nothing in the notebook, and your typing is kept.
- Adding a word in the editor places it at the cursor and changes no other link. Adding one elsewhere, or deleting one, changes no chain or history.
- The form's checks are exact: whether the sounds fit, and whether the chain could then be finished, counting the new word. Which message it shows for them is only tested.
- Whatever `chain add` saves has the chains that it loaded, and all the words that you had, in their order. That it adds the file's words is only tested.

**What the editor shows,** of the chain as it now is, after any run of placing, removing, undoing, adding and deleting. Here "the list" is your words as they now are, and the words of the list in use that don't count as one of them.
- The choices are exactly the words that start with what's typed and are either at the cursor, or are other words from the list that fit and give a chain that the list can finish. A word that fits but doesn't give one is listed only when it's typed in full, and exactly those are called dead ends. No word is listed in two spellings that count as the same.
- The count beside a suggestion is the fewest words that finish the chain after it.
- A gap is marked × exactly when no run of the list's words covers it, in a word's preview too. The preview is green exactly when the chain could then be finished, and placing the chosen word gives the chain that was previewed.
- The message that's picked is true: that the chain is complete, that it can or can't be finished, or why the typed word can't be placed, however it's pronounced.

These proofs stop at the choices, tiles and kind of message that are handed on to be drawn.

**Rounds**
- A round can start exactly when the chain is complete and, for digits, each word has been recalled.
- An answer is added to the history of the link that's being asked for, and no other.
- A digit answer is right exactly when its digits are that link's, leading zeros and all. A word answer is right exactly when it's that link's spelling, apart from the differences that are ignored, such as capitals.
- The link that's named weakest has a miss among its last five answers, and one is named whenever any link has. The earliest wins a tie.

**Saving**
- Any notebook reads back as it was saved, if the file still holds what was written. Work only counts as saved if the latest write was of that work, and succeeded.
- Nothing is saved to the notebook unless it was loaded first, and only a missing file loads as an empty notebook in place of its contents. So one that can't be read at the start is never overwritten.
- A save writes nothing until it has found that it still holds the folder's lock, or has taken it again. That it can tell a new or restored folder from the one that it locked is only tested.
- A save looks at the file first, and doesn't overwrite what it finds until it has kept a copy. It only skips the copy for what this run last loaded or saved, or has since copied or tried to save. That the look reads the file correctly is only tested.

## What's only tested
- Which key does what, what the form for a change starts with, that Esc leaves it without saving, the wording of the messages, and the drawing. The editor's screen is compared with a plain model after each of many generated edits, which also add and delete words. The editor, the form for a new word and the question about a change are tried at each size from 40 by 12 to 90 by 24. The list of numbers and the links are tried with generated titles and words at those widths, and a round's question at 40 and 80. The other screens aren't.
- The digit that each sound stands for, which punctuation a number may have, which differences in a spelling or its sounds are ignored, reading a word list or the form's fields, and that what `chain mine` prints reads back.
- The order of the choices, where the cursor goes, and how misses are weighed.
- That a save happens soon after each change and at exit, with a full disk, a power loss and two copies at once, that `chain add` retries for about three seconds, and that notebooks from earlier releases still load.
- That a missing folder is made again, and that one copy at a time saves there. That's compared with a plain model, as two trainers work and the folder is moved, deleted and restored.
- The name and mode of a kept file, that it's kept only once, and the messages about it. Those and the look before a save are tried with generated runs of outside changes and disk faults, and with a power loss at each step.
- The built-in pronunciations, which were written by hand. Every word's digits are compared with what spelling rules give, and 39 irregular words are respelled for that. They haven't been compared with a dictionary, so a word that's wrong in just the way that its spelling suggests would pass.
- The built program with 136,000 listed words, as many of your own, and 100,000 digits.

## What's checked as it runs
Each saved chain is checked against its number as it's loaded, and a notebook with one that doesn't match is refused. Damage to a name, a spelling or a history may go unnoticed.
