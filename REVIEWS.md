# Reviews

## 2027-01-07, at 4b00cd9

I ran the built program in a terminal, and tried:
- changing a number at its start, middle, end and both ends, with repeated digits, pasted lines, refused digits, Esc, and a chain that uses a deleted word of mine
- rounds, undo and deleting after a change, and the screens at 40 by 12
- 400 runs of 500 random keys, with restarts, in windows from 1 by 1 to 200 by 60, none of which panicked
- the notebook cut short at every byte, replaced while the form for a change was open, and reached through links, and `chain mine` piped into `add` and `import`
- placing 3,333 words on 9,999 digits, which took 6 s in all, and opening, recalling and changing a complete chain of 100,000 digits, where each key took milliseconds

### Bugs
**1. In a window of 40 to 51 columns, the list of numbers doesn't show which number is which.**
- Input: add 4821 named "bank" and 7305 named "door", and look at the list in a window of 40 by 24. It's the same at 50 and 51 columns.
- Right answer: each row shows its name, or at least the start of it. README.md says that 40 columns are enough, and this list is where a number is picked to open, recall, change or delete.
- What it did: each name is just `…`, though much of the row is blank. At 52 columns they're `b…` and `d…`.

      …  Digits Progress                   …
      …       4 4 digits to cover
      …       4 4 digits to cover

### For the owner to decide
These follow the ticket or a gap that's already written down, so I don't count them as bugs, but each can hurt a user.

1. **A change can drop a word whose own digits weren't touched.** It happens when digits are added or taken out just before a word, and begin with the same digit as that word, which is about one such change in ten. The ticket's shared start then reaches into the word, so it doesn't move, and no longer matches. Should it move, since the ticket also says "My words stay in the chain"?
   - Cover 3141515926 with meter, tail, tulip and notch, recall each, remove tail, and change the digits to 31415926. The chain is meter, the gap 159 and notch. Placed again, tulip is "Not practiced yet". The ticket's case 4 takes the same steps and keeps every word.
   - Change 31415926, as meter, tulip and notch, to 331415926. The chain is the gap 3314, tulip and notch.
2. **One Enter can drop every word and all of its practice, with no warning, message or undo.** Changing that same chain to 00314159265 or to 141592653 leaves one gap, and it's saved at once. Deleting a number loses little more, and asks first. Should the form say which words it would drop? This is the first open question in NOTES.md.
3. **A damaged spelling loads without a warning,** as README.md says it may. With one byte of the notebook changed, the chain has "peter" for 314, with meter's history, and is called complete.

## 2027-01-07, at 83c7f56

I looked where the review above didn't, with the built program in a terminal:
- the data folder moved, deleted and replaced while in use, 60 runs of `chain add` with 20 at a time, and a notebook saved by 6d41702
- closing the terminal, four signals and Ctrl-Z straight after a change, none of which lost it
- 150 rounds of right, wrong, blank and skipped answers, with a repeated word and leading zeros. Each score and weakest link agreed with a model of my own
- lists with phrases, second pronunciations, other line ends and encodings, one cut short, and an import while the trainer runs. I read the built-in pronunciations, and saw no wrong one
- long words, long names, and Greek, Turkish and Japanese spellings
- 2,000 numbers, and a paste of 2,000,000 digits, which opened in about a second

### Bugs
**1. If the data folder goes missing while the trainer runs, every save fails, and quitting loses the work.**
- Input: cover 314 with meter. In another terminal, move the `chain` folder to `chain.old`, or delete it. Back in the trainer, add 841, cover it with fort, wait, and quit.
- Right answer: both numbers are saved. NOTES.md says "A missing file is simply saved again", which happens if only `notebook` is deleted. The folder is the program's own, and it makes it at each start.
- What it did: it still showed `Not saved: "…/chain/notebook": no such file or folder` after 10 s. On `q` it said that the changes weren't saved, and exited with 1. The next start had no numbers, and 841 was lost. If I make the folder by hand before quitting, both are saved.

**2. A link that's wider than the window loses its last digits, even in a round's question.** This is minor, since at 40 columns it takes an added or imported word of 13 digits or more.
- Input: `chain add` the line `antidisestablishmentarianism N T D S S T B L SH M N T R N Z M`. At 40 by 12, cover 2110019563214203 with it, and play a word round and then a digit round.
- Right answer: all 16 digits, and then 16 blanks. README.md says that 40 columns are enough, and NOTES.md that a word round shows the link's digits, and a digit round how many it has.
- What it did: it showed the first 12 digits, and then 12 blanks, with no `…` and no way to scroll. Only the missing right border hints at the rest. The editor cuts the link in the same way.

      ┏━━━━━━━━━━━━━━━━━━━━━━ ? ━━━━━━━━━━━━
      ┃ _  _  _  _  _  _  _  _  _  _  _  _
      ┗━━━━━━━━━━━━━━━━━━━━━━━━━━━━━━━━━━━━━

### For the owner to decide
1. **Quitting with unsaved work doesn't ask first,** as NOTES.md says. In bug 1, one `q` lost work that could still have been saved. Should it ask?
2. **A word can have the wrong digits with no warning, and its chain is called complete.** Should any of these be refused or pointed out?
   - `chain add` reads `vitamin d V T M N D` as "vitamin" for 181321, since the phrase's second part looks like a sound. The form refuses a spelling with a space.
   - If the imported `words.txt` is cut short at `tomato T M`, it loads, and tomato covers 13.
   - The first release's "alfalfa" still covers 588, though it's said as 5858. NOTES.md names this one.
3. **Restoring the whole folder while the trainer runs lets a second copy start,** though NOTES.md says that only one runs. I moved the folder away, copied it back, and added a number in each copy. The first copy's save set the second's notebook aside as `notebook.kept-1`, and said so, but the two can't be merged.
4. **A long paste is slow if the terminal sends it as single keys,** without bracketed paste. 10,000 digits took 1 s, 30,000 took 8 s, and 100,000 took 80 s.
5. **Turkish capitals can count as a miss.** `ILIK` is wrong for "ılık" in a word round. README.md says "any capitals", and lists İ as an exception, but not ı.
