# Reviews

## 2027-01-07, at 4b00cd9

I ran the built program in a terminal, and tried:
- changing a number at its start, middle, end and both ends, with repeated digits, pasted lines, refused digits, Esc, and a chain that uses a deleted word of mine
- rounds, undo and deleting after a change, and the screens at 40 by 12
- 400 runs of 500 random keys, with restarts, in windows from 1 by 1 to 200 by 60, none of which panicked
- the notebook cut short at every byte, replaced while the form for a change was open, and reached through links, and `chain mine` piped into `add` and `import`
- placing 3,333 words on 9,999 digits, which took 6 s in all, and opening, recalling and changing a complete chain of 100,000 digits, where each key took milliseconds

### Bugs
**1. In a window of 40 to 51 columns, the list of numbers doesn't show which number is which.**
- Input: add 4821 named "bank" and 7305 named "door", and look at the list in a window of 40 by 24. It's the same at 50 and 51 columns.
- Right answer: each row shows its name, or at least the start of it. README.md says that 40 columns are enough, and this list is where a number is picked to open, recall, change or delete.
- What it did: each name is just `…`, though much of the row is blank. At 52 columns they're `b…` and `d…`.

      …  Digits Progress                   …
      …       4 4 digits to cover
      …       4 4 digits to cover

### For the owner to decide
These follow the ticket or a gap that's already written down, so I don't count them as bugs, but each can hurt a user.

1. **A change can drop a word whose own digits weren't touched.** It happens when digits are added or taken out just before a word, and begin with the same digit as that word, which is about one such change in ten. The ticket's shared start then reaches into the word, so it doesn't move, and no longer matches. Should it move, since the ticket also says "My words stay in the chain"?
   - Cover 3141515926 with meter, tail, tulip and notch, recall each, remove tail, and change the digits to 31415926. The chain is meter, the gap 159 and notch. Placed again, tulip is "Not practiced yet". The ticket's case 4 takes the same steps and keeps every word.
   - Change 31415926, as meter, tulip and notch, to 331415926. The chain is the gap 3314, tulip and notch.
2. **One Enter can drop every word and all of its practice, with no warning, message or undo.** Changing that same chain to 00314159265 or to 141592653 leaves one gap, and it's saved at once. Deleting a number loses little more, and asks first. Should the form say which words it would drop? This is the first open question in NOTES.md.
3. **A damaged spelling loads without a warning,** as README.md says it may. With one byte of the notebook changed, the chain has "peter" for 314, with meter's history, and is called complete.
