# Notes

## Rules that must always hold
1. A completed chain decodes to exactly the digits that I entered, including leading zeros.
2. What I'm told about finishing a chain is true of the list and my words as they are now. A suggested word never leads me into a dead end, and I'm never told that the rest can't be finished when it can.
3. A change touches only what it's about. Placing, replacing or removing a word leaves my other words on their digits, with their histories. Adding or deleting a word of mine changes no link but the one where I place it. Changing a number leaves my other numbers and my own words alone.
4. Changing a number never drops a word until I've agreed, and then drops exactly those that I was asked about. Every other word keeps its history.
5. Spellings that count as the same are one word everywhere, and choosing that word again keeps its history.
6. A word of mine stays, with the sounds that I gave it, until I delete it, whichever list is in use.
7. An answer counts for the link that I was asked about, and the weakest link is one that I really missed.
8. My work is saved whenever the data folder can be made and written and no other copy is using it, and it's there when I come back.
9. A save never destroys a file that can't be read, or a notebook that something else had put there before it.

## Other rules

### Numbers
- A number may be written with spaces and `. , - + / : ( )`, which are dropped, so the form for a change doesn't show them. Any other character is refused.
- A changed number keeps its place on the list, and opens with nothing to undo. Spaces around a name are dropped.
- To settle where a changed number's words go, take the longest start that the old and new digits share, and then the longest end that the rest of them share. Only a word that's wholly in that end moves with it, even if it then passes a word that stays.
- The question about a change counts and names a repeated word once for each link that would be lost, in the chain's order, and marks with "…" that there are more names than fit. Esc returns to the form's digits, whichever field I was in.
- A form that refuses a number or a word keeps what I typed.

### Building a chain
- The remainder is all of a chain's gaps. While any gap can't be covered, nothing is suggested for the others.
- Suggestions that finish the chain in the fewest words come first, then the longest, then mine in the order that I added them, and then the list's in its order.
- A word that fits but leads to a dead end can still be placed, by typing it in full.
- A typed word that doesn't fit is only said to run into the next word if it matches the digits under that word too. Of several pronunciations, the message goes by one that matches, if any does.
- A shorter replacement leaves a gap to fill, and a longer one is refused until the word in its way has been removed.
- A word that's placed starts with no history, even if it was in the chain before. Only an undo brings back the history of one that was replaced or removed.
- A word with the same sounds as the one that's already there, and a spelling that counts as the same, is listed once, as the chain spells it. Choosing it changes nothing.
- Undo takes back one change, and only until the chain's screen is left. Opening the form for a new word doesn't leave it.

### Rounds
- A round asks for every link in order. Answers count even if it's stopped early.
- A word round wants that very word, so "night" is a miss for "knight".
- A blank answer isn't counted, and nor are letters in a digit round. There, Space ends an answer only once it has enough digits.
- A link's weakness adds up the misses in its last five answers, of either kind, weighing 5 for the latest down to 1. The earliest link wins a tie.

### Lists and spellings
- Any Unicode space separates the parts of a list's line. Invisible and control characters, such as a byte-order mark, a soft hyphen or a zero-width joiner, are ignored in a list and in a typed word.
- Of lines whose spellings and sounds count as the same, the first is used, with its own TH or DH.
- `chain import` and `chain add` refuse a file whole if it has a bad line, and give the line's number. They skip words with no consonant sound, such as "eye", and refuse a file that has no others.
- A change of list takes effect at the next start.
- A chain keeps its words and their sounds when the list changes, even if a built-in pronunciation is mended. So the first release's "alfalfa" still covers 588 with no warning, though it's said as 5858.
- A word with a comma after its first character loads and counts if it's already mine, in a chain or in the imported list, with the sounds that it was read as. `chain mine` prints it, though that line can't be added again.

### My words
- A word of mine is kept as a list's is: in small letters, and with just its consonant sounds.
- A word that counts as one that's already mine is placed as I first gave it. A listed word can be made mine too.
- The form drops spaces around the spelling. It refuses one that a list's line couldn't hold, such as "a b", "a#b", ";;;x" or "often(2)", and shows a refusal until the typing changes.
- The form starts in the sounds if there's a spelling already. It goes by the sounds alone to say whether they fit and whether the chain could be finished.
- `chain mine` works while the trainer runs, and prints what's been saved, in the order that it was added. If a spelling from a file wouldn't read back as it is, it's printed in a way that does, as in "often(2)(1)".

### Saving
- `chain add` counts as a copy that's using the data folder. A copy is using the folder that it last loaded from or tried to save in, wherever that has been moved to.
- The data folder is made with mode 700, and the notebook with mode 600. A restored folder keeps its mode, and a link that leads nowhere isn't replaced by a folder.
- If a save fails in the trainer, the screen says so and it's tried again until one succeeds, even if the change has been undone. Quitting with unsaved work says on the way out that it was lost, without asking first, and exits with 1.
- `chain add` retries a failed save for about three seconds, and then says that it failed and exits with 1.
- The notebook counts as changed by something else if it holds anything but what this run last read from it, or wrote or has since tried to write. So an older notebook that the trainer itself wrote is kept too. A missing one is simply saved again, and with nothing to save a changed one is left alone.
- If the notebook can't be read or kept before a save, that's a failed save. Keeping it doesn't affect the exit status.
- The screen names each file that's been kept since it was opened, the latest first. A dialog or a form counts as part of the screen that opened it, and a summary as part of its round.

### Small windows
These hold from 40 columns by 12 rows up.
- The editor shows all three rows of the link at the cursor, the message, what's typed and the chosen word. To make room it gives up the other choices first, then the key to the sounds, then the key hints, and after those its separator, the link's history and the heading. Only a message that still doesn't fit is cut short.
- The list of numbers shows a title of up to 14 columns whole, and at least the first 12 columns of any other. Below 80 columns, it shortens the progress, down to 8 columns, before it cuts a title that would fit at 80. Any cut is marked with "…".
- The form for a new word gives up only the key to the sounds. Digits or typing that are too long for their row are cut short.
- A link that's too wide for the window closes up its digits or blanks, first to every other column and then to every column, and leaves out its sounds. So 40 columns hold 36 digits. Digits or a spelling that still don't fit end in "…".
- The warnings about saving leave nine rows for the rest of the screen, and are cut short if they need more. "Not saved" always shows.
