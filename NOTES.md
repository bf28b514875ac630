# Notes

## Open questions
- Should quitting put a missing data folder back when there's nothing new to save? The ticket says that the next save makes it, so for now it stays missing, as a deleted notebook does. If the folder was deleted and not moved, that work is gone.

## Rules that must always hold
1. A completed chain decodes to exactly the digits that I entered, including leading zeros.
2. A suggested word never leads me into a dead end: the list and my words can cover all that's left.
3. I'm never told that the rest can't be finished when it can.
4. Replacing or removing one word leaves my other words on their digits, with their practice history.
5. An answer counts for the link that I was asked about, and the weakest link is one that I really missed.
6. My chains and my practice are there when I come back, and a file that can't be read is never overwritten.
7. A save never destroys a notebook that something else had put there before it.
8. Spellings that count as the same are one word everywhere, and choosing that word again keeps its history.
9. A word of mine stays, with the sounds that I gave it, until I delete it, whichever list is in use.
10. What I'm told about finishing a chain always goes by the list and my words as they are now.
11. Adding or deleting a word changes no chain or history, apart from the link where I place it.
12. Each word that's in the chain after I change its number has the history that it had before.
13. Changing one number leaves my other numbers and my own words as they were.
14. Changing a number never drops a word until I've agreed, and drops exactly those that I was asked about.
15. My work is saved whenever the data folder can be made and written, and no other copy is using it.

## Other rules
- The sounds are the usual Major system's, with "th" as 1 and "ng" as 2, so "ring" is 42 and "sink" is 027.
- A number may be written with spaces and `. , - + / : ( )`, which are dropped. Any other character is refused.
- A changed number keeps its place on the list, and opens in the editor with nothing to undo. Its form shows the digits without the punctuation that they were typed with.
- To settle where a changed number's words go, take the longest start that the old and new digits share, and then the longest end that the rest of them share. A word that's wholly in that end moves with it. Any other stays as far from the first digit as it was, if it matches the digits there and no moved word is on them, even if that puts it after a word that it used to come before.
- The question about a change counts and names a repeated word once for each link that would be lost, and marks with "…" that there are more names than fit. Esc returns to the form's digits, whichever field I was in.
- The remainder is all of a chain's gaps. While any gap can't be covered, nothing is suggested for the others.
- Suggestions that finish the chain in the fewest words come first, then the longest, then mine in the order that I added them, and then the list's in its order.
- A word that fits but leads to a dead end can still be placed, by typing it in full.
- A typed word that doesn't fit is only said to run into the next word if it matches the digits under that word too. Of several pronunciations, the message goes by one that matches, if any does.
- A replacement never moves the other words. A shorter word leaves a gap to fill, and a longer one is refused until the word in its way has been removed.
- A replaced or removed word's history is dropped, and only an undo straight away brings it back. Placing that word again starts afresh.
- A new word starts with no history. A word with the same sounds as the one that's already there, and a spelling that counts as the same, is that word. It's listed once, as the chain spells it, and choosing it changes nothing.
- Undo takes back one change, and only until the chain's screen is left. Opening the form for a new word doesn't leave it.
- From 40 columns by 12 rows up, the editor shows all three rows of the link at the cursor, the message, what's typed and the chosen word. To make room it gives up the other choices first, then the key to the sounds, then the key hints, and after those its separator, the link's history and the heading. Only a message that still doesn't fit is cut short.
- From 40 by 12 up, the list shows a title of up to 14 columns whole, and at least the first 12 columns of any other. Below 80 columns, it shortens the progress, down to 8 columns, before it cuts a title that would fit at 80. Any cut is marked with "…".
- A link that's too wide for the window closes up its digits or blanks, first to every other column and then to every column, and leaves out its sounds. So 40 columns hold 36 digits. Digits or a spelling that still don't fit end in "…".
- The warnings about saving leave nine rows for the rest of the screen, and are cut short if they need more. "Not saved" always shows.
- A round needs a complete chain, and asks for every link in order. Answers count even if it's stopped early.
- Digit rounds open once each word of the chain has been recalled at least once.
- A word round shows the link's digits and wants that very word, in any capitals, so "night" is a miss for "knight". A digit round shows only how many digits the link has.
- A blank answer isn't counted, and nor are letters in a digit round. There, Space ends an answer only once it has enough digits.
- A link's weakness adds up the misses in its last five answers, of either kind, weighing 5 for the latest down to 1. The earliest link wins a tie.
- Any Unicode space separates the parts of a list's line, so a word can't contain one.
- Wherever spellings are compared, whole or by their starts, the apostrophes U+0027, U+2018, U+2019 and U+02BC count as the same, as do the hyphens U+002D, U+2010 and U+2011, and σ and ς. Of a list's lines with the same word and the same sounds, the first is used.
- TH and DH count as the same sound wherever words are compared. A word keeps the one that it was first given.
- Invisible and control characters, such as a byte-order mark, a soft hyphen or a zero-width joiner, are ignored in a list and in a typed word.
- An imported list takes the built-in one's place, and doesn't add to it.
- An import with a bad line is refused whole, with the line's number. Words with no consonant sound, such as "eye", are skipped.
- A chain keeps its words and their sounds when the list changes. A change of list takes effect at the next start.
- A saved chain isn't mended when a built-in pronunciation is. One that has the first release's "alfalfa" for 588, though it's said as 5858, keeps it and is called complete with no warning, until it's replaced.
- A word of mine is kept as a list's is: in small letters, and with just its consonant sounds. In the form, spaces around the spelling are dropped, and a spelling is also refused if a list would read it as a comment or a second pronunciation, as with ";;;x" and "often(2)".
- The form starts in the sounds if there's a spelling already, and Tab changes fields. It goes by the sounds alone to say whether they fit and whether the chain could be finished. A refusal is shown until the typing changes.
- A word that counts as one that's already mine is placed as I first gave it. A listed word can be made mine too.
- From 40 by 12 up, the form gives up only the key to the sounds. Digits or typing that are too long for their row are cut short.
- `chain add` refuses a file with no usable word, as an import does. `chain mine` works while the trainer runs, and prints what's been saved. If a spelling from a file wouldn't read back as it is, it's printed in a way that does, as in "often(2)(1)".
- A word with a comma after its first character still loads and counts if it's already mine, in a chain or in the imported list, with the sounds that it was read as. `chain mine` prints it, though that line can't be added again.
- `chain add` retries a failed save for about three seconds, and then says that it failed and exits with 1.
- Only one copy of the trainer or of `chain add` runs at a time. If a save fails in the trainer, the screen says so and it's tried again until one succeeds, even if the change has been undone. Quitting with unsaved work doesn't ask first. It says on the way out that the work was lost, and exits with 1.
- A copy is using the folder that it last loaded from or tried to save in, wherever that has been moved to. A restored folder keeps its mode, and a link that leads nowhere isn't replaced by a folder, just as at a start.
- Before each save, the file is kept if it holds anything but what this run last read from it, or wrote or has since tried to write. So an older notebook that the trainer itself wrote is kept too. If the file can't be read or kept, that's a failed save. A missing file is simply saved again, and with nothing to save the file is left alone.
- The screen names each file that's been kept since it was opened, the latest first. A dialog or a form counts as part of the screen that opened it, and a summary as part of its round. Keeping a file doesn't affect the exit status.
