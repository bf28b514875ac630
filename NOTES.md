# Notes

## Open questions
- **Which sounds?** The spec names no system, so this is the usual Major system. Its users disagree about "th" and "ng". Here they're 1 and 2, so "ring" is 42 and "sink" is 027.
- **What if a replacement covers other digits than the old word did?** The other words never move. A shorter word leaves a gap to fill, and a longer one is refused until the word in its way has been removed.
- **What's "the remainder" when there are several gaps?** All of them. While any gap can't be covered, nothing is suggested for the others.
- **When is "later"?** Digit rounds open once each word of the chain has been recalled at least once.
- **Does an imported list add to the built-in one?** No, it takes its place.
- **Should a saved chain be mended when a built-in pronunciation is?** It isn't, since that would drop a word and its history unasked. The first release offered "alfalfa" for 588, though it's said as 5858, and a chain that has it keeps it, and is called complete with no warning, until it's replaced.
- **What if the notebook is replaced while the trainer runs,** by a restored backup or a sync tool? The next save overwrites it without a word. It could look before each save, and keep both.
- **How exactly must a word be typed?** Only capitals and invisible characters are forgiven, so "o'clock" is a miss for "o’clock", "STRASSE" for "straße" and "istanbul" for "İstanbul". A looser match would suit imported lists, but would make some different words the same.
- **Should quitting ask first when work can't be saved?** It doesn't, so that work is lost, and it says so on the way out.
- **Should a replaced word's history be kept?** It's dropped, and only an undo straight away brings it back. Placing the same word again starts afresh.
- **How small a terminal must work?** Below 14 rows the chain is cut off before the choices are, and at 12 its digits don't show.

## Rules that must always hold
1. A completed chain decodes to exactly the digits that I entered, including leading zeros.
2. A suggested word never leads me into a dead end: the list can cover all that's left.
3. I'm never told that the rest can't be finished when it can.
4. Replacing or removing one word leaves my other words on their digits, with their practice history.
5. An answer counts for the link that I was asked about, and the weakest link is one that I really missed.
6. My chains and my practice are there when I come back, and a file that can't be read is never overwritten.

## Other rules
- A number may be written with spaces and `. , - + / : ( )`, which are dropped. Any other character is refused.
- Suggestions that finish the chain in the fewest words come first, then the longest, and then they follow the list's order.
- A word that fits but leads to a dead end can still be placed, by typing it in full.
- A typed word that doesn't fit is only said to run into the next word if it matches the digits under that word too. Of several pronunciations, the message goes by one that matches, if any does.
- A new word starts with no history. Choosing the word that's already there changes nothing.
- Undo takes back one change, and only until the chain's screen is left.
- A round needs a complete chain, and asks for every link in order. Answers count even if it's stopped early.
- A word round shows the link's digits and wants that very word, in any capitals, so "night" is a miss for "knight". A digit round shows only how many digits the link has.
- A blank answer isn't counted, and nor are letters in a digit round. There, Space ends an answer only once it has enough digits.
- A link's weakness adds up the misses in its last five answers, of either kind, weighing 5 for the latest down to 1. The earliest link wins a tie.
- Any Unicode space separates the parts of a list's line, so a word can't contain one.
- Invisible and control characters, such as a byte-order mark, a soft hyphen or a zero-width joiner, are ignored in a list and in a typed word.
- An import with a bad line is refused whole, with the line's number. Words with no consonant sound, such as "eye", are skipped.
- A chain keeps its words and their sounds when the list changes. A change of list takes effect at the next start.
- Only one copy of the trainer runs at a time. If a save fails, the screen says so and it's tried again until one succeeds, even if the change has been undone. Quitting with unsaved work exits with 1.
