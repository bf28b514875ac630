# Notes

## Open questions
- **Which sounds?** The spec names no system, so this is the usual Major system. Its users disagree about "th" and "ng". Here they're 1 and 2, so "ring" is 42 and "sink" is 027.
- **What if a replacement covers other digits than the old word did?** The other words never move. A shorter word leaves a gap to fill, and a longer one is refused until the word in its way has been removed.
- **What's "the remainder" when there are several gaps?** All of them. While any gap can't be covered, nothing is suggested for the others.
- **When is "later"?** Digit rounds open once each word of the chain has been recalled at least once.
- **Does an imported list add to the built-in one?** No, it takes its place.

## Rules that must always hold
1. A completed chain decodes to exactly the digits that I entered, including leading zeros.
2. A suggested word never leads me into a dead end: the list can cover all that's left.
3. I'm never told that the rest can't be finished when it can.
4. Replacing or removing one word leaves my other words, and their practice history, as they were.
5. An answer counts for the link that I was asked about, and the weakest link is one that I really missed.
6. My chains and my practice are there when I come back, and a file that can't be read is never overwritten.
