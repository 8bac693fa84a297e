# Notes

## Open questions
None.

## Rules that must always hold
The first six hold in both orders. All that's said of path order holds for Windows paths too, which a backslash parts as a slash does.
1. page2 comes before page10: numbers go by their value, however many digits they have.
2. No name is lost or repeated: I get back the offsets that I gave, only reordered.
3. The same names come out in the same order, whatever order they arrived in, even if they differ only in case, in leading zeros, or in which marks part them.
4. My text is never changed, and no name is copied.
5. A bad offset is refused, and my offsets are left as they were.
6. Millions of names sort quickly, even if they share long prefixes or arrive in an unlucky order.
7. In path order a folder's contents stand together, with no other name among them, and finding the folder returns exactly those. If "photos" itself is listed, its contents come straight after it. If a Windows folder is listed with different marks, those names stand together, and its contents come straight after the last.
8. Programs that use only natural order need no change for path order's sake, get the same answers, and are no slower.
9. As Windows paths, a listing written all with backslashes comes out in the order that it would have with slashes, and its folders are found at the same positions.
10. A backslash is an ordinary byte unless I ask for Windows paths. Programs that don't ask need no change, get the same answers, and are no slower.
11. A listing with Windows line endings, used as README.md shows, comes out in the order that it has with plain newlines, and its folders are found at the same positions.
12. Sorting short names takes about as long whatever the rest of my text holds.

## Other rules
These are for both orders, unless they name one.
- Only A to Z are matched with a to z, and only 0 to 9 are digits. Every other byte stands for itself, so "É" and "é" have a fixed order but aren't neighbors.
- A name ends before the next terminator byte, which the caller chooses, or at the end of the text.
- Signs and decimal points aren't part of a number, so -1 comes before -2, and 1.5 before 1.10.
- Offsets may repeat, or point into the middle of a name. One that equals the text's size is an empty name. In path order, a name's first part starts at its offset.
- A sort's `BadOffset` reports the first bad offset in the list.
- Finding a folder refuses only a bad offset that its search meets. For the empty path it meets none.
- A folder's path that has the terminator in it has no contents. So if "/" is the terminator, only the empty path has any, unless they're Windows paths. Those are then parted by the other mark alone, and a path that has the terminator gets an empty range where its contents would start if it had the other mark.
- The text needn't be UTF-8. A carriage return is part of the name unless it's the terminator.
- In the demo, a carriage return that ends the input has no newline after it, so it's part of the last name.
- Two terminators in a row have an empty name between them, but `find_offsets` finds none after a final terminator.
- A number is never judged by its digits without its length, but a split may look at more than one piece. It compares all those that are cached, which gives the same order in fewer passes.
- Not every name goes through the splits. Groups of up to 64 are finished by simpler sorts, and a long run that arrives in order is checked and kept, with the other names sorted and merged into it.

These are the limits on rule 6. None changes an answer.
- A list need only be quicker to sort if it's nearly in the order that's asked for.
- A prefix needn't be as cheap if names pad its numbers differently. The worst is a prefix that's all one-digit numbers and single letters. If names use the widths from 1 to W digits, it takes at most 200 × W times as long as it does unpadded, on four cores. So the limit grows in step with the number of widths: 400 times for two, and 1,000 for five. The worst that's been measured is half of that, when each number's width is drawn anew. It's the widest that counts, so widths of 1 and 30 count as thirty. Most of that time may be spent on one core, so on more cores the factor can be larger in proportion.
- Windows paths that differ only in their marks are different names, and have to be put in order. So each repeated path is read once more. If no marks are mixed, that adds about a tenth to a third, or a half if the list is all one path. A listing that repeats each path thousands of times, with its marks mixed anew each time, takes two or three times as long as it does with slashes.
- Offsets that overlap needn't be cheap. Each is read as a name of its own, so 100,000 copies of the offset of one 100 KB name take about a second.
- The speed needn't hold against a list that's built to defeat it. The samples are the same on every run, so such a list could put most names in one bucket, on one core, or choose bad prefixes to leap over.
- In a text of 2 GiB or more, a list that has a huge name among those being sorted (1 GiB, and half that each time the text doubles) may be sorted by a merge sort, which is much slower.
