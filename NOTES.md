# Notes

## Open questions
None.

## Rules that must always hold
They hold in natural order and in path order, unless they name one. All that's said of path order holds for Windows paths too.
1. page2 comes before page10: numbers go by their value, however many digits they have.
2. No name is lost or repeated: I get back the offsets that I gave, only reordered.
3. The same names come out in the same order, whatever order they arrived in, even if they differ only in case, in leading zeros, or in which marks part them.
4. My text is never changed, and no name is copied.
5. A bad offset is refused, and my offsets are left as they were.
6. Millions of names sort quickly, even if they share long prefixes or arrive in an unlucky order, and short names take about as long whatever the rest of my text holds.
7. In path order a folder's contents stand together, with no other name among them, and finding the folder returns exactly those. If "photos" itself is listed, its contents come straight after it. If a Windows folder is listed with different marks, those names stand together, and its contents come straight after the last.
8. A listing from Windows comes out in the order that it would have with slashes and plain newlines, and its folders are found at the same positions. That goes for one that's written all with backslashes and sorted as Windows paths, and for one with Windows line endings that's used as README.md shows.
9. A backslash is an ordinary byte unless I ask for Windows paths.

## Other rules
- Signs and decimal points aren't part of a number, so -1 comes before -2, and 1.5 before 1.10.
- Offsets may repeat, or point into the middle of a name. One that equals the text's size is an empty name. In path order, a name's first part starts at its offset.
- Two terminators in a row have an empty name between them, but `find_offsets` finds none after a final terminator.
- Finding the empty path looks at no offset, so it refuses none.
- If a mark is the terminator of Windows paths, a folder's path that has it gets an empty range where its contents would start if it had the other mark.
- In the demo, a carriage return that ends the input has no newline after it, so it's part of the last name.

These are the limits on rule 6. None changes an answer.
- A prefix needn't be as cheap if names pad its numbers differently. If they use widths of up to W digits, it takes at most 200 × W times as long as it does unpadded, on four cores. It's the widest that counts, so widths of 1 and 30 count as thirty. Most of that time may be spent on one core, so on more cores the factor can be larger in proportion.
- A Windows path that's repeated is read once more, since its marks may differ. If no marks are mixed, that adds about a tenth to a third, or a half if the list is all one path. A listing that repeats each path thousands of times, with its marks mixed anew each time, takes two or three times as long as it does with slashes.
- Offsets that overlap needn't be cheap. Each is read as a name of its own, so 100,000 copies of the offset of one 100 KB name take about a second.
- The speed needn't hold against a list that's built to defeat it. The samples are the same on every run, so such a list could put most names in one bucket, on one core, or choose bad prefixes to leap over.
- In a text of 2 GiB or more, a list that has a huge name among those being sorted (1 GiB, and half that each time the text doubles) may be sorted by a merge sort, which is much slower.
