# Notes

## Open questions
- **Which letters have a case?** SPEC.md doesn't say. Only A to Z are matched with a to z, and only 0 to 9 are digits. Every other byte stands for itself, so "É" and "é" have a fixed order but aren't neighbors.
- **Where does a name end?** SPEC.md gives one offset for each name. A name ends before the next terminator byte, which the caller chooses, or at the end of the text.
- **Must a split look at just one piece?** It's read as "a number is never judged by its digits without its length". One three-way split compares all the pieces that are cached, which gives the same order as splitting on each in turn, in fewer passes.
- **Must every name go through the splits?** It's taken that they needn't. Groups of up to 64 are finished by simpler sorts, and a long run that arrives in order is checked and kept, with the other names sorted and merged into it.
- **Is a prefix shared if names pad its numbers differently?** It's taken that it needn't be as cheap. When many names pad it one way and many another, each such number costs about 20 ns for each name. A prefix that's all one-digit numbers and single letters then takes up to 40 times as long. Avoiding that would take a record of which leaps didn't pay.
- **Must offsets that overlap be cheap?** It's taken that they needn't. Each is read as a name of its own, so 100,000 copies of the offset of one 100 KB name take about a second. Repeats could be set aside first, but every sort would pay for the search.
- **Must the speed hold against a list that's built to defeat it?** The samples are the same on every run, so such a list could put most names in one bucket, on one core, or choose bad prefixes to leap over. The answer is the same. Random samples would stop it, but each caller would have to grant `Random`.

## Rules that must always hold
1. page2 comes before page10: numbers go by their value, however many digits they have.
2. No name is lost or repeated: I get back the offsets that I gave, only reordered.
3. The same names come out in the same order, whatever order they arrived in, even if they differ only in case or leading zeros.
4. My text is never changed, and no name is copied.
5. A bad offset is refused, and my offsets are left as they were.
6. Millions of names sort quickly, even if they share long prefixes or arrive in an unlucky order.

## Other rules
- Signs and decimal points are ordinary bytes, so -1 comes before -2, and 1.5 before 1.10.
- Offsets may repeat, or point into the middle of a name. One that equals the text's size is an empty name.
- `BadOffset` reports the first bad offset in the list.
- The text needn't be UTF-8. A carriage return before a newline is part of the name.
- Two terminators in a row have an empty name between them, but `find_offsets` finds none after a final terminator.
- A text of 2 GiB or more that also has a huge name (512 MiB, and half that each time the text doubles) may be sorted by a merge sort, which is much slower. The answer is the same.
