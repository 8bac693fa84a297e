# Reviews

## 2027-01-07, at 1b5a885
I found no wrong answer, lost offset or panic. I found two bugs of speed, and neither changes an answer.

### What I tried
All of it was through the demo, the archive benchmark, or a caller that adds the package as a user would.
- 1,901 random lists (11 million names) and 11,224 folder searches, against a model written from README.md. They covered all three modes, eight terminators including both marks, many ties, long numbers, offsets that repeat or point into a name, and shuffled, reversed and nearly sorted arrival. Each ran on an optimized build with and without AVX-512, and on a development build. All agreed.
- Bad offsets, from one past the end to the smallest and largest Int, and in the middle of a million. Empty input, the demo piped into itself, and README.md's three examples.
- Times of about 50 shapes of list, and the memory of some: real listings, one listing several times over, deep trees, each name a prefix of the next, names of 15 MB, mixed padding, and a few names repeated millions of times. Also many small sorts in one text of 2 GiB.

### Bugs
**1. In a text of 2 GiB with a long stretch that has no terminator, every small sort is about 10,000 times slower.**
- Input: two million lines such as `photos/123/IMG_45678.jpg`, at the start of a text of 2^31 bytes that's otherwise newlines. Fill the 200 MiB from offset 2^29 with zero bytes. No offset points there. Call `sort` 10,000 times, each on 20 of the lines, as a program does that sorts one folder at a time.
- Right: about 20 ms in all, which is what it takes without the zeros. The names being sorted are the same, and NOTES.md only excuses a name of 512 MiB or more in a text of this size.
- Seen: 227 s, or 23 ms for each call.
- A likelier way to meet it is a buffer of 2^31 bytes whose unused end is all zeros. The same calls then took 90 s, against 18 ms in a buffer that's one byte smaller. NOTES.md does allow a merge sort there, but that doesn't account for 9 ms to sort 20 names, when 16 take 3 µs.

**2. A listing with backslashes takes twice as long as with slashes, if it repeats a few hundred paths.** A log of the files that were opened looks like this.
- Input:

      python3 -c 'import random; random.seed(1); print(*random.choices([f"C:/Users/user{i%17}/AppData/Local/app{i}/Cache/data_{i}.bin" for i in range(300)], k=10**7), sep="\n")' > tmp/paths.txt
      tr / '\\' < tmp/paths.txt > tmp/windows.txt
      tmp/archive time-paths tmp/paths.txt
      tmp/archive time-windows tmp/windows.txt

- Right: "about as long as it does for the same listing with slashes", as the ticket asks, or a tenth to a quarter longer, as README.md says. NOTES.md only excuses repeats whose marks are mixed, and these are all backslashes.
- Seen, on four cores: 967, 974 and 1,060 ms, against 458, 459 and 582 ms with slashes, and 54 MB more memory. Four million lines of 200 such paths took 477 ms against 199 ms.

### For the owner to decide
These follow the rules in NOTES.md, but could hurt a user.
- **Windows line endings put a folder's own name after its contents.** A listing from Windows usually has them, and the carriage return is part of the name. With such lines, `--windows-paths` prints `C:\photos\a.jpg`, `C:\photos.txt`, `C:\photos`, and also `report.pdf` before `report`. A byte order mark sent the first line, `C:\a`, after `C:\b`. Should the package or the demo leave those bytes out?
- **A Windows listing in Shift JIS can get the wrong folder contents.** The text needn't be UTF-8, but there the second byte of `表` is a backslash. Among `C:\表`, `C:\表\a.txt`, `C:\表紙.pdf` and `C:\表示\b.txt`, finding `C:\表` returns all four, where only the second is in it. Is it enough to tell users to convert to UTF-8?
- **The unused end of a large buffer counts as a huge name.** So the limit for 2 GiB texts applies to users who have no huge name. One sort of two million names in the buffer of bug 1 took 1.6 s, against 40 ms in one that's a byte smaller. Should only the names being sorted count?

## 2027-01-07, second review, at a456903
I found no new bug. The code hasn't changed since the review above, so its two bugs are still open.

### What I tried
I looked where that review didn't: at other builds, other callers, and earlier versions.
- JavaScript and Wasm builds, against a new model: 8,959 random lists (9 million names) and 23,800 folder searches, in all three modes and with each of the 194 terminators. All agreed.
- 24 sorts at once in one text, from `parallel.map`, `tasks.map` and `cores.map`. Also sorts after others had been stopped by a limit on CPU or memory, a sort in a `const`, and 1, 3 and 64 threads. The answers never changed.
- A user's `stet release`, which gave the plain build's answers in about the same time.
- Rules 8 and 10, against the versions from before path order and before Windows paths. The five listings, small sorts, comparisons and folder searches were no slower, beyond the noise, and the listings' answers were the same. Callers that pass or store `is_path_before` as a function need no change.
- 60 million paths in 4.7 GB. Both kinds of path order were right, and each of the three sorts took 3 to 5 s and about 540 MB more memory.
- Times of about 35 more shapes, such as hashes, 19-digit timestamps, logs of URLs and very deep trees, and of lists on each side of 16 and 16,384 names.
- The demo with a full disk, a closed input, a folder as input and pipes that stall. It reported each failure, and lost nothing in a stall.

I couldn't build for ARM here.

### For the owner to decide
None of these breaks a rule, but each could hurt a user.
- **Forgetting a setting gives a wrong folder, with no warning.** After a sort with `is_windows: true`, finding `C:\photos` without it returned none of its two files. After `sort` in place of `sort_paths`, finding `v1` among `v1/a`, `V1/b`, `v1/c`, `v1/d` and `v1/e` missed `v1/a`. Should the settings be given once, and kept with the list?
- **Forgetting the terminator can make a sort quadratic.** Take a listing that's ended by zero bytes and is there twice, and pass `'\0'` to `find_offsets` but not to `sort`. Every name then runs to the end of the text, so they overlap. 100,000 names took 0.85 s and 400,000 took 14 s, against 11 ms. The same change would prevent this.
- **A folder that's listed with its slash is among its own contents.** tar and zip list folders that way. Among `photos/` and `photos/a.jpg`, finding `photos/` returns both, so a caller that goes into each folder it finds never ends. The tickets ask for this. Should README.md warn of it?
- **Full-width and Arabic digits aren't numbers.** The order is `第１話`, `第１０話`, `第２話`, which is the fault that the package is meant to cure. And a listing in UTF-16, as Windows PowerShell writes one, gives page1, page10, page2. Should other digits count, and should README.md name UTF-16 beside Shift JIS?
- **Mixed padding can cost more than NOTES.md's "up to 40 times".** 40,000 names shared a prefix of 2,500 one-digit numbers and letters, and each padded them to one of five widths. They took 2.1 s against 18 ms, almost all on one core. With two widths they stayed within the limit. Should the limit say that it's for two?
- **A program that says `must not panic` can't call `sort_paths`.** README.md calls it proved not to panic, but that program's `stet prove` refuses the call, for the `panic` at presorted.stet:205 and 150 other places. `must only panic explicitly` accepts the call. Do such callers matter?
