# natural_order
This Stet package puts millions of names in the order that people expect, with page2 before page10. You give it one block of text and the offsets where names start, and it reorders only the offsets. A second order, [path order](#path-order), keeps each folder's contents together, and can do that for [Windows paths](#windows-paths) too.

## Getting started
To try it, build the demo in this folder. It sorts the lines of its input, so this prints page1, page2 and page10:

    stet build demo/main.stet -o tmp/demo
    printf 'page10\npage2\npage1\n' | tmp/demo

To use it in your own program, run `stet add PATH/TO/THIS/FOLDER local/natural_order` in that program's folder. You can then run this with `stet run`:

```stet
import local/natural_order

fn main() {
  text = "page10\npage2\nPage2\npage02\n"
  var offsets = natural_order.find_offsets(text)
  natural_order.sort(text, edit offsets)
  for offset in offsets {
    Console.print(natural_order.name_at(text, offset).utf8_lossy())  // Page2 page02 page2 page10
  }
}
```

| Call | What it does |
|-|-|
| `sort(text, edit offsets)` | Reorders the offsets. Fails with `BadOffset` if one is negative or past the end of the text. |
| `find_offsets(text)` | Returns where each name starts. |
| `name_at(text, offset)` | Borrows one name. The offset has to be one that `sort` accepts. |
| `is_before(a, b)` | Compares two names, as you'd need to search or merge sorted lists. |
| `sort_paths(text, edit offsets)` | Does what `sort` does, in path order. |
| `is_path_before(a, b)` | Compares two names in path order. |
| `find_folder(text, offsets, path)` | Returns the `Range` of positions that holds a folder's contents, among offsets in path order. |

A name ends before the next newline, or at the end of the text. Each call that takes the text can take another terminator after the arguments above, such as `'\0'` for file names. It can be any byte but an ASCII letter or digit. The three calls for paths also take `is_windows: true`. Read [the limits](#limits-that-nothing-checks) before you sort a real listing.

## The order
The text needn't be UTF-8. A name is read as pieces, each of which is a whole run of the digits 0 to 9 or one other byte, and the first pieces that differ decide. A name that runs out of pieces comes first.
- Runs of digits go by value, however long they are. They stand among other bytes where the digits do in ASCII.
- A to Z count as a to z. Every other byte goes by its value, so accented letters come after z, and their case counts.
- Names that differ only in case or leading zeros go in the order of their bytes: A01, A1, a01, a1.
- Names that are exactly the same go in the order of their offsets.

## Path order
```stet
import local/natural_order

fn main() {
  text = "photos.txt\nphotos/b10.jpg\nphotos 2/a.jpg\nphotos/b2.jpg\nphotos\n"
  var offsets = natural_order.find_offsets(text)
  natural_order.sort_paths(text, edit offsets)
  // photos, photos/b2.jpg, photos/b10.jpg, photos.txt, photos 2/a.jpg

  range = natural_order.find_folder(text, offsets, "photos")  // From 1 up to 3.
  for offset in offsets[range.from..range.to] {
    Console.print(natural_order.name_at(text, offset).utf8_lossy())  // photos/b2.jpg photos/b10.jpg
  }

  Console.print("{natural_order.is_path_before("report.pdf", "report 2.pdf")}")  // true
}
```

A name is cut into parts at each "/", and the first parts that aren't exactly the same decide. A name that runs out of parts comes first.
- Empty parts count, so "a/" and "/a" have two parts each. Nothing is cleaned up, so "." and ".." are ordinary parts. If "/" is the terminator, each name is one part.
- Two parts compare as two names do above, except that "." comes before every other piece. A part that runs out of pieces still comes first: report, report.pdf, report 2.pdf.
- So parts that differ only in case or leading zeros go in the order of their bytes, whatever follows them: V1/b, v01/c, v1/a.

A folder's contents are the names that begin with exactly its path and then "/", at every depth. If the path already ends in "/", none is added, and the empty path gives the whole list. A path that has the terminator in it has no contents. If there are no contents, `find_folder`'s range is empty, and lies where they would stand.

`find_folder` makes two binary searches, so it looks at no more than 48 names of ten million. It fails with `BadOffset` if one of their offsets is outside the text. On a list that isn't in path order the range may be wrong, but it lies within the list.

## Windows paths
With `is_windows: true`, a backslash parts a path just as a slash does. It's off unless you ask, since a Unix file name may have a backslash in it. Search a list with the same setting that sorted it.

```stet
import local/natural_order

fn main() {
  text = [`C:\photos 2\a.jpg`, `C:\photos\b10.jpg`, `C:\photos/b2.jpg`, `C:\photos`].join("\n")
  var offsets = natural_order.find_offsets(text)
  natural_order.sort_paths(text, edit offsets, is_windows: true)
  // C:\photos, C:\photos/b2.jpg, C:\photos\b10.jpg, C:\photos 2\a.jpg

  range = natural_order.find_folder(text, offsets, "C:/photos", is_windows: true)
  Console.print("{range.from} to {range.to}")  // 1 to 3

  Console.print("{natural_order.is_path_before(`src\a.c`, "src.zip", is_windows: true)}")  // true
}
```

- A name is cut at each of the two marks, and its parts compare as above. So a folder's files are in one sequence, whichever mark each was written with.
- Empty parts still count, and nothing is cleaned up. `C:` is an ordinary part, and `c:` is another.
- Names that differ only in their marks go in the order of their bytes: `a/b`, `a\b`, and then the contents of both. The marks decide only between names whose parts are all the same.
- Either mark in a folder's path matches either mark in a name. If the path already ends in either, none is added.
- If one of the marks is the terminator, it ends a name, and only the other parts it.

## Windows line endings
If each line ends in a carriage return and a newline, find the names by the newline as usual, and pass `'\r'` as the terminator to every other call. The names then sort, read and search as they would with plain newlines, about as quickly, and nothing is copied. That goes for both orders, with or without `is_windows`, and the last line needs no ending.

```stet
import local/natural_order

fn main() {
  text = [`C:\photos\a.jpg`, `C:\photos.txt`, `C:\photos`].join("\r\n")
  var offsets = natural_order.find_offsets(text)  // Not '\r' here: a name starts after the newline.
  natural_order.sort_paths(text, edit offsets, '\r', is_windows: true)
  for offset in offsets {
    Console.print(natural_order.name_at(text, offset, '\r').utf8_lossy())
  }  // C:\photos, C:\photos\a.jpg, C:\photos.txt

  range = natural_order.find_folder(text, offsets, `C:\photos`, '\r', is_windows: true)
  Console.print("{range.from} to {range.to}")  // 1 to 2
}
```

This has two limits, and nothing checks them for you:
- The text's carriage returns and newlines all have to come as such pairs. A lone newline wouldn't end its name, and a lone carriage return would cut one short. The demo shows how to take mixed endings.
- The text can't have a byte order mark, which would be part of the first name.

Without `'\r'`, a carriage return is part of the name, which puts a folder after its contents.

## The demo
The demo uses natural order unless you give it `--paths` or `--windows-paths`. With both, it sorts Windows paths. Given any other argument, it names that on standard error, prints nothing else, and exits with 2.

    printf 'a.txt\na/b\na\n' | tmp/demo --paths
    printf '%s\n' 'a.txt' 'a\b' 'a' | tmp/demo --windows-paths

Its lines may end in a newline, or in a carriage return and a newline, and the two may be mixed. Neither ending is part of the name. Each line is printed with the ending that it came with, or a newline if it had none.

## Limits that nothing checks
- **The calls on one list need matching terminators and settings.** Search a list only after `sort_paths`, and with the terminator and `is_windows` that sorted it, or a folder's range may be wrong. If you pass `'\0'` to `find_offsets` but not to the sort, every name runs to the end of the text, and the sort may take quadratic time. Neither mistake gives a warning. The one exception is the pair of terminators for [Windows line endings](#windows-line-endings).
- **A folder that's listed as `photos/` is among its own contents.** That's how tar and zip list folders. A program that goes into each folder that it finds has to skip that name, or it will never end.
- **Full-width and Arabic digits aren't numbers.** They go by their bytes, so 第１０話 comes before 第２話.
- **A listing in UTF-16 or Shift JIS needs converting to UTF-8.** In UTF-16, which Windows PowerShell writes, zero bytes split each number, so page10 comes before page2. Shift JIS has the backslash's byte inside some characters, where a Windows path is then cut.

## Speed and memory
Ten million shuffled paths sort in about a third of a second on four cores, and long shared prefixes add little. Both sorts and `find_offsets` use all the cores that the program may, and give the same answer on any number of them.

These times are from one session on an x86-64 server with four cores and AVX-512, where they vary by up to a third from run to run. One core takes three or four times as long, and with only AVX2 a sort takes up to 70% longer. `find_offsets` adds about 0.03 s for ten million paths.

| Listing | `sort` | `sort_paths` | As Windows paths | Extra memory |
|-|-:|-:|-:|-:|
| Ten million paths, shuffled | 0.33 s | 0.57 s | 0.72 s | 75 MB |
| Five million file names, a fifth of them repeats | 0.14 s | 0.16 s | 0.19 s | 49 MB |
| Two million paths, under folders of 200 to 500 bytes | 0.12 s | 0.17 s | 0.15 s | 26 MB |
| Ten million paths that are in order but for the last 1% | 0.07 s | 0.10 s | 0.11 s | 39 MB |

A list is only quicker to sort if it's nearly in the order that you ask for. The bytes that you aren't sorting cost nothing, even in a buffer of gigabytes. NOTES.md lists the unusual inputs that are slower.

The extra memory is the program's peak, less the text and the offsets. A sort takes 4 bytes for each name, or 8 if the text is 4 GiB or more. Each core also takes 40 bytes for each name of the share that it's sorting, which is about 1 MB for up to 16 million names. A share is larger if one offset is repeated very often, if most names tie for a very long way, or by bad luck.

This measures the first two times of the first row. The top of bench/archive.stet shows how to time Windows paths, and bench/main.stet times other shapes of name.

    stet build bench/archive.stet -o tmp/archive
    tmp/archive make paths > tmp/paths.txt
    tmp/archive time tmp/paths.txt
    tmp/archive time-paths tmp/paths.txt

## What's proved
These hold for every text and every list of offsets, with `is_windows` on or off.

These are about sorting:
- Neither sort ever loses or repeats an offset.
- `sort` leaves the names in the order of `is_before`, and `sort_paths` in that of `is_path_before`. Names that are exactly the same are left in the order of their offsets.
- A sort fails exactly when an offset is negative or past the end of the text. It then moves nothing, and reports the first such offset.
- `is_before` and `is_path_before` follow the two orders' definitions, which take each run of digits at its exact value. That those definitions match the descriptions above is only tested.
- Each order is fixed: of two different names exactly one comes first, and no three go round in a circle. So the order of arrival can't change what a sort returns.

These are about folders:
- After `sort_paths`, a folder's contents stand together, with no other name among them. If the folder's own name is listed, it comes before them, and no other name comes between, except the same Windows path with other marks.
- On a list that's in path order for the same terminator and `is_windows`, `find_folder` returns exactly the folder's contents. If there are none, its empty range lies where they would stand.
- On any other list, `find_folder`'s range may be wrong, but it lies within the list. The call fails only if it meets an offset outside the text, and then reports that offset and its index.
- As Windows paths, a listing that's written all with backslashes comes out in the order that it has with slashes, and its folders are found at the same positions. This leaves out a terminator that's itself a slash or a backslash.

This is about Windows line endings:
- Take any text that has no carriage returns, and put one before each newline. Used as shown above, it has the same names, either sort puts its lines in the same order, and its folders are found at the same positions.

These are about the other calls:
- `find_offsets` returns the start of every name, once and in the text's order, and each is inside the text.
- `name_at` returns the bytes from its offset up to the next terminator or the end of the text.
- All seven calls end. None panics, unless you pass a letter or a digit as the terminator, or give `name_at` an offset outside the text.

The compiler sees to it that the text isn't changed, since it's only lent for reading.

A caller that says `must not panic` is refused `sort_paths`, though it's proved not to panic. Such a caller can say `must only panic explicitly` instead.

The proofs stop here:
- They're about a name's bytes, and not its characters.
- They say nothing of time or memory, and suppose that memory doesn't run out.
- They take Stet's own library as given, including that a parallel loop gives a plain loop's results.
- The two tables of shuffles, in entries.stet and piece_rows.stet, are checked row by row when the package is built. The proofs rely on that check.

## What's only tested
Tests check the following, and no proof covers them:
- That long prefixes, long shared folders and bad pivots add few passes, and that a long sorted run is kept. The times and memory above were measured by hand.
- That huge names, and a few names that pad a shared prefix differently, aren't much slower in an unlucky order than when they're shuffled, and that long shared folders aren't much slower in path order than in natural order, or as Windows paths than with slashes. test/speed.sh compares the CPU times of an optimized build.
- That the other bytes in a text of 2 to 4 GiB don't slow a sort, that a log of repeated paths isn't much slower with backslashes, and that mixed padding stays within the limit in NOTES.md. test/speed.sh checks those too, and plans.tests checks that such a log is spread over small buckets.
- All that the demo does with its arguments and with line endings.
- That `find_folder` looks at no more than 40 names of a million.
- That the built program gives these answers on several cores and with vector instructions. The scripts in test/ sort up to a million names at a time in both orders and as Windows paths, merge added names into a sorted run wherever they belong, and look for the first of many bad offsets. test/vectors.sh runs all but the last again in optimized builds, with and without AVX-512. slow/huge_text.stet, which is run by hand, tries texts on each side of 4 GiB, and a name of 1 GiB.
- That the orders' definitions are the ones that people expect. They're compared with lists that were put in order by hand, and with a plain model that shares no code with them.

## Changing the package
Run `stet test` after an edit. A change has to pass `stet prove --thorough` and `stet test --thorough --scripts`, which take several minutes. NOTES.md has the rules that it has to keep.

The sort is a multikey quicksort. Each offset has a 64-bit key beside it that caches the name's next few pieces. Names are split three ways on whole keys, so one split may look at several pieces, but never at a number's digits without its length. Only the names that tie go back to the text for more. Groups of up to 64 are finished by simpler sorts, and a merge sort finishes a group whose pivots keep being bad.

| To see how | Read |
|-|-|
| The orders are defined | order.stet and path_order.stet, which text_order.stet restates for names in a text |
| Names are found and cut into parts, and the hot loops are built for each order | scan.stet and names.stet |
| An offset and a cursor are packed into a place | places.stet and sources.stet |
| Groups are split, and two names are compared | multikey.stet, entries.stet and compare.stet |
| Each stage makes its keys | keys.stet, pieces.stet, piece_rows.stet and marks.stet |
| Keys are read from the text | reading.stet, row_reading.stet and rewinding.stet |
| Shared prefixes and folders are passed in one step | leaps.stet, folder_leaps.stet and prefix_starts.stet |
| A large sort is spread over the cores | plans.stet and buckets.stet |
| A long run that arrives in order is kept, and the rest merged into it | presorted.stet |
| A folder is found | folders.stet |

Each module's claims are beside its code, and most of its lemmas are in proofs/. ties.stet says what makes keys right, however they're read. proved.stet has the laws about several calls: the order of arrival, a folder's contents after a sort, backslashes in place of slashes, and Windows line endings.
