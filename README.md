# natural_order
Puts millions of names in the order that people expect, with page2 before page10. You give it one block of text and the offsets where names start, and it reorders only the offsets. A second order, [path order](#path-order), keeps each folder's contents together, and can do that for [Windows paths](#windows-paths) too. A listing from Windows may also have [its line endings](#windows-line-endings).

Add it to your program with `stet add PATH/TO/THIS/FOLDER local/natural_order`.

```stet
import local/natural_order

fn main() {
  text = "page10\npage2\nPage2\npage02\n"
  var offsets = natural_order.find_offsets(text)
  natural_order.sort(text, edit offsets)
  for offset in offsets {
    Console.print(natural_order.name_at(text, offset).utf8_lossy())  // Page2 page02 page2 page10
  }
}
```

| Call | What it does |
|-|-|
| `sort(text, edit offsets)` | Reorders the offsets. Fails with `BadOffset` if one is negative or past the end of the text. |
| `find_offsets(text)` | Returns where each name starts. |
| `name_at(text, offset)` | Borrows one name. The offset has to be one that `sort` accepts. |
| `is_before(a, b)` | Compares two names, as you'd need to search or merge sorted lists. |
| `sort_paths(text, edit offsets)` | Does what `sort` does, in path order. |
| `is_path_before(a, b)` | Compares two names in path order. |
| `find_folder(text, offsets, path)` | Returns the `Range` of positions that holds a folder's contents, among offsets in path order. |

A name ends before the next newline, or at the end of the text. Each call that takes the text can take another terminator after the arguments above, such as `'\0'` for file names. It can be any byte but an ASCII letter or digit. The three calls for paths also take `is_windows: true`.

The demo sorts the lines of its input:

    stet build demo/main.stet -o tmp/demo
    printf 'page10\npage2\n' | tmp/demo
    printf 'a.txt\na/b\na\n' | tmp/demo --paths
    printf '%s\n' 'a.txt' 'a\b' 'a' | tmp/demo --windows-paths

With both arguments it sorts Windows paths. Given any other, it names that on standard error, prints nothing else, and exits with 2.

Its lines may end in a newline, or in a carriage return and a newline, and the two may be mixed. Neither ending is part of the name. Each line is printed with the ending that it came with, or a newline if it had none.

## The order
A name is read as pieces, each a whole run of digits or one other byte, and the first pieces that differ decide. A name that runs out of pieces comes first.
- Runs of digits go by value, however long they are. They stand among other bytes where the digits do in ASCII.
- Only 0 to 9 are digits, and the text needn't be UTF-8.
- A to Z count as a to z. Every other byte goes by its value, so accented letters come after z, and their case counts.
- Names that differ only in case or leading zeros go in the order of their bytes: A01, A1, a01, a1.
- Names that are exactly the same go in the order of their offsets.

## Path order
```stet
import local/natural_order

fn main() {
  text = "photos.txt\nphotos/b10.jpg\nphotos 2/a.jpg\nphotos/b2.jpg\nphotos\n"
  var offsets = natural_order.find_offsets(text)
  natural_order.sort_paths(text, edit offsets)
  // photos, photos/b2.jpg, photos/b10.jpg, photos.txt, photos 2/a.jpg

  range = natural_order.find_folder(text, offsets, "photos")  // From 1 up to 3.
  for offset in offsets[range.from..range.to] {
    Console.print(natural_order.name_at(text, offset).utf8_lossy())  // photos/b2.jpg photos/b10.jpg
  }

  Console.print("{natural_order.is_path_before("report.pdf", "report 2.pdf")}")  // true
}
```

A name is cut into parts at each "/", and the first parts that aren't exactly the same decide. A name that runs out of parts comes first.
- Empty parts count, so "a/" and "/a" have two parts each. Nothing is cleaned up, so "." and ".." are ordinary parts. If "/" is the terminator, each name is one part.
- Two parts compare as two names do above, except that "." comes before every other piece. A part that runs out of pieces still comes first: report, report.pdf, report 2.pdf.
- So parts that differ only in case or leading zeros go in the order of their bytes, whatever follows them: V1/b, v01/c, v1/a.

A folder's contents are the names that begin with exactly its path and then "/", at every depth. If the path already ends in "/", none is added, and the empty path gives the whole list. A path that has the terminator in it has no contents. If there are no contents, `find_folder`'s range is empty, and lies where they would stand.

`find_folder` makes two binary searches, so it looks at no more than 48 names of ten million. It fails with `BadOffset` if one of their offsets is outside the text. On a list that isn't in path order the range may be wrong, but it lies within the list.

## Windows paths
With `is_windows: true`, a backslash parts a path just as a slash does. It's off unless you ask, since a Unix file name may have a backslash in it. Search a list with the same setting that sorted it.

```stet
import local/natural_order

fn main() {
  text = [`C:\photos 2\a.jpg`, `C:\photos\b10.jpg`, `C:\photos/b2.jpg`, `C:\photos`].join("\n")
  var offsets = natural_order.find_offsets(text)
  natural_order.sort_paths(text, edit offsets, is_windows: true)
  // C:\photos, C:\photos/b2.jpg, C:\photos\b10.jpg, C:\photos 2\a.jpg

  range = natural_order.find_folder(text, offsets, "C:/photos", is_windows: true)
  Console.print("{range.from} to {range.to}")  // 1 to 3

  Console.print("{natural_order.is_path_before(`src\a.c`, "src.zip", is_windows: true)}")  // true
}
```

- A name is cut at each of the two marks, and its parts compare as above. So a folder's files are in one sequence, whichever mark each was written with.
- Empty parts still count, and nothing is cleaned up. `C:` is an ordinary part, and `c:` is another.
- Names that differ only in their marks go in the order of their bytes: `a/b`, `a\b`, and then the contents of both. The marks decide only between names whose parts are all the same.
- Either mark in a folder's path matches either mark in a name. If the path already ends in either, none is added.
- If one of the marks is the terminator, it ends a name, and only the other parts it.

## Windows line endings
If each line ends in a carriage return and a newline, find the names by the newline as usual, and pass `'\r'` as the terminator to every other call. The names then sort, read and search as they would with plain newlines, about as quickly, and nothing is copied. That goes for both orders, with or without `is_windows`, and the last line needs no ending.

```stet
import local/natural_order

fn main() {
  text = [`C:\photos\a.jpg`, `C:\photos.txt`, `C:\photos`].join("\r\n")
  var offsets = natural_order.find_offsets(text)  // Not '\r' here: a name starts after the newline.
  natural_order.sort_paths(text, edit offsets, '\r', is_windows: true)
  for offset in offsets {
    Console.print(natural_order.name_at(text, offset, '\r').utf8_lossy())
  }  // C:\photos, C:\photos\a.jpg, C:\photos.txt

  range = natural_order.find_folder(text, offsets, `C:\photos`, '\r', is_windows: true)
  Console.print("{range.from} to {range.to}")  // 1 to 2
}
```

This has two limits, and nothing checks them for you:
- The text's carriage returns and newlines all have to come as such pairs. A lone newline wouldn't end its name, and a lone carriage return would cut one short. The demo shows how to take mixed endings.
- The text can't have a byte order mark, which would be part of the first name.

Without `'\r'`, a carriage return is part of the name, which puts a folder after its contents.

## Speed
It's a multikey quicksort. Each offset has a 64-bit key beside it that caches the name's next few pieces (pieces.stet, and piece_rows.stet for eight names at once). Names are split three ways on those keys (entries.stet), and only those that tie go back to the text for more (multikey.stet, reading.stet). When a group seems to share a prefix, it's passed 32 bytes at a time, up to 1 KB in one step (leaps.stet). Small groups are finished by simpler sorts, and if pivots keep being bad, a merge sort finishes that group.

The pivots of a large sort's first splits are chosen from a sample (plans.stet). So each core can split a chunk of the offsets by itself, and then sort a bucket that fits its cache (buckets.stet). If the first seven eighths of the offsets or more are in order already, only the rest are sorted, and then merged in (presorted.stet).

Path order uses the same sort, a part at a time. Folders that a group shares are passed up to 1 KB in one step, however many they are (folder_leaps.stet). Windows paths pass them whichever marks they have, and only those whose parts all tie are read again for their marks. The hot loops are built twice, so that other names aren't tested for backslashes.

The bytes that you aren't sorting cost nothing, so short names sort about as quickly in a buffer of gigabytes, whatever else it holds.

Both sorts and `find_offsets` use all the cores that the program may, and give the same answer on any number. Either sort takes 4 bytes for each name, or 8 if the text is 4 GiB or more. Each core also takes 40 bytes for each name of the bucket that it's sorting, which is about 1 MB for up to 16 million names. A bucket is larger if one offset is repeated very often, if the sample is unlucky, or if most names tie for so many keys that the planned splits run out.

These times are for listings of a file archive, on an x86-64 server with four cores and AVX-512. With only AVX2, a sort takes up to 70% longer.

| Listing | `find_offsets` | `sort` | Both, on one core |
|-|-:|-:|-:|
| `paths`: ten million, shuffled | 30 ms | 300 ms | 1.2 s |
| `file_names`: five million, a fifth of them repeats | 6 ms | 110 ms | 0.46 s |
| `long_folders`: two million, under folders of 200 to 500 bytes | 23 ms | 100 ms | 0.42 s |
| `nearly_sorted`: ten million paths in order, but for the last 1% | 30 ms | 70 ms | 0.35 s |

Here are the two sorts side by side. The memory is the program's peak, less the text and the offsets, and includes what `find_offsets` takes.

| Listing | `sort` | Memory | `sort_paths` | Memory | `find_offsets` and `sort_paths`, on one core |
|-|-:|-:|-:|-:|-:|
| `paths` | 310 ms | 77 MB | 500 ms | 72 MB | 2.0 s |
| `file_names` | 125 ms | 50 MB | 150 ms | 50 MB | 0.57 s |
| `long_folders` | 105 ms | 26 MB | 140 ms | 26 MB | 0.65 s |
| `nearly_sorted` | 70 ms | 40 MB | 400 ms | 75 MB | 1.9 s |
| `nearly_by_path`: the same, but nearly in path order | 315 ms | 79 MB | 105 ms | 39 MB | 0.44 s |

Each sort only keeps a run that's in its own order. A list that's in the other order takes about as long as a shuffled one.

Windows paths take a tenth to a quarter longer than the same listing with slashes. These times are from busier days, so compare them only within a row.

| Listing | `sort_paths`, with slashes | As Windows paths, with backslashes | With both marks, at random |
|-|-:|-:|-:|
| `paths` | 575 ms | 650 ms | 625 ms |
| `file_names` | 180 ms | 210 ms | 205 ms |
| `long_folders` | 180 ms | 200 ms | 220 ms |
| `nearly_by_path` | 115 ms | 130 ms | 645 ms, since that puts its repeated paths out of order |
| A log of ten million lines, drawn from 300 paths | 585 ms | 680 ms | Not timed |

    stet build bench/archive.stet -o tmp/archive
    tmp/archive make paths > tmp/paths.txt
    tmp/archive time tmp/paths.txt
    tmp/archive time-paths tmp/paths.txt
    tr / '\\' < tmp/paths.txt > tmp/windows.txt
    tmp/archive time-windows tmp/windows.txt

These are for two million names of other shapes:

| Names | `sort` | `sort_with` and `is_before` |
|-|-:|-:|
| page123456.html | 0.04 s | 4.3 s |
| Paths with four numbers | 0.06 s | 8.5 s |
| A thousand names, repeated | 0.05 s | 6.3 s |
| A shared prefix of 500 bytes | 0.07 s | 90 s |
| A shared run of 500 digits | 0.16 s | 14 s |
| Already in order | 0.01 s | 0.07 s |

Ten million take about five times as long. To measure it yourself (add `compare` for the last column):

    stet build bench/main.stet -o tmp/bench
    tmp/bench 2000000

## What's proved
These hold for every text and every list of offsets, with `is_windows` on or off.

Sorting:
- Neither sort ever loses or repeats an offset.
- `sort` leaves the names in the order of `is_before`, and `sort_paths` in that of `is_path_before`. Names that are exactly the same are left in the order of their offsets.
- A sort fails exactly when an offset is negative or past the end of the text. It then moves nothing, and reports the first such offset.
- `is_before` and `is_path_before` follow the two orders' definitions, which take each run of digits at its exact value. That those definitions match the descriptions above is only tested.
- Each order is fixed: of two different names exactly one comes first, and no three go round in a circle. So the order of arrival can't change what a sort returns.

Folders:
- After `sort_paths`, a folder's contents stand together, with no other name among them. If the folder's own name is listed, it comes before them, and no other name comes between, except the same Windows path with other marks.
- On a list that's in path order for the same terminator and `is_windows`, `find_folder` returns exactly the folder's contents. If there are none, its empty range lies where they would stand.
- On any other list, `find_folder`'s range may be wrong, but it lies within the list. The call fails only if it meets an offset outside the text, and then reports that offset and its index.
- As Windows paths, a listing that's written all with backslashes comes out in the order that it has with slashes, and its folders are found at the same positions. This leaves out a terminator that's itself a slash or a backslash.

Windows line endings:
- Take any text that has no carriage returns, and put one before each newline. Used as shown above, it has the same names, either sort puts its lines in the same order, and its folders are found at the same positions.

The rest:
- `find_offsets` returns the start of every name, once and in the text's order, and each is inside the text.
- `name_at` returns the bytes from its offset up to the next terminator or the end of the text.
- All seven calls end. None panics, unless you pass a letter or a digit as the terminator, or give `name_at` an offset outside the text.

The compiler sees to it that the text isn't changed, since it's only lent for reading.

The proofs stop here:
- They're about a name's bytes, and not its characters. Shift JIS has the backslash's byte inside some characters, where a Windows path is then cut. So convert such a listing to UTF-8 first.
- They say nothing of time or memory, and suppose that memory doesn't run out.
- They take Stet's own library as given, including that a parallel loop gives a plain loop's results.
- The two tables of shuffles, in entries.stet and piece_rows.stet, are checked row by row when the package is built. The proofs rely on that check.

To read them, start with the orders' definitions in order.stet and path_order.stet, which text_order.stet restates for names in a text. ties.stet says what makes keys right, however they're read. Each module's claims are beside its code, and most of its lemmas are in proofs/. proved.stet has the claims about the order of arrival, about a folder's contents after a sort, about backslashes in place of slashes, and about Windows line endings.

## What's only tested
- That long prefixes, long shared folders and bad pivots add few passes, and that a long sorted run is kept. The times and memory above were measured by hand.
- That huge names, and a few names that pad a shared prefix differently, aren't much slower in an unlucky order than when they're shuffled, and that long shared folders aren't much slower in path order than in natural order, or as Windows paths than with slashes. test/speed.sh compares the CPU times of an optimized build.
- That the other bytes in a text of 2 to 4 GiB don't slow a sort, that a log of repeated paths isn't much slower with backslashes, and that mixed padding stays within the limit in NOTES.md. test/speed.sh checks those too, and plans.tests checks that such a log is spread over small buckets.
- All that the demo does with its arguments and with line endings.
- That `find_folder` looks at no more than 40 names of a million.
- That the built program gives these answers on several cores and with vector instructions. The scripts in test/ sort up to a million names at a time in both orders and as Windows paths, merge added names into a sorted run wherever they belong, and look for the first of many bad offsets. test/vectors.sh runs all but the last again in optimized builds, with and without AVX-512. slow/huge_text.stet, which is run by hand, tries texts on each side of 4 GiB, and a name of 1 GiB.
- That the orders' definitions are the ones that people expect. They're compared with lists that were put in order by hand, and with a plain model that shares no code with them.
