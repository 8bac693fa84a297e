# natural_order
Puts millions of names in the order that people expect, with page2 before page10. You give it one block of text and the offsets where names start, and it reorders only the offsets.

Add it to your program with `stet add PATH/TO/THIS/FOLDER local/natural_order`.

```stet
import local/natural_order

fn main() {
  text = "page10\npage2\nPage2\npage02\n"
  var offsets = natural_order.find_offsets(text)
  natural_order.sort(text, edit offsets)
  for offset in offsets {
    Console.print(natural_order.name_at(text, offset).utf8_lossy())  // Page2 page02 page2 page10
  }
}
```

| Call | What it does |
|-|-|
| `sort(text, edit offsets)` | Reorders the offsets. Fails with `BadOffset` if one is negative or past the end of the text. |
| `find_offsets(text)` | Returns where each name starts. |
| `name_at(text, offset)` | Borrows one name. The offset has to be one that `sort` accepts. |
| `is_before(a, b)` | Compares two names, as you'd need to search or merge sorted lists. |

A name ends before the next newline, or at the end of the text. The first three calls take another terminator as their last argument, such as `'\0'` for file names. It can be any byte but an ASCII letter or digit.

The demo sorts the lines of its input:

    stet build demo/main.stet -o tmp/demo
    printf 'page10\npage2\n' | tmp/demo

## The order
A name is read as pieces, each a whole run of digits or one other byte, and the first pieces that differ decide. A name that runs out of pieces comes first.
- Runs of digits go by value, however long they are. They stand among other bytes where the digits do in ASCII.
- A to Z count as a to z. Every other byte goes by its value, so accented letters come after z, and their case counts.
- Names that differ only in case or leading zeros go in the order of their bytes: A01, A1, a01, a1.
- Names that are exactly the same go in the order of their offsets.

## Speed
It's a multikey quicksort. Each offset has a 64-bit key beside it that caches the name's next few pieces (pieces.stet, and piece_rows.stet for eight names at once). Names are split three ways on those keys (entries.stet), and only those that tie go back to the text for more (multikey.stet, reading.stet). When a group seems to share a prefix, it's passed 32 bytes at a time, up to 1 KB in one step (leaps.stet). Small groups are finished by simpler sorts, and if pivots keep being bad, a merge sort finishes that group.

The pivots of a large sort's first splits are chosen from a sample (plans.stet). So each core can split a chunk of the offsets by itself, and then sort a bucket that fits its cache (buckets.stet). If the first seven eighths of the offsets or more are in order already, only the rest are sorted, and then merged in (presorted.stet).

`sort` and `find_offsets` use all the cores that the program may, and give the same answer on any number. `sort` takes 4 bytes for each name, or 8 if the text is 4 GiB or more. Each core also takes 40 bytes for each name of the bucket that it's sorting, which is about 1 MB unless one offset is repeated very often or the sample is unlucky.

These times are for listings of a file archive, on an x86-64 server with four cores and AVX-512. With only AVX2, `sort` takes up to 40% longer.

| Listing | `find_offsets` | `sort` | Both, on one core |
|-|-:|-:|-:|
| `paths`: ten million, shuffled | 30 ms | 300 ms | 1.2 s |
| `file_names`: five million, a fifth of them repeats | 6 ms | 110 ms | 0.46 s |
| `long_folders`: two million, under folders of 200 to 500 bytes | 23 ms | 100 ms | 0.42 s |
| `nearly_sorted`: ten million paths in order, but for the last 1% | 30 ms | 70 ms | 0.35 s |

    stet build bench/archive.stet -o tmp/archive
    tmp/archive make paths > tmp/paths.txt
    tmp/archive time tmp/paths.txt

These are for two million names of other shapes:

| Names | `sort` | `sort_with` and `is_before` |
|-|-:|-:|
| page123456.html | 0.04 s | 4.3 s |
| Paths with four numbers | 0.06 s | 8.5 s |
| A thousand names, repeated | 0.05 s | 6.3 s |
| A shared prefix of 500 bytes | 0.07 s | 90 s |
| A shared run of 500 digits | 0.16 s | 14 s |
| Already in order | 0.01 s | 0.07 s |

Ten million take about five times as long. To measure it yourself (add `compare` for the last column):

    stet build bench/main.stet -o tmp/bench
    tmp/bench 2000000

## What's proved
- `sort` fails exactly when an offset is negative or past the end of the text, and then moves nothing.
- `is_before` gives the order above, with each run of digits taken at its exact value. It always ends, and never panics.
- That order is fixed: of two different names exactly one comes first, and no three go round in a circle.

The compiler sees to it that the text isn't changed, since it's only lent for reading.

## What's only tested
- That `sort` never loses or repeats an offset, and that it ends with the names in that order, whatever order they arrived in. It's compared with a plain model on generated names, and with `is_before` on up to a million at a time, on several cores (test/millions.stet). slow/huge_text.stet, which is run by hand, tries texts on each side of 4 GiB.
- That long prefixes and bad pivots add few passes.
- Where `find_offsets` and `name_at` say that names start and end, and that each offset that's found is inside the text.

Many of the indexes and sums in `sort` and `find_offsets` are checked at run time, so a bug there would panic.
