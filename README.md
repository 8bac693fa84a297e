# natural_order
Puts millions of names in the order that people expect, with page2 before page10. You give it one block of text and the offsets where names start, and it reorders only the offsets.

Add it to your program with `stet add PATH/TO/THIS/FOLDER local/natural_order`.

```stet
import local/natural_order

fn main() {
  text = "page10\npage2\nPage2\npage02\n"
  var offsets = natural_order.find_offsets(text)
  natural_order.sort(text, edit offsets)
  for offset in offsets {
    Console.print(natural_order.name_at(text, offset).utf8_lossy())  // Page2 page02 page2 page10
  }
}
```

| Call | What it does |
|-|-|
| `sort(text, edit offsets)` | Reorders the offsets. Fails with `BadOffset` if one is negative or past the end of the text. |
| `find_offsets(text)` | Returns where each name starts. |
| `name_at(text, offset)` | Borrows one name. The offset has to be one that `sort` accepts. |
| `is_before(a, b)` | Compares two names, as you'd need to search or merge sorted lists. |

A name ends before the next newline, or at the end of the text. The first three calls take another terminator as their last argument, such as `'\0'` for file names. It can be any byte but an ASCII letter or digit.

The demo sorts the lines of its input:

    stet build demo/main.stet -o tmp/demo
    printf 'page10\npage2\n' | tmp/demo

## The order
A name is read as pieces, each a whole run of digits or one other byte, and the first pieces that differ decide. A name that runs out of pieces comes first.
- Runs of digits go by value, however long they are. They stand among other bytes where the digits do in ASCII.
- A to Z count as a to z. Every other byte goes by its value, so accented letters come after z, and their case counts.
- Names that differ only in case or leading zeros go in the order of their bytes: A01, A1, a01, a1.
- Names that are exactly the same go in the order of their offsets.

## Speed
It's a multikey quicksort. Each offset has a 64-bit key beside it that caches the name's next few pieces (pieces.stet, and piece_rows.stet for eight names at once). Names are split three ways on those keys (entries.stet), and only those that tie go back to the text for more (multikey.stet, reading.stet). When a group seems to share a prefix, it's passed 32 bytes at a time, up to 1 KB in one step (leaps.stet). Small groups are finished by simpler sorts, and if pivots keep being bad, a merge sort finishes that group.

The pivots of a large sort's first splits are chosen from a sample (plans.stet). So each core can split a chunk of the offsets by itself, and then sort a bucket that fits its cache (buckets.stet). If the first seven eighths of the offsets or more are in order already, only the rest are sorted, and then merged in (presorted.stet).

`sort` and `find_offsets` use all the cores that the program may, and give the same answer on any number. `sort` takes 4 bytes for each name, or 8 if the text is 4 GiB or more. Each core also takes 40 bytes for each name of the bucket that it's sorting, which is about 1 MB for up to 16 million names. A bucket is larger if one offset is repeated very often, if the sample is unlucky, or if most names tie for so many keys that the planned splits run out.

These times are for listings of a file archive, on an x86-64 server with four cores and AVX-512. With only AVX2, `sort` takes up to 40% longer.

| Listing | `find_offsets` | `sort` | Both, on one core |
|-|-:|-:|-:|
| `paths`: ten million, shuffled | 30 ms | 300 ms | 1.2 s |
| `file_names`: five million, a fifth of them repeats | 6 ms | 110 ms | 0.46 s |
| `long_folders`: two million, under folders of 200 to 500 bytes | 23 ms | 100 ms | 0.42 s |
| `nearly_sorted`: ten million paths in order, but for the last 1% | 30 ms | 70 ms | 0.35 s |

    stet build bench/archive.stet -o tmp/archive
    tmp/archive make paths > tmp/paths.txt
    tmp/archive time tmp/paths.txt

These are for two million names of other shapes:

| Names | `sort` | `sort_with` and `is_before` |
|-|-:|-:|
| page123456.html | 0.04 s | 4.3 s |
| Paths with four numbers | 0.06 s | 8.5 s |
| A thousand names, repeated | 0.05 s | 6.3 s |
| A shared prefix of 500 bytes | 0.07 s | 90 s |
| A shared run of 500 digits | 0.16 s | 14 s |
| Already in order | 0.01 s | 0.07 s |

Ten million take about five times as long. To measure it yourself (add `compare` for the last column):

    stet build bench/main.stet -o tmp/bench
    tmp/bench 2000000

## What's proved
These hold for every text and every list of offsets, on every path through the code.
- `sort` never loses or repeats an offset.
- It leaves the names in the order of `is_before`, and names that are exactly the same in the order of their offsets.
- It fails exactly when an offset is negative or past the end of the text. It then moves nothing, and reports the first such offset.
- `is_before` gives the order above, with each run of digits taken at its exact value.
- That order is fixed: of two different names exactly one comes first, and no three go round in a circle. So the order of arrival can't change what `sort` returns.
- `find_offsets` returns the start of every name, once and in the text's order, and each is inside the text.
- `name_at` returns the bytes from its offset up to the next terminator or the end of the text.
- All four calls end, and none panics, unless `name_at` is given an offset outside the text.

The compiler sees to it that the text isn't changed, since it's only lent for reading.

The proofs stop here:
- They say nothing of time or memory, and suppose that memory doesn't run out.
- They take Stet's own library as given, including that a parallel loop gives a plain loop's results.
- The two tables of shuffles, in entries.stet and piece_rows.stet, are checked row by row when the package is built. The proofs rely on that check.

To read them, start with the order's definition in order.stet, which text_order.stet restates for names in a text. ties.stet says what makes keys right, however they're read. Each module's claims are beside its code, and most of its lemmas are in proofs/. proved.stet has the claim about the order of arrival.

## What's only tested
- That long prefixes and bad pivots add few passes, and that a long sorted run is kept. The times and memory above were measured by hand.
- That huge names, and a few names that pad a shared prefix differently, aren't much slower in an unlucky order than when they're shuffled. test/speed.sh compares the CPU times of an optimized build.
- That the built program gives these answers on several cores and with vector instructions. The scripts in test/ sort up to a million names at a time, merge added names into a sorted run wherever they belong, and look for the first of many bad offsets. test/vectors.sh runs the first two again in optimized builds, with and without AVX-512. slow/huge_text.stet, which is run by hand, tries texts on each side of 4 GiB, and a name of 1 GiB.
- That the order's definition is the one that people expect. It's compared with a list that was put in order by hand, and with a plain model that shares no code with it.
