# natural_order
Puts millions of names in the order that people expect, with page2 before page10. You give it one block of text and the offsets where names start, and it reorders only the offsets.

Add it to your program with `stet add PATH/TO/THIS/FOLDER local/natural_order`.

```stet
import local/natural_order

fn main() {
  text = "page10\npage2\nPage2\npage02\n"
  var offsets = natural_order.find_offsets(text)
  natural_order.sort(text, edit offsets)
  for offset in offsets {
    Console.print(natural_order.name_at(text, offset).utf8_lossy())  // Page2 page02 page2 page10
  }
}
```

| Call | What it does |
|-|-|
| `sort(text, edit offsets)` | Reorders the offsets. Fails with `BadOffset` if one is negative or past the end of the text. |
| `find_offsets(text)` | Returns where each name starts. |
| `name_at(text, offset)` | Borrows one name. The offset has to be one that `sort` accepts. |
| `is_before(a, b)` | Compares two names, as you'd need to search or merge sorted lists. |

A name ends before the next newline, or at the end of the text. The first three calls take another terminator as their last argument, such as `'\0'` for file names. It can be any byte but an ASCII letter or digit.

The demo sorts the lines of its input:

    stet build demo/main.stet -o tmp/demo
    printf 'page10\npage2\n' | tmp/demo

## The order
A name is read as pieces, each a whole run of digits or one other byte, and the first pieces that differ decide. A name that runs out of pieces comes first.
- Runs of digits go by value, however long they are. They stand among other bytes where the digits do in ASCII.
- A to Z count as a to z. Every other byte goes by its value, so accented letters come after z, and their case counts.
- Names that differ only in case or leading zeros go in the order of their bytes: A01, A1, a01, a1.
- Names that are exactly the same go in the order of their offsets.

## Speed
It's a multikey quicksort. Each offset has a 64-bit key beside it that caches the name's next few pieces (keys.stet). Names are split three ways on those keys (entries.stet), and only those that tie go back to the text for more (multikey.stet). When a group seems to share a prefix, it's passed 32 bytes at a time, up to 1 KB in one step (leaps.stet). If pivots keep being bad, a merge sort finishes that group.

It uses one core, and 16 bytes for each name, or 24 if the text is 4 GiB or more. The merge sort needs some more while it runs. These times are for two million names on one x86-64 server:

| Names | `sort` | `sort_with` and `is_before` |
|-|-:|-:|
| page123456.html | 0.3 s | 4.3 s |
| Paths with four numbers | 0.6 s | 8.5 s |
| A thousand names, repeated | 0.3 s | 6.3 s |
| A shared prefix of 500 bytes | 0.4 s | 90 s |
| A shared run of 500 digits | 0.8 s | 14 s |
| Already in order | 0.2 s | 0.07 s |

Ten million take about five times as long. To measure it yourself (add `compare` for the last column):

    stet build bench/main.stet -o tmp/bench
    tmp/bench 2000000

## What's proved
- `sort` never loses or repeats an offset.
- `sort` fails exactly when an offset is negative or past the end of the text, and then moves nothing.
- `is_before` gives the order above, with each run of digits taken at its exact value. It always ends, and never panics.
- That order is fixed: of two different names exactly one comes first, and no three go round in a circle.

The compiler sees to it that the text isn't changed, since it's only lent for reading.

## What's only tested
- That `sort` ends with the names in that order, whatever order they arrived in. It's compared with a plain model on generated names, and with `is_before` on a million at a time (test/millions.stet). slow/huge_text.stet, which is run by hand, tries texts on each side of 4 GiB.
- That long prefixes and bad pivots add few passes.
- Where `find_offsets` and `name_at` say that names start and end.

Some of the sort's indexes and sums are checked at run time, so a bug there would panic.
