// Puts names in the order that people expect, with page2 before page10.
//
// A name is read as pieces, each of which is a whole run of digits or any other single byte. Names
// are compared by their first pieces that differ, and one that runs out of pieces comes first.
// Runs of digits go by value, and stand among the other bytes where the digits do in ASCII. A to Z
// count as a to z. Names that differ only in case or leading zeros go in the order of their bytes.

pub module

import parallel
import ./buckets
import ./names { Names }
import ./order
import ./presorted
import ./scan

// The byte that ends each name, which can be anything but an ASCII letter or digit.
pub type Terminator = names.Terminator

// The offset at `index` is negative, or past the end of the text.
pub data BadOffset { index: Int, offset: Int }

BadOffset is Shown {
  fn text(self) -> Text { "offset {@offset}, at index {@index}, is outside the text" }
}

// Reorders `offsets` so that their names are in natural order. A name starts at its offset, and
// ends before the next terminator or at the end of the text. Names that are exactly the same go in
// the order of their offsets, so the result never depends on the order that they arrived in.
pub fn sort(text: [u8], edit offsets: [Int], terminator: Terminator = '\n') fails BadOffset {
  claim fails == (old offsets).any(offset => offset < 0 or offset > text.size)
  claim if fails { offsets == old offsets }
  claim if fails bad {
    offsets.find_where(offset => offset < 0 or offset > text.size) == bad.index
      and bad.offset == offsets[bad.index]
  }

  tested claim is_permutation(offsets, old offsets)
  tested claim if succeeds {
    every i in 1..offsets.size {
      earlier = name_at(text, offsets[i - 1], terminator)
      later = name_at(text, offsets[i], terminator)
      is_before(earlier, later) or (earlier == later and offsets[i - 1] <= offsets[i])
    }
  }

  if parallel.find_where(offsets, offset => not 0 <= offset <= text.size) is some(index) {
    fail BadOffset { index, offset: offsets[index] }
  }

  source = Names { text, terminator }
  kept = presorted.count_kept(source, offsets)
  buckets.sort(source, edit offsets[kept..])
  presorted.merge(source, edit offsets, kept)
}

// Says whether `a` comes before `b`. Of two different names, exactly one comes before the other.
pub fn is_before(a: [u8], b: [u8]) -> Bool {
  claim result == order.comes_before(a, b)

  order.is_before(a, b)
}

// Returns the offset of each name in `text`, in the text's own order. The last name needs no
// terminator, and two terminators in a row have an empty name between them.
pub fn find_offsets(text: [u8], terminator: Terminator = '\n') -> List<Int> {
  tested claim every offset in result { 0 <= offset < text.size }

  scan.find_starts(Names { text, terminator })
}

// Borrows the name that starts at `offset`, without its terminator.
pub fn name_at(text: [u8], offset: Int, terminator: Terminator = '\n') -> [u8] {
  require 0 <= offset <= text.size

  rest = text[offset..]
  rest[..rest.find_or_end(terminator)]
}
