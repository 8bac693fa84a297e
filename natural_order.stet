// Puts names in the order that people expect, with page2 before page10.
//
// A name is read as pieces, each of which is a whole run of digits or any other single byte. Names
// are compared by their first pieces that differ, and one that runs out of pieces comes first.
// Runs of digits go by value, and stand among the other bytes where the digits do in ASCII. A to Z
// count as a to z. Names that differ only in case or leading zeros go in the order of their bytes.
//
// Path order keeps each folder together. A name is cut into parts at each "/", the first parts that
// aren't exactly the same decide, and a name that runs out of parts comes first. Parts compare as
// names do above, except that "." comes before every other piece.
//
// With `is_windows`, a backslash parts a path just as a slash does. Names that differ only in which
// of the two marks they have go in the order of their bytes.
//
// If every line ends in "\r\n", call `find_offsets` as usual, and pass '\r' as the terminator to
// the other calls.

pub module

import parallel
import ./buckets
import ./folders
import ./names { Names, Order }
import ./order
import ./path_order
import ./presorted
import ./scan
import ./text_order

// The byte that ends each name, which can be anything but an ASCII letter or digit.
pub type Terminator = names.Terminator

// The offset at `index` is negative, or past the end of the text.
pub data BadOffset { index: Int, offset: Int }

BadOffset is Shown {
  fn text(self) -> Text { "offset {@offset}, at index {@index}, is outside the text" }
}

// The positions in a list from `from` up to `to`, which is left out.
pub data Range { from: Int, to: Int }

// Reorders `offsets` so that their names are in natural order. A name starts at its offset, and
// ends before the next terminator or at the end of the text. Names that are exactly the same go in
// the order of their offsets, so the result never depends on the order that they arrived in.
pub fn sort(text: [u8], edit offsets: [Int], terminator: Terminator = '\n') fails BadOffset {
  claim fails == (old offsets).any(offset => offset < 0 or offset > text.size)
  claim if fails { offsets == old offsets }
  claim if fails bad {
    offsets.find_where(offset => offset < 0 or offset > text.size) == bad.index
      and bad.offset == offsets[bad.index]
  }

  claim is_permutation(offsets, old offsets)
  claim never panics
  claim terminates
  claim if succeeds {
    every i in 1..offsets.size {
      earlier = name_at(text, offsets[i - 1], terminator)
      later = name_at(text, offsets[i], terminator)
      is_before(earlier, later) or (earlier == later and offsets[i - 1] <= offsets[i])
    }
  }

  sort_names(Names { text, terminator }, edit offsets)
}

// Does the same in path order, in which each folder's contents stand together. With `is_windows`, a
// backslash parts a path as a slash does.
pub fn sort_paths(
  text: [u8],
  edit offsets: [Int],
  terminator: Terminator = '\n',
  is_windows: Bool = false,
) fails BadOffset {
  claim fails == (old offsets).any(offset => offset < 0 or offset > text.size)
  claim if fails { offsets == old offsets }
  claim if fails bad {
    offsets.find_where(offset => offset < 0 or offset > text.size) == bad.index
      and bad.offset == offsets[bad.index]
  }

  claim is_permutation(offsets, old offsets)
  claim never panics
  claim terminates
  claim if succeeds {
    every i in 1..offsets.size {
      earlier = name_at(text, offsets[i - 1], terminator)
      later = name_at(text, offsets[i], terminator)
      is_path_before(earlier, later, is_windows)
        or (earlier == later and offsets[i - 1] <= offsets[i])
    }
  }

  // This is what `find_folder` needs.
  claim if succeeds {
    folders.is_in_path_order(Names { text, terminator, order: Order.of_paths(is_windows) }, offsets)
  }

  sort_names(Names { text, terminator, order: Order.of_paths(is_windows) }, edit offsets)
  spec source = Names { text, terminator, order: Order.of_paths(is_windows) }
  prove every i in 1..offsets.size {
    not path_order.parts_come_before(
      source.plain_name(offsets[i]),
      source.plain_name(offsets[i - 1]),
    )
  } by {
    path_order.parts_have_one_order(
      source.plain_name(offsets[i]),
      source.plain_name(offsets[i - 1]),
      [],
    )
  }
}

fn sort_names(source: Names, edit offsets: [Int]) fails BadOffset {
  claim fails == (old offsets).any(offset => offset < 0 or offset > source.text.size)
  claim if fails { offsets == old offsets }
  claim if fails bad {
    offsets.find_where(offset => offset < 0 or offset > source.text.size) == bad.index
      and bad.offset == offsets[bad.index]
  }

  claim is_permutation(offsets, old offsets)
  claim never panics
  claim terminates
  claim if succeeds {
    every i in 1..offsets.size { are_neighbors(source, offsets[i - 1], offsets[i]) }
  }

  if parallel.find_where(offsets, offset => not 0 <= offset <= source.text.size) is some(index) {
    fail BadOffset { index, offset: offsets[index] }
  }

  kept = presorted.count_kept(source, offsets)
  buckets.sort(source, edit offsets[kept..])
  presorted.merge(source, edit offsets, kept)
  prove every i in 1..offsets.size { are_neighbors(source, offsets[i - 1], offsets[i]) } by {
    text_order.standing_is_the_order(source, offsets[i - 1], offsets[i])
  }
}

// Says whether `a` comes before `b`. Of two different names, exactly one comes before the other.
pub fn is_before(a: [u8], b: [u8]) -> Bool {
  claim result == order.comes_before(a, b, false)
  claim never panics
  claim terminates

  order.is_before(a, b)
}

// Says whether `a` comes before `b` in path order. Of two different names, exactly one does.
pub fn is_path_before(a: [u8], b: [u8], is_windows: Bool = false) -> Bool {
  claim result == path_order.comes_before(a, b, is_windows)
  claim never panics
  claim terminates

  path_order.is_before(a, b, is_windows)
}

// Returns the positions of a folder's contents, at every depth, among offsets in path order. Those
// are the names that begin with exactly `path` and then "/", which isn't added if `path` ends with
// one. If there are none, the range is empty and lies where they would stand. The empty path gives
// the whole list.
//
// With `is_windows`, which the sort has to have had too, either mark in `path` matches either mark
// in a name. A path that has the terminator in it has no contents.
//
// It looks at only a few dozen of the offsets, and fails if one of those is outside the text.
pub fn find_folder(
  text: [u8],
  offsets: [Int],
  path: [u8],
  terminator: Terminator = '\n',
  is_windows: Bool = false,
) -> Range fails BadOffset {
  spec source = Names { text, terminator, order: Order.of_paths(is_windows) }
  claim if fails bad {
    offsets.get(bad.index) == bad.offset and not 0 <= bad.offset <= text.size
  }

  claim if succeeds { 0 <= result.from <= result.to <= offsets.size }
  claim if folders.is_in_path_order(source, offsets) {
    succeeds and folders.holds_contents(source, offsets, path, result)
  }

  claim never panics
  claim terminates

  folders.find(Names { text, terminator, order: Order.of_paths(is_windows) }, offsets, path)
}

// Returns the offset of each name in `text`, in the text's own order. The last name needs no
// terminator, and two terminators in a row have an empty name between them.
pub fn find_offsets(text: [u8], terminator: Terminator = '\n') -> List<Int> {
  claim every offset in result { 0 <= offset < text.size }

  // Each name is found once, and they're in order.
  claim result.size == scan.name_count(text, terminator)
  claim every number, offset in result { scan.is_start(text, terminator, number, offset) }
  claim never panics
  claim terminates

  scan.find_starts(Names { text, terminator })
}

// Borrows the name that starts at `offset`, without its terminator.
pub fn name_at(text: [u8], offset: Int, terminator: Terminator = '\n') -> [u8] {
  require 0 <= offset <= text.size
  claim offset + result.size <= text.size and result == text[offset..offset + result.size]
  claim not result.has(terminator)
  claim offset + result.size == text.size or text[offset + result.size] == terminator
  claim result == Names { text, terminator }.name(offset)
  claim never panics
  claim terminates

  rest = text[offset..]
  rest[..rest.find_or_end(terminator)]
}

// No text is skipped or found twice: each name that's found starts just after the one before it.
pub proof fn names_cover_the_text(text: [u8], terminator: Terminator, offsets: [Int], number: Int) {
  require offsets == find_offsets(text, terminator)
  claim if text.size > 0 { offsets.size > 0 and offsets[0] == 0 }
  claim if 0 <= number < offsets.size {
    end = offsets[number] + name_at(text, offsets[number], terminator).size
    if number + 1 < offsets.size { offsets[number + 1] == end + 1 } else { end + 1 >= text.size }
  }

  if 0 <= number < offsets.size {
    end = offsets[number] + name_at(text, offsets[number], terminator).size
    scan.next_start(text, terminator, number, offsets[number], end)
    if number + 1 < offsets.size {
      scan.start_is_unique(text, terminator, number + 1, offsets[number + 1], end + 1)
    }
  }
}

internal spec fn are_neighbors(source: Names, a: Int, b: Int) -> Bool {
  source.has(a)
    and source.has(b)
    and (text_order.comes_before(source, source.name(a), source.name(b))
      or (source.name(a) == source.name(b) and a <= b))
}
