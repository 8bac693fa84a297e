// Finds a folder's contents in a list that's in path order, by a binary search for each end.

part proofs/folders

import ./names { Names }
import ./natural_order { BadOffset, Range, name_at }
import ./order
import ./path_order {
  first_part, has_more_parts, is_mark, later_parts, parts_come_before, with_slashes,
}

// What the names of a folder's contents begin with, when all their marks are slashes.
pub spec fn contents_start(path: [u8], is_windows: Bool) -> [u8] {
  plain = with_slashes(path, is_windows)
  if plain.size == 0 or plain.last() == '/' { plain } else { plain + ['/'] }
}

pub spec fn is_in_folder(name: [u8], path: [u8], terminator: u8, is_windows: Bool) -> Bool {
  contents_start(path, is_windows).is_prefix_of(with_slashes(name, is_windows))
    and not path.has(terminator)
}

pub spec fn is_in_path_order(names: Names, offsets: [Int]) -> Bool {
  names.has_all(offsets) and every i in 1..offsets.size {
    not parts_come_before(names.plain_name(offsets[i]), names.plain_name(offsets[i - 1]))
  }
}

// The range has just the folder's contents. Even if it's empty, it lies where they would stand.
pub spec fn holds_contents(names: Names, offsets: [Int], path: [u8], range: Range) -> Bool {
  names.has_all(offsets) and every i, offset in offsets {
    (range.from <= i < range.to)
        == is_in_folder(names.name(offset), path, names.terminator, names.is_windows())
      and (i < range.from)
        == parts_come_before(names.plain_name(offset), contents_start(path, names.is_windows()))
  }
}

pub fn find(names: Names, offsets: [Int], path: [u8]) -> Range fails BadOffset {
  claim if fails bad {
    offsets.get(bad.index) == bad.offset and not names.has(bad.offset)
  }

  claim if succeeds { 0 <= result.from <= result.to <= offsets.size }
  claim if is_in_path_order(names, offsets) {
    succeeds and holds_contents(names, offsets, path, result)
  }

  claim never panics
  claim terminates

  if path.is_empty() { return Range { from: 0, to: offsets.size } }

  // The contents come straight after the folder's own name, whether or not that's listed.
  folder = if is_mark(path[path.size - 1], names.is_windows()) {
    path[..path.size - 1]
  } else {
    path
  }

  from = skip(names, offsets, 0, folder, :before)

  // A mark that's the terminator would otherwise match the other mark in a name.
  has_no_contents = names.is_windows() and path.has(names.terminator)
  to = if has_no_contents { from } else { skip(names, offsets, from, folder, :inside) }
  proof if is_in_path_order(names, offsets) {
    sides_give_contents(names, offsets, path, folder, Range { from, to })
  }

  Range { from, to }
}

// Where a name stands from the contents of a folder.
type Side = before | inside | after

inline fn side_of(name: [u8], folder: [u8], is_windows: Bool) -> Side {
  claim result == true_side(with_slashes(name, is_windows), with_slashes(folder, is_windows))
  claim never panics
  claim terminates

  if name.get(folder.size) is some(next)
      and is_mark(next, is_windows)
      and path_order.have_same_parts(name[..folder.size], folder, is_windows) {
    return :inside
  }

  // The folder's own name is before its contents, whichever marks it has.
  if path_order.are_parts_before(folder, name, is_windows) { :after } else { :before }
}

// Returns the first position, from `start` on, whose name is past `side`.
fn skip(names: Names, offsets: [Int], start: Int, folder: [u8], side: Side) -> Int fails BadOffset {
  proved require 0 <= start <= offsets.size
  claim if fails bad {
    offsets.get(bad.index) == bad.offset and not names.has(bad.offset)
  }

  claim if succeeds {
    start <= result <= offsets.size
      and (result == start or side_at(names, offsets, folder, result - 1) <= Int(side))
      and (result == offsets.size or side_at(names, offsets, folder, result) > Int(side))
  }

  claim never panics
  claim terminates

  var low = start, high = offsets.size
  while low < high {
    // The name before `low` isn't past `side`, and the one at `high` is.
    invariant low == start or side_at(names, offsets, folder, low - 1) <= Int(side)
    invariant high == offsets.size or side_at(names, offsets, folder, high) > Int(side)
    decreases high - low

    index = (low + high) / 2
    offset = offsets[index]
    if not 0 <= offset <= names.text.size { fail BadOffset { index, offset } }
    found = side_of(name_at(names.text, offset, names.terminator), folder, names.is_windows())
    if Int(found) <= Int(side) { low = index + 1 } else { high = index }
  }

  low
}
