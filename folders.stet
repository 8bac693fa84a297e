// Finds a folder's contents in a list that's in path order, by a binary search for each end.

part proofs/folders

import ./names { Names }
import ./natural_order { BadOffset, Range, name_at }
import ./order
import ./path_order { parts_come_before, first_part, has_more_parts, later_parts }

// What the names of a folder's contents begin with.
pub spec fn contents_start(path: [u8]) -> [u8] {
  if path.size == 0 or path.last() == '/' { path } else { path + ['/'] }
}

pub spec fn is_in_path_order(names: Names, offsets: [Int]) -> Bool {
  names.has_all(offsets) and every i in 1..offsets.size {
    not parts_come_before(names.name(offsets[i]), names.name(offsets[i - 1]))
  }
}

// The range has just the folder's contents. Even if it's empty, it lies where they would stand.
pub spec fn holds_contents(names: Names, offsets: [Int], path: [u8], range: Range) -> Bool {
  names.has_all(offsets) and every i, offset in offsets {
    (range.from <= i < range.to) == contents_start(path).is_prefix_of(names.name(offset))
      and (i < range.from) == parts_come_before(names.name(offset), contents_start(path))
  }
}

pub fn find(names: Names, offsets: [Int], path: [u8]) -> Range fails BadOffset {
  claim if fails bad {
    offsets.get(bad.index) == bad.offset and not names.has(bad.offset)
  }

  claim if succeeds { 0 <= result.from <= result.to <= offsets.size }
  claim if is_in_path_order(names, offsets) {
    succeeds and holds_contents(names, offsets, path, result)
  }

  claim never panics
  claim terminates

  if path.is_empty() { return Range { from: 0, to: offsets.size } }

  // The contents come straight after the folder's own name, whether or not that's listed.
  folder = if path.last() == '/' { path[..path.size - 1] } else { path }
  from = skip(names, offsets, 0, folder, :before)
  to = skip(names, offsets, from, folder, :inside)
  proof if is_in_path_order(names, offsets) {
    sides_give_contents(names, offsets, path, folder, Range { from, to })
  }

  Range { from, to }
}

// Where a name stands from the contents of a folder.
type Side = before | inside | after

fn side_of(name: [u8], folder: [u8]) -> Side {
  claim result == true_side(name, folder)
  claim never panics
  claim terminates

  if name.get(folder.size) == '/' and name[..folder.size] == folder { return :inside }
  if path_order.is_before(folder, name) { :after } else { :before }
}

// Returns the first position, from `start` on, whose name is past `side`.
fn skip(names: Names, offsets: [Int], start: Int, folder: [u8], side: Side) -> Int fails BadOffset {
  proved require 0 <= start <= offsets.size
  claim if fails bad {
    offsets.get(bad.index) == bad.offset and not names.has(bad.offset)
  }

  claim if succeeds {
    start <= result <= offsets.size
      and (result == start or side_at(names, offsets, folder, result - 1) <= Int(side))
      and (result == offsets.size or side_at(names, offsets, folder, result) > Int(side))
  }

  claim never panics
  claim terminates

  var low = start, high = offsets.size
  while low < high {
    // The name before `low` isn't past `side`, and the one at `high` is.
    invariant low == start or side_at(names, offsets, folder, low - 1) <= Int(side)
    invariant high == offsets.size or side_at(names, offsets, folder, high) > Int(side)
    decreases high - low

    index = (low + high) / 2
    offset = offsets[index]
    if not 0 <= offset <= names.text.size { fail BadOffset { index, offset } }
    found = side_of(name_at(names.text, offset, names.terminator), folder)
    if Int(found) <= Int(side) { low = index + 1 } else { high = index }
  }

  low
}
