// The text that's being sorted, and what makes a place in it valid.

part proofs/sources

import ./entries { Entries }
import ./names { Names }
import ./places { Bookmark, Packing }

// The text, and how places in it are packed. Each `can_` function says what a proof has to know
// before the sort may do that.
pub data Source { names: Names, packing: Packing }

pub spec fn Source.bookmark(self, place: Int) -> Bookmark { @packing.bookmark(place) }

// Every position in the text fits in a place's cursor.
pub spec fn Source.can_pack_offsets(self) -> Bool { @names.text.size < 1 << @packing.cursor_bits }

// A place has room for every cursor of the names at these offsets.
pub spec fn Source.can_pack_names(self, offsets: [Int]) -> Bool {
  @can_pack_offsets() and every offset in offsets {
    @names.has(offset) and @packing.can_pack_name(@names, offset)
  }
}

// The place's cursor is in its name, which is all that a comparison needs.
pub spec fn Source.can_inspect(self, place: Int) -> Bool {
  place >= 0 and @bookmark(place).is_in(@names)
}

// The place also has room for that cursor to move anywhere in the name.
pub spec fn Source.can_advance(self, place: Int) -> Bool {
  @can_inspect(place) and @packing.can_pack_name(@names, @bookmark(place).start)
}

pub spec fn Source.can_advance_all(self, places: [Int]) -> Bool {
  every place in places { @can_advance(place) }
}

// The entries can be split, and can be given keys.
pub spec fn Source.can_sort(self, entries: Entries) -> Bool {
  entries.count() >= 0
    and entries.has_room_for(entries.count())
    and @can_pack_offsets()
    and @can_advance_all(entries.places)
}

pub spec fn Source.starts(self, places: [Int]) -> [Int] {
  opaque

  claim result.size == places.size
    and every at in 0..places.size { result[at] == @bookmark(places[at]).start }

  places.map(place => @bookmark(place).start)
}

// A range has the same names as before, and the other places haven't changed.
pub spec fn Source.keeps_names(self, before: [Int], after: [Int], from: Int, to: Int) -> Bool {
  0 <= from <= to <= before.size
    and after.size == before.size
    and @can_advance_all(after)
    and (every at in 0..after.size { from <= at < to or after[at] == before[at] })
    and @are_same_names(before[from..to], after[from..to])
}

pub spec fn Source.are_same_names(self, before: [Int], after: [Int]) -> Bool {
  opaque

  is_permutation(@starts(after), @starts(before))
}

// The spare entries are read along with a range's last row, so they need a name that fits a place.
// They get the empty one at the end of the text.
pub inline fn Source.new_entries(self, count: Size) -> Entries {
  proved require @can_pack_offsets()
  claim result.count() == count and result.has_room_for(count)
  claim every at in count..result.places.size { @can_advance(result.places[at]) }
  claim never panics

  var entries = Entries(count)
  entries.places[count..].fill(@names.text.size)
  entries
}

// Returns an entry for each offset, with its cursor at the start of its name.
pub fn Source.entries_for(self, offsets: [Int]) -> Entries {
  proved require @can_pack_names(offsets)
  claim result.count() == offsets.size
    and @can_sort(result)
    and @starts(result.places[..offsets.size]) == offsets
  claim every at, offset in offsets {
    @bookmark(result.places[at]) == Bookmark { start: offset, cursor: offset }
  }

  claim never panics

  var entries = @new_entries(offsets.size)
  entries.places[..offsets.size].copy_from(offsets)

  entries
}

pub inline fn Source.part_start(self, place: Int) -> Size {
  proved require @can_inspect(place)
  claim result == @bookmark(place).part_start(@names)
  claim never panics
  claim terminates

  @names.find_part_start(@packing.start(place), @packing.cursor(place))
}

pub simd fn Source.are_at_depth(self, places: [Int], depth: Int) -> Bool {
  proved require @can_advance_all(places)
  claim if result {
    every place in places { @bookmark(place).cursor == @bookmark(place).start + depth }
  }

  claim never panics

  var differences = 0
  for place in places {
    proof none_differ(differences, @packing.depth(place), depth)
    differences |= @packing.depth(place) ^ depth
  }

  differences == 0
}
