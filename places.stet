// While it's being sorted, each offset is replaced by a place: one Int that holds both where the
// name starts and the cursor from which its next key is read. So neither needs any more memory.
//
// The cursor is in the low bits, and above it is its distance from the start. An offset is thus the
// place of a name that hasn't been read yet.

import parallel
import ./keys { Stage }
import ./names { Names }

// How many offsets a core looks through at a time for a huge name.
const chunk_size = 1 << 16

pub type CursorBits = Int where 0 <= it <= 58

pub type Packing { pub readonly cursor_bits: CursorBits, cursor_mask: Int where 0 <= it < 1 << 58 }
  claim @cursor_mask == (1 << @cursor_bits) - 1

// What a place stands for.
pub spec data Bookmark { start: Int, cursor: Int }

// A cursor never leaves its name.
pub spec fn Bookmark.is_in(self, names: Names) -> Bool {
  names.has(@start) and @start <= @cursor <= names.name_end(@start)
}

pub spec fn Bookmark.part_start(self, names: Names) -> Int { names.part_start(@start, @cursor) }

// A part's spelling is read from its start, and a path's marks from the path's.
pub spec fn Bookmark.rewound(self, names: Names, stage: Stage) -> Bookmark {
  @moved(if stage is :marks { @start } else { @part_start(names) })
}

pub spec fn Bookmark.moved(self, cursor: Int) -> Bookmark { Bookmark { start: @start, cursor } }

pub proof fn Bookmark.stays_in_part(self, names: Names, cursor: Int) {
  require @is_in(names), @part_start(names) <= cursor <= names.part_end(@cursor)
  claim @moved(cursor).is_in(names) and @moved(cursor).part_start(names) == @part_start(names)
  claim names.part_end(cursor) == names.part_end(@cursor)
}

pub spec fn Packing.bookmark(self, place: Int) -> Bookmark {
  opaque

  cursor = place.floor_mod(1 << @cursor_bits)
  Bookmark { start: cursor - place.floor_div(1 << @cursor_bits), cursor }
}

pub spec fn Packing.has_room_for(self, bookmark: Bookmark) -> Bool {
  0 <= bookmark.start <= bookmark.cursor < 1 << @cursor_bits
    and bookmark.cursor - bookmark.start < 1 << (63 - @cursor_bits)
}

pub proof fn Packing.offset_is_a_place(self, offset: Int) {
  require 0 <= offset < 1 << @cursor_bits
  claim @bookmark(offset) == Bookmark { start: offset, cursor: offset }
}

pub fn Packing.new(cursor_bits: CursorBits) -> Packing {
  Packing { cursor_bits, cursor_mask: (1 << cursor_bits) - 1 }
}

// A place has room for every cursor of the name at `start`.
pub spec fn Packing.can_pack_name(self, names: Names, start: Int) -> Bool {
  names.name_end(start) - start < 1 << (63 - @cursor_bits)
}

// The name has at least 1 GiB in a text of 2 GiB, and half that each time the text doubles.
pub spec fn Packing.is_huge(self, names: Names, start: Int) -> Bool {
  names.name_end(start) - start >= 1 << (62 - @cursor_bits)
}

// Says whether the names at these offsets leave room for their lengths in a place, which they do
// unless one is huge. It reads only a few of those names, and nothing else in the text.
pub fn Packing.fits(self, names: Names, offsets: [Int]) -> Bool {
  proved require names.has_all(offsets)
  claim if result {
    every offset in offsets { @can_pack_name(names, offset) }
  } else {
    any offset in offsets { @is_huge(names, offset) }
  }

  claim never panics
  claim terminates

  if names.text.size >> (63 - @cursor_bits) == 0 { return true }
  chunks_fit = parallel.filled_by(offsets.size.ceil_div(chunk_size), chunk => {
    @fits_chunk(names, offsets[chunk * chunk_size..].first_items(chunk_size))
  })

  prove every at, offset in offsets {
    not chunks_fit[at / chunk_size] or @can_pack_name(names, offset)
  } by {
    prove offsets[at / chunk_size * chunk_size..].first_items(chunk_size)[at % chunk_size] == offset
  }

  not chunks_fit.has(false)
}

fn Packing.fits_chunk(self, names: Names, offsets: [Int]) -> Bool {
  proved require names.has_all(offsets), names.text.size >> (63 - @cursor_bits) > 0
  claim if result {
    every offset in offsets { @can_pack_name(names, offset) }
  } else {
    any offset in offsets { @is_huge(names, offset) }
  }

  claim never panics
  claim terminates

  // The text is taken in blocks, and a place can hold the length of two.
  block_bits = 62 - @cursor_bits
  block_count = (names.text.size >> block_bits) + 1
  if offsets.size <= block_count { return are_shorter(names, offsets, 1 << block_bits) }

  // Of the names that start in one block, none ends after the last one does.
  lasts = last_in_each_block(offsets, block_bits, block_count)
  are_shorter(names, lasts, 1 << block_bits)
}

// Returns the largest offset in each block that has any.
fn last_in_each_block(offsets: [Int], block_bits: Int, block_count: Size) -> List<Int> {
  proved require 0 <= block_bits <= 62
  proved require every offset in offsets { 0 <= offset and offset >> block_bits < block_count }
  claim every last in result { offsets.has(last) }
  claim every offset in offsets {
    any last in result { offset <= last < offset + (1 << block_bits) }
  }

  claim never panics
  claim terminates

  var lasts = List.filled(block_count, -1)
  for at, offset in offsets {
    invariant every block, last in lasts {
      last == -1 or (offsets.has(last) and last >> block_bits == block)
    }

    invariant every i in 0..at { offsets[i] <= lasts[offsets[i] >> block_bits] }

    if offset > lasts[offset >> block_bits] { lasts[offset >> block_bits] = offset }
  }

  lasts.filter(last => last >= 0)
}

fn are_shorter(names: Names, offsets: [Int], limit: Size) -> Bool {
  proved require names.has_all(offsets)
  claim result == every offset in offsets { names.name_end(offset) - offset < limit }
  claim never panics
  claim terminates

  offsets.all(
    offset => names.text[offset..].first_items(limit).find_or_end(names.terminator) < limit
  )
}

pub inline fn Packing.cursor(self, place: Int) -> Int {
  claim if place >= 0 { result == @bookmark(place).cursor } by { cases @cursor_bits }

  place & @cursor_mask
}

// Returns how far the cursor is from the start.
pub inline fn Packing.depth(self, place: Int) -> Int {
  claim if place >= 0 { result == @bookmark(place).cursor - @bookmark(place).start }

  place >> @cursor_bits
}

pub inline fn Packing.start(self, place: Int) -> Int {
  proved require place >= 0
  claim result == @bookmark(place).start
  claim never panics

  @cursor(place) - @depth(place)
}

pub inline fn Packing.advanced(self, place: Int, bytes: Int) -> Int {
  spec moved = Bookmark { start: @bookmark(place).start, cursor: @bookmark(place).cursor + bytes }
  proved require place >= 0, bytes >= 0, @has_room_for(moved)
  claim result >= 0 and @bookmark(result) == moved and (bytes > 0 or result == place)
  claim never panics

  proof @sum_is_a_place(place, bytes)

  // That shows that nothing wraps. Plain operators would keep their guards in the hottest loops.
  place +% (bytes +% (bytes <<% @cursor_bits))
}

proof fn Packing.sum_is_a_place(self, place: Int, bytes: Int) {
  spec moved = Bookmark { start: @bookmark(place).start, cursor: @bookmark(place).cursor + bytes }
  spec sum = place + bytes + (bytes << @cursor_bits)

  require place >= 0, bytes >= 0, @has_room_for(moved)

  claim 0 <= (bytes << @cursor_bits) and sum < 1 << 63 and @bookmark(sum) == moved
}
