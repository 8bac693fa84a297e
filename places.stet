// While it's being sorted, each offset is replaced by a place: one Int that holds both where the
// name starts and the cursor from which its next key is read. So neither needs any more memory.
//
// The cursor is in the low bits, and above it is its distance from the start. An offset is thus the
// place of a name that hasn't been read yet.

import ./names { Names }

pub type CursorBits = Int where 0 <= it <= 58

pub type Packing { pub readonly cursor_bits: CursorBits, cursor_mask: Int where 0 <= it < 1 << 58 }
  claim @cursor_mask == (1 << @cursor_bits) - 1

// What a place stands for.
pub spec data Bookmark { start: Int, cursor: Int }

// A cursor never leaves its name.
pub spec fn Bookmark.is_in(self, names: Names) -> Bool {
  names.has(@start) and @start <= @cursor <= names.name_end(@start)
}

pub spec fn Bookmark.part_start(self, names: Names) -> Int { names.part_start(@start, @cursor) }

pub spec fn Bookmark.rewound(self, names: Names) -> Bookmark {
  Bookmark { start: @start, cursor: @part_start(names) }
}

pub spec fn Bookmark.moved(self, cursor: Int) -> Bookmark { Bookmark { start: @start, cursor } }

pub proof fn Bookmark.stays_in_part(self, names: Names, cursor: Int) {
  require @is_in(names), @part_start(names) <= cursor <= names.end(@cursor)
  claim @moved(cursor).is_in(names) and @moved(cursor).part_start(names) == @part_start(names)
  claim names.end(cursor) == names.end(@cursor)
}

pub spec fn Packing.mark(self, place: Int) -> Bookmark {
  opaque

  cursor = place.floor_mod(1 << @cursor_bits)
  Bookmark { start: cursor - place.floor_div(1 << @cursor_bits), cursor }
}

pub spec fn Packing.has_room_for(self, mark: Bookmark) -> Bool {
  0 <= mark.start <= mark.cursor < 1 << @cursor_bits
    and mark.cursor - mark.start < 1 << (63 - @cursor_bits)
}

pub proof fn Packing.offset_is_a_place(self, offset: Int) {
  require 0 <= offset < 1 << @cursor_bits
  claim @mark(offset) == Bookmark { start: offset, cursor: offset }
}

pub fn Packing.new(cursor_bits: CursorBits) -> Packing {
  Packing { cursor_bits, cursor_mask: (1 << cursor_bits) - 1 }
}

// The name has at least 512 MiB in a text of 2 GiB, and half that each time the text doubles.
pub spec fn Packing.is_huge(self, names: Names, start: Int) -> Bool {
  names.name_end(start) - start >= 1 << (61 - @cursor_bits)
}

// Says whether every name leaves room for its length in a place. That's so unless the text has
// gigabytes, and a name in it is huge too: 512 MiB in a text of 2 GiB, or 1 MiB in one of 1 TiB.
pub fn Packing.fits(self, names: Names) -> Bool {
  claim if result {
    every start in 0..names.text.size + 1 {
      names.name_end(start) - start < 1 << (63 - @cursor_bits)
    }
  }

  claim never panics
  claim terminates

  max_gap = 1 << (61 - @cursor_bits)
  if names.text.size / 4 < max_gap { return true }

  var from = 0
  while from + max_gap <= names.text.size {
    invariant every start in 0..from - max_gap + 1 { names.name_end(start) - start < 2 * max_gap }

    gap = names.text[from..from + max_gap].find_or_end(names.terminator)
    if gap == max_gap { return false }
    from += max_gap
  }

  true
}

pub inline fn Packing.cursor(self, place: Int) -> Int {
  claim if place >= 0 { result == @mark(place).cursor } by { cases @cursor_bits }

  place & @cursor_mask
}

// Returns how far the cursor is from the start.
pub inline fn Packing.depth(self, place: Int) -> Int {
  claim if place >= 0 { result == @mark(place).cursor - @mark(place).start }

  place >> @cursor_bits
}

pub inline fn Packing.start(self, place: Int) -> Int {
  proved require place >= 0
  claim result == @mark(place).start
  claim never panics

  @cursor(place) - @depth(place)
}

pub inline fn Packing.advanced(self, place: Int, bytes: Int) -> Int {
  spec moved = Bookmark { start: @mark(place).start, cursor: @mark(place).cursor + bytes }
  proved require place >= 0, bytes >= 0, @has_room_for(moved)
  claim result >= 0 and @mark(result) == moved and (bytes > 0 or result == place)
  claim never panics

  proof @sum_is_a_place(place, bytes)

  // That shows that nothing wraps. Plain operators would keep their guards in the hottest loops.
  place +% (bytes +% (bytes <<% @cursor_bits))
}

proof fn Packing.sum_is_a_place(self, place: Int, bytes: Int) {
  spec moved = Bookmark { start: @mark(place).start, cursor: @mark(place).cursor + bytes }
  spec sum = place + bytes + (bytes << @cursor_bits)

  require place >= 0, bytes >= 0, @has_room_for(moved)

  claim 0 <= (bytes << @cursor_bits) and sum < 1 << 63 and @mark(sum) == moved
}
