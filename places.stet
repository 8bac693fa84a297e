// While it's being sorted, each offset is replaced by a place: one Int that holds both where the
// name starts and the cursor from which its next key is read. So neither needs any more memory.
//
// The cursor is in the low bits, and above it is its distance from the start. An offset is thus the
// place of a name that hasn't been read yet.

import ./names { Names }

pub type CursorBits = Int where 0 <= it <= 58

pub type Packing { pub readonly cursor_bits: CursorBits, cursor_mask: Int where 0 <= it < 1 << 58 }

pub fn Packing.new(cursor_bits: CursorBits) -> Packing {
  Packing { cursor_bits, cursor_mask: (1 << cursor_bits) - 1 }
}

// Says whether every name leaves room for its length in a place. That's so unless the text has
// gigabytes, and a name in it is huge too: 512 MiB in a text of 2 GiB, or 1 MiB in one of 1 TiB.
pub fn Packing.fits(self, names: Names) -> Bool {
  max_gap = 1 << (61 - @cursor_bits)
  names.text.size / 4 < max_gap
    or names.text.chunks(max_gap).all(part => part.size < max_gap or part.has(names.terminator))
}

pub inline fn Packing.cursor(self, place: Int) -> Int { place & @cursor_mask }

// Returns how far the cursor is from the start.
pub inline fn Packing.depth(self, place: Int) -> Int { place >> @cursor_bits }

pub inline fn Packing.start(self, place: Int) -> Int { @cursor(place) - @depth(place) }

pub inline fn Packing.advanced(self, place: Int, bytes: Int) -> Int {
  place + (bytes + (bytes << @cursor_bits))
}
