// Tests whether a name has a short prefix, with one vector comparison.

part proofs/prefix_starts

import masks
import ./leaps { Prefix }
import ./names { Names }
import ./text_order { are_alike, are_same }

// One vector instruction tests a prefix of up to this size, and the names that have it get the keys
// of what follows it in the same pass. A longer prefix has a pass to itself.
pub const block_size = 32

// The first block of a prefix, and the bits of each byte that a name has to share with it.
pub type PrefixStart { bytes: [u8; block_size], bits: [u8; block_size] }

pub inline fn PrefixStart.new(text: [u8], prefix: Prefix) -> PrefixStart {
  proved require prefix.from + block_size <= text.size
  claim result.is_of(text, prefix)
  claim never panics

  block = text[prefix.from..][..block_size]
  size = u8(min(prefix.size, block_size))
  letter_bits: u8 = if prefix.is_folders { 0xff } else { 0xdf }
  var start = PrefixStart { bytes: [0; block_size], bits: [0; block_size] }
  for k in 0..block_size {
    start.bytes[k] = block[k]
    start.bits[k] = if u8(k) >= size {
      0
    } else if block[k].is_letter() {
      letter_bits
    } else {
      0xff
    }
  }

  start
}

// Says whether the text at `at` has the prefix, in either case.
pub inline fn PrefixStart.matches_pieces(self, names: Names, prefix: Prefix, at: Int) -> Bool {
  proved require @is_of(names.text, prefix), prefix.is_in_part(names, :pieces)
  proved require prefix.size <= block_size, 0 <= at <= names.text.size - block_size
  claim if result { are_alike(names, at, prefix.from, prefix.size) }
  claim never panics

  is_match = @matches(names.text[at..at + block_size])
  proof if is_match { @match_is_alike(names, prefix, at) }
  is_match
}

// Says whether the text at `at` has exactly the prefix's folders, with either mark of a Windows
// path.
pub inline fn PrefixStart.matches_folders(self, names: Names, prefix: Prefix, at: Int) -> Bool {
  proved require @is_of(names.text, prefix), prefix.has_whole_folders(names)
  proved require prefix.size <= block_size, 0 <= at <= names.text.size - block_size
  claim if result { are_same(names, at, prefix.from, prefix.size) }
  claim never panics

  is_match = @matches_with_either_mark(names, names.text[at..at + block_size])
  proof if is_match { @match_is_same(names, prefix, at) }
  is_match
}

inline fn PrefixStart.matches(self, block: [u8]) -> Bool {
  require block.size == block_size
  claim if result { @accepts(block) }

  masks.bitmask_x32(k => (block[k] ^ @bytes[k]) & @bits[k] != 0) == 0
}

inline fn PrefixStart.matches_with_either_mark(self, names: Names, block: [u8]) -> Bool {
  require block.size == block_size
  claim if result { @accepts_folders(names, block) }

  if not names.is_windows() { return @matches(block) }
  masks.bitmask_x32(k => (names.unify(block[k]) ^ names.unify(@bytes[k])) & @bits[k] != 0) == 0
}
