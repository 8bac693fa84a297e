// Tests on eight bytes at once. A word's lowest byte is the first one in the text.
// A set of flags is a word that has the top bit set in each byte that passed a test.

const ones: u64 = 0x0101_0101_0101_0101
const top_bits: u64 = 0x8080_8080_8080_8080

pub type ByteCount = Int where 0 <= it <= 8

inline fn repeated(byte: u8) -> u64 { ones * byte }

pub inline fn flag_equal(word: u64, byte: u8) -> u64 {
  claim every k in 0..8 {
    byte_of(result, k) == if byte_of(word, k) == byte { 0x80 } else { 0 }
  } by bits

  difference = word ^ repeated(byte)
  ~(((difference & ~top_bits) + ~top_bits) | difference) & top_bits
}

inline fn flag_digits(word: u64) -> u64 { flag_between(word, '0', '9') }

// Returns how many bytes come before the first flagged one.
pub inline fn count_unflagged(flags: u64) -> ByteCount {
  claim every k in 0..8 { k > result or (byte_of(flags, k) != 0) == (k == result) } by bits

  flags.trailing_zeros() / 8
}

// Returns how many digits the word starts with.
pub inline fn count_digits(word: u64) -> ByteCount {
  claim every k in 0..8 { k > result or byte_of(word, k).is_digit() == (k < result) } by bits

  count_unflagged(flag_digits(word) ^ top_bits)
}

// Returns the first `count` bytes with the first one highest, so that they compare as text does.
// The rest are cleared.
pub inline fn leading_bytes(word: u64, count: Int) -> u64 {
  require 0 <= count < 8
  claim every k in 0..8 {
    byte_of(result, 7 - k) == if k < count { byte_of(word, k) } else { 0 }
  } by bits

  word.swap_bytes() & ~(u64.max_value() >> (8 * count))
}

inline fn flag_between(word: u64, first: u8, last: u8) -> u64 {
  require 0 < first <= last < 0x80

  low_bits = word & ~top_bits
  (low_bits + repeated(0x80 - first)) & ~(low_bits + repeated(0x7f - last)) & ~word & top_bits
}
