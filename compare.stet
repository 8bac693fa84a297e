// Compares two names where they lie in the text, 32 bytes at a time.

import masks
import ./names { Names }

const digits = ascii_set("0123456789")
const zeros = ascii_set("0")
const lower_case: List<u8> = List.filled_by(256, byte => u8(byte).lower_ascii())

// Says whether the name at offset `a` is sorted before the one at `b`.
pub inline fn goes_before(names: Names, a: Size, b: Size) -> Bool {
  // Most names differ within 128 bytes, and looking at all of those is quicker than a loop whose
  // end is hard to predict.
  if max(a, b) + 128 + 16 <= names.text.size {
    first = stops_in_64(names, a, b).trailing_zeros()
    alike = first + (first / 64) * stops_in_64(names, a + 64, b + 64).trailing_zeros()
    order = order_by_bytes(names, a + alike, b + alike)
    if order != 0 { return order < 0 }
  }

  goes_before_at_any_length(names, a, b)
}

// Does the same with a loop. Outside a `simd fn`, it's also the quicker one to call.
pub simd fn goes_before_at_any_length(names: Names, a: Size, b: Size) -> Bool {
  order = piece_order(names, a, b)
  if order != 0 { order < 0 } else { is_spelled_before(names, a, b) }
}

// Compares the pieces from two cursors on. Returns a negative number if those at `a` come first, a
// positive one if those at `b` do, and 0 if they're all equal.
pub inline fn piece_order(names: Names, a: Size, b: Size) -> Int {
  alike = count_alike(names, a, b, true)
  if max(a, b) + alike + 16 <= names.text.size {
    order = order_by_bytes(names, a + alike, b + alike)
    if order != 0 or (names.ends_at(a + alike) and names.ends_at(b + alike)) { return order }
  }

  piece_order_by_value(names, a, b, alike)
}

// Compares the next bytes of two names that match so far. Runs of digits that are equally long
// compare as their bytes do. With any others this can't tell, and returns 0.
inline fn order_by_bytes(names: Names, a: Size, b: Size) -> Int {
  require max(a, b) + 16 <= names.text.size

  (next_a, next_b) = (names.text[a..a + 16], names.text[b..b + 16])
  digits_left = count_digits(next_a)
  if digits_left != count_digits(next_b) or digits_left == 16 { return 0 }
  rank(names, next_a[0]) - rank(names, next_b[0])
}

inline fn count_digits(bytes: [u8]) -> Int {
  require bytes.size == 16

  masks.bitmask_x16(k => not bytes[k].is_digit()).trailing_zeros()
}

inline fn stops_in_64(names: Names, a: Size, b: Size) -> u64 {
  require max(a, b) + 64 <= names.text.size

  (block_a, block_b) = (names.text[a..a + 64], names.text[b..b + 64])
  masks.bitmask_x64(k => stops_at(names, block_a[k], block_b[k], true))
}

// Breaks a tie between names whose pieces are all equal, by their bytes and then their offsets.
pub simd fn is_spelled_before(names: Names, a: Size, b: Size) -> Bool {
  alike = count_alike(names, a, b, false)
  if names.ends_at(a + alike) { return a < b or not names.ends_at(b + alike) }
  not names.ends_at(b + alike) and names.text[a + alike] < names.text[b + alike]
}

// Does the work of `piece_order` when the first difference may be inside a number.
simd fn piece_order_by_value(names: Names, from_a: Size, from_b: Size, first_alike: Size) -> Int {
  text = names.text
  var a = from_a, b = from_b, alike = first_alike
  loop {
    // A number that matched only in part has to be compared whole.
    whole = size_without_last_digits(text[a..a + alike])
    a += whole
    b += whole
    (byte_a, byte_b) = (names.byte_at(a), names.byte_at(b))
    if not (byte_a.is_digit() and byte_b.is_digit()) {
      return rank(names, byte_a) - rank(names, byte_b)
    }

    (number_a, end_a) = number_at(text, a)
    (number_b, end_b) = number_at(text, b)
    if number_a.size != number_b.size { return number_a.size - number_b.size }
    if number_a != number_b {
      return if number_a < number_b { -1 } else { 1 }
    }

    (a, b) = (end_a, end_b)
    alike = count_alike(names, a, b, true)
  }
}

// Returns how many bytes match before the two names differ or end.
inline fn count_alike(names: Names, a: Size, b: Size, ignores_case: Bool) -> Size {
  text = names.text
  var done: Size = 0
  while max(a, b) + done + 32 <= text.size {
    (block_a, block_b) = (text[a + done..][..32], text[b + done..][..32])
    stops = masks.bitmask_x32(k => stops_at(names, block_a[k], block_b[k], ignores_case))
    if stops != 0 { return done + stops.trailing_zeros() }
    done += 32
  }

  // Only the last few bytes of the text are compared singly.
  while not stops_at(names, names.byte_at(a + done), names.byte_at(b + done), ignores_case) {
    done += 1
  }

  done
}

inline fn stops_at(names: Names, a: u8, b: u8, ignores_case: Bool) -> Bool {
  differs = if ignores_case { a.lower_ascii() != b.lower_ascii() } else { a != b }
  differs | (a == names.terminator)
}

inline fn rank(names: Names, byte: u8) -> Int {
  if byte == names.terminator { -1 } else { Int(lower_case[Int(byte)]) }
}

pub inline fn size_without_last_digits(bytes: [u8]) -> Size {
  if bytes.find_last_where(byte => not byte.is_digit()) is some(last) { last + 1 } else { 0 }
}

// Returns the digits of the number at `at` without its leading zeros, and where it ends.
pub fn number_at(text: [u8], at: Int) -> ([u8], Size) {
  from = text.skip(at, zeros)
  to = text.skip(from, digits)
  (text[from..to], to)
}
