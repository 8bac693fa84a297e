// Compares two names where they lie in the text, 32 bytes at a time.

import masks
import ./names { Names }
import ./text_order { are_alike, are_same, by_bytes, by_name, by_pieces, rank_at, sign, standing }

const digits = ascii_set("0123456789")
const zeros = ascii_set("0")
const lower_case: List<u8> = List.filled_by(256, byte => u8(byte).lower_ascii())

// Says whether the name at offset `a` is sorted before the one at `b`.
pub inline fn goes_before(names: Names, a: Size, b: Size) -> Bool {
  proved require names.has(a), names.has(b)
  claim result == (standing(names, a) < standing(names, b))
  claim never panics
  claim terminates

  proof text_order.standing_is_the_order(names, a, b)

  // Most names differ within 128 bytes, and looking at all of those is quicker than a loop whose
  // end is hard to predict.
  if max(a, b) + 128 + 16 <= names.text.size {
    order = names.specialized(known => order_in_128(known, a, b))
    if order != 0 { return order < 0 }
  }

  goes_before_at_any_length(names, a, b)
}

// Does the same with a loop.
simd fn goes_before_at_any_length(names: Names, a: Size, b: Size) -> Bool {
  proved require names.has(a), names.has(b)
  claim result == (standing(names, a) < standing(names, b))
  claim never panics
  claim terminates

  proof text_order.standing_is_the_order(names, a, b)
  order = names.specialized(known => {
    if known.are_paths() { order_by_parts(known, a, b) } else { piece_order(known, a, b) }
  })

  if order != 0 { order < 0 } else { wins_tie(names, a, b) }
}

// The last tie-breaks, for names whose pieces are all equal, or paths whose parts are all the same.
pub inline fn wins_tie(names: Names, a: Size, b: Size) -> Bool {
  proved require names.has(a), names.has(b)
  proved require if names.are_paths() {
    by_name(names, a, b) == 0
  } else {
    by_pieces(names, a, b) == 0
  }

  claim result == (standing(names, a) < standing(names, b))
  claim never panics
  claim terminates

  proof text_order.standing_is_the_order(names, a, b)
  match names.order {
    // The names may still differ in case or leading zeros, and Windows paths in their marks.
    :natural | :windows_paths => is_spelled_before(names.uncut(), a, b)
    // With only one mark, paths that have the same parts have the same bytes too.
    :paths => a < b
  }
}

// Compares two paths from the start of a part on. Returns a negative number if the one at `a` comes
// first, a positive one if the one at `b` does, and 0 if their parts are exactly the same.
pub simd fn order_by_parts(names: Names, a: Size, b: Size) -> Int {
  proved require names.has(a), names.has(b)

  names.specialized(known => order_at_difference(known, a, b))
}

inline fn order_at_difference(names: Names, a: Size, b: Size) -> Int {
  proved require names.has(a), names.has(b)
  claim sign(result) == by_name(names, a, b)
  claim never panics
  claim terminates

  // Only the part that has the first different byte matters.
  same = count_alike(names, a, b, false)
  whole = names.find_part_start(a, a + same) - a
  proof last_part_decides(names, a, b, same)
  order = piece_order(names, a + whole, b + whole)
  if order != 0 { return order }
  spelling_rank(names, names.byte_at(a + same)) - spelling_rank(names, names.byte_at(b + same))
}

// Compares the pieces from two cursors to the ends of their parts. Returns a negative number if
// those at `a` come first, a positive one if those at `b` do, and 0 if they're all equal.
pub inline fn piece_order(names: Names, a: Size, b: Size) -> Int {
  proved require names.has(a), names.has(b)
  claim sign(result) == by_pieces(names, a, b)
  claim never panics
  claim terminates

  alike = count_alike(names, a, b, true)
  if max(a, b) + alike + 16 <= names.text.size {
    order = order_by_bytes(names, a + alike, b + alike)
    proof if names.run(a + alike) == names.run(b + alike) {
      first_difference_decides(names, a, b, alike)
    }

    if order != 0 or (names.part_ends_at(a + alike) and names.part_ends_at(b + alike)) {
      return order
    }
  }

  piece_order_by_value(names, a, b, alike)
}

// Compares the next bytes of two names that match so far. Runs of digits that are equally long
// compare as their bytes do. With any others this can't tell, and returns 0.
inline fn order_by_bytes(names: Names, a: Size, b: Size) -> Int {
  require max(a, b) + 16 <= names.text.size
  claim result == 0
    or (names.run(a) == names.run(b) and result == rank_at(names, a) - rank_at(names, b))

  (next_a, next_b) = (names.text[a..a + 16], names.text[b..b + 16])
  digits_left = count_digits(next_a)
  if digits_left != count_digits(next_b) or digits_left == 16 { return 0 }
  rank(names, next_a[0]) - rank(names, next_b[0])
}

inline fn count_digits(bytes: [u8]) -> Int {
  require bytes.size == 16
  claim 0 <= result <= 16 and (result == 16 or not bytes[result].is_digit())
  claim every k in 0..result { bytes[k].is_digit() }

  masks.bitmask_x16(k => not bytes[k].is_digit()).trailing_zeros()
}

// Compares two names by their first 128 bytes, or returns 0 if it can't tell.
inline fn order_in_128(names: Names, a: Size, b: Size) -> Int {
  require max(a, b) + 128 + 16 <= names.text.size
  claim result == 0 or sign(result) == by_name(names, a, b)

  ignores_case = not names.are_paths()
  first = stops_in_64(names, a, b, ignores_case).trailing_zeros()
  alike = first + (first / 64) * stops_in_64(names, a + 64, b + 64, ignores_case).trailing_zeros()
  order = order_by_bytes(names, a + alike, b + alike)
  proof if order != 0 { first_difference_decides_names(names, a, b, alike) }
  order
}

inline fn stops_in_64(names: Names, a: Size, b: Size, ignores_case: Bool) -> u64 {
  require max(a, b) + 64 <= names.text.size
  claim match_for(names, a, b, result.trailing_zeros(), ignores_case)

  (block_a, block_b) = (names.text[a..a + 64], names.text[b..b + 64])
  masks.bitmask_x64(k => stops_at(names, block_a[k], block_b[k], ignores_case))
}

// Compares two names by their bytes, and then by their offsets.
simd fn is_spelled_before(names: Names, a: Size, b: Size) -> Bool {
  proved require names.has(a), names.has(b), not names.are_paths()
  claim result == if by_bytes(names, a, b) == 0 { a < b } else { by_bytes(names, a, b) < 0 }
  claim never panics
  claim terminates

  whole = names.uncut()
  alike = count_alike(whole, a, b, false)
  if whole.part_ends_at(a + alike) { return a < b or not whole.part_ends_at(b + alike) }
  not whole.part_ends_at(b + alike) and names.text[a + alike] < names.text[b + alike]
}

// Does the work of `piece_order` when the first difference may be inside a number.
simd fn piece_order_by_value(names: Names, a: Size, b: Size, alike: Size) -> Int {
  proved require names.has(a + alike), names.has(b + alike)
  proved require is_first_difference(names, a, b, alike, true)

  names.specialized(known => order_of_numbers(known, a, b, alike))
}

inline fn order_of_numbers(names: Names, from_a: Size, from_b: Size, first_alike: Size) -> Int {
  proved require names.has(from_a + first_alike), names.has(from_b + first_alike)
  proved require is_first_difference(names, from_a, from_b, first_alike, true)
  claim sign(result) == by_pieces(names, from_a, from_b)
  claim never panics
  claim terminates

  text = names.text
  var a = from_a, b = from_b, alike = first_alike
  loop {
    invariant is_first_difference(names, a, b, alike, true)
    invariant by_pieces(names, a, b) == by_pieces(names, from_a, from_b)
    decreases text.size - a

    // A number that matched only in part has to be compared whole.
    whole = size_without_last_digits(text[a..a + alike])
    proof text_order.skip_alike(names, a, b, whole)
    a += whole
    b += whole
    proof text_order.first_piece_decides(names, a, b)
    (byte_a, byte_b) = (names.byte_at(a), names.byte_at(b))
    if not (byte_a.is_digit() and byte_b.is_digit()) {
      return rank(names, byte_a) - rank(names, byte_b)
    }

    (number_a, end_a) = number_at(text, a)
    (number_b, end_b) = number_at(text, b)
    proof text_order.numbers_compare(names, a, number_a, end_a, b, number_b, end_b)
    if number_a.size != number_b.size { return number_a.size - number_b.size }
    if number_a != number_b {
      return if number_a < number_b { -1 } else { 1 }
    }

    (a, b) = (end_a, end_b)
    alike = count_alike(names, a, b, true)
  }
}

// Returns how many bytes match before the two names differ or end. Case is only ever ignored up to
// the end of a part, since it then counts for more than what follows.
inline fn count_alike(names: Names, a: Size, b: Size, ignores_case: Bool) -> Size {
  proved require names.has(a), names.has(b)
  claim names.has(a + result) and names.has(b + result)
  claim is_first_difference(names, a, b, result, ignores_case)
  claim never panics
  claim terminates

  text = names.text
  var done: Size = 0
  while max(a, b) + done + 32 <= text.size {
    invariant max(a, b) + done <= text.size and match_for(names, a, b, done, ignores_case)

    (block_a, block_b) = (text[a + done..][..32], text[b + done..][..32])
    stops = masks.bitmask_x32(k => stops_at(names, block_a[k], block_b[k], ignores_case))
    if stops != 0 { return done + stops.trailing_zeros() }
    done += 32
  }

  // Only the last few bytes of the text are compared singly.
  while not stops_at(names, names.byte_at(a + done), names.byte_at(b + done), ignores_case) {
    decreases text.size - done

    done += 1
  }

  done
}

inline fn stops_at(names: Names, a: u8, b: u8, ignores_case: Bool) -> Bool {
  if ignores_case {
    (a.lower_ascii() != b.lower_ascii()) | names.ends_part(a)
  } else {
    (names.unify(a) != names.unify(b)) | (a == names.terminator)
  }
}

pub inline fn rank(names: Names, byte: u8) -> Int {
  claim result
    == if names.ends_part(byte) {
      -2
    } else if names.are_paths() and byte == '.' {
      -1
    } else {
      Int(byte.lower_ascii())
    }

  if names.ends_part(byte) {
    -2
  } else if names.are_paths() and byte == '.' {
    -1
  } else {
    Int(lower_case[Int(byte)])
  }
}

inline fn spelling_rank(names: Names, byte: u8) -> Int {
  if byte == names.terminator { -2 } else if names.ends_part(byte) { -1 } else { Int(byte) }
}

pub inline fn size_without_last_digits(bytes: [u8]) -> Size {
  claim result <= bytes.size and (result == 0 or not bytes[result - 1].is_digit())
  claim every at in result..bytes.size { bytes[at].is_digit() }

  if bytes.find_last_where(byte => not byte.is_digit()) is some(last) { last + 1 } else { 0 }
}

// Returns the digits of the number at `at` without its leading zeros, and where it ends.
pub fn number_at(text: [u8], at: Int) -> ([u8], Size) {
  proved require 0 <= at <= text.size
  claim at + result.0.size <= result.1 <= text.size
  claim result.0 == text[result.1 - result.0.size..result.1]
  claim every i in at..result.1 - result.0.size { text[i] == '0' }
  claim every i in at..result.1 { text[i].is_digit() }
  claim result.0.first() != '0' and (result.1 == text.size or not text[result.1].is_digit())
  claim never panics

  from = text.skip(at, zeros)
  to = text.skip(from, digits)
  (text[from..to], to)
}

spec fn match_for(names: Names, a: Int, b: Int, count: Int, ignores_case: Bool) -> Bool {
  if ignores_case { are_alike(names, a, b, count) } else { are_same(names, a, b, count) }
}

spec fn is_first_difference(names: Names, a: Int, b: Int, count: Int, ignores_case: Bool) -> Bool {
  match_for(names, a, b, count, ignores_case)
    and stops_at(names, names.byte(a + count), names.byte(b + count), ignores_case)
}

proof fn first_difference_decides(names: Names, a: Int, b: Int, alike: Int) {
  require names.has(a), names.has(b), alike >= 0, names.has(a + alike), names.has(b + alike)
  require are_alike(names, a, b, alike), names.run(a + alike) == names.run(b + alike)

  spec order = rank_at(names, a + alike) - rank_at(names, b + alike)
  claim if order != 0 or names.is_part_end(a + alike) { by_pieces(names, a, b) == sign(order) }

  text_order.skip_alike(names, a, b, alike)
  text_order.one_byte(names, a + alike, b + alike)
}

// Two names that are the same for a while compare as they do from the part in which that stops.
proof fn skip_to_last_part(names: Names, a: Int, b: Int, same: Int) {
  require names.has(a), names.has(b), same >= 0, are_same(names, a, b, same)

  spec whole = names.part_start(a, a + same) - a
  claim by_name(names, a, b) == by_name(names, a + whole, b + whole)
  claim are_alike(names, a + whole, b + whole, same - whole)
  claim by_bytes(names, a + whole, b + whole) == by_bytes(names, a + same, b + same)

  text_order.skip_same_parts(names, a, b, whole)
  text_order.skip_same(names, a + whole, b + whole, same - whole)
}

proof fn last_part_decides(names: Names, a: Int, b: Int, same: Int) {
  require names.has(a), names.has(b), same >= 0, is_first_difference(names, a, b, same, false)

  spec whole = names.part_start(a, a + same) - a
  spec order = by_pieces(names, a + whole, b + whole)
  spec spelling = text_order.byte_rank(names, a + same) - text_order.byte_rank(names, b + same)
  claim by_name(names, a, b) == if order != 0 { order } else { sign(spelling) }

  skip_to_last_part(names, a, b, same)
}

proof fn first_difference_decides_names(names: Names, a: Int, b: Int, alike: Int) {
  require names.has(a), names.has(b), alike >= 0, names.has(a + alike), names.has(b + alike)
  require match_for(names, a, b, alike, not names.are_paths())
  require names.run(a + alike) == names.run(b + alike)

  spec order = rank_at(names, a + alike) - rank_at(names, b + alike)
  claim if order != 0 { by_name(names, a, b) == sign(order) }

  whole = names.part_start(a, a + alike) - a
  if names.are_paths() { skip_to_last_part(names, a, b, alike) }
  first_difference_decides(names, a + whole, b + whole, alike - whole)
}
