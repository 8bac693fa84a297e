// The orders of order.stet and path_order.stet, restated for names where they lie in the text. Only
// proofs use this.
//
// Each `by_` function compares what starts at two positions. It's -1 if the one at `a` comes first,
// 1 if the one at `b` does, and 0 if they tie. Only `by_name`, `by_marks` and `by_all` look
// past the first part.

part proofs/text_order

import ./names { Names }
import ./order
import ./path_order

pub spec fn sign(number: Int) -> Int {
  if number < 0 { -1 } else if number > 0 { 1 } else { 0 }
}

// Where a byte stands, if it isn't compared as part of a number.
pub spec fn rank_at(names: Names, at: Int) -> Int {
  if names.is_part_end(at) { return -2 }
  if names.are_paths() and names.byte(at) == '.' { -1 } else { Int(names.byte(at).lower_ascii()) }
}

pub spec fn value_at(names: Names, at: Int) -> Int {
  opaque

  if names.is_digit(at) { value_of_digits(names.text[at..at + names.run(at)], 10) } else { 0 }
}

pub spec fn after_piece(names: Names, at: Int) -> Int { at + max(1, names.run(at)) }

pub spec fn by_first_piece(names: Names, a: Int, b: Int) -> Int {
  if names.is_digit(a) and names.is_digit(b) {
    sign(value_at(names, a) - value_at(names, b))
  } else {
    sign(rank_at(names, a) - rank_at(names, b))
  }
}

pub spec fn by_pieces(names: Names, a: Int, b: Int) -> Int {
  opaque

  decreases max(0, names.text.size - a)
  claim -1 <= result <= 1

  if by_first_piece(names, a, b) != 0 or names.is_part_end(a) { return by_first_piece(names, a, b) }
  by_pieces(names, after_piece(names, a), after_piece(names, b))
}

// Of two parts that are the same, one that ends its name comes first.
pub spec fn byte_rank(names: Names, at: Int) -> Int {
  if names.is_name_end(at) { -2 } else if names.is_mark(at) { -1 } else { Int(names.byte(at)) }
}

pub spec fn by_bytes(names: Names, a: Int, b: Int) -> Int {
  opaque

  decreases max(0, names.text.size - a)
  claim -1 <= result <= 1

  first = sign(byte_rank(names, a) - byte_rank(names, b))
  if first != 0 or names.is_part_end(a) { first } else { by_bytes(names, a + 1, b + 1) }
}

pub spec fn by_part(names: Names, a: Int, b: Int) -> Int {
  if by_pieces(names, a, b) != 0 { by_pieces(names, a, b) } else { by_bytes(names, a, b) }
}

pub spec fn by_name(names: Names, a: Int, b: Int) -> Int {
  opaque

  decreases max(0, names.text.size - a)
  claim -1 <= result <= 1

  if by_part(names, a, b) != 0 or not names.is_mark(names.part_end(a)) {
    return by_part(names, a, b)
  }

  by_name(names, names.part_end(a) + 1, names.part_end(b) + 1)
}

// Windows paths whose parts are all the same go in the order of their bytes.
pub spec fn by_marks(names: Names, a: Int, b: Int) -> Int {
  if names.is_windows() { by_bytes(names.uncut(), a, b) } else { 0 }
}

// The whole order, in which only an offset and itself tie.
pub spec fn by_all(names: Names, a: Int, b: Int) -> Int {
  if by_name(names, a, b) != 0 { return by_name(names, a, b) }
  if by_marks(names, a, b) != 0 { by_marks(names, a, b) } else { sign(a - b) }
}

// How many of the text's offsets go before this one. It lets proofs compare names as numbers.
pub spec fn standing(names: Names, offset: Int) -> Int {
  opaque

  count_before(names, offset, names.text.size + 1)
}

spec fn count_before(names: Names, offset: Int, end: Int) -> Int {
  if end <= 0 {
    0
  } else {
    count_before(names, offset, end - 1) + Int(by_all(names, end - 1, offset) < 0)
  }
}

pub spec fn is_in_order(names: Names, offsets: [Int]) -> Bool {
  every j in 0..offsets.size {
    every i in 0..j { standing(names, offsets[i]) <= standing(names, offsets[j]) }
  }
}

// The next `count` bytes of two parts differ at most in case.
pub spec fn are_alike(names: Names, a: Int, b: Int, count: Int) -> Bool {
  every at in a..a + count {
    not names.is_part_end(at) and rank_at(names, at) == rank_at(names, at - a + b)
  }
}

// The next `count` bytes of two names are the same but for their marks, however many parts that is.
pub spec fn are_same(names: Names, a: Int, b: Int, count: Int) -> Bool {
  every at in a..a + count {
    not names.is_name_end(at) and names.unify(names.byte(at)) == names.unify(names.byte(at - a + b))
  }
}

// `number` is the digits at `at` without their leading zeros, and they end at `end`.
pub spec fn is_number(names: Names, at: Int, number: [u8], end: Int) -> Bool {
  from = end - number.size
  0 <= at <= from
    and end == at + names.run(at) <= names.text.size
    and number == names.text[from..end]
    and names.byte(from) != '0'
    and every i in at..from { names.byte(i) == '0' }
}

// The order that `names` asks for.
pub spec fn comes_before(names: Names, a: [u8], b: [u8]) -> Bool {
  if names.are_paths() {
    path_order.comes_before(a, b, names.is_windows())
  } else {
    order.comes_before(a, b, false)
  }
}

// This is what ties the rest of this file to `is_before` and `is_path_before`.
pub proof fn standing_is_the_order(names: Names, a: Int, b: Int) {
  require names.has(a), names.has(b)
  claim sign(standing(names, a) - standing(names, b)) == by_all(names, a, b)
  claim (standing(names, a) <= standing(names, b))
    == (comes_before(names, names.name(a), names.name(b))
      or (names.name(a) == names.name(b) and a <= b))

  all_is_the_order(names, a, b)
  all_is_the_order(names, b, a)
  is_one_fixed_order(names, names.name(a), names.name(b), names.name(a))
  if by_all(names, a, b) < 0 { fewer_before(names, a, b, names.text.size + 1) }
}
