part of text_order

const digits = ascii_set("0123456789")

proof fn first_piece_is(names: Names, at: Int) {
  require names.has(at)
  claim order.first_rank(names.part(at), names.are_paths())
    == if names.is_digit(at) { 48 } else { rank_at(names, at) }
  claim order.first_value(names.part(at)) == value_at(names, at)
  claim (names.part(at).size == 0) == names.is_part_end(at)
  claim if not names.is_part_end(at) {
    names.has(after_piece(names, at))
      and order.after_first(names.part(at)) == names.part(after_piece(names, at))
  }

  prove names.part(at).skip(0, digits) == names.run(at)
}

proof fn pieces_are_the_order(names: Names, a: Int, b: Int) {
  require names.has(a), names.has(b)
  decreases names.text.size - a
  claim by_pieces(names, a, b)
    == sign(order.piece_order(names.part(a), names.part(b), names.are_paths()))

  first_piece_is(names, a)
  first_piece_is(names, b)
  if not names.is_part_end(a) and not names.is_part_end(b) {
    pieces_are_the_order(names, after_piece(names, a), after_piece(names, b))
  }
}

proof fn bytes_are_the_order(names: Names, a: Int, b: Int) {
  require names.has(a), names.has(b)
  decreases names.text.size - a
  claim by_bytes(names, a, b)
    == if names.part(a) == names.part(b) {
      by_ending(names, a, b)
    } else if names.part(a).less(names.part(b)) {
      -1
    } else {
      1
    }

  if not names.is_part_end(a) and not names.is_part_end(b) {
    bytes_are_the_order(names, a + 1, b + 1)
  }
}

spec fn by_ending(names: Names, a: Int, b: Int) -> Int {
  Int(names.is_mark(names.part_end(a))) - Int(names.is_mark(names.part_end(b)))
}

proof fn part_is_the_order(names: Names, a: Int, b: Int) {
  require names.has(a), names.has(b)
  claim by_part(names, a, b)
    == if names.part(a) == names.part(b) {
      by_ending(names, a, b)
    } else if order.comes_before(names.part(a), names.part(b), names.are_paths()) {
      -1
    } else {
      1
    }

  pieces_are_the_order(names, a, b)
  bytes_are_the_order(names, a, b)
  order.piece_order_flips(names.part(a), names.part(b), names.are_paths())
}

proof fn first_part_is(names: Names, at: Int) {
  require names.has(at)
  claim names.part(at)
    == if names.are_paths() {
      path_order.first_part(names.plain_name(at))
    } else {
      names.plain_name(at)
    }

  claim names.is_mark(names.part_end(at))
    == (names.are_paths() and path_order.has_more_parts(names.plain_name(at)))
  claim if names.is_mark(names.part_end(at)) {
    names.has(names.part_end(at) + 1)
      and path_order.has_more_parts(names.plain_name(at))
      and path_order.later_parts(names.plain_name(at)) == names.plain_name(names.part_end(at) + 1)
  }
}

spec fn parts_come_before(names: Names, a: [u8], b: [u8]) -> Bool {
  if names.are_paths() {
    path_order.parts_come_before(a, b)
  } else {
    order.comes_before(a, b, false)
  }
}

proof fn name_is_the_order(names: Names, a: Int, b: Int) {
  require names.has(a), names.has(b)
  decreases names.text.size - a
  claim (by_name(names, a, b) < 0)
    == parts_come_before(names, names.plain_name(a), names.plain_name(b))
  claim (by_name(names, a, b) > 0)
    == parts_come_before(names, names.plain_name(b), names.plain_name(a))

  part_is_the_order(names, a, b)
  first_part_is(names, a)
  first_part_is(names, b)
  if names.is_mark(names.part_end(a)) and names.is_mark(names.part_end(b)) {
    name_is_the_order(names, names.part_end(a) + 1, names.part_end(b) + 1)
  }
}

proof fn is_one_fixed_order(names: Names, a: [u8], b: [u8], c: [u8]) {
  claim not (comes_before(names, a, b) and comes_before(names, b, a))
  claim comes_before(names, a, b) or comes_before(names, b, a) or a == b
  claim if comes_before(names, a, b) and comes_before(names, b, c) { comes_before(names, a, c) }

  order.spec_is_one_fixed_order(a, b, c, false)
  path_order.is_one_fixed_order(a, b, c, names.is_windows())
}

proof fn all_is_the_order(names: Names, a: Int, b: Int) {
  require names.has(a), names.has(b)
  claim (by_all(names, a, b) < 0)
    == (comes_before(names, names.name(a), names.name(b))
      or (names.name(a) == names.name(b) and a < b))
  claim (by_all(names, a, b) == 0) == (a == b)

  name_is_the_order(names, a, b)
  path_order.parts_have_one_order(names.plain_name(a), names.plain_name(b), names.plain_name(a))

  // Where the parts tie, the bytes of the two whole names decide.
  bytes_are_the_order(names.uncut(), a, b)
  names.uncut_is_one_part(a)
  names.uncut_is_one_part(b)
}

proof fn all_chains(names: Names, a: Int, b: Int, c: Int) {
  require names.has(a), names.has(b), names.has(c)
  require by_all(names, a, b) < 0, by_all(names, b, c) < 0
  claim by_all(names, a, c) < 0

  all_is_the_order(names, a, b)
  all_is_the_order(names, b, c)
  all_is_the_order(names, a, c)
  is_one_fixed_order(names, names.name(a), names.name(b), names.name(c))
}

proof fn fewer_before(names: Names, a: Int, b: Int, end: Int) {
  require names.has(a), names.has(b), by_all(names, a, b) < 0, 0 <= end <= names.text.size + 1
  decreases end
  claim count_before(names, a, end) + Int(a < end) <= count_before(names, b, end)

  if end > 0 {
    fewer_before(names, a, b, end - 1)
    all_is_the_order(names, a, a)
    if by_all(names, end - 1, a) < 0 { all_chains(names, end - 1, a, b) }
  }
}

pub proof fn pieces_flip(names: Names, a: Int, b: Int) {
  decreases max(0, names.text.size - a)
  claim by_pieces(names, a, b) == -by_pieces(names, b, a)

  if not names.is_part_end(a) {
    pieces_flip(names, after_piece(names, a), after_piece(names, b))
  }
}

pub proof fn first_piece_decides(names: Names, a: Int, b: Int) {
  claim by_pieces(names, a, b)
    == if by_first_piece(names, a, b) != 0 or names.is_part_end(a) {
      by_first_piece(names, a, b)
    } else {
      by_pieces(names, after_piece(names, a), after_piece(names, b))
    }
}

spec fn digits_at(names: Names, at: Int) -> [u8] {
  require names.has(at)

  names.text[at..at + names.run(at)]
}

// Leading zeros change neither a number's value nor where it ends.
pub proof fn skip_zeros(names: Names, at: Int, to: Int) {
  require names.has(at), at <= to, every i in at..to { names.byte(i) == '0' }
  claim value_at(names, to) == value_at(names, at) and to + names.run(to) == at + names.run(at)

  order.zeros_add_nothing(digits_at(names, at), to - at)
}

// The same, for the zeros that leave a digit after them.
pub proof fn zeros_are_ignored(names: Names, at: Int, to: Int, other: Int) {
  require names.has(at), at <= to, every i in at..to { names.byte(i) == '0' }
  require at == to or names.is_digit(to)
  claim by_pieces(names, at, other) == by_pieces(names, to, other)
  claim by_pieces(names, other, at) == by_pieces(names, other, to)

  skip_zeros(names, at, to)
}

pub proof fn longer_is_larger(names: Names, a: Int, b: Int) {
  require names.has(a), names.has(b), names.run(a) < names.run(b), names.byte(b) != '0'
  claim value_at(names, a) < value_at(names, b)

  order.longer_is_larger(digits_at(names, a), digits_at(names, b))
}

pub proof fn digits_decide(names: Names, a: Int, b: Int) {
  require names.has(a), names.has(b), names.run(a) == names.run(b)

  spec digits_a = names.text[a..a + names.run(a)]
  spec digits_b = names.text[b..b + names.run(b)]
  claim sign(value_at(names, a) - value_at(names, b))
    == if digits_a == digits_b { 0 } else if digits_a.less(digits_b) { -1 } else { 1 }

  order.digits_decide(digits_at(names, a), digits_at(names, b))
}

pub proof fn numbers_compare(
  names: Names,
  a: Int,
  number_a: [u8],
  end_a: Int,
  b: Int,
  number_b: [u8],
  end_b: Int,
) {
  require is_number(names, a, number_a, end_a), is_number(names, b, number_b, end_b)
  claim sign(value_at(names, a) - value_at(names, b))
    == if number_a.size != number_b.size {
      sign(number_a.size - number_b.size)
    } else if number_a == number_b {
      0
    } else if number_a.less(number_b) {
      -1
    } else {
      1
    }

  (from_a, from_b) = (end_a - number_a.size, end_b - number_b.size)
  skip_zeros(names, a, from_a)
  skip_zeros(names, b, from_b)
  if number_a.size < number_b.size { longer_is_larger(names, from_a, from_b) }
  if number_b.size < number_a.size { longer_is_larger(names, from_b, from_a) }
  if number_a.size == number_b.size { digits_decide(names, from_a, from_b) }
}

// Runs of digits that are equally long can be compared a byte at a time, like any other bytes.
pub proof fn one_byte(names: Names, a: Int, b: Int) {
  require names.has(a), names.has(b), names.run(a) == names.run(b)

  spec first = sign(rank_at(names, a) - rank_at(names, b))
  claim by_pieces(names, a, b)
    == if first != 0 or names.is_part_end(a) { first } else { by_pieces(names, a + 1, b + 1) }

  if names.is_digit(a) {
    digits_decide(names, a, b)
    digits_decide(names, a + 1, b + 1)
  }
}

// Bytes that are alike can be passed over, unless that cuts numbers of different lengths.
pub proof fn skip_alike(names: Names, a: Int, b: Int, count: Int) {
  require names.has(a), names.has(b), count >= 0, are_alike(names, a, b, count)
  require count == 0
    or not names.is_digit(a + count - 1)
    or names.run(a + count) == names.run(b + count)
  decreases count
  claim by_pieces(names, a, b) == by_pieces(names, a + count, b + count)
  claim count == 0 or names.run(a) == names.run(b)

  if count > 0 {
    skip_alike(names, a + 1, b + 1, count - 1)
    one_byte(names, a, b)
  }
}

pub proof fn skip_same(names: Names, a: Int, b: Int, count: Int) {
  require 0 <= count <= names.part_end(a) - a, are_same(names, a, b, count)
  decreases count
  claim by_bytes(names, a, b) == by_bytes(names, a + count, b + count)

  if count > 0 { skip_same(names, a + 1, b + 1, count - 1) }
}

// A part that's the same up to and including its mark ties.
pub proof fn same_part_ties(names: Names, a: Int, b: Int, count: Int) {
  require names.has(a), names.has(b), are_same(names, a, b, count), names.part_end(a) < a + count
  claim by_part(names, a, b) == 0 and names.part_end(a) - a == names.part_end(b) - b
  claim names.is_mark(names.part_end(a)) and names.is_mark(names.part_end(b))

  part_is_the_order(names, a, b)
}

// Whole parts that are the same can be passed over.
pub proof fn skip_same_parts(names: Names, a: Int, b: Int, count: Int) {
  require names.has(a), names.has(b), count >= 0, are_same(names, a, b, count)
  require count == 0 or names.is_mark(a + count - 1)
  decreases count
  claim by_name(names, a, b) == by_name(names, a + count, b + count)

  if count > 0 {
    size = names.part_end(a) + 1 - a
    same_part_ties(names, a, b, count)
    skip_same_parts(names, a + size, b + size, count - size)
  }
}

// Parts that stand differently from a third one compare as that says.
pub proof fn parts_compare(names: Names, a: Int, b: Int, third: Int) {
  require names.has(a), names.has(b), names.has(third)

  spec side_a = by_part(names, a, third)
  spec side_b = by_part(names, b, third)
  claim if side_a != side_b or side_a == 0 { by_part(names, a, b) == sign(side_a - side_b) }
  claim if side_a == 0 {
    names.is_mark(names.part_end(a)) == names.is_mark(names.part_end(third))
  }

  part_is_the_order(names, a, b)
  part_is_the_order(names, a, third)
  part_is_the_order(names, b, third)
  order.spec_is_one_fixed_order(names.part(a), names.part(third), names.part(b), names.are_paths())
  order.spec_is_one_fixed_order(names.part(b), names.part(third), names.part(a), names.are_paths())
  order.spec_is_one_fixed_order(names.part(a), names.part(b), names.part(a), names.are_paths())
}
