part of pieces

proof fn value_fits(number: [u8]) {
  require number.size <= max_value_digits, every digit in number { digit.is_digit() }
  claim value_of_digits(number, 10) < 10_000_000_000_000_000
}

proof fn number_is_at(names: Names, at: Int, from: Int, to: Int) {
  require names.has(at), names.is_digit(at)
  require to == names.text.skip(at, digits), from == min(names.text.skip(at, zeros), to - 1)
  claim from == after_zeros(names, at) and names.run(from) == to - from > 0
}

pub proof fn slot_in_number(names: Names, cursor: Int, first: Int, k: Int) {
  require 0 <= first <= k < first + names.run(spot(names, cursor, first))
  decreases k
  claim spot(names, cursor, k) == spot(names, cursor, first) + k - first
  claim digits_before(names, cursor, k) == digits_before(names, cursor, first) + k - first
  claim has_ended(names, cursor, k) == has_ended(names, cursor, first - 1)
  claim k + names.run(spot(names, cursor, k)) == first + names.run(spot(names, cursor, first))

  if k > first { slot_in_number(names, cursor, first, k - 1) }
}

// What the slots hold, from the one in which a number starts to the one after it.
proof fn number_fills_slots(names: Names, cursor: Int, first: Int) {
  require 0 <= first < 8, names.is_digit(spot(names, cursor, first))
  require digits_before(names, cursor, first) == 0, not has_ended(names, cursor, first - 1)

  spec from = spot(names, cursor, first)
  spec size = names.run(from)
  spec end = min(first + size, 8)
  claim every k in first..end {
    code_in(names, cursor, k) == slot_code(
      k,
      k - first,
      first + size - k,
      code_of(names.byte(from + k - first - 1), names.are_paths()),
      code_of(names.byte(from + k - first), names.are_paths()),
    )
  }

  claim not has_ended(names, cursor, end - 1)
  claim if end < 8 {
    spot(names, cursor, end) == after_zeros(names, from + size)
      and digits_before(names, cursor, end) == 0
  } else {
    next_cursor(names, cursor) == from + 8 - first - slots_unread(7 - first, first + size - 7)
  }

  prove every k in first..end {
    code_in(names, cursor, k) == slot_code(
      k,
      k - first,
      first + size - k,
      code_of(names.byte(from + k - first - 1), names.are_paths()),
      code_of(names.byte(from + k - first), names.are_paths()),
    )
  } by {
    slot_in_number(names, cursor, first, k)
  }

  slot_in_number(names, cursor, first, end - 1)
}

proof fn is_the_reading(names: Names, cursor: Int, codes: [u8], next: Int) {
  require names.has(cursor), names.run(spot(names, cursor, 0)) < horizon
  require codes.size >= 8, every k in 0..8 { codes[k] == code_in(names, cursor, k) }
  require next == next_cursor(names, cursor), names.has(next)
  claim pieces_reading(names, cursor)
    == Reading { key: max(codes.load_be64(0), ended), cursor: next }
  claim has_ended(names, cursor, 7) or codes.load_be64(0) >= ended

  keys.same_slots(codes.load_be64(0), codes_key(names, cursor))
  key_tells_the_end(names, cursor)
}

// A number's first slot has no leading zero, and its other slots follow that one in the text.
proof fn slot_facts(names: Names, cursor: Int, k: Int) {
  require 0 <= k < 8

  spec at = spot(names, cursor, k)
  claim if digits_before(names, cursor, k) == 0 {
    names.byte(at) != '0' or not names.is_digit(at + 1)
  } else {
    names.is_digit(at) and names.is_digit(at - 1) and spot(names, cursor, k - 1) == at - 1
  }

  claim (code_in(names, cursor, k) == 0) == has_ended(names, cursor, k)
}

proof fn pairs_compare(a: u8, next_a: u8, b: u8, next_b: u8, is_dot_first: Bool) {
  require a.is_digit(), next_a.is_digit(), b.is_digit(), next_b.is_digit()
  claim (code_of(a, is_dot_first) <<% 4) | (code_of(next_a, is_dot_first) & 0x0f)
    == 16 * (a - 47) + (next_a - 47) by bits
  claim (code_of(b, is_dot_first) <<% 4) | (code_of(next_b, is_dot_first) & 0x0f)
    == 16 * (b - 47) + (next_b - 47) by bits
}

proof fn key_tells_the_end(names: Names, cursor: Int) {
  require names.run(spot(names, cursor, 0)) < horizon

  spec key = max(codes_key(names, cursor), ended)
  claim is_last(key) == has_ended(names, cursor, 7) and not is_length(key) and key < 0xff << 56
  claim key >> 56 == code_in(names, cursor, 0)
  claim if has_ended(names, cursor, 0) {
    codes_key(names, cursor) == 0
  } else {
    codes_key(names, cursor) >= 1 << 56
  }

  slot_facts(names, cursor, 7)
}

// Where a name is to be read from, if its slots before `k` tie with another's.
spec fn unsettled(names: Names, cursor: Int, k: Int) -> Int {
  at = spot(names, cursor, k)
  before = digits_before(names, cursor, k)
  if before == 1 or k + names.run(at) >= horizon { at - before } else { at }
}

spec fn tie_before(names: Names, a: Int, b: Int, k: Int) -> Bool {
  (run_a, run_b) = (names.run(spot(names, a, k)), names.run(spot(names, b, k)))
  not has_ended(names, a, k - 1)
    and not has_ended(names, b, k - 1)
    and digits_before(names, a, k) == digits_before(names, b, k)
    and (digits_before(names, a, k) == 0 or min(k + run_a, horizon) == min(k + run_b, horizon))
    and by_pieces(names, a, b) == by_pieces(names, unsettled(names, a, k), unsettled(names, b, k))
}

proof fn spot_is_in_name(names: Names, cursor: Int, k: Int) {
  require k >= 0, not has_ended(names, cursor, k - 1)
  decreases k
  claim spot(names, cursor, k) + Int(not has_ended(names, cursor, k)) <= names.part_end(cursor)

  if k > 0 { spot_is_in_name(names, cursor, k - 1) }
}

// The code of the piece at `at`, if it starts in slot `k`.
spec fn first_code(names: Names, at: Int, k: Int) -> u8 {
  require 0 <= k < 8

  if names.is_part_end(at) {
    0
  } else {
    slot_code(k, 0, names.run(at), 0, code_of(names.byte(at), names.are_paths()))
  }
}

proof fn first_codes_compare(names: Names, a: Int, b: Int, k: Int) {
  require names.has(a), names.has(b), 0 <= k < 8
  require names.byte(a) != '0' or not names.is_digit(a + 1)
  require names.byte(b) != '0' or not names.is_digit(b + 1)

  spec order = sign(Int(first_code(names, a, k)) - Int(first_code(names, b, k)))
  claim if order != 0 { by_pieces(names, a, b) == order }
  claim if order == 0 {
    names.is_part_end(a) == names.is_part_end(b)
      and min(k + names.run(a), horizon) == min(k + names.run(b), horizon)
      and (names.run(a) > 1
        or by_pieces(names, a, b)
          == if names.is_part_end(a) { 0 } else { by_pieces(names, a + 1, b + 1) })
  }

  if 0 < names.run(a) < names.run(b) { text_order.longer_is_larger(names, a, b) }
}

// What's known of two names once they tie in slot `k` too.
spec fn tie_through(names: Names, a: Int, b: Int, k: Int) -> Bool {
  (at_a, at_b) = (spot(names, a, k), spot(names, b, k))
  before = digits_before(names, a, k)
  unread = if k + names.run(at_a) >= horizon or (before == 0 and names.run(at_a) > 1) {
    before + 1
  } else {
    0
  }

  not has_ended(names, a, k)
    and not has_ended(names, b, k)
    and before == digits_before(names, b, k)
    and min(k + names.run(at_a), horizon) == min(k + names.run(at_b), horizon)
    and by_pieces(names, a, b) == by_pieces(names, at_a + 1 - unread, at_b + 1 - unread)
}

proof fn compare_slot(names: Names, a: Int, b: Int, k: Int) {
  require names.has(a), names.has(b), 0 <= k < 8, tie_before(names, a, b, k)

  spec order = sign(Int(code_in(names, a, k)) - Int(code_in(names, b, k)))
  claim if order != 0 { by_pieces(names, a, b) == order }
  claim if order == 0 and has_ended(names, a, k) {
    has_ended(names, b, k) and by_pieces(names, a, b) == 0
  }

  claim if order == 0 and not has_ended(names, a, k) { tie_through(names, a, b, k) }

  (at_a, at_b) = (spot(names, a, k), spot(names, b, k))
  slot_facts(names, a, k)
  slot_facts(names, b, k)
  spot_is_in_name(names, a, k)
  spot_is_in_name(names, b, k)
  if digits_before(names, a, k) == 0 {
    first_codes_compare(names, at_a, at_b, k)
  } else if k + names.run(at_a) < horizon {
    text_order.one_byte(names, at_a, at_b)
    if digits_before(names, a, k) == 1 {
      text_order.one_byte(names, at_a - 1, at_b - 1)
      pairs_compare(
        names.byte(at_a - 1),
        names.byte(at_a),
        names.byte(at_b - 1),
        names.byte(at_b),
        names.are_paths(),
      )
    }
  }
}

proof fn zeros_dont_count(names: Names, a: Int, b: Int) {
  require names.has(a), names.has(b)
  claim by_pieces(names, a, b) == by_pieces(names, after_zeros(names, a), after_zeros(names, b))

  text_order.zeros_are_ignored(names, a, after_zeros(names, a), b)
}

proof fn next_slot(names: Names, a: Int, b: Int, k: Int) {
  require names.has(a), names.has(b), 0 <= k < 7, tie_through(names, a, b, k)
  claim tie_before(names, a, b, k + 1)

  (at_a, at_b) = (spot(names, a, k), spot(names, b, k))
  if not names.is_digit(at_a) { zeros_dont_count(names, at_a + 1, at_b + 1) }
}

proof fn compare_slots_from(names: Names, a: Int, b: Int, first: Int) {
  require names.has(a), names.has(b), 0 <= first < 8, tie_before(names, a, b, first)
  require every k in 0..first { code_in(names, a, k) == code_in(names, b, k) }
  decreases 8 - first

  spec order = sign(Int(codes_key(names, a)) - Int(codes_key(names, b)))
  claim by_pieces(names, a, b)
    == if order != 0 or has_ended(names, a, 7) {
      order
    } else {
      by_pieces(names, next_cursor(names, a), next_cursor(names, b))
    }

  compare_slot(names, a, b, first)
  (key_a, key_b) = (codes_key(names, a), codes_key(names, b))
  if code_in(names, a, first) < code_in(names, b, first) {
    keys.lower_slot(key_a, key_b, first)
  } else if code_in(names, b, first) < code_in(names, a, first) {
    keys.lower_slot(key_b, key_a, first)
  } else if has_ended(names, a, first) {
    prove every k in first..8 { has_ended(names, a, k) and has_ended(names, b, k) }

    keys.same_slots(key_a, key_b)
  } else if first == 7 {
    keys.same_slots(key_a, key_b)
  } else {
    next_slot(names, a, b, first)
    compare_slots_from(names, a, b, first + 1)
  }
}

proof fn next_cursor_is_further(names: Names, cursor: Int) {
  require names.has(cursor),
    names.run(spot(names, cursor, 0)) < horizon,
    not has_ended(names, cursor, 7)
  claim cursor < next_cursor(names, cursor) <= names.part_end(cursor)
}

// All that's needed of a reading, with no limits on its parts.
pub proof fn reading_is(names: Names, cursor: Int) {
  require names.has(cursor)

  spec first = spot(names, cursor, 0)
  spec size = names.run(first)
  spec reading = pieces_reading(names, cursor)
  claim names.has(first) and first + size <= names.part_end(cursor)
  claim if size > max_value_digits {
    reading.key == (length_marker << 56) + size - max_value_digits
      and reading.cursor == first
      and reading.key >> 56 == length_marker
  } else if size >= horizon {
    reading.key == (value_marker << 56) + value_at(names, first)
      and reading.cursor == first + size
      and reading.key >> 56 == value_marker
  } else {
    reading.key == max(codes_key(names, cursor), ended)
      and reading.cursor == next_cursor(names, cursor)
  }

  if horizon <= size <= max_value_digits { value_fits(names.text[first..first + size]) }
}

pub proof fn keys_make_progress(names: Names, cursor: Int) {
  require names.has(cursor)
  claim keys.makes_progress(names, :pieces, cursor, pieces_reading(names, cursor))
  claim ended <= pieces_reading(names, cursor).key < 0xff << 56

  if names.run(spot(names, cursor, 0)) < horizon {
    if not has_ended(names, cursor, 7) { next_cursor_is_further(names, cursor) }
  }
}

proof fn long_number_compares(names: Names, a: Int, b: Int) {
  require names.has(a), names.has(b), names.run(spot(names, a, 0)) >= horizon
  claim keys.are_faithful(names, :pieces, a, pieces_reading(names, a), b, pieces_reading(names, b))

  (first_a, first_b) = (spot(names, a, 0), spot(names, b, 0))
  reading_is(names, a)
  reading_is(names, b)
  zeros_dont_count(names, a, b)
  if names.run(first_b) < names.run(first_a) {
    text_order.longer_is_larger(names, first_b, first_a)
  }

  if names.run(first_a) < names.run(first_b) {
    text_order.longer_is_larger(names, first_a, first_b)
  }

  if names.run(first_b) < horizon { prove code_in(names, b, 0) == first_code(names, first_b, 0) }
}

pub proof fn keys_are_faithful(names: Names, a: Int, b: Int) {
  require names.has(a), names.has(b)
  claim keys.are_faithful(names, :pieces, a, pieces_reading(names, a), b, pieces_reading(names, b))

  if names.run(spot(names, a, 0)) >= horizon {
    long_number_compares(names, a, b)
  } else if names.run(spot(names, b, 0)) >= horizon {
    text_order.pieces_flip(names, a, b)
  } else {
    key_tells_the_end(names, a)
    key_tells_the_end(names, b)
    zeros_dont_count(names, a, b)
    compare_slots_from(names, a, b, 0)
  }
}
