part of keys

pub spec fn key_of(slots: [u8]) -> u64 {
  opaque

  require slots.size == 8
  claim every k in 0..8 { slot(result, k) == slots[k] } by { loaded_key_has_slots(slots) }

  slots.load_be64(0)
}

pub proof fn loaded_key_has_slots(bytes: [u8]) {
  require bytes.size >= 8
  claim every k in 0..8 { slot(bytes.load_be64(0), k) == bytes[k] }
}

pub proof fn same_slots(a: u64, b: u64) {
  require every k in 0..8 { slot(a, k) == slot(b, k) }
  claim a == b by bits
}

// A key is lower if one of its slots is, and none before that one is higher.
pub proof fn lower_slot(a: u64, b: u64, first: Int) {
  require 0 <= first < 8, slot(a, first) < slot(b, first)
  require every k in 0..8 { k >= first or slot(a, k) <= slot(b, k) }
  claim a < b by bits
}

// How many bytes are the same at two cursors, up to a limit.
spec fn count_same(names: Names, a: Int, b: Int, limit: Int) -> Int {
  require limit >= 0
  claim 0 <= result <= limit
    and (result == limit or names.byte(a + result) != names.byte(b + result))
  claim every at in a..a + result { names.byte(at) == names.byte(at - a + b) }

  if limit == 0 or names.byte(a) != names.byte(b) {
    0
  } else {
    1 + count_same(names, a + 1, b + 1, limit - 1)
  }
}

proof fn byte_keys_compare(
  names: Names,
  a: Int,
  size_a: Size,
  mark_a: Bool,
  b: Int,
  size_b: Size,
  mark_b: Bool,
) {
  spec limit = min(min(size_a, size_b), code_bytes)
  spec same = count_same(names, a, b, limit)
  claim sign(Int(bytes_key(names, a, size_a, mark_a)) - Int(bytes_key(names, b, size_b, mark_b)))
    == if same < limit {
      sign(Int(names.byte(a + same)) - Int(names.byte(b + same)))
    } else {
      sign(last_slot(size_a, mark_a) - last_slot(size_b, mark_b))
    }

  (key_a, key_b) = (bytes_key(names, a, size_a, mark_a), bytes_key(names, b, size_b, mark_b))
  if same < limit {
    if names.byte(a + same) < names.byte(b + same) {
      lower_slot(key_a, key_b, same)
    } else {
      lower_slot(key_b, key_a, same)
    }
  } else if last_slot(size_a, mark_a) < last_slot(size_b, mark_b) {
    // A name that ends comes first, even if the other goes on with NULs.
    lower_slot(key_a, key_b, 7)
  } else if last_slot(size_b, mark_b) < last_slot(size_a, mark_a) {
    lower_slot(key_b, key_a, 7)
  }
}

// Passes over digits that are the same in two equally long runs.
pub proof fn skip_same_digits(names: Names, a: Int, b: Int, count: Int) {
  require names.has(a), names.has(b), 0 <= count <= names.run(a), names.run(a) == names.run(b)
  require every at in a..a + count { names.byte(at) == names.byte(at - a + b) }
  claim names.run(a + count) == names.run(b + count)
  claim by_pieces(names, a, b) == by_pieces(names, a + count, b + count)

  text_order.skip_alike(names, a, b, count)
}

pub proof fn digit_keys_are_faithful(names: Names, a: Int, b: Int) {
  require names.has(a), names.has(b), names.run(a) == names.run(b)
  claim are_faithful(
    names,
    :digits,
    a,
    bytes_reading(names, :digits, a),
    b,
    bytes_reading(names, :digits, b),
  )

  size = names.run(a)
  same = count_same(names, a, b, min(size, code_bytes))
  byte_keys_compare(names, a, size, false, b, size, false)
  skip_same_digits(names, a, b, same)
  text_order.one_byte(names, a + same, b + same)
}

pub proof fn spelling_keys_are_faithful(names: Names, a: Int, b: Int) {
  require names.has(a), names.has(b)
  claim are_faithful(
    names,
    :spelling,
    a,
    bytes_reading(names, :spelling, a),
    b,
    bytes_reading(names, :spelling, b),
  )

  (size_a, size_b) = (names.part_end(a) - a, names.part_end(b) - b)
  same = count_same(names, a, b, min(min(size_a, size_b), code_bytes))
  byte_keys_compare(names, a, size_a, reaches_mark(names, a), b, size_b, reaches_mark(names, b))
  text_order.skip_same(names, a, b, same)
}

pub proof fn byte_keys_make_progress(names: Names, stage: Stage, cursor: Int) {
  require names.has(cursor), stage is :digits | :spelling
  claim makes_progress(names, stage, cursor, bytes_reading(names, stage, cursor))
}
