// Packs a name's next pieces into a key: eight codes of a byte each, which compare as the pieces
// do. This is the plain way, a name at a time. piece_rows.stet makes the same keys for eight at
// once.
//
//   Piece                 Its codes
//   the end of the part   0, and so are the rest
//   a single byte         `code_of` it
//   a number of 2 to 11   a marker for its length, its first two digits in one byte, and then the
//   digits                `code_of` each other digit
//
// Leading zeros are left out, and otherwise a code stands for one byte of text. A key may end
// inside a number. Names that tie on it have equally many digits left, so those are read as a new
// number.
//
// A number has to end within `horizon` codes of the key's start. If it doesn't, the key only says
// that it's longer than those that do, and the next key starts with it. There it gets a whole key.

part proofs/pieces

import ./keys { Reading, slot }
import ./names { Names }
import ./text_order { by_pieces, sign, value_at }

pub const horizon = 12

// The marker of a number is this plus its length.
pub const marker_base: u8 = 0x39

// A key that starts with a number of `horizon` digits or more has one of these as its first code.
// The rest of it is the number's value if that fits, and otherwise its length.
const value_marker: u64 = marker_base + horizon
const length_marker: u64 = value_marker + 1
const max_value_digits = 16

// The key of a name that has ended. It isn't 0, so that a leap has room for keys below it.
pub const ended: u64 = 1 << 55

const digits = ascii_set("0123456789")
const zeros = ascii_set("0")

// The codes that upper case doesn't need make room for the end of a name, for the markers, and for
// a leap's keys above all others.
pub inline fn code_of(byte: u8, is_dot_first: Bool) -> u8 {
  code = byte
    +% (if byte > 'Z' { u8(255) } else if byte >= 'A' { 31 } else if byte > '9' { 25 } else { 1 })
  if not is_dot_first or byte > '.' { code } else if byte == '.' { 1 } else { code +% 1 }
}

// Says whether the names that have this key have no more pieces in this part.
pub inline fn is_last(key: u64) -> Bool { key & 0xff == 0 and key >> 56 != value_marker }

// Says whether the names that have this key go on with the digits of numbers that are equally long.
pub inline fn is_length(key: u64) -> Bool { key >> 56 == length_marker }

// The rest of the table above, as a definition. A key's slot `k` stands for the byte at `spot(k)`.
pub spec fn spot(names: Names, cursor: Int, k: Int) -> Int {
  claim result >= cursor + max(k, 0)

  if k <= 0 { return after_zeros(names, cursor) }
  before = spot(names, cursor, k - 1)
  if names.is_digit(before) { before + 1 } else { after_zeros(names, before + 1) }
}

pub spec fn after_zeros(names: Names, at: Int) -> Int {
  decreases max(0, names.text.size - at)
  claim at <= result and every i in at..result { names.byte(i) == '0' }
  claim result == at or names.is_digit(result)
  claim names.byte(result) != '0' or not names.is_digit(result + 1)

  if names.byte(at) == '0' and names.is_digit(at + 1) { after_zeros(names, at + 1) } else { at }
}

pub spec fn has_ended(names: Names, cursor: Int, k: Int) -> Bool {
  k >= 0 and (names.is_part_end(spot(names, cursor, k)) or has_ended(names, cursor, k - 1))
}

// How many slots before this one hold digits of the same number.
pub spec fn digits_before(names: Names, cursor: Int, k: Int) -> Int {
  claim 0 <= result <= max(k, 0)

  if k > 0
      and names.is_digit(spot(names, cursor, k - 1))
      and names.is_digit(spot(names, cursor, k)) {
    1 + digits_before(names, cursor, k - 1)
  } else {
    0
  }
}

// The code in slot `k`, whose byte has `code` and starts a run of `run` digits.
pub spec fn slot_code(k: Int, digits_before: Int, run: Int, previous_code: u8, code: u8) -> u8 {
  require 0 <= k < 8

  if k + run >= horizon {
    return if digits_before == 0 { marker_base + u8(horizon - k) } else { 0xff }
  }

  if digits_before == 0 and run > 1 { return marker_base + u8(run) }
  if digits_before == 1 { (previous_code <<% 4) | (code & 0x0f) } else { code }
}

pub spec fn code_in(names: Names, cursor: Int, k: Int) -> u8 {
  require 0 <= k < 8

  if has_ended(names, cursor, k) { return 0 }
  at = spot(names, cursor, k)
  slot_code(
    k,
    digits_before(names, cursor, k),
    names.run(at),
    code_of(names.byte(at - 1), names.are_paths()),
    code_of(names.byte(at), names.are_paths()),
  )
}

pub spec fn codes_key(names: Names, cursor: Int) -> u64 {
  opaque

  claim every k in 0..8 { slot(result, k) == code_in(names, cursor, k) }

  keys.key_of(range_list(0, 8).map(k => code_in(names, cursor, k)))
}

// How many of a key's last slots hold a number that the next key has to start with.
pub spec fn slots_unread(digits_before: Int, run: Int) -> Int {
  if 7 + run >= horizon or (digits_before == 0 and run > 1) { digits_before + 1 } else { 0 }
}

pub spec fn next_cursor(names: Names, cursor: Int) -> Int {
  if has_ended(names, cursor, 7) { return cursor }
  last = spot(names, cursor, 7)
  last + 1 - slots_unread(digits_before(names, cursor, 7), names.run(last))
}

pub spec fn long_number_reading(names: Names, from: Int) -> Reading {
  require names.has(from)

  size = names.run(from)
  if size > max_value_digits {
    Reading { key: u64((length_marker << 56) + size - max_value_digits), cursor: from }
  } else {
    Reading {
      key: u64((value_marker << 56) + value_at(names, from).clamp(0, (1 << 56) - 1)),
      cursor: from + size,
    }
  }
}

pub spec fn pieces_reading(names: Names, cursor: Int) -> Reading {
  opaque

  require names.has(cursor)

  first = spot(names, cursor, 0)
  if names.run(first) >= horizon { return long_number_reading(names, first) }
  Reading {
    key: max(codes_key(names, cursor), ended),
    cursor: next_cursor(names, cursor).clamp(0, names.text.size),
  }
}

// The cursor of a name whose part ends in this key stays where it was.
pub fn read_pieces(names: Names, cursor: Int) -> Reading {
  proved require names.has(cursor)
  claim result == pieces_reading(names, cursor)
  claim never panics
  claim terminates

  var codes = [u8(0); horizon], used = 0, at = cursor
  while used < 8 {
    invariant used >= 0 and names.has(at) and not has_ended(names, cursor, min(used, 8) - 1)
    invariant every k in 0..8 {
      codes[k] == if k < used { code_in(names, cursor, k) } else { 0 }
    }

    invariant used == 0 or names.run(spot(names, cursor, 0)) < horizon
    invariant if used < 8 {
      spot(names, cursor, used) == after_zeros(names, at)
        and digits_before(names, cursor, used) == 0
    } else {
      at == next_cursor(names, cursor)
    }

    byte = names.byte_at(at)
    if names.ends_part(byte) {
      proof is_the_reading(names, cursor, codes, cursor)
      return Reading { key: max(codes.load_be64(0), ended), cursor }
    }

    if not byte.is_digit() {
      codes[used] = code_of(byte, names.are_paths())
      (used, at) = (used + 1, at + 1)
      continue
    }

    to = names.text.skip(at, digits)
    from = min(names.text.skip(at, zeros), to - 1)
    number = names.text[from..to]
    proof number_is_at(names, at, from, to)
    proof number_fills_slots(names, cursor, used)
    if number.size >= horizon and used == 0 { return read_long_number(names, from, to) }
    if used + number.size >= horizon {
      codes[used..].fill(0xff)
      codes[used] = marker_base + u8(horizon - used)
      proof is_the_reading(names, cursor, codes, from)
      return Reading { key: codes.load_be64(0), cursor: from }
    }

    for k, digit in number { codes[used + k] = code_of(digit, names.are_paths()) }

    if number.size > 1 {
      codes[used + 1] = (codes[used] <<% 4) | (codes[used + 1] & 0x0f)
      codes[used] = marker_base + u8(number.size)
      proof if used == 7 { is_the_reading(names, cursor, codes, from) }
      if used == 7 { return Reading { key: codes.load_be64(0), cursor: from } }
    }

    at = from + min(number.size, 8 - used)
    used += number.size
  }

  Reading { key: codes.load_be64(0), cursor: at }
}

fn read_long_number(names: Names, from: Int, to: Int) -> Reading {
  proved require names.has(from), to == from + names.run(from), names.run(from) >= horizon
  claim result == long_number_reading(names, from)
  claim never panics

  number = names.text[from..to]
  if number.size > max_value_digits {
    return Reading {
      key: (length_marker << 56) | u64(number.size - max_value_digits),
      cursor: from,
    }
  }

  var value: u64 = 0
  for at, digit in number {
    invariant value == value_of_digits(number[..at], 10)

    proof value_fits(number[..at])
    value = value * 10 + (digit - '0')
  }

  proof value_fits(number)
  Reading { key: (value_marker << 56) | value, cursor: from + number.size }
}
