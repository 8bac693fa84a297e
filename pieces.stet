// Packs a name's next pieces into a key: eight codes of a byte each, which compare as the pieces
// do. This is the plain way, a name at a time. piece_rows.stet makes the same keys for eight at
// once.
//
//   Piece                 Its codes
//   the end of the name   0, and so are the rest
//   a single byte         `code_of` it
//   a number of 2 to 11   a marker for its length, its first two digits in one byte, and then the
//   digits                `code_of` each other digit
//
// Leading zeros are left out, and otherwise a code stands for one byte of text. A key may end
// inside a number. Names that tie on it have equally many digits left, so those are read as a new
// number.
//
// A number has to end within `horizon` codes of the key's start. If it doesn't, the key only says
// that it's longer than those that do, and the next key starts with it. There it gets a whole key.

import ./keys { Reading }
import ./names { Names }

pub const horizon = 12

// The marker of a number is this plus its length.
pub const marker_base: u8 = 0x39

// A key that starts with a number of `horizon` digits or more has one of these as its first code.
// The rest of it is the number's value if that fits, and otherwise its length.
const value_marker: u64 = marker_base + horizon
const length_marker: u64 = value_marker + 1
const max_value_digits = 16

// The key of a name that has ended. It isn't 0, so that a leap has room for keys below it.
pub const ended: u64 = 1 << 55

const digits = ascii_set("0123456789")
const zeros = ascii_set("0")

// The codes that upper case doesn't need make room for the end of a name, for the markers, and for
// a leap's keys above all others.
pub inline fn code_of(byte: u8) -> u8 {
  byte
    +% (if byte > 'Z' { u8(255) } else if byte >= 'A' { 31 } else if byte > '9' { 25 } else { 1 })
}

// Says whether the names that have this key have no more pieces.
pub inline fn is_last(key: u64) -> Bool { key & 0xff == 0 and key >> 56 != value_marker }

// Says whether the names that have this key go on with the digits of numbers that are equally long.
pub inline fn is_length(key: u64) -> Bool { key >> 56 == length_marker }

// The cursor of a name that ends in this key stays where it was.
pub fn read_pieces(names: Names, cursor: Int) -> Reading {
  var codes = [u8(0); horizon], used = 0, at = cursor
  while used < 8 {
    byte = names.byte_at(at)
    if byte == names.terminator {
      return Reading { key: max(codes.load_be64(0), ended), cursor }
    }

    if not byte.is_digit() {
      codes[used] = code_of(byte)
      (used, at) = (used + 1, at + 1)
      continue
    }

    to = names.text.skip(at, digits)
    from = min(names.text.skip(at, zeros), to - 1)
    number = names.text[from..to]
    if number.size >= horizon and used == 0 { return read_long_number(number, from) }
    if used + number.size >= horizon {
      codes[used..].fill(0xff)
      codes[used] = marker_base + u8(horizon - used)
      return Reading { key: codes.load_be64(0), cursor: from }
    }

    for k, digit in number { codes[used + k] = code_of(digit) }
    if number.size > 1 {
      codes[used + 1] = (codes[used] <<% 4) | (codes[used + 1] & 0x0f)
      codes[used] = marker_base + u8(number.size)
      if used == 7 { return Reading { key: codes.load_be64(0), cursor: from } }
    }

    at = from + min(number.size, 8 - used)
    used += number.size
  }

  Reading { key: codes.load_be64(0), cursor: at }
}

fn read_long_number(number: [u8], from: Int) -> Reading {
  if number.size > max_value_digits {
    return Reading {
      key: (length_marker << 56) | u64(number.size - max_value_digits),
      cursor: from,
    }
  }

  var value: u64 = 0
  for digit in number { value = value * 10 + (digit - '0') }
  Reading { key: (value_marker << 56) | value, cursor: from + number.size }
}
