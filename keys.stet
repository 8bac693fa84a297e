// Packs the next part of a name into a key: a u64 that compares as that part does.
//
// A key's top seven bytes are codes, and its lowest byte says what follows them. That's the count
// of code bytes if the stage ends there, and otherwise `goes_on` or `long_number`. So a name that
// ends comes before one that goes on, even if it goes on with NULs.
//
//   Piece                    Its code
//   a byte                   the byte, in lower case
//   a number below 10^14     '0' + n, and then its value in n bytes, where n is 0 to 6
//   a longer number          '7', and then its length in six bytes
//
// A number that doesn't fit leaves the start of its code in the key, and starts the next key too.

import ./names { Names }
import ./words

const code_bytes = 7
const goes_on: u64 = 8
const long_number: u64 = 9
const max_short_digits = 14

const digits = ascii_set("0123456789")
const zeros = ascii_set("0")
const powers_of_ten: [u64; 7] = [1, 10, 100, 1000, 10_000, 100_000, 1_000_000]

// What is being compared, for names that have tied so far.
pub type Stage =
  | pieces
  | digits    // The digits of long numbers that have the same length.
  | spelling  // The bytes of names whose pieces are all equal, from the start again.
  | offset    // The offsets of names that are exactly the same.

// A key, and where the one after it starts.
pub data Reading { key: u64, cursor: Int }

// Returns the stage for names that tied on `key`, or none if nothing can tell them apart.
pub fn Stage.after(self, key: u64) -> Stage? {
  follows = key & 0xff
  match self {
    :offset => none
    :pieces | :digits | :spelling if follows == goes_on => self
    :pieces => if follows == long_number { :digits } else { :spelling }
    :digits => :pieces
    :spelling => :offset
  }
}

pub inline fn read_pieces(names: Names, cursor: Int) -> Reading {
  var codes: u64 = 0, used = 0, at = cursor
  loop {
    word = names.word_at(at)
    ends = words.mark_equal(word, names.terminator)
    letters = min(words.count_unmarked(ends | words.mark_digits(word)), code_bytes - used)
    codes |= words.leading_bytes(words.lower(word), letters) >> (8 * used)
    used += letters
    at += letters
    if words.count_unmarked(ends) == letters {
      return Reading { key: codes | u64(used), cursor: at }
    }

    if used == code_bytes { return Reading { key: codes | goes_on, cursor: at } }

    number = read_number(names, at)
    codes |= (number.code >> (8 * used)) & ~u64(0xff)
    used += number.code_size
    if used > code_bytes { return Reading { key: codes | goes_on, cursor: at } }
    if number.is_long {
      return Reading { key: codes | long_number, cursor: number.cursor }
    }

    at = number.cursor
  }
}

pub inline fn read_digits(names: Names, cursor: Int) -> Reading {
  word = names.word_at(cursor)
  read_bytes(word, words.count_digits(word), cursor)
}

pub inline fn read_spelling(names: Names, cursor: Int) -> Reading {
  word = names.word_at(cursor)
  read_bytes(word, words.count_unmarked(words.mark_equal(word, names.terminator)), cursor)
}

// Makes a key that has a rank in place of codes. Names that tie on it stay in the same stage.
pub inline fn ranked(rank: Int, cursor: Int) -> Reading {
  Reading { key: (u64(rank) << 8) | goes_on, cursor }
}

// Makes a key of the bytes of `word`, of which the first `available` belong to the stage.
inline fn read_bytes(word: u64, available: words.ByteCount, cursor: Int) -> Reading {
  used = min(available, code_bytes)
  follows = if available > code_bytes { goes_on } else { u64(used) }
  Reading { key: words.leading_bytes(word, used) | follows, cursor: cursor + used }
}

// The code is in the highest bytes. The cursor is past a short number, and at the first digit that
// counts in a long one.
data Number { code: u64, code_size: Int, is_long: Bool, cursor: Int }

inline fn read_number(names: Names, at: Int) -> Number {
  first = names.word_at(at)
  count = words.count_digits(first)
  if count < 8 {
    return short_number(words.value_of(first, count), at + count)
  }

  second = names.word_at(at + 8)
  more = words.count_digits(second)
  if 8 + more > max_short_digits { return read_long_run(names.text, at) }
  value = words.value_of(first, 8) * powers_of_ten[more] + words.value_of(second, more)
  short_number(value, at + 8 + more)
}

// Reads a run of many digits, which may still be a short number if enough of them are zeros.
fn read_long_run(text: [u8], at: Int) -> Number {
  from = text.skip(at, zeros)
  to = text.skip(from, digits)
  if to - from > max_short_digits {
    code = (u64('7') << 56) | (u64(to - from - max_short_digits) << 8)
    return Number { code, code_size: code_bytes, is_long: true, cursor: from }
  }

  var value: u64 = 0
  for digit in text[from..to] { value = value * 10 + (digit - '0') }
  short_number(value, to)
}

inline fn short_number(value: u64, end: Int) -> Number {
  require value < 1 << 48

  size = (value.bit_width() + 7) / 8
  code = (u64('0' + size) << 56) | (value << (56 - 8 * size))
  Number { code, code_size: 1 + size, is_long: false, cursor: end }
}
