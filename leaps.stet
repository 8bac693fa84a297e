// Passes over a prefix that most of a group shares, in one step and 32 bytes at a time.
//
// The prefix is taken from a sample, so other names may leave it early. Each name gets a key that
// says where it left and on which side, and a cursor at that place.

import masks
import ./compare { number_at, size_without_last_digits }
import ./keys { Reading, Stage }
import ./names { Names }
import ./words

// A shorter prefix is passed just as quickly by an ordinary key.
const min_leap = 8

// A longer prefix takes several leaps. Every name may have to read all of a number that's in the
// prefix, so without this, a few huge numbers in the sample would make a large group quadratic.
const max_leap = 1024

const digits = ascii_set("0123456789")

// A part of the text. In the stage of pieces, it doesn't end with a digit.
pub data Prefix { from: Int, size: Int }

// Returns what the names at three cursors all go on with, if that's worth a leap.
pub inline fn find_prefix(names: Names, stage: Stage, a: Int, b: Int, c: Int) -> Prefix? {
  // This quick test turns down most groups.
  word = words.lower(names.word_at(a))
  if words.mark_equal(word, names.terminator) != 0 { return none }
  if words.lower(names.word_at(b)) != word or words.lower(names.word_at(c)) != word { return none }

  size = measure_prefix(names, stage, a, b, c)
  if size >= min_leap { Prefix { from: a, size } } else { none }
}

simd fn measure_prefix(names: Names, stage: Stage, a: Int, b: Int, c: Int) -> Int {
  text = names.text
  var size = min(max_leap, text.size - a)
  size = count_matching(text, b, Prefix { from: a, size }, stage is :pieces)
  size = count_matching(text, c, Prefix { from: a, size }, stage is :pieces)
  common = text[a..a + size]
  if stage is :digits { return common.skip(0, digits) }
  in_name = common[..common.find_or_end(names.terminator)]
  if stage is :pieces { size_without_last_digits(in_name) } else { in_name.size }
}

// Leaps in the stage of pieces, where case and leading zeros don't count as leaving the prefix.
pub inline fn over_pieces(names: Names, cursor: Int, prefix: Prefix) -> Reading {
  text = names.text
  wanted = text[prefix.from..prefix.from + prefix.size]
  var at = cursor, done = 0
  loop {
    rest = Prefix { from: prefix.from + done, size: prefix.size - done }
    matching = count_matching(text, at, rest, true)
    if matching == rest.size { return passed(prefix, at + matching) }

    // A number that matched only in part has to be compared whole.
    whole = size_without_last_digits(wanted[done..done + matching])
    at += whole
    done += whole
    if names.ends_at(at) { return left(prefix, done, true, at) }
    if not (text[at].is_digit() and wanted[done].is_digit()) {
      return left(prefix, done, text[at].lower_ascii() < wanted[done].lower_ascii(), at)
    }

    (number, end) = number_at(text, at)
    (wanted_number, wanted_end) = number_at(wanted, done)
    if number != wanted_number {
      return left(prefix, done, (number.size, number) < (wanted_number.size, wanted_number), at)
    }

    at = end
    done = wanted_end
  }
}

// Leaps in a stage that compares exact bytes.
pub inline fn over_bytes(names: Names, cursor: Int, prefix: Prefix) -> Reading {
  done = count_matching(names.text, cursor, prefix, false)
  at = cursor + done
  if done == prefix.size { return passed(prefix, at) }
  left(prefix, done, names.ends_at(at) or names.text[at] < names.text[prefix.from + done], at)
}

inline fn passed(prefix: Prefix, cursor: Int) -> Reading { keys.ranked(prefix.size, cursor) }

// The sooner a name leaves the prefix, the further it sorts from those that have all of it.
inline fn left(prefix: Prefix, done: Int, is_lower: Bool, cursor: Int) -> Reading {
  keys.ranked(if is_lower { done } else { 2 * prefix.size - done }, cursor)
}

// Returns how many bytes of `prefix` the text has at `at`.
inline fn count_matching(text: [u8], at: Int, prefix: Prefix, ignores_case: Bool) -> Int {
  var done = 0
  while done < prefix.size and max(at, prefix.from) + done + 32 <= text.size {
    block = text[at + done..][..32]
    wanted = text[prefix.from + done..][..32]
    different = masks.bitmask_x32(k => block[k] != wanted[k])
    if different != 0 {
      mismatches = if ignores_case {
        masks.bitmask_x32(k => block[k].lower_ascii() != wanted[k].lower_ascii())
      } else {
        different
      }

      if mismatches != 0 { return min(done + mismatches.trailing_zeros(), prefix.size) }
    }

    done += 32
  }

  // Only the last few bytes of the text are compared singly.
  while done < prefix.size and at + done < text.size {
    byte = text[at + done]
    wanted = text[prefix.from + done]
    if byte != wanted and not (ignores_case and byte.lower_ascii() == wanted.lower_ascii()) {
      break
    }

    done += 1
  }

  min(done, prefix.size)
}
