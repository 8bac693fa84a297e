// Passes over a prefix that most of a group shares, in one step and 32 bytes at a time.
//
// The prefix is taken from a sample, so other names may leave it early. Each of those gets a key
// that says where it left and on which side, and a cursor at that place.

import masks
import ./compare { number_at, size_without_last_digits }
import ./keys { Reading, Stage }
import ./names { Names }
import ./places { Packing }

// A shorter prefix isn't worth testing each name for.
const min_leap = 4

// A name that leaves a prefix costs about as much as several keys. So if three names agree on less
// than `long_leap`, up to `max_samples` are asked.
const long_leap = 32
const max_samples = 16

// A longer prefix takes several leaps. Every name may have to read all of a number that's in the
// prefix, so without this, a few huge numbers in the sample would make a large group quadratic.
const max_leap = 1024

const digits = ascii_set("0123456789")

// A part of the text. In the stage of pieces, it doesn't end with a digit.
pub data Prefix { from: Size, size: Int where 0 <= it <= 0xffff }

pub const no_prefix = Prefix { from: 0, size: 0 }

// Returns what the names at these places seem to go on with, if that's worth a leap.
pub simd fn find_prefix(names: Names, packing: Packing, stage: Stage, places: [Int]) -> Prefix {
  require places.size > 0

  if stage is :offset { return no_prefix }
  text = names.text
  from = packing.cursor(places[0])
  var size = min(max_leap, text.size - from)
  for other in [places[places.size / 2], places[places.size - 1]] {
    size = count_matching(text, packing.cursor(other), Prefix { from, size }, stage is :pieces)
    if size < min_leap { return no_prefix }
  }

  if size < long_leap {
    step = places.size.ceil_div(max_samples)
    var at = step
    while at < places.size {
      size =
        count_matching(text, packing.cursor(places[at]), Prefix { from, size }, stage is :pieces)
      if size < min_leap { return no_prefix }
      at += step
    }
  }

  size = size_in_stage(text[from..from + size], stage, names.terminator)
  if size >= min_leap { Prefix { from, size } } else { no_prefix }
}

inline fn size_in_stage(common: [u8], stage: Stage, terminator: u8) -> Size {
  if stage is :digits { return common.skip(0, digits) }
  in_name = common[..common.find_or_end(terminator)]
  if stage is :pieces { size_without_last_digits(in_name) } else { in_name.size }
}

// Says whether names that tied on `key` may leap next. Those that have just left a prefix may not
// have moved, so they get ordinary keys first.
pub inline fn may_follow(key: u64) -> Bool { not keys.may_be_low_or_high_rank(key) }

// Leaps in the stage of pieces, where case and leading zeros don't count as leaving the prefix.
pub inline fn over_pieces(names: Names, cursor: Int, prefix: Prefix) -> Reading {
  text = names.text
  wanted = text[prefix.from..prefix.from + prefix.size]
  var at = cursor, done = 0
  loop {
    rest = Prefix { from: prefix.from + done, size: prefix.size - done }
    matching = count_matching(text, at, rest, true)
    if matching == rest.size { return passed(at + matching) }

    // A number that matched only in part has to be compared whole.
    whole = size_without_last_digits(wanted[done..done + matching])
    at += whole
    done += whole
    if names.ends_at(at) { return left(prefix, done, true, at) }
    if not (text[at].is_digit() and wanted[done].is_digit()) {
      return left(prefix, done, text[at].lower_ascii() < wanted[done].lower_ascii(), at)
    }

    (number, end) = number_at(text, at)
    (wanted_number, wanted_end) = number_at(wanted, done)
    if number != wanted_number {
      return left(prefix, done, (number.size, number) < (wanted_number.size, wanted_number), at)
    }

    at = end
    done = wanted_end
  }
}

// Leaps in a stage that compares exact bytes.
pub inline fn over_bytes(names: Names, cursor: Int, prefix: Prefix) -> Reading {
  done = count_matching(names.text, cursor, prefix, false)
  at = cursor + done
  if done == prefix.size { return passed(at) }
  left(prefix, done, names.ends_at(at) or names.text[at] < names.text[prefix.from + done], at)
}

inline fn passed(cursor: Int) -> Reading { Reading { key: keys.middle_rank, cursor } }

// The sooner a name leaves the prefix, the further it sorts from those that have all of it.
inline fn left(prefix: Prefix, done: Int, is_lower: Bool, cursor: Int) -> Reading {
  key = if is_lower { keys.low_rank(u16(done)) } else { keys.high_rank(u16(prefix.size - done)) }
  Reading { key, cursor }
}

// Returns how many bytes of `prefix` the text has at `at`.
inline fn count_matching(text: [u8], at: Size, prefix: Prefix, ignores_case: Bool) -> Int {
  var done = 0
  while done < prefix.size and max(at, prefix.from) + done + 32 <= text.size {
    block = text[at + done..][..32]
    wanted = text[prefix.from + done..][..32]
    different = masks.bitmask_x32(k => block[k] != wanted[k])
    if different != 0 {
      mismatches = if ignores_case {
        masks.bitmask_x32(k => block[k].lower_ascii() != wanted[k].lower_ascii())
      } else {
        different
      }

      if mismatches != 0 { return min(done + mismatches.trailing_zeros(), prefix.size) }
    }

    done += 32
  }

  // Only the last few bytes of the text are compared singly.
  while done < prefix.size and at + done < text.size {
    byte = text[at + done]
    wanted = text[prefix.from + done]
    if byte != wanted and not (ignores_case and byte.lower_ascii() == wanted.lower_ascii()) {
      break
    }

    done += 1
  }

  min(done, prefix.size)
}
