// Passes over a prefix that most of a group shares, in one step and 32 bytes at a time.
//
// The prefix is taken from a sample, so other names may leave it early. Each of those gets a key
// that says where it left and on which side, and a cursor at that place.

part proofs/leaps

import masks
import ./compare { number_at, rank, size_without_last_digits }
import ./keys { Reading, Stage }
import ./marks
import ./names { Names }
import ./places { Packing }
import ./text_order { after_piece, are_alike, by_first_piece, byte_rank, sign }

// A shorter prefix isn't worth testing each name for.
const min_leap = 4

// Two keys hold all the spelling of a shorter part of a path, and a leap would need a key too.
const min_spelling_leap = 15

// A name that leaves a prefix costs about as much as several keys. So if four names agree on less
// than `long_leap`, up to `max_samples` are asked.
const long_leap = 32
const max_samples = 16

// A longer prefix takes several leaps. Every name may have to read all of a number that's in the
// prefix, so without this, a few huge numbers in the sample would make a large group quadratic.
pub const max_leap = 1024

const digits = ascii_set("0123456789")

// A stretch of the text. In the stage of pieces, it doesn't end with a digit. One that's made of
// whole folders is for folder_leaps.stet.
pub data Prefix {
  from: Size,
  size: PrefixSize,
  is_folders: Bool = false,
  // How far into the first folder the sample's cursor was.
  behind: PrefixSize = 0,
} where behind <= size

pub type PrefixSize = Int where 0 <= it <= 0xffff

pub const no_prefix = Prefix { from: 0, size: 0 }

pub spec fn Prefix.suits(self, names: Names, stage: Stage) -> Bool {
  if stage is :marks { return marks.allows(names, self) }
  @is_in_part(names, stage) or (stage is :pieces and @has_whole_folders(names))
}

pub spec fn Prefix.has_whole_folders(self, names: Names) -> Bool {
  end = @from + @size
  @is_folders
    and @from + @behind < end <= names.text.size
    and names.is_mark(end - 1)
    and (every at in @from..@from + @behind { not names.is_mark(at) })
    and every at in @from..end { not names.is_name_end(at) }
}

// The prefix lies within one part, and has only what its stage compares.
pub spec fn Prefix.is_in_part(self, names: Names, stage: Stage) -> Bool {
  end = @from + @size
  not @is_folders
    and @behind == 0
    and end <= names.text.size
    and (every at in @from..end {
      not names.is_part_end(at) and (stage is not :digits or names.is_digit(at))
    })
    and (stage is not :pieces or @size == 0 or not names.is_digit(end - 1))
}

// How much of a prefix a name has, and where in the name that ends. `side` is -1 or 1 if it then
// goes below or above the prefix, and 0 if it has all of it.
pub spec data Exit { done: Int, side: Int, cursor: Int }

pub spec fn exit(names: Names, stage: Stage, prefix: Prefix, done: Int, at: Int) -> Exit {
  opaque

  decreases max(0, prefix.size - done)
  claim if result.side == 0 {
    result.done >= prefix.size
  } else {
    done <= result.done < prefix.size
  }

  if done >= prefix.size { return Exit { done, side: 0, cursor: at } }
  wanted = prefix.from + done
  side = if stage is :pieces {
    by_first_piece(names, at, wanted)
  } else {
    sign(byte_rank(names, at) - byte_rank(names, wanted))
  }

  if side != 0 { return Exit { done, side, cursor: at } }
  exit(names, stage, prefix, step(names, stage, wanted) - prefix.from, step(names, stage, at))
}

spec fn step(names: Names, stage: Stage, at: Int) -> Int {
  if stage is :pieces { after_piece(names, at) } else { at + 1 }
}

pub spec fn Exit.key(self, prefix: Prefix) -> Int {
  if @side == 0 {
    Int(keys.middle_rank)
  } else if @side < 0 {
    256 * @done + 16
  } else {
    (0xff << 56) + 256 * (prefix.size - @done) + 16
  }
}

pub spec fn is_leap(
  names: Names,
  stage: Stage,
  prefix: Prefix,
  cursor: Int,
  reading: Reading,
) -> Bool {
  found = exit(names, stage, prefix, 0, cursor)
  reading.key == found.key(prefix) and reading.cursor == found.cursor
}

// Returns what the names at these places seem to go on with, if that's worth a leap.
pub simd fn find_prefix(names: Names, packing: Packing, stage: Stage, places: [Int]) -> Prefix {
  require places.size > 0
  proved require every place in places { names.has(packing.cursor(place)) }
  claim result.is_in_part(names, stage)
  claim never panics
  claim terminates

  if stage is :offset { return no_prefix }
  text = names.text
  from = packing.cursor(places[0])
  var size = min(max_leap, text.size - from)
  drawn = places[draw(from, places.size)]
  for other in [places[places.size / 2], places[places.size - 1], drawn] {
    size = count_matching(names, packing.cursor(other), Prefix { from, size }, stage is :pieces)
    if size < min_leap { return no_prefix }
  }

  if size < long_leap {
    step = places.size.ceil_div(max_samples)
    var at = step
    while at < places.size {
      size =
        count_matching(names, packing.cursor(places[at]), Prefix { from, size }, stage is :pieces)
      if size < min_leap { return no_prefix }
      at += step
    }
  }

  size = size_in_stage(text[from..from + size], stage, names)
  least = if names.are_paths() and stage is :spelling { min_spelling_leap } else { min_leap }
  if size >= least { Prefix { from, size } } else { no_prefix }
}

// Picks one of `count` names, by a hash of how far the first has been read. A group that ties keeps
// its order, so names at fixed positions could choose every prefix. If they padded their numbers,
// each of the others would have to read all of those zeros.
pub inline fn draw(cursor: Size, count: Size) -> Int {
  claim if count > 0 { 0 <= result < count }

  Int((u64(cursor + 1) *% 0x9e37_79b9_7f4a_7c15).mul_high(u64(count)))
}

inline fn size_in_stage(common: [u8], stage: Stage, names: Names) -> Size {
  claim result <= common.size
    and (stage is not :pieces or result == 0 or not common[result - 1].is_digit())
  claim every at in 0..result {
    not names.ends_part(common[at]) and (stage is not :digits or common[at].is_digit())
  }

  if stage is :digits { return common.skip(0, digits) }
  in_part = common[..names.find_part_end(common)]
  if stage is :pieces { size_without_last_digits(in_part) } else { in_part.size }
}

// Says whether names that tied on `key` may leap next. Those that have just left a prefix may not
// have moved, so they get ordinary keys first.
pub inline fn may_follow(key: u64) -> Bool { not keys.may_be_low_or_high_rank(key) }

// Leaps in the stage of pieces, where case and leading zeros don't count as leaving the prefix.
pub inline fn over_pieces(names: Names, cursor: Int, prefix: Prefix) -> Reading {
  proved require names.has(cursor), prefix.is_in_part(names, :pieces)
  claim is_leap(names, :pieces, prefix, cursor, result)
  claim never panics
  claim terminates

  text = names.text
  wanted = text[prefix.from..prefix.from + prefix.size]
  var at = cursor, done = 0
  loop {
    invariant names.has(at) and 0 <= done <= prefix.size
    invariant exit(names, :pieces, prefix, done, at) == exit(names, :pieces, prefix, 0, cursor)
    decreases prefix.size - done

    rest = Prefix { from: prefix.from + done, size: prefix.size - done }
    matching = count_matching(names, at, rest, true)
    proof if matching == rest.size { passes_if_alike(names, prefix, done, at) }
    if matching == rest.size { return passed(at + matching) }

    // A number that matched only in part has to be compared whole.
    whole = size_without_last_digits(wanted[done..done + matching])
    proof skip_alike_pieces(names, prefix, done, at, whole)
    at += whole
    done += whole
    if names.part_ends_at(at) { return left(prefix, done, true, at) }
    if not (text[at].is_digit() and wanted[done].is_digit()) {
      return left(prefix, done, rank(names, text[at]) < rank(names, wanted[done]), at)
    }

    (number, end) = number_at(text, at)
    (wanted_number, wanted_end) = number_at(wanted, done)

    proof names.run_is(at, end - at)
    proof names.run_is(prefix.from + done, wanted_end - done)
    proof text_order.numbers_compare(
      names,
      at,
      number,
      end,
      prefix.from + done,
      wanted_number,
      prefix.from + wanted_end,
    )
    if number != wanted_number {
      return left(prefix, done, (number.size, number) < (wanted_number.size, wanted_number), at)
    }

    at = end
    done = wanted_end
  }
}

// Leaps in a stage that compares exact bytes.
pub inline fn over_bytes(names: Names, cursor: Int, prefix: Prefix) -> Reading {
  proved require names.has(cursor), prefix.is_in_part(names, :spelling)
  claim is_leap(names, :digits, prefix, cursor, result)
    and is_leap(names, :spelling, prefix, cursor, result)
  claim never panics
  claim terminates

  done = count_matching(names, cursor, prefix, false)
  at = cursor + done
  proof skip_same_bytes(names, :digits, prefix, cursor, done)
  proof skip_same_bytes(names, :spelling, prefix, cursor, done)
  if done == prefix.size { return passed(at) }
  left(prefix, done, names.part_ends_at(at) or names.text[at] < names.text[prefix.from + done], at)
}

pub inline fn passed(cursor: Int) -> Reading { Reading { key: keys.middle_rank, cursor } }

// The sooner a name leaves the prefix, the further it sorts from those that have all of it.
pub inline fn left(prefix: Prefix, done: Int, is_lower: Bool, cursor: Int) -> Reading {
  proved require 0 <= done < prefix.size
  claim result.key == Exit { done, side: if is_lower { -1 } else { 1 }, cursor }.key(prefix)
  claim result.cursor == cursor

  key = if is_lower { keys.low_rank(u16(done)) } else { keys.high_rank(u16(prefix.size - done)) }
  Reading { key, cursor }
}

// Returns how many bytes of `prefix` the text has at `at`. Unless it ignores case, it lets either
// mark of a Windows path match the other.
pub inline fn count_matching(names: Names, at: Size, prefix: Prefix, ignores_case: Bool) -> Int {
  spec all = names.text
  proved require at <= all.size, prefix.from + prefix.size <= all.size
  claim 0 <= result <= prefix.size and at + result <= all.size
  claim every i in at..at + result {
    match_up(names, all[i], all[i - at + prefix.from], ignores_case)
  }

  claim result == prefix.size
    or at + result == all.size
    or not match_up(names, all[at + result], all[prefix.from + result], ignores_case)
  claim never panics
  claim terminates

  text = names.text
  var done = 0
  while done < prefix.size and max(at, prefix.from) + done + 32 <= text.size {
    block = text[at + done..][..32]
    wanted = text[prefix.from + done..][..32]
    different = masks.bitmask_x32(k => block[k] != wanted[k])
    if different != 0 {
      mismatches = if ignores_case {
        masks.bitmask_x32(k => block[k].lower_ascii() != wanted[k].lower_ascii())
      } else if names.is_windows() {
        masks.bitmask_x32(k => names.unify(block[k]) != names.unify(wanted[k]))
      } else {
        different
      }

      if mismatches != 0 { return min(done + mismatches.trailing_zeros(), prefix.size) }
    }

    done += 32
  }

  // Only the last few bytes of the text are compared singly.
  while done < prefix.size and at + done < text.size {
    byte = text[at + done]
    wanted = text[prefix.from + done]
    if byte != wanted and not match_up(names, byte, wanted, ignores_case) { break }

    done += 1
  }

  min(done, prefix.size)
}

inline fn match_up(names: Names, a: u8, b: u8, ignores_case: Bool) -> Bool {
  if ignores_case { a.lower_ascii() == b.lower_ascii() } else { names.unify(a) == names.unify(b) }
}
