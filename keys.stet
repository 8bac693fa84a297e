// The stages of a comparison, and the keys of those that compare exact bytes. A key is a u64 that
// compares as the next part of a name does.
//
// Here a key's top seven bytes are the name's. Its lowest byte is twice the count of those that
// belong to the stage, or `goes_on` if more do. So a part that ends comes before one that goes on
// with NULs. That byte is one higher if the part is a folder, so a name that ends there is first.

part proofs/keys

import ./names { Names }
import ./pieces
import ./text_order { by_bytes, by_pieces, sign }
import ./words

const code_bytes = 7
const goes_on: u64 = 16

// What is being compared, for names that have tied so far. A path goes through the first three for
// each of its parts.
pub type Stage =
  | pieces
  | digits    // The digits of long numbers that have the same length.
  | spelling  // The bytes of parts whose pieces are all equal, from their start again.
  | marks     // The bytes of Windows paths whose parts are all the same. See marks.stet.
  | offset    // The offsets of names that are exactly the same.

// A key, and where the one after it starts.
pub data Reading { key: u64, cursor: Int }

// Returns the stage for names that tied on `key`, or none if nothing can tell them apart.
pub fn Stage.after(self, names: Names, key: u64) -> Stage? {
  match self {
    :pieces if pieces.is_length(key) => :digits
    :pieces => if pieces.is_last(key) { :spelling } else { :pieces }
    :digits | :spelling | :marks if key & 0xff == goes_on => self
    :digits => :pieces
    :spelling if key & 1 == 1 => :pieces
    :spelling => if names.is_windows() { :marks } else { :offset }
    :marks => :offset
    :offset => none
  }
}

// Says whether cursors go back to where the stage `next` starts, before it reads them.
pub inline fn Stage.rewinds_for(self, next: Stage) -> Bool {
  next is :spelling | :marks and next != self
}

// What it takes for keys to be right. Of two names that tied up to the cursors `a` and `b`, the one
// with the lower key comes first. If their keys are equal, they tie up to their new cursors.
pub spec fn are_faithful(
  names: Names,
  stage: Stage,
  a: Int,
  read_a: Reading,
  b: Int,
  read_b: Reading,
) -> Bool {
  order = by_stage(names, stage, a, b)
  if read_a.key != read_b.key { return order == sign(Int(read_a.key) - Int(read_b.key)) }
  next = stage.after(names, read_a.key) else return false
  if (stage is :spelling) != (next is :spelling) { return order == 0 }
  order == by_stage(names, next, read_a.cursor, read_b.cursor)
    and (next is not :digits or names.run(read_a.cursor) == names.run(read_b.cursor))
}

pub spec fn by_stage(names: Names, stage: Stage, a: Int, b: Int) -> Int {
  if stage is :spelling { by_bytes(names, a, b) } else { by_pieces(names, a, b) }
}

// A bound on the keys that are left of a part's pieces or of its spelling, which shows that the
// sort ends.
pub spec fn keys_left(names: Names, stage: Stage, cursor: Int) -> Int {
  bytes_left = names.text.size - cursor
  match stage {
    :pieces => 3 * bytes_left + 3
    :digits => 3 * bytes_left + if names.is_digit(cursor) { 2 } else { 4 }
    :spelling | :marks => bytes_left + 1
    :offset => 0
  }
}

// The new cursor starts the next part, or else it's in the same one and fewer keys are to come.
pub spec fn makes_progress(names: Names, stage: Stage, cursor: Int, reading: Reading) -> Bool {
  next = stage.after(names, reading.key) else return false
  if stage is :spelling and next is :pieces {
    return names.is_mark(names.part_end(cursor)) and reading.cursor == names.part_end(cursor) + 1
  }

  cursor <= reading.cursor <= names.part_end(cursor)
    and (next is not :marks | :offset or names.is_name_end(names.part_end(cursor)))
    and (stage.rewinds_for(next)
      or keys_left(names, next, reading.cursor) < keys_left(names, stage, cursor))
}

// A key's bytes are called its slots, and slot 0 is the highest.
pub spec fn slot(key: u64, k: Int) -> u8 {
  require 0 <= k < 8

  byte_of(key, 7 - k)
}

// The key of the bytes at `cursor`, of which `available` belong to the stage.
pub spec fn bytes_key(names: Names, cursor: Int, available: Size, has_mark: Bool) -> u64 {
  opaque

  claim every k in 0..7 {
    slot(result, k) == if k < available { names.byte(cursor + k) } else { 0 }
  }

  claim slot(result, 7) == last_slot(available, has_mark)

  key_of(range_list(0, 8).map(k => {
    if k == 7 {
      u8(last_slot(available, has_mark))
    } else if k < available {
      names.byte(cursor + k)
    } else {
      0
    }
  }))
}

spec fn last_slot(available: Size, has_mark: Bool) -> Int { 2 * min(available, 8) + Int(has_mark) }

// The next key of a part's spelling is its last, and another part follows.
spec fn reaches_mark(names: Names, cursor: Int) -> Bool {
  names.part_end(cursor) - cursor <= code_bytes and names.is_mark(names.part_end(cursor))
}

pub spec fn bytes_reading(names: Names, stage: Stage, cursor: Int) -> Reading {
  require names.has(cursor)

  available = if stage is :digits { names.run(cursor) } else { names.part_end(cursor) - cursor }
  has_mark = stage is not :digits and reaches_mark(names, cursor)
  Reading {
    key: bytes_key(names, cursor, available, has_mark),
    cursor: cursor + min(available, code_bytes) + Int(has_mark),
  }
}

pub inline fn read_digits(names: Names, cursor: Int) -> Reading {
  proved require names.has(cursor)
  claim result == bytes_reading(names, :digits, cursor)

  word = names.word_at(cursor)
  count = words.count_digits(word)
  prove count == min(names.run(cursor), 8)
  reading = read_bytes(word, count, false, cursor)
  proof same_slots(reading.key, bytes_key(names, cursor, names.run(cursor), false))
  reading
}

pub inline fn read_spelling(names: Names, cursor: Int) -> Reading {
  proved require names.has(cursor)
  claim result == bytes_reading(names, :spelling, cursor)

  word = names.word_at(cursor)
  in_name = words.count_unflagged(words.flag_equal(word, names.terminator))
  var count = in_name
  if names.are_paths() {
    count = min(count, words.count_unflagged(words.flag_equal(word, '/')))
  }

  if names.is_windows() {
    count = min(count, words.count_unflagged(words.flag_equal(word, '\\')))
  }

  prove count == min(names.part_end(cursor) - cursor, 8)
  reading = read_bytes(word, count, count < in_name, cursor)
  proof same_slots(
    reading.key,
    bytes_key(names, cursor, names.part_end(cursor) - cursor, count < in_name),
  )
  reading
}

// These keys hold a rank in place of codes, and are below or above every key of pieces. Names that
// tie on one stay in the same stage.
pub inline fn low_rank(rank: u16) -> u64 {
  claim result == 256 * rank + goes_on by bits

  (u64(rank) << 8) | goes_on
}

pub inline fn high_rank(rank: u16) -> u64 {
  claim result == (0xff << 56) + 256 * rank + goes_on by bits

  (0xff << 56) | low_rank(rank)
}

pub const middle_rank: u64 = (1 << 63) | goes_on

// In the stages of exact bytes, a few ordinary keys look like these too.
pub inline fn may_be_low_or_high_rank(key: u64) -> Bool {
  (key < pieces.ended or key >> 56 == 0xff) and key & 0xff == goes_on
}

// Makes a key of the bytes of `word`, of which the first `available` belong to the stage.
inline fn read_bytes(
  word: u64,
  available: words.ByteCount,
  has_mark: Bool,
  cursor: Int,
) -> Reading {
  claim every k in 0..7 {
    slot(result.key, k) == if k < available { byte_of(word, k) } else { 0 }
  } by bits

  claim slot(result.key, 7) == 2 * available + Int(has_mark) by bits
  claim result.cursor == cursor + min(available, code_bytes) + Int(has_mark)

  used = min(available, code_bytes)
  follows = u64(2 * available + Int(has_mark))
  Reading { key: words.leading_bytes(word, used) | follows, cursor: cursor + used + Int(has_mark) }
}
