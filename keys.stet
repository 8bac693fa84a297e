// The stages of a comparison, and the keys of those that compare exact bytes. A key is a u64 that
// compares as the next part of a name does.
//
// Here a key's top seven bytes are the name's, and its lowest byte is how many of those belong to
// the stage, or `goes_on` if more do. So a name that ends comes before one that goes on with NULs.

import ./names { Names }
import ./pieces
import ./words

const code_bytes = 7
const goes_on: u64 = 8

// What is being compared, for names that have tied so far.
pub type Stage =
  | pieces
  | digits    // The digits of long numbers that have the same length.
  | spelling  // The bytes of names whose pieces are all equal, from the start again.
  | offset    // The offsets of names that are exactly the same.

// A key, and where the one after it starts.
pub data Reading { key: u64, cursor: Int }

// Returns the stage for names that tied on `key`, or none if nothing can tell them apart.
pub fn Stage.after(self, key: u64) -> Stage? {
  match self {
    :pieces if pieces.is_length(key) => :digits
    :pieces => if pieces.is_last(key) { :spelling } else { :pieces }
    :digits | :spelling if key & 0xff == goes_on => self
    :digits => :pieces
    :spelling => :offset
    :offset => none
  }
}

pub inline fn read_digits(names: Names, cursor: Int) -> Reading {
  word = names.word_at(cursor)
  read_bytes(word, words.count_digits(word), cursor)
}

pub inline fn read_spelling(names: Names, cursor: Int) -> Reading {
  word = names.word_at(cursor)
  read_bytes(word, words.count_unmarked(words.mark_equal(word, names.terminator)), cursor)
}

// These keys hold a rank in place of codes, and are below or above every key of pieces. Names that
// tie on one stay in the same stage.
pub inline fn low_rank(rank: u16) -> u64 { (u64(rank) << 8) | goes_on }
pub inline fn high_rank(rank: u16) -> u64 { (0xff << 56) | low_rank(rank) }
pub const middle_rank: u64 = (1 << 63) | goes_on

// In the stages of exact bytes, a few ordinary keys look like these too.
pub inline fn may_be_low_or_high_rank(key: u64) -> Bool { key < pieces.ended or key >> 56 == 0xff }

// Makes a key of the bytes of `word`, of which the first `available` belong to the stage.
inline fn read_bytes(word: u64, available: words.ByteCount, cursor: Int) -> Reading {
  used = min(available, code_bytes)
  follows = if available > code_bytes { goes_on } else { u64(used) }
  Reading { key: words.leading_bytes(word, used) | follows, cursor: cursor + used }
}
