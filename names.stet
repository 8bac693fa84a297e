// Where names start and end in a block of text.

// A letter or a digit can't end names, since it could be taken for part of a piece.
pub type Terminator = u8 where not it.is_letter() and not it.is_digit()

pub data Names { text: [u8], terminator: Terminator }

// An offset or a cursor may be anywhere in the text, or at its end.
pub spec fn Names.has(self, at: Int) -> Bool { 0 <= at <= @text.size }

pub spec fn Names.has_all(self, offsets: [Int]) -> Bool {
  every offset in offsets { @has(offset) }
}

// To a proof, the text is surrounded by terminators.
pub spec fn Names.byte(self, at: Int) -> u8 {
  if 0 <= at < @text.size { @text[at] } else { @terminator }
}

pub spec fn Names.is_end(self, at: Int) -> Bool { @byte(at) == @terminator }

pub spec fn Names.is_digit(self, at: Int) -> Bool { '0' <= @byte(at) <= '9' }

// Where the name that goes on at `at` ends.
pub spec fn Names.end(self, at: Int) -> Int {
  decreases max(0, @text.size - at)
  claim at <= result <= max(at, @text.size) and @is_end(result)
  claim every i in at..result { not @is_end(i) }

  if @is_end(at) { at } else { @end(at + 1) }
}

// How many digits in a row there are from `at`.
pub spec fn Names.run(self, at: Int) -> Int {
  decreases max(0, @text.size - at)
  claim 0 <= result <= max(0, @text.size - at) and not @is_digit(at + result)
  claim every i in at..at + result { @is_digit(i) }
  claim (result > 0) == @is_digit(at)

  if @is_digit(at) { 1 + @run(at + 1) } else { 0 }
}

pub spec fn Names.name(self, at: Int) -> [u8] {
  require @has(at)

  @text[at..@end(at)]
}

pub proof fn Names.end_stays(self, at: Int, to: Int) {
  require at <= to <= @end(at)
  claim @end(to) == @end(at)
}

pub proof fn Names.run_is(self, at: Int, count: Int) {
  require count >= 0, not @is_digit(at + count), every i in at..at + count { @is_digit(i) }
  claim @run(at) == count
}

pub proof fn Names.run_shrinks(self, at: Int, to: Int) {
  require at <= to <= at + @run(at)
  claim to + @run(to) == at + @run(at)
}

pub inline fn Names.ends_at(self, at: Int) -> Bool { at == @text.size or @text[at] == @terminator }

// Returns the byte at `at`, or a terminator at the end of the text.
pub inline fn Names.byte_at(self, at: Int) -> u8 {
  if at == @text.size { @terminator } else { @text[at] }
}

// Returns the eight bytes from `at`, as if terminators went on past the end of the text.
pub inline fn Names.word_at(self, at: Int) -> u64 {
  require 0 <= at <= @text.size
  claim every k in 0..8 { byte_of(result, k) == @byte(at + k) }

  if at + 8 <= @text.size { @text.load_le64(at) } else { last_word(@text[at..], @terminator) }
}

// Starts to load each cache line that holds one of the `size` bytes from `at`.
pub inline fn Names.prefetch(self, at: Int, size: Int) {
  for step in 0..size by 64 { @text.prefetch(at + step) }
  @text.prefetch(at + size - 1)
}

fn last_word(rest: [u8], terminator: u8) -> u64 {
  require rest.size < 8
  claim every k in 0..8 {
    byte_of(result, k) == if k < rest.size { rest[k] } else { terminator }
  }

  var bytes = [terminator; 8]
  bytes[..rest.size].copy_from(rest)
  bytes.load_le64(0)
}
