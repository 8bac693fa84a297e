// Where names start and end in a block of text.

// A letter or a digit can't end names, since it could be taken for part of a piece.
pub type Terminator = u8 where not it.is_letter() and not it.is_digit()

pub data Names { text: [u8], terminator: Terminator }

pub inline fn Names.ends_at(self, at: Int) -> Bool { at == @text.size or @text[at] == @terminator }

// Returns the byte at `at`, or a terminator at the end of the text.
pub inline fn Names.byte_at(self, at: Int) -> u8 {
  if at == @text.size { @terminator } else { @text[at] }
}

// Returns the eight bytes from `at`, as if terminators went on past the end of the text.
pub inline fn Names.word_at(self, at: Int) -> u64 {
  require 0 <= at <= @text.size

  if at + 8 <= @text.size { @text.load_le64(at) } else { last_word(@text[at..], @terminator) }
}

// Starts to load each cache line that holds one of the `size` bytes from `at`.
pub inline fn Names.prefetch(self, at: Int, size: Int) {
  for step in 0..size by 64 { @text.prefetch(at + step) }
  @text.prefetch(at + size - 1)
}

fn last_word(rest: [u8], terminator: u8) -> u64 {
  require rest.size < 8

  var bytes = [terminator; 8]
  bytes[..rest.size].copy_from(rest)
  bytes.load_le64(0)
}
