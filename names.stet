// Where names and their parts start and end in a block of text.

import masks
import ./path_order { is_mark, with_slashes }

const both_marks = ascii_set("/\\")

// A letter or a digit can't end names, since it could be taken for part of a piece.
pub type Terminator = u8 where not it.is_letter() and not it.is_digit()

// Paths are cut into parts at each mark. A slash is a mark, and in a Windows path so is a
// backslash. In natural order a name is all one part.
pub type Order = natural | paths | windows_paths

// The order that a public call for paths is asked for.
pub inline fn Order.of_paths(is_windows: Bool) -> Order {
  if is_windows { :windows_paths } else { :paths }
}

pub data Names { text: [u8], terminator: Terminator, order: Order = :natural }

pub inline fn Names.are_paths(self) -> Bool { @order != :natural }

pub inline fn Names.is_windows(self) -> Bool { @order == :windows_paths }

// An offset or a cursor may be anywhere in the text, or at its end.
pub spec fn Names.has(self, at: Int) -> Bool { 0 <= at <= @text.size }

pub spec fn Names.has_all(self, offsets: [Int]) -> Bool {
  every offset in offsets { @has(offset) }
}

// To a proof, the text is surrounded by terminators.
pub spec fn Names.byte(self, at: Int) -> u8 {
  if 0 <= at < @text.size { @text[at] } else { @terminator }
}

pub spec fn Names.is_name_end(self, at: Int) -> Bool { @byte(at) == @terminator }

// A part ends here, at either mark, and another follows it.
pub spec fn Names.is_mark(self, at: Int) -> Bool {
  @are_paths() and is_mark(@byte(at), @is_windows()) and not @is_name_end(at)
}

// A part ends here, and perhaps its name does too.
pub spec fn Names.is_part_end(self, at: Int) -> Bool { @is_name_end(at) or @is_mark(at) }

pub spec fn Names.is_digit(self, at: Int) -> Bool { '0' <= @byte(at) <= '9' }

// Where the name that goes on at `at` ends.
pub spec fn Names.name_end(self, at: Int) -> Int {
  decreases max(0, @text.size - at)
  claim at <= result <= max(at, @text.size) and @is_name_end(result)
  claim every i in at..result { not @is_name_end(i) }

  if @is_name_end(at) { at } else { @name_end(at + 1) }
}

// Where the part that goes on at `at` starts, in the name that starts at `start`.
pub spec fn Names.part_start(self, start: Int, at: Int) -> Int {
  decreases max(0, at - start)
  claim start <= result <= max(start, at) and (result == start or @is_mark(result - 1))
  claim every i in result..at { not @is_mark(i) }

  if at <= start { start } else if @is_mark(at - 1) { at } else { @part_start(start, at - 1) }
}

// Where the part that goes on at `at` ends.
pub spec fn Names.part_end(self, at: Int) -> Int {
  decreases max(0, @text.size - at)
  claim at <= result <= max(at, @text.size) and @is_part_end(result)
  claim every i in at..result { not @is_part_end(i) }

  if @is_part_end(at) { at } else { @part_end(at + 1) }
}

// How many digits in a row there are from `at`.
pub spec fn Names.run(self, at: Int) -> Int {
  decreases max(0, @text.size - at)
  claim 0 <= result <= max(0, @text.size - at) and not @is_digit(at + result)
  claim every i in at..at + result { @is_digit(i) }
  claim (result > 0) == @is_digit(at)

  if @is_digit(at) { 1 + @run(at + 1) } else { 0 }
}

pub spec fn Names.name(self, at: Int) -> [u8] {
  require @has(at)

  @text[at..@name_end(at)]
}

// The name, with slashes for all its marks.
pub spec fn Names.plain_name(self, at: Int) -> [u8] {
  require @has(at)

  with_slashes(@name(at), @is_windows())
}

pub spec fn Names.part(self, at: Int) -> [u8] {
  require @has(at)

  @text[at..@part_end(at)]
}

pub proof fn Names.uncut_is_one_part(self, at: Int) {
  claim @uncut().name_end(at) == @name_end(at) and @uncut().part_end(at) == @name_end(at)
}

pub proof fn Names.run_is(self, at: Int, count: Int) {
  require count >= 0, not @is_digit(at + count), every i in at..at + count { @is_digit(i) }
  claim @run(at) == count
}

// Returns `work(self)`. The code that's inlined into `work` is built once for each order, as a
// constant, so a hot loop in one order never pays for the tests that another needs.
pub inline fn Names.specialized<R>(self, work: fn(Names) -> R) -> R {
  match @order {
    :natural => work(Names { ..self, order: :natural })
    :paths => work(Names { ..self, order: :paths })
    :windows_paths => work(Names { ..self, order: :windows_paths })
  }
}

// The same names, each taken as one part.
pub inline fn Names.uncut(self) -> Names { Names { text: @text, terminator: @terminator } }

// The byte that ends a part, besides the terminator and a Windows path's backslash.
pub inline fn Names.separator(self) -> u8 {
  if @are_paths() { '/' } else { @terminator }
}

pub inline fn Names.ends_part(self, byte: u8) -> Bool {
  (byte == @terminator) | (byte == @separator()) | (@is_windows() & (byte == '\\'))
}

// Makes the two marks of a Windows path the same, unless one of them is the terminator.
pub inline fn Names.unify(self, byte: u8) -> u8 {
  if not @is_windows() { return byte }
  other_mark: u8 = if is_mark(@terminator, true) { '/' } else { '\\' }
  if byte == other_mark { '/' } else { byte }
}

pub inline fn Names.part_ends_at(self, at: Int) -> Bool {
  at == @text.size or @ends_part(@text[at])
}

// Returns how many of `bytes` come before the end of a part.
pub inline fn Names.find_part_end(self, bytes: [u8]) -> Size {
  claim result <= bytes.size and every at in 0..result { not @ends_part(bytes[at]) }
  claim result == bytes.size or @ends_part(bytes[result])

  name = bytes[..bytes.find_or_end(@terminator)]
  match @order {
    :natural => name.size
    :paths => name.find_or_end('/')
    :windows_paths => name.find_in_or_end(both_marks)
  }
}

pub inline fn Names.find_part_start(self, start: Int, at: Int) -> Size {
  proved require @has(start), start <= at <= @name_end(start)
  claim result == @part_start(start, at)
  claim never panics
  claim terminates

  if @is_windows() {
    after_last_mark(@text, start, at)
  } else if @are_paths() and @text[start..at].find_last('/') is some(slash) {
    start + slash + 1
  } else {
    start
  }
}

// Looks back from `at` for either mark, 32 bytes at a time. Returns `start` if there's none from
// there on.
inline fn after_last_mark(text: [u8], start: Size, at: Size) -> Size {
  proved require start <= at <= text.size
  claim start <= result <= at and (result == start or is_mark(text[result - 1], true))
  claim every i in result..at { not is_mark(text[i], true) }
  claim never panics
  claim terminates

  var end = at
  while end > start and end >= 32 {
    invariant end <= at and every i in end..at { not is_mark(text[i], true) }
    decreases end

    block = text[end - 32..end]
    flags = masks.bitmask_x32(k => is_mark(block[k], true))
    if flags != 0 { return max(start, end - flags.leading_zeros()) }
    end -= 32
  }

  // Only the first few bytes of the text are looked at singly.
  while end > start and not is_mark(text[end - 1], true) {
    decreases end

    end -= 1
  }

  max(start, end)
}

// Returns the byte at `at`, or a terminator at the end of the text.
pub inline fn Names.byte_at(self, at: Int) -> u8 {
  if at == @text.size { @terminator } else { @text[at] }
}

// Returns the eight bytes from `at`, as if terminators went on past the end of the text.
pub inline fn Names.word_at(self, at: Int) -> u64 {
  require 0 <= at <= @text.size
  claim every k in 0..8 { byte_of(result, k) == @byte(at + k) }

  if at + 8 <= @text.size { @text.load_le64(at) } else { last_word(@text[at..], @terminator) }
}

// Starts to load each cache line that holds one of the `size` bytes from `at`.
pub inline fn Names.prefetch(self, at: Int, size: Int) {
  // Any index may be prefetched, so these sums need no guards.
  for step in 0..size by 64 { @text.prefetch(at +% step) }
  @text.prefetch(at +% (size - 1))
}

fn last_word(rest: [u8], terminator: u8) -> u64 {
  require rest.size < 8
  claim every k in 0..8 {
    byte_of(result, k) == if k < rest.size { rest[k] } else { terminator }
  }

  var bytes = [terminator; 8]
  bytes[..rest.size].copy_from(rest)
  bytes.load_le64(0)
}
