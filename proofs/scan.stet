part of scan

// These are the positions of all the terminators before `end`, in order.
spec fn are_terminators(text: [u8], terminator: u8, positions: [u16], end: Int) -> Bool {
  0 <= end <= text.size
    and positions.size == text[..end].count_of(terminator)
    and every number, at in positions { is_terminator(text, terminator, number, at) }
}

spec fn is_terminator(text: [u8], terminator: u8, number: Int, at: Int) -> Bool {
  0 <= at < text.size and text[at] == terminator and text[..at].count_of(terminator) == number
}

// How many terminators there are before a section.
spec fn count_before(text: [u8], terminator: u8, section: Int) -> Int {
  text[..(section * section_size).clamp(0, text.size)].count_of(terminator)
}

proof fn count_grows(text: [u8], terminator: u8, first: Int, last: Int) {
  require 0 <= first <= last

  spec from = min(first * section_size, text.size)
  spec to = min(last * section_size, text.size)
  claim count_before(text, terminator, last)
    == count_before(text, terminator, first) + text[from..to].count_of(terminator)
  claim 0
    <= count_before(text, terminator, first)
    <= count_before(text, terminator, last)
    <= text.size
}

proof fn count_stays(text: [u8], terminator: u8, from: Int, to: Int) {
  require 0 <= from <= to <= text.size, every i in from..to { text[i] != terminator }
  decreases to
  claim text[..to].count_of(terminator) == text[..from].count_of(terminator)

  if from < to { count_stays(text, terminator, from, to - 1) }
}

pub proof fn start_is_unique(text: [u8], terminator: u8, number: Int, a: Int, b: Int) {
  require is_start(text, terminator, number, a), is_start(text, terminator, number, b)
  claim a == b
}

// The name that ends at `end` is either followed by another, or is the last.
pub proof fn next_start(text: [u8], terminator: u8, number: Int, at: Int, end: Int) {
  require is_start(text, terminator, number, at), at <= end <= text.size
  require not text[at..end].has(terminator), end == text.size or text[end] == terminator
  claim (end + 1 < text.size) == (number + 1 < name_count(text, terminator))
  claim if end + 1 < text.size { is_start(text, terminator, number + 1, end + 1) }
}

proof fn follows_terminator(text: [u8], terminator: u8, from: Int, number: Int, at: Int) {
  require 0 <= from < text.size
  require is_terminator(text[from..min(from + section_size, text.size - 1)], terminator, number, at)
  claim is_start(text, terminator, 1 + text[..from].count_of(terminator) + number, from + at + 1)
}

spec fn without_first(flags: u64, count: Int) -> u64 {
  if count <= 0 { flags } else { masks.clear_first_set_bit(without_first(flags, count - 1)) }
}

spec fn nth_bit(flags: u64, number: Int) -> Int { without_first(flags, number).trailing_zeros() }

proof fn one_fewer(flags: u64) {
  claim masks.clear_first_set_bit(flags).count_ones() == max(flags.count_ones() - 1, 0) by bits
  claim (flags == 0) == (flags.count_ones() == 0) by bits
}

proof fn flags_left(flags: u64, count: Int) {
  require count >= 0
  claim without_first(flags, count).count_ones() == max(flags.count_ones() - count, 0)
  claim (without_first(flags, count) == 0) == (count >= flags.count_ones())

  one_fewer(without_first(flags, count))
  if count > 0 {
    flags_left(flags, count - 1)
    one_fewer(without_first(flags, count - 1))
  }
}

proof fn first_flag(flags: u64, k: Int) {
  require 0 <= k < 64
  claim if k <= flags.trailing_zeros() {
    has_bit(flags, k) == (k == flags.trailing_zeros())
  } by bits

  claim has_bit(masks.clear_first_set_bit(flags), k)
    == (has_bit(flags, k) and k > flags.trailing_zeros()) by bits
}

// The flag that has `number` others before it is the terminator that has as many.
proof fn flag_is_terminator(text: [u8], terminator: u8, at: Int, flags: u64, number: Int) {
  require 0 <= at <= text.size - 64, 0 <= number <= flags.count_ones()
  require every k in 0..64 { has_bit(flags, k) == (text[at + k] == terminator) }
  decreases number

  spec bit = nth_bit(flags, number)
  claim every k in 0..64 {
    has_bit(without_first(flags, number), k) == (k >= bit and text[at + k] == terminator)
  }

  claim text[..at + bit].count_of(terminator) == text[..at].count_of(terminator) + number
  claim if number < flags.count_ones() {
    bit < 64 and text[at + bit] == terminator
  } else {
    bit == 64
  }

  flags_left(flags, number)
  rest = without_first(flags, number)
  prove every k in 0..bit { not has_bit(rest, k) }
  if bit < 64 { first_flag(rest, bit) }
  if number == 0 {
    count_stays(text, terminator, at, at + bit)
  } else {
    flag_is_terminator(text, terminator, at, flags, number - 1)
    last = nth_bit(flags, number - 1)
    prove every k in 0..64 {
      has_bit(rest, k) == (k > last and text[at + k] == terminator)
    } by {
      first_flag(without_first(flags, number - 1), k)
    }

    count_stays(text, terminator, at + last + 1, at + bit)
  }
}

proof fn block_is_listed(
  text: [u8],
  terminator: u8,
  earlier: [u16],
  at: Int,
  flags: u64,
  added: [u16],
) {
  require at <= text.size - 64, are_terminators(text, terminator, earlier, at)
  require every k in 0..64 { has_bit(flags, k) == (text[at + k] == terminator) }
  require added.size == flags.count_ones()
  require every k, position in added { position == at + nth_bit(flags, k) % 64 }
  claim are_terminators(text, terminator, earlier + added, at + 64)

  flag_is_terminator(text, terminator, at, flags, added.size)
  prove every k, position in added {
    is_terminator(text, terminator, earlier.size + k, position)
  } by {
    flag_is_terminator(text, terminator, at, flags, k)
  }
}
