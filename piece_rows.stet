// Makes the keys that pieces.stet describes for a row of eight names at once, with no branches.

import masks
import ./entries { lanes_where }
import ./pieces { code_of, ended, horizon, marker_base }

// How many bytes of each name are looked at.
pub const window = 16

const ones: u64 = 0x0101_0101_0101_0101
const low_nibbles: u64 = ones * 0x0f

type Position = u8 where it < window

// For each set of leading zeros among a window's first twelve bytes, the positions of the bytes
// that the twelve codes up to the horizon stand for. The last four items are how many bytes the
// first eight codes take up, or 0 if the window is too short for them.
const squeezes: List<[Position; window]> = List.filled_by(1 << horizon, zeros => squeeze(zeros))

pub type Advance = Int where 0 <= it < window

// `sizes` is how far each cursor moves. The lanes in `hard` have to be read the plain way.
pub data RowKeys { keys: [u64; 8], sizes: [Advance; 8], hard: u8 }

// Takes a window of text from each name's cursor. A lane is hard if its key would take up more than
// four leading zeros, or starts with a long number.
pub inline fn read_row(windows: [u8], terminator: u8) -> RowKeys {
  require windows.size == 8 * window

  var heads = [u8(0); 64], tails = [u8(0); 64]
  for half in 0..2 {
    zeros = find_leading_zeros(windows[64 * half..][..64])
    for quarter in 0..4 {
      lane = 4 * half + quarter
      order = squeezes[Int((zeros >> (window * quarter)) & 0xfff)]
      var bytes = [u8(0); window], squeezed = [u8(0); window]
      for k in 0..window { bytes[k] = windows[window * lane + k] }
      for k in 0..window { squeezed[k] = bytes[Int(order[k])] }
      for k in 0..window {
        squeezed[k] = if k < horizon { squeezed[k] } else { order[k] }
      }

      heads.store_le64(8 * lane, squeezed.load_le64(0))
      tails.store_le64(8 * lane, squeezed.load_le64(8))
    }
  }

  encode(heads, tails, terminator)
}

// Returns a bit for each zero that leads a number, in four windows. A number's last digit is kept.
inline fn find_leading_zeros(windows: [u8]) -> u64 {
  require windows.size == 64

  digits = masks.bitmask_x64(k => windows[k].is_digit())
  zeros = masks.bitmask_x64(k => windows[k] == '0') & (digits >> 1) & 0x0fff_0fff_0fff_0fff
  first_zeros = zeros & ~((digits <<% 1) & 0xfffe_fffe_fffe_fffe)

  // Adding one at the start of a run clears it.
  zeros & ~(zeros + first_zeros)
}

// Each name has eight bytes of `heads`, which its key is made from, and the rest of its squeezed
// window in `tails`. A mask here has 0xff in each byte that it includes.
inline fn encode(heads: [u8; 64], tails: [u8; 64], terminator: u8) -> RowKeys {
  var all_codes = [u8(0); 64], all_ends = [u8(0); 64]
  var all_digits = [u8(0); 64], all_later_digits = [u8(0); 64]
  for k in 0..64 {
    all_codes[k] = code_of(heads[k])
    all_digits[k] = if heads[k].is_digit() { 0xff } else { 0 }
    all_ends[k] = if heads[k] == terminator { 0xff } else { 0 }
    all_later_digits[k] = if tails[k].is_digit() { 0xff } else { 0 }
  }

  var keys = [u64(0); 8], sizes: [Advance; 8] = [0; 8], unread = [0; 8], spans = [0; 8]
  for lane in 0..8 {
    ends = all_ends.load_le64(8 * lane)
    in_name = (ends -% 1) & ~ends

    // From here on the first byte is the highest, as it is in a key.
    codes = (all_codes.load_le64(8 * lane) & in_name).swap_bytes()
    digits = (all_digits.load_le64(8 * lane) & in_name).swap_bytes()
    later_digits = all_later_digits.load_le64(8 * lane)
    more_digits = sum_of_bytes(later_digits & ~(later_digits +% 1) & ones) & digits

    // Each digit gets the count of the digits from it to the end of its number.
    pairs = digits & (digits <<% 8)
    fours = pairs & (pairs <<% 16)
    var lengths = (digits & ones) + more_digits
    lengths += (lengths <<% 8) & digits & low_nibbles
    lengths += (lengths <<% 16) & pairs & low_nibbles
    lengths += (lengths <<% 32) & fours & low_nibbles

    firsts = digits & ~(digits >> 8) & (if more_digits == 0 { pairs } else { pairs | 0xff })
    markers = (lengths + ones * marker_base) & firsts
    first_digits = (codes & firsts & low_nibbles) >> 4
    key = (codes & ~(firsts | ((firsts >> 8) & ~low_nibbles))) | markers | first_digits

    last_number = digits & ~(digits +% 1)
    is_too_long = more_digits == horizon - 8
    keys[lane] = max(if is_too_long { key | (last_number >> 8) } else { key }, ended)
    left = Int(sum_of_bytes(ones & (if is_too_long { last_number } else { firsts & 0xff })))
    span = Int((tails.load_le64(8 * lane) >> 56) & 15)
    sizes[lane] = if (ends == 0) & (span > left) { span - left } else { 0 }
    (unread[lane], spans[lane]) = (left, span)
  }

  hard = lanes_where(unread, count => count == 8) | lanes_where(spans, span => span == 0)
  RowKeys { keys, sizes, hard }
}

inline fn sum_of_bytes(word: u64) -> u64 { (word *% ones) >> 56 }

fn squeeze(zeros: Int) -> [Position; window] {
  var order: [Position; window] = [0; window], kept = 0
  for at in 0..horizon {
    if kept < 8 and (zeros >> at) & 1 == 0 {
      order[kept] = u8(at)
      kept += 1
    }
  }

  if kept == 8 {
    for k in 8..horizon { order[k] = order[k - 1] + 1 }
    order[horizon..].fill(order[8])
  }

  order
}
