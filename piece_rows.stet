// Makes the keys that pieces.stet describes for a row of eight names at once, with no branches.

part proofs/piece_rows

import masks
import ./entries { lanes_where }
import ./keys { slot }
import ./names { Names }
import ./pieces { code_of, digits_before, ended, has_ended, horizon, marker_base, spot }

// A snippet is the bytes at a name's cursor that are looked at.
pub const snippet_size = 16

const ones: u64 = 0x0101_0101_0101_0101
const low_nibbles: u64 = ones * 0x0f

type Position = u8 where it < snippet_size

// For each set of leading zeros among a snippet's first twelve bytes, the positions of the bytes
// that the twelve codes up to the horizon stand for. The last four items are how many bytes the
// first eight codes take up, or 0 if the snippet is too short for them.
const squeezes = Squeezes { orders: List.filled_by(1 << horizon, zeros => squeeze(zeros)) }

// The build checks this of the table, and proofs then rely on it.
type Squeezes { orders: List<[Position; snippet_size]> }
  where orders.size == 1 << horizon and are_squeezes(orders)

pub type Advance = Int where 0 <= it < snippet_size

// `sizes` is how far each cursor moves. The lanes in `hard` have to be read the plain way.
pub data RowKeys { keys: [u64; 8], sizes: [Advance; 8], hard: u8 }

pub spec fn is_snippet(names: Names, cursor: Int, bytes: [u8]) -> Bool {
  0 <= cursor <= names.text.size - snippet_size
    and bytes == names.text[cursor..cursor + snippet_size]
}

// Wherever the text has these bytes, the plain way reads this key from it and moves as far.
pub spec fn is_plain_reading(names: Names, bytes: [u8], key: u64, size: Int) -> Bool {
  opaque

  every cursor in 0..names.text.size {
    if is_snippet(names, cursor, bytes) {
      pieces.pieces_reading(names, cursor).key == key
        and pieces.pieces_reading(names, cursor).cursor == cursor + size
    }
  }
}

// Takes a snippet of text from each name's cursor. A lane is hard if its key would take up more
// than four leading zeros, or starts with a long number.
pub inline fn read_row(snippets: [u8], names: Names) -> RowKeys {
  require snippets.size == 8 * snippet_size
  claim every lane in 0..8 {
    has_bit(result.hard, lane)
      or is_plain_reading(
        names,
        snippets[snippet_size * lane..snippet_size * lane + snippet_size],
        result.keys[lane],
        result.sizes[lane],
      )
  }

  claim never panics

  var heads = [u8(0); 64], tails = [u8(0); 64]
  for half in 0..2 {
    invariant every done in 0..4 * half { is_lane_squeezed(names, snippets, heads, tails, done) }

    zeros = find_leading_zeros(snippets[64 * half..][..64])
    for quarter in 0..4 {
      invariant every done in 0..4 * half + quarter {
        is_lane_squeezed(names, snippets, heads, tails, done)
      }

      lane = 4 * half + quarter
      order = squeezes.orders[Int((zeros >> (snippet_size * quarter)) & 0xfff)]
      var bytes = [u8(0); snippet_size], squeezed = [u8(0); snippet_size]
      for k in 0..snippet_size { bytes[k] = snippets[snippet_size * lane + k] }
      for k in 0..snippet_size { squeezed[k] = bytes[Int(order[k])] }
      for k in 0..snippet_size {
        invariant every j in 0..snippet_size {
          squeezed[j] == if horizon <= j < k { order[j] } else { bytes[Int(order[j])] }
        }

        squeezed[k] = if k < horizon { squeezed[k] } else { order[k] }
      }

      spec own = snippets[snippet_size * lane..snippet_size * lane + snippet_size]
      spec own_zeros = Int((zeros >> (snippet_size * quarter)) & 0xfff)
      prove snippets[64 * half..][..64][
        snippet_size * quarter..snippet_size * quarter + snippet_size
      ] == own
      proof lane_is_squeezed(names, own, own_zeros, order, squeezed)
      spec earlier_heads = heads
      spec earlier_tails = tails
      heads.store_le64(8 * lane, squeezed.load_le64(0))
      tails.store_le64(8 * lane, squeezed.load_le64(8))
      prove heads.load_le64(8 * lane) == squeezed.load_le64(0)
        and tails.load_le64(8 * lane) == squeezed.load_le64(8)
      prove every done in 0..lane {
        heads.load_le64(8 * done) == earlier_heads.load_le64(8 * done)
          and tails.load_le64(8 * done) == earlier_tails.load_le64(8 * done)
      }
    }
  }

  prove every lane in 0..8 { ends_with_positions(tails.load_le64(8 * lane)) } by {
    unfold is_squeezed_snippet(
      names,
      snippets[snippet_size * lane..snippet_size * lane + snippet_size],
      heads.load_le64(8 * lane),
      tails.load_le64(8 * lane),
    )
  }

  found = encode(heads, tails, names)
  prove every lane in 0..8 {
    has_bit(found.hard, lane)
      or is_plain_reading(
        names,
        snippets[snippet_size * lane..snippet_size * lane + snippet_size],
        found.keys[lane],
        found.sizes[lane],
      )
  } by {
    if not has_bit(found.hard, lane) {
      lane_is_plain(
        names,
        snippets[snippet_size * lane..snippet_size * lane + snippet_size],
        heads.load_le64(8 * lane),
        tails.load_le64(8 * lane),
        found.keys[lane],
        found.sizes[lane],
      )
    }
  }

  found
}

// Returns a bit for each zero that leads a number, in four snippets. A number's last digit is kept.
inline fn find_leading_zeros(snippets: [u8]) -> u64 {
  require snippets.size == 64
  claim every quarter in 0..4 {
    are_leading_zeros(
      snippets[snippet_size * quarter..snippet_size * quarter + snippet_size],
      Int((result >> (snippet_size * quarter)) & 0xfff),
    )
  }

  claim never panics

  digits = masks.bitmask_x64(k => snippets[k].is_digit())
  zeros = masks.bitmask_x64(k => snippets[k] == '0')
  leading = keep_leading(zeros, digits)
  prove every quarter in 0..4 {
    are_leading_zeros(
      snippets[snippet_size * quarter..snippet_size * quarter + snippet_size],
      Int((leading >> (snippet_size * quarter)) & 0xfff),
    )
  } by {
    quarter_has_leading_zeros(snippets, zeros, digits, leading, quarter)
  }

  leading
}

inline fn keep_leading(all_zeros: u64, digits: u64) -> u64 {
  proved require all_zeros & ~digits == 0
  claim is_leading_mask(all_zeros, digits, result) by bits
  claim never panics

  zeros = all_zeros & (digits >> 1) & 0x0fff_0fff_0fff_0fff
  first_zeros = zeros & ~((digits <<% 1) & 0xfffe_fffe_fffe_fffe)

  // Adding one at the start of a run clears it.
  zeros & ~(zeros + first_zeros)
}

// Each name has eight bytes of `heads`, which its key is made from, and the rest of its squeezed
// snippet in `tails`. A mask here has 0xff in each byte that it includes.
inline fn encode(heads: [u8; 64], tails: [u8; 64], names: Names) -> RowKeys {
  proved require every lane in 0..8 { ends_with_positions(tails.load_le64(8 * lane)) }
  claim every lane in 0..8 {
    has_bit(result.hard, lane)
      or is_encoded(
        names,
        heads.load_le64(8 * lane),
        tails.load_le64(8 * lane),
        result.keys[lane],
        result.sizes[lane],
      )
  }

  claim never panics

  var all_codes = [u8(0); 64], all_ends = [u8(0); 64]
  var all_digits = [u8(0); 64], all_later_digits = [u8(0); 64]
  for k in 0..64 {
    all_codes[k] = code_of(heads[k], names.are_paths())
    all_digits[k] = if heads[k].is_digit() { 0xff } else { 0 }
    all_ends[k] = if names.ends_part(heads[k]) { 0xff } else { 0 }
    all_later_digits[k] = if tails[k].is_digit() { 0xff } else { 0 }
  }

  var keys = [u64(0); 8], sizes: [Advance; 8] = [0; 8], unread = [0; 8], spans = [0; 8]
  for lane in 0..8 {
    invariant every done in 0..lane {
      unread[done] == 8
        or spans[done] == 0
        or is_encoded(
          names,
          heads.load_le64(8 * done),
          tails.load_le64(8 * done),
          keys[done],
          sizes[done],
        )
    }

    proof {
      loaded_word_has_bytes(heads, 8 * lane)
      loaded_word_has_bytes(tails, 8 * lane)
      loaded_word_has_bytes(all_codes, 8 * lane)
      loaded_word_has_bytes(all_digits, 8 * lane)
      loaded_word_has_bytes(all_later_digits, 8 * lane)
      loaded_word_has_bytes(all_ends, 8 * lane)
    }

    ends = all_ends.load_le64(8 * lane)
    spec head = heads.load_le64(8 * lane)
    spec tail = tails.load_le64(8 * lane)
    spec words = Lane {
      codes: all_codes.load_le64(8 * lane),
      digits: all_digits.load_le64(8 * lane),
      later_digits: all_later_digits.load_le64(8 * lane),
      ends,
    }

    prove words.is_made_from(head, tail, names)
    proof words.has_masks(head, tail, names)
    (key, left) = encode_lane(
      all_codes.load_le64(8 * lane),
      all_digits.load_le64(8 * lane),
      all_later_digits.load_le64(8 * lane),
      ends,
    )

    keys[lane] = max(key, ended)
    span = Int((tails.load_le64(8 * lane) >> 56) & 15)
    sizes[lane] = if (ends == 0) & (span > left) { span - left } else { 0 }
    (unread[lane], spans[lane]) = (left, span)
    proof if left != 8 and span != 0 { lane_is_encoded(names, head, tail, words, key, sizes[lane]) }
  }

  hard = lanes_where(unread, count => count == 8) | lanes_where(spans, span => span == 0)
  RowKeys { keys, sizes, hard }
}

// Returns a name's eight codes, and how many of the last ones the next key has to read again.
inline fn encode_lane(all_codes: u64, all_digits: u64, later_digits: u64, ends: u64) -> (u64, Int) {
  proved require are_masks(all_digits, later_digits, ends)
  spec lane = Lane { codes: all_codes, digits: all_digits, later_digits, ends }
  claim every k in 0..8 { slot(result.0, k) == lane.code(k) }
  claim result.1 == lane.unread()
  claim never panics

  // From here on the first byte is the highest, as it is in a key.
  codes = slots_in_name(all_codes, ends)
  digits = slots_in_name(all_digits, ends)
  more_digits = count_more_digits(digits, later_digits)
  lengths = count_lengths(digits, more_digits)
  firsts = mask_firsts(digits, more_digits)
  proof lane.has_parts(digits, more_digits, lengths, firsts)
  key = with_markers(codes, firsts, lengths)
  (filler, left) = find_unread(digits, firsts, more_digits)
  prove every k in 0..8 { slot(key | filler, k) == lane.code(k) } by {
    slots_join(key, filler, k)
    lane.code_by_parts(k)
    lane.has_last_number(digits, more_digits, k)
  }

  proof lane.has_last_number(digits, more_digits, 7)
  (key | filler, left)
}

// Clears the bytes from the first terminator on.
inline fn slots_in_name(bytes: u64, ends: u64) -> u64 {
  proved require is_mask(ends)
  claim every k in 0..8 {
    slot(result, k) == if ends_by(ends, k) { 0 } else { byte_of(bytes, k) }
  } by bits

  in_name = (ends -% 1) & ~ends
  (bytes & in_name).swap_bytes()
}

// Returns how many digits the last slot's number has after it, up to the horizon.
inline fn count_more_digits(digits: u64, later_digits: u64) -> u64 {
  proved require is_mask(digits), is_mask(later_digits), later_digits >> 32 == 0
  claim result == if slot(digits, 7) == 0 { 0 } else { later_run(later_digits, 0) } by bits

  sum_of_bytes(later_digits & ~(later_digits +% 1) & ones) & digits
}

// Each digit gets the count of the digits from it to the end of its number.
inline fn count_lengths(digits: u64, more_digits: u64) -> u64 {
  proved require is_mask(digits), more_digits <= 4, more_digits == 0 or slot(digits, 7) != 0
  claim every k in 0..8 { slot(result, k) == slot_run(digits, more_digits, k) } by bits
  claim never panics

  pairs = digits & (digits <<% 8)
  fours = pairs & (pairs <<% 16)
  var lengths = (digits & ones) + more_digits
  lengths += (lengths <<% 8) & digits & low_nibbles
  lengths += (lengths <<% 16) & pairs & low_nibbles
  lengths + ((lengths <<% 32) & fours & low_nibbles)
}

// Returns a mask of the slots in which a number of several digits starts.
inline fn mask_firsts(digits: u64, more_digits: u64) -> u64 {
  proved require is_mask(digits), more_digits <= 4
  claim every k in 0..8 {
    slot(result, k) == if starts_number(digits, more_digits, k) { 0xff } else { 0 }
  } by bits

  pairs = digits & (digits <<% 8)
  digits & ~(digits >> 8) & (if more_digits == 0 { pairs } else { pairs | 0xff })
}

// Returns a mask of the slots to fill, if the last number passes the horizon, and how many slots
// are left unread.
inline fn find_unread(digits: u64, firsts: u64, more_digits: u64) -> (u64, Int) {
  proved require is_mask(digits), slot(firsts, 7) is 0 | 0xff, more_digits <= 4
  claim every k in 0..8 {
    slot(result.0, k) == if more_digits == 4 and k > 8 - last_digits(digits, 7) { 0xff } else { 0 }
  } by bits

  claim result.1
    == if more_digits == 4 { last_digits(digits, 7) } else { Int(slot(firsts, 7) != 0) } by bits

  last_number = digits & ~(digits +% 1)
  is_too_long = more_digits == horizon - 8
  left = Int(sum_of_bytes(ones & (if is_too_long { last_number } else { firsts & 0xff })))
  (if is_too_long { last_number >> 8 } else { 0 }, left)
}

// Puts a marker in each slot of `firsts`, and moves its digit into the next slot.
inline fn with_markers(codes: u64, firsts: u64, lengths: u64) -> u64 {
  proved require every k in 0..8 { slot(firsts, k) is 0 | 0xff and slot(lengths, k) <= horizon }
  proved require every k in 1..8 { slot(firsts, k - 1) == 0 or slot(firsts, k) == 0 }
  claim every k in 0..8 {
    slot(result, k)
      == if slot(firsts, k) != 0 {
        marker_base + slot(lengths, k)
      } else if k > 0 and slot(firsts, k - 1) != 0 {
        (slot(codes, k - 1) <<% 4) | (slot(codes, k) & 0x0f)
      } else {
        slot(codes, k)
      }
  }

  claim never panics

  proof markers_are_placed(firsts, lengths)
  markers = (lengths + ones * marker_base) & firsts
  first_digits = (codes & firsts & low_nibbles) >> 4
  kept = codes & ~(firsts | ((firsts >> 8) & ~low_nibbles))
  prove every k in 0..8 {
    slot(kept | markers | first_digits, k)
      == slot(kept, k) | slot(markers, k) | slot(first_digits, k)
  }

  proof digits_are_moved(codes, firsts)
  proof codes_are_kept(codes, firsts)
  kept | markers | first_digits
}

inline fn sum_of_bytes(word: u64) -> u64 { (word *% ones) >> 56 }

fn squeeze(zeros: Int) -> [Position; snippet_size] {
  var order: [Position; snippet_size] = [0; snippet_size], kept = 0
  for at in 0..horizon {
    if kept < 8 and (zeros >> at) & 1 == 0 {
      order[kept] = u8(at)
      kept += 1
    }
  }

  if kept == 8 {
    for k in 8..horizon { order[k] = order[k - 1] + 1 }
    order[horizon..].fill(order[8])
  }

  order
}
