part of piece_rows

// Leading zeros

spec fn is_leading_mask(zeros: u64, digits: u64, leading: u64) -> Bool {
  every k in 0..64 {
    k % snippet_size >= horizon
      or has_bit(leading, k)
        == (has_bit(zeros, k)
          and has_bit(digits, k + 1)
          and (k % snippet_size == 0 or not has_bit(digits, k - 1) or has_bit(leading, k - 1)))
  }
}

spec fn is_set(bits: Int, k: Int) -> Bool { 0 <= k < horizon and (bits >> k) & 1 == 1 }

spec fn are_leading_zeros(bytes: [u8], bits: Int) -> Bool {
  opaque

  bytes.size == snippet_size and every k in 0..horizon {
    is_set(bits, k)
      == (bytes[k] == '0'
        and bytes[k + 1].is_digit()
        and (k == 0 or not bytes[k - 1].is_digit() or is_set(bits, k - 1)))
  }
}

proof fn quarter_has_leading_zeros(
  snippets: [u8],
  zeros: u64,
  digits: u64,
  leading: u64,
  quarter: Int,
) {
  require snippets.size == 64, 0 <= quarter < 4, is_leading_mask(zeros, digits, leading)
  require every k in 0..64 { has_bit(zeros, k) == (snippets[k] == '0') }
  require every k in 0..64 { has_bit(digits, k) == snippets[k].is_digit() }

  spec bytes = snippets[snippet_size * quarter..snippet_size * quarter + snippet_size]
  spec bits = Int((leading >> (snippet_size * quarter)) & 0xfff)
  claim are_leading_zeros(bytes, bits)
}

// Squeezing

fn is_squeeze(zeros: Int, order: [Position; snippet_size]) -> Bool {
  (every k in horizon..snippet_size { order[k] == order[snippet_size - 1] })
    and (order[snippet_size - 1] == 0
      or (order[snippet_size - 1] == Int(order[7]) + 1
        and (every k in 8..horizon { order[k] == Int(order[7]) + k - 7 })
        and every k in 0..8 {
          is_next_kept(zeros, if k == 0 { 0 } else { Int(order[k - 1]) + 1 }, order[k])
        }))
}

fn is_next_kept(zeros: Int, from: Int, kept: Position) -> Bool {
  from <= kept < horizon and every at in 0..horizon {
    not from <= at <= kept or ((zeros >> at) & 1 == 1) == (at < kept)
  }
}

fn are_squeezes(table: [[Position; snippet_size]]) -> Bool {
  every zeros in 0..table.size { is_squeeze(zeros, table[zeros]) }
}

// The words hold the bytes of a key's slots, and then the next four and how far the slots reach.
spec fn is_squeezed(names: Names, cursor: Int, head: u64, tail: u64) -> Bool {
  end = spot(names, cursor, 7) + 1
  byte_of(tail, 7) == end - cursor
    and (every k in 0..8 { byte_of(head, k) == names.byte(spot(names, cursor, k)) })
    and every k in 0..4 { byte_of(tail, k) == names.byte(end + k) }
}

spec fn ends_with_positions(tail: u64) -> Bool {
  every k in 4..8 { byte_of(tail, k) < snippet_size }
}

spec fn is_squeezed_snippet(names: Names, bytes: [u8], head: u64, tail: u64) -> Bool {
  opaque

  ends_with_positions(tail) and every cursor in 0..names.text.size {
    if is_snippet(names, cursor, bytes) and byte_of(tail, 7) != 0 {
      is_squeezed(names, cursor, head, tail)
    }
  }
}

spec fn is_lane_squeezed(
  names: Names,
  snippets: [u8],
  heads: [u8],
  tails: [u8],
  lane: Int,
) -> Bool {
  require 0 <= lane < 8, snippets.size == 8 * snippet_size, heads.size == 64, tails.size == 64

  is_squeezed_snippet(
    names,
    snippets[snippet_size * lane..snippet_size * lane + snippet_size],
    heads.load_le64(8 * lane),
    tails.load_le64(8 * lane),
  )
}

proof fn kept_is_after_zeros(
  names: Names,
  cursor: Int,
  bytes: [u8],
  zeros: Int,
  from: Int,
  kept: Int,
) {
  require is_snippet(names, cursor, bytes),
    are_leading_zeros(bytes, zeros),
    0 <= from <= kept < horizon
  require every at in from..kept + 1 { is_set(zeros, at) == (at < kept) }
  decreases kept - from
  claim cursor + kept
    == if from > 0 and names.is_digit(cursor + from - 1) and not is_set(zeros, from - 1) {
      cursor + from
    } else {
      pieces.after_zeros(names, cursor + from)
    }

  if from < kept {
    kept_is_after_zeros(names, cursor, bytes, zeros, from + 1, kept)
  }
}

proof fn kept_is_spot(
  names: Names,
  cursor: Int,
  bytes: [u8],
  zeros: Int,
  order: [Position; snippet_size],
  k: Int,
) {
  require is_snippet(names, cursor, bytes), are_leading_zeros(bytes, zeros), 0 <= k < 8
  require 0 <= zeros < 1 << horizon, is_squeeze(zeros, order), order[snippet_size - 1] != 0
  decreases k
  claim spot(names, cursor, k) == cursor + order[k] and not is_set(zeros, order[k])

  from = if k == 0 { 0 } else { Int(order[k - 1]) + 1 }
  if k > 0 { kept_is_spot(names, cursor, bytes, zeros, order, k - 1) }
  kept_is_after_zeros(names, cursor, bytes, zeros, from, order[k])
}

proof fn lane_is_squeezed(
  names: Names,
  bytes: [u8],
  zeros: Int,
  order: [Position; snippet_size],
  squeezed: [u8],
) {
  require bytes.size == snippet_size, squeezed.size == snippet_size
  require are_leading_zeros(bytes, zeros), 0 <= zeros < 1 << horizon, is_squeeze(zeros, order)
  require every k in 0..snippet_size {
    squeezed[k] == if k < horizon { bytes[Int(order[k])] } else { order[k] }
  }

  claim is_squeezed_snippet(names, bytes, squeezed.load_le64(0), squeezed.load_le64(8))

  (head, tail) = (squeezed.load_le64(0), squeezed.load_le64(8))
  loaded_word_has_bytes(squeezed, 0)
  loaded_word_has_bytes(squeezed, 8)
  prove every cursor in 0..names.text.size {
    if is_snippet(names, cursor, bytes) and byte_of(tail, 7) != 0 {
      is_squeezed(names, cursor, head, tail)
    }
  } by {
    prove every k in 0..8 { spot(names, cursor, k) == cursor + order[k] } by {
      kept_is_spot(names, cursor, bytes, zeros, order, k)
    }
  }
}

// Encoding

// What `encode_lane` is given.
data Lane { codes: u64, digits: u64, later_digits: u64, ends: u64 }

spec fn is_mask(word: u64) -> Bool {
  every k in 0..8 { byte_of(word, k) is 0 | 0xff }
}

spec fn are_masks(digits: u64, later_digits: u64, ends: u64) -> Bool {
  is_mask(digits)
    and is_mask(later_digits)
    and is_mask(ends)
    and later_digits >> 32 == 0
    and every k in 0..8 { byte_of(digits, k) == 0 or byte_of(ends, k) == 0 }
}

spec fn ends_by(ends: u64, k: Int) -> Bool {
  0 <= k < 8 and (byte_of(ends, k) != 0 or ends_by(ends, k - 1))
}

spec fn later_run(later_digits: u64, k: Int) -> Int {
  decreases max(0, 4 - k)
  claim 0 <= result <= max(0, 4 - k)

  if 0 <= k < 4 and byte_of(later_digits, k) != 0 { 1 + later_run(later_digits, k + 1) } else { 0 }
}

spec fn slot_run(digits: u64, more_digits: u64, k: Int) -> Int {
  decreases max(0, 8 - k)

  if not 0 <= k < 8 {
    Int(more_digits)
  } else if slot(digits, k) != 0 {
    1 + slot_run(digits, more_digits, k + 1)
  } else {
    0
  }
}

spec fn starts_number(digits: u64, more_digits: u64, k: Int) -> Bool {
  require 0 <= k < 8

  slot(digits, k) != 0
    and (k == 0 or slot(digits, k - 1) == 0)
    and if k == 7 { more_digits != 0 } else { slot(digits, k + 1) != 0 }
}

// How many slots in a row hold digits, up to and including slot `k`.
spec fn last_digits(digits: u64, k: Int) -> Int {
  claim result >= 0

  if 0 <= k < 8 and slot(digits, k) != 0 { 1 + last_digits(digits, k - 1) } else { 0 }
}

proof fn markers_are_placed(firsts: u64, lengths: u64) {
  require every k in 0..8 { slot(firsts, k) is 0 | 0xff and slot(lengths, k) <= horizon }
  claim lengths + ones * marker_base <= u64.max_value() by bits
  claim every k in 0..8 {
    slot((lengths +% (ones * marker_base)) & firsts, k)
      == if slot(firsts, k) != 0 { marker_base + slot(lengths, k) } else { 0 }
  } by bits
}

proof fn digits_are_moved(codes: u64, firsts: u64) {
  require every k in 0..8 { slot(firsts, k) is 0 | 0xff }
  claim every k in 0..8 {
    slot((codes & firsts & low_nibbles) >> 4, k)
      == if k > 0 and slot(firsts, k - 1) != 0 { slot(codes, k - 1) <<% 4 } else { 0 }
  } by bits
}

proof fn codes_are_kept(codes: u64, firsts: u64) {
  require every k in 0..8 { slot(firsts, k) is 0 | 0xff }
  claim every k in 0..8 {
    slot(codes & ~(firsts | ((firsts >> 8) & ~low_nibbles)), k)
      == if slot(firsts, k) != 0 {
        0
      } else if k > 0 and slot(firsts, k - 1) != 0 {
        slot(codes, k) & 0x0f
      } else {
        slot(codes, k)
      }
  } by bits
}

spec fn Lane.is_digit(self, k: Int) -> Bool {
  if 0 <= k < 8 {
    byte_of(@digits, k) != 0
  } else {
    8 <= k < horizon and byte_of(@later_digits, k - 8) != 0
  }
}

spec fn Lane.run(self, k: Int) -> Int {
  decreases max(0, horizon - k)
  claim 0 <= result <= max(0, horizon - k)

  if k < horizon and @is_digit(k) { 1 + @run(k + 1) } else { 0 }
}

spec fn Lane.digits_before(self, k: Int) -> Int {
  claim result >= 0

  if k > 0 and @is_digit(k - 1) and @is_digit(k) { 1 + @digits_before(k - 1) } else { 0 }
}

spec fn Lane.has_ended(self, k: Int) -> Bool { ends_by(@ends, k) }

spec fn Lane.code(self, k: Int) -> u8 {
  require 0 <= k < 8

  if @has_ended(k) { return 0 }
  pieces.slot_code(
    k,
    @digits_before(k),
    @run(k),
    byte_of(@codes, max(k - 1, 0)),
    byte_of(@codes, k),
  )
}

spec fn Lane.has_marker(self, k: Int) -> Bool {
  not @has_ended(k) and @digits_before(k) == 0 and @run(k) > 1
}

spec fn Lane.is_filled(self, k: Int) -> Bool {
  not @has_ended(k) and @digits_before(k) > 0 and k + @run(k) >= horizon
}

spec fn Lane.has_digits(self, digits: u64, more_digits: u64) -> Bool {
  are_masks(@digits, @later_digits, @ends)
    and (every k in 0..8 {
      slot(digits, k) == if @has_ended(k) { 0 } else { byte_of(@digits, k) }
    })
    and more_digits == if slot(digits, 7) == 0 { 0 } else { later_run(@later_digits, 0) }
}

proof fn Lane.has_run(self, digits: u64, more_digits: u64, k: Int) {
  require @has_digits(digits, more_digits), 0 <= k < 8
  decreases 8 - k
  claim slot_run(digits, more_digits, k) == if @has_ended(k) { 0 } else { @run(k) }

  if k < 7 { @has_run(digits, more_digits, k + 1) }
}

proof fn Lane.has_parts(self, digits: u64, more_digits: u64, lengths: u64, firsts: u64) {
  require @has_digits(digits, more_digits)
  require every k in 0..8 { slot(lengths, k) == slot_run(digits, more_digits, k) }
  require every k in 0..8 {
    slot(firsts, k) == if starts_number(digits, more_digits, k) { 0xff } else { 0 }
  }

  claim every k in 0..8 {
    slot(lengths, k) == if @has_ended(k) { 0 } else { @run(k) }
  }

  claim every k in 0..8 {
    slot(firsts, k) == if @has_marker(k) { 0xff } else { 0 }
  } by {
    @has_run(digits, more_digits, k)
  }
}

proof fn Lane.has_last_number(self, digits: u64, more_digits: u64, k: Int) {
  require @has_digits(digits, more_digits), 0 <= k < 8
  claim @is_filled(k) == (more_digits == 4 and k > 8 - last_digits(digits, 7))
  claim (not @has_ended(k) and k + @run(k) >= horizon)
    == (more_digits == 4 and k >= 8 - last_digits(digits, 7))
  claim if more_digits == 4 and k >= 8 - last_digits(digits, 7) {
    @digits_before(k) == k - 8 + last_digits(digits, 7)
  }

  @has_run(digits, more_digits, k)
  last_number_is(digits, more_digits, k)
}

proof fn last_number_is(digits: u64, more_digits: u64, k: Int) {
  require 0 <= k < 8, more_digits <= 4
  decreases 8 - k
  claim if k >= 8 - last_digits(digits, 7) {
    slot(digits, k) != 0
      and k + slot_run(digits, more_digits, k) == 8 + more_digits
      and last_digits(digits, k) == last_digits(digits, 7) + k - 7
  } else {
    k + slot_run(digits, more_digits, k) < 8
  }

  if k < 7 { last_number_is(digits, more_digits, k + 1) }
}

proof fn slots_join(a: u64, b: u64, k: Int) {
  require 0 <= k < 8, slot(b, k) is 0 | 0xff
  claim slot(a | b, k) == max(slot(a, k), slot(b, k)) by bits
}

proof fn Lane.code_by_parts(self, k: Int) {
  require 0 <= k < 8, are_masks(@digits, @later_digits, @ends)
  claim @code(k)
    == if @is_filled(k) {
      0xff
    } else if @has_marker(k) {
      marker_base + @run(k)
    } else if k > 0 and @has_marker(k - 1) {
      (byte_of(@codes, k - 1) <<% 4) | (byte_of(@codes, k) & 0x0f)
    } else if @has_ended(k) {
      0
    } else {
      byte_of(@codes, k)
    }

  claim if k > 0 and @has_marker(k - 1) { not @has_ended(k) }
}

spec fn Lane.unread(self) -> Int {
  if @has_ended(7) { 0 } else { pieces.slots_unread(@digits_before(7), @run(7)) }
}

spec fn Lane.is_made_from(self, head: u64, tail: u64, names: Names) -> Bool {
  every k in 0..8 {
    byte_of(@codes, k) == code_of(byte_of(head, k), names.are_paths())
      and byte_of(@digits, k) == (if byte_of(head, k).is_digit() { 0xff } else { 0 })
      and byte_of(@later_digits, k) == (if byte_of(tail, k).is_digit() { 0xff } else { 0 })
      and byte_of(@ends, k) == (if names.ends_part(byte_of(head, k)) { 0xff } else { 0 })
  }
}

proof fn Lane.has_masks(self, head: u64, tail: u64, names: Names) {
  require @is_made_from(head, tail, names), ends_with_positions(tail)
  claim are_masks(@digits, @later_digits, @ends) by bits
  claim (@ends == 0) == every k in 0..8 { byte_of(@ends, k) == 0 } by bits
  claim (tail >> 56) & 15 == byte_of(tail, 7) by bits
}

// Wherever the text squeezes to these words, the plain way reads this key and moves as far.
spec fn is_encoded(names: Names, head: u64, tail: u64, key: u64, size: Int) -> Bool {
  opaque

  byte_of(tail, 7) != 0 and every cursor in 0..names.text.size {
    if is_squeezed(names, cursor, head, tail) {
      pieces.pieces_reading(names, cursor).key == key
        and pieces.pieces_reading(names, cursor).cursor == cursor + size
    }
  }
}

// Where the byte for slot `k` is, counting on past the key's last slot.
spec fn far_spot(names: Names, cursor: Int, k: Int) -> Int {
  if k < 8 { spot(names, cursor, k) } else { spot(names, cursor, 7) + k - 7 }
}

proof fn Lane.has_the_runs(self, names: Names, cursor: Int, head: u64, tail: u64, k: Int) {
  require @is_made_from(head, tail, names),
    is_squeezed(names, cursor, head, tail),
    0 <= k <= horizon
  decreases horizon - k
  claim @run(k) == min(names.run(far_spot(names, cursor, k)), horizon - k)

  if k < horizon { @has_the_runs(names, cursor, head, tail, k + 1) }
}

proof fn Lane.has_the_slots(self, names: Names, cursor: Int, head: u64, tail: u64, k: Int) {
  require @is_made_from(head, tail, names), is_squeezed(names, cursor, head, tail), 0 <= k < 8
  decreases k
  claim @digits_before(k) == digits_before(names, cursor, k)
    and @has_ended(k) == has_ended(names, cursor, k)

  if k > 0 { @has_the_slots(names, cursor, head, tail, k - 1) }
}

proof fn Lane.has_the_reading(self, names: Names, cursor: Int, head: u64, tail: u64, key: u64) {
  require names.has(cursor),
    @is_made_from(head, tail, names),
    is_squeezed(names, cursor, head, tail)
  require @unread() != 8, every k in 0..8 { slot(key, k) == @code(k) }
  claim pieces.pieces_reading(names, cursor).key == max(key, ended)
  claim pieces.pieces_reading(names, cursor).cursor
    == cursor + if @has_ended(7) { 0 } else { byte_of(tail, 7) - @unread() }

  prove every k in 0..8 { @code(k) == pieces.code_in(names, cursor, k) } by {
    @has_the_runs(names, cursor, head, tail, k)
    @has_the_slots(names, cursor, head, tail, k)
    if digits_before(names, cursor, k) > 0 {
      prove spot(names, cursor, k - 1) == spot(names, cursor, k) - 1
    }
  }

  keys.same_slots(key, pieces.codes_key(names, cursor))
  @has_the_runs(names, cursor, head, tail, 7)
  @has_the_slots(names, cursor, head, tail, 7)
  if names.run(spot(names, cursor, 0)) >= horizon { pieces.slot_in_number(names, cursor, 0, 7) }
  pieces.reading_is(names, cursor)
}

proof fn Lane.ends_anywhere(self, last: Int) {
  require 0 <= last < 8
  decreases last
  claim @has_ended(last) == not every k in 0..last + 1 { byte_of(@ends, k) == 0 }

  if last > 0 { @ends_anywhere(last - 1) }
}

proof fn lane_is_encoded(names: Names, head: u64, tail: u64, lane: Lane, key: u64, size: Int) {
  require lane.is_made_from(head, tail, names), ends_with_positions(tail), byte_of(tail, 7) != 0
  require lane.unread() != 8, every k in 0..8 { slot(key, k) == lane.code(k) }
  require size == if lane.ends == 0 { max(0, byte_of(tail, 7) - lane.unread()) } else { 0 }
  claim is_encoded(names, head, tail, max(key, ended), size)

  lane.has_masks(head, tail, names)
  lane.ends_anywhere(7)
  prove every cursor in 0..names.text.size {
    if is_squeezed(names, cursor, head, tail) {
      pieces.pieces_reading(names, cursor).key == max(key, ended)
        and pieces.pieces_reading(names, cursor).cursor == cursor + size
    }
  } by {
    lane.has_the_reading(names, cursor, head, tail, key)
  }
}

proof fn lane_is_plain(names: Names, bytes: [u8], head: u64, tail: u64, key: u64, size: Int) {
  require is_squeezed_snippet(names, bytes, head, tail), is_encoded(names, head, tail, key, size)
  claim is_plain_reading(names, bytes, key, size)
}
