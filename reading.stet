// Gives a range of entries their next keys. This is where the sort goes back to the text.

part proofs/reading

import masks
import ./entries { Entries, lanes_where, padding, put_row, row_at }
import ./folder_leaps
import ./keys { Reading, Stage, middle_rank, read_digits, read_spelling }
import ./leaps { Prefix }
import ./marks { read_marks }
import ./names { Names }
import ./path_order { is_mark }
import ./piece_rows { read_row, window }
import ./pieces { read_pieces }
import ./places { Bookmark, Packing }
import ./text_order { are_alike, are_same }
import ./ties { Keyed, read_next }

// How many entries ahead the text is fetched, to hide the wait for memory. Entries that are read
// singly take longer each, so fewer are enough.
const lookahead = 64
const single_lookahead = 12

// How far past a cursor the text is fetched, which is enough for the next few keys too.
const reach = 48

// A vector load has to wait for narrower stores to finish, so this many windows are copied before
// the first is used.
const batch_size = 64

type BatchSize = Int where 0 < it <= batch_size

// One vector instruction tests a prefix of up to this size, and the names that have it get the keys
// of what follows it in the same pass. A longer prefix has a pass to itself.
pub const block_size = 32

// The text, and how places in it are packed. Each `can_` function says what a proof has to know
// before the sort may do that.
pub data Source { names: Names, packing: Packing }

pub spec fn Source.mark(self, place: Int) -> Bookmark { @packing.mark(place) }

// Every position in the text fits in a place's cursor.
pub spec fn Source.can_pack_offsets(self) -> Bool { @names.text.size < 1 << @packing.cursor_bits }

// A place has room for every cursor of the names at these offsets.
pub spec fn Source.can_pack_names(self, offsets: [Int]) -> Bool {
  @can_pack_offsets() and every offset in offsets {
    @names.has(offset) and @packing.can_pack_name(@names, offset)
  }
}

// The place's cursor is in its name, which is all that a comparison needs.
pub spec fn Source.can_inspect(self, place: Int) -> Bool {
  place >= 0 and @mark(place).is_in(@names)
}

// The place also has room for that cursor to move anywhere in the name.
pub spec fn Source.can_advance(self, place: Int) -> Bool {
  @can_inspect(place) and @packing.can_pack_name(@names, @mark(place).start)
}

pub spec fn Source.can_advance_all(self, places: [Int]) -> Bool {
  every place in places { @can_advance(place) }
}

pub spec fn Source.starts(self, places: [Int]) -> [Int] {
  opaque

  claim result.size == places.size
    and every at in 0..places.size { result[at] == @mark(places[at]).start }

  places.map(place => @mark(place).start)
}

// A range has the same names as before, and the other places haven't changed.
pub spec fn Source.keeps_names(self, before: [Int], after: [Int], from: Int, to: Int) -> Bool {
  0 <= from <= to <= before.size
    and after.size == before.size
    and @can_advance_all(after)
    and (every at in 0..after.size { from <= at < to or after[at] == before[at] })
    and @are_same_names(before[from..to], after[from..to])
}

pub spec fn Source.are_same_names(self, before: [Int], after: [Int]) -> Bool {
  opaque

  is_permutation(@starts(after), @starts(before))
}

// The entries can be split, and can be given keys.
pub spec fn Source.can_sort(self, entries: Entries) -> Bool {
  entries.count() >= 0
    and entries.has_room_for(entries.count())
    and @can_pack_offsets()
    and @can_advance_all(entries.places)
}

// The entry that had the place `before` has got its next key.
pub spec fn Source.has_read(
  self,
  stage: Stage,
  prefix: Prefix,
  before: Int,
  key: u64,
  place: Int,
) -> Bool {
  opaque

  claim if result {
    @can_advance(place) and @mark(place).start == @mark(before).start
  }

  @can_advance(place)
    and Keyed { mark: @mark(place), key } == read_next(@names, stage, prefix, @mark(before))
}

// The spare entries are read along with a range's last row, so they need a name that fits a place.
// They get the empty one at the end of the text.
pub inline fn Source.new_entries(self, count: Size) -> Entries {
  proved require @can_pack_offsets()
  claim result.count() == count and result.has_room_for(count)
  claim every at in count..result.places.size { @can_advance(result.places[at]) }
  claim never panics

  var entries = Entries(count)
  entries.places[count..].fill(@names.text.size)
  entries
}

// Returns an entry for each offset, with its cursor at the start of its name.
pub fn Source.entries_for(self, offsets: [Int]) -> Entries {
  proved require @can_pack_names(offsets)
  claim result.count() == offsets.size
    and @can_sort(result)
    and @starts(result.places[..offsets.size]) == offsets
  claim every at, offset in offsets {
    @mark(result.places[at]) == Bookmark { start: offset, cursor: offset }
  }

  claim never panics

  var entries = @new_entries(offsets.size)
  entries.places[..offsets.size].copy_from(offsets)

  entries
}

// Moves each cursor back to where `stage` starts.
pub simd fn Source.rewind(self, edit places: [Int], stage: Stage) {
  proved require @can_pack_offsets(), @can_advance_all(places)
  claim every at, place in places {
    @can_advance(place) and @mark(place) == @mark((old places)[at]).rewound(@names, stage)
  }

  claim never panics
  claim terminates

  if stage is :marks or not @names.are_paths() {
    for edit place in places { place = @packing.start(place) }
    prove every at, place in places {
      @mark(place) == @mark((old places)[at]).rewound(@names, stage)
    } by {
      @packing.offset_is_a_place(place)
    }

    return
  }

  for at in 0..places.size {
    if places.get(at + lookahead) is some(later) {
      @names.prefetch(@packing.cursor(later) - 32, 40)
    }

    places[at] = @rewound(places[at])
  }
}

inline fn Source.rewound(self, place: Int) -> Int {
  proved require @can_pack_offsets(), @can_advance(place)
  claim @can_advance(result) and @mark(result) == @mark(place).rewound(@names, :spelling)
  claim never panics
  claim terminates

  start = @packing.start(place)
  @packing.advanced(start, @part_start(place) - start)
}

pub inline fn Source.part_start(self, place: Int) -> Size {
  proved require @can_inspect(place)
  claim result == @mark(place).part_start(@names)
  claim never panics
  claim terminates

  @names.find_part_start(@packing.start(place), @packing.cursor(place))
}

pub simd fn Source.are_at_depth(self, places: [Int], depth: Int) -> Bool {
  proved require @can_advance_all(places)
  claim if result {
    every place in places { @mark(place).cursor == @mark(place).start + depth }
  }

  claim never panics

  var differences = 0
  for place in places {
    proof none_differ(differences, @packing.depth(place), depth)
    differences |= @packing.depth(place) ^ depth
  }

  differences == 0
}

pub inline fn Source.find_prefix(self, places: [Int], stage: Stage) -> Prefix {
  proved require places.size > 0, @can_advance_all(places)
  claim result.suits(@names, stage)
  claim never panics
  claim terminates

  if stage is :marks { return marks.find_prefix(@names, @packing, places) }
  if @names.are_paths() and stage is :pieces {
    folders = folder_leaps.find_prefix(@names, @packing, places)
    if folders.size > 0 { return folders }
  }

  leaps.find_prefix(@names, @packing, stage, places)
}

// Reads a key for each entry in a range, after leaping over `prefix`.
pub inline fn Source.read_keys(
  self,
  edit entries: Entries,
  from: Size,
  to: Size,
  stage: Stage,
  prefix: Prefix,
) {
  proved require from <= to <= entries.places.size - padding,
    entries.keys.size == entries.places.size
  proved require @can_pack_offsets(), @can_advance_all(entries.places), prefix.suits(@names, stage)
  claim entries.has_sizes_of(old entries) and entries.is_same_outside(old entries, from, to)
  claim every at in from..to {
    @has_read(stage, prefix, (old entries).places[at], entries.keys[at], entries.places[at])
  }

  claim never panics
  claim terminates

  if stage is :pieces and prefix.size <= block_size and prefix.from <= @last_cursor(prefix) {
    @read_rows(edit entries.keys[from..], edit entries.places[from..], to - from, prefix)
  } else {
    @read_singly(edit entries.keys[from..to], edit entries.places[from..to], stage, prefix)
  }
}

simd fn Source.read_singly(
  self,
  edit keys: [u64],
  edit places: [Int],
  stage: Stage,
  prefix: Prefix,
) {
  proved require keys.size == places.size
  proved require @can_pack_offsets(), @can_advance_all(places), prefix.suits(@names, stage)

  @names.specialized(
    names => Source { ..self, names }.read_each(edit keys, edit places, stage, prefix)
  )
}

inline fn Source.read_each(
  self,
  edit keys: [u64],
  edit places: [Int],
  stage: Stage,
  prefix: Prefix,
) {
  require keys.size == places.size
  proved require @can_pack_offsets(), @can_advance_all(places), prefix.suits(@names, stage)
  claim every at in 0..places.size {
    @has_read(stage, prefix, (old places)[at], keys[at], places[at])
  }

  claim never panics
  claim terminates

  for at in 0..places.size {
    place = places[at]
    if places.get(at + single_lookahead) is some(later) {
      @names.prefetch(@packing.cursor(later), prefix.size + 8)
    }

    cursor = @packing.cursor(place)
    reading = @read_one(place, stage, prefix)
    proof ties.reading_moves_on(@names, stage, prefix, @mark(place))
    keys[at] = reading.key
    places[at] = @packing.advanced(place, reading.cursor - cursor)
  }
}

inline fn Source.read_one(self, place: Int, stage: Stage, prefix: Prefix) -> Reading {
  proved require @can_advance(place), prefix.suits(@names, stage)
  claim result == ties.next_reading(@names, stage, prefix, @mark(place))
  claim never panics
  claim terminates

  cursor = @packing.cursor(place)
  match stage {
    :pieces => {
      leap = if prefix.is_folders {
        folder_leaps.leap(@names, @packing.start(place), cursor, prefix)
      } else {
        leaps.over_pieces(@names, cursor, prefix)
      }

      proof ties.exit_is_in_name(@names, stage, prefix, @mark(place))
      if leap.key == middle_rank and prefix.size <= block_size {
        read_pieces(@names, leap.cursor)
      } else {
        leap
      }
    }
    :digits | :spelling if prefix.size > 0 => leaps.over_bytes(@names, cursor, prefix)
    :digits => read_digits(@names, cursor)
    :spelling => read_spelling(@names, cursor)
    :marks => read_marks(@names, cursor, prefix)
    :offset => Reading { key: u64(@packing.start(place)), cursor }
  }
}

// Reads the keys of the first `count` entries, in the stage of pieces.
fn Source.read_rows(self, edit keys: [u64], edit places: [Int], count: Size, prefix: Prefix) {
  proved require keys.size == places.size, count + padding <= places.size
  proved require @can_pack_offsets(), @can_advance_all(places), @suits_rows(prefix)
  claim every at in 0..count {
    @has_read(:pieces, prefix, (old places)[at], keys[at], places[at])
  }

  claim every at in count..places.size {
    keys[at] == (old keys)[at] and places[at] == (old places)[at]
  }

  claim never panics
  claim terminates

  // Rows are always written whole, so the one after the range is put back at the end.
  (next_keys, next_places) = (row_at(keys, count), row_at(places, count))
  var windows = [u8(0); batch_size * window]
  for from in 0..count by batch_size {
    invariant every at in min(from, count + 8)..places.size {
      keys[at] == (old keys)[at] and places[at] == (old places)[at]
    }

    size = min(batch_size, count - from)
    edit batch_keys = keys[from..from + batch_size]
    edit batch_places = places[from..from + batch_size + lookahead]
    @read_batch(edit batch_keys, edit batch_places, size, prefix, edit windows)
  }

  put_row(edit keys, count, next_keys)
  put_row(edit places, count, next_places)
}

inline fn Source.read_batch(
  self,
  edit keys: [u64],
  edit places: [Int],
  count: BatchSize,
  prefix: Prefix,
  edit windows: [u8],
) {
  proved require keys.size == batch_size,
    places.size == batch_size + lookahead,
    windows.size == batch_size * window
  proved require @can_pack_offsets(), @can_advance_all(places), @suits_rows(prefix)
  claim every at in 0..count {
    @has_read(:pieces, prefix, (old places)[at], keys[at], places[at])
  }

  claim are_same_from(keys, old keys, whole_rows(count))
    and are_same_from(places, old places, whole_rows(count))
  claim never panics
  claim terminates

  strays = @copy_windows(places, count, prefix, edit windows)
  var hard = @encode_windows(windows, count, prefix, strays, edit keys, edit places)
  while hard != 0 {
    invariant every at in 0..count {
      @is_read_unless(has_bit(hard, at), prefix, (old places)[at], keys[at], places[at])
    }

    invariant every at in count..64 { not has_bit(hard, at) }
    decreases hard

    at = hard.trailing_zeros()
    proof clears_first_bit(hard)
    @read_singly(edit keys[at..at + 1], edit places[at..at + 1], :pieces, prefix)
    hard &= hard - 1
  }
}

// A name whose cursor is past this gets another's window, and is then read singly.
inline fn Source.last_cursor(self, prefix: Prefix) -> Int {
  @names.text.size - block_size - prefix.size
}

// Copies the text that follows the prefix in each name. Returns a bit for each name that doesn't
// have the prefix, or spells its numbers another way.
simd fn Source.copy_windows(
  self,
  places: [Int],
  count: BatchSize,
  prefix: Prefix,
  edit windows: [u8],
) -> u64 {
  proved require places.size == batch_size + lookahead, windows.size == batch_size * window
  proved require @can_advance_all(places), @suits_rows(prefix)

  @names.specialized(
    names => Source { ..self, names }.copy_each(places, count, prefix, edit windows)
  )
}

inline fn Source.copy_each(
  self,
  places: [Int],
  count: BatchSize,
  prefix: Prefix,
  edit windows: [u8],
) -> u64 {
  require places.size == batch_size + lookahead, windows.size == batch_size * window
  require prefix.size <= block_size, prefix.from <= @last_cursor(prefix)
  proved require @can_advance_all(places), @suits_rows(prefix)
  claim every at in 0..whole_rows(count) {
    @has_window(prefix, places[at], has_bit(result, at), window_at(windows, at))
  }

  claim never panics

  text = @names.text
  last_cursor = @last_cursor(prefix)
  start = PrefixStart(text, prefix)
  var strays: u64 = 0
  for row in 0..count.ceil_div(8) {
    if prefix.size == 0 {
      for lane in 0..8 {
        invariant every i in 0..8 * row + lane {
          @has_window(prefix, places[i], has_bit(strays, i), window_at(windows, i))
        }

        at = min(@packing.cursor(places[8 * row + lane]), last_cursor)
        windows.chunk(8 * row + lane, window).copy_from(text[at..at + window])
      }
    } else if prefix.is_folders {
      for lane in 0..8 {
        place = places[8 * row + lane]
        at = max(0, min(@packing.cursor(place), last_cursor) - prefix.behind)
        spec earlier = windows
        spec earlier_strays = strays
        windows.chunk(8 * row + lane, window).copy_from(text[at + prefix.size..][..window])
        depth = @packing.depth(place) - prefix.behind
        starts_part =
          depth == 0 or (depth > 0 and at > 0 and is_mark(text[at - 1], @names.is_windows()))
        if not (starts_part and start.matches_folders(@names, text[at..at + block_size])) {
          strays |= u64(1) << (8 * row + lane)
        }

        proof if not has_bit(strays, 8 * row + lane) { start.match_is_same(@names, prefix, at) }
        proof @adds_window(prefix, places, earlier, windows, earlier_strays, strays, 8 * row + lane)
      }
    } else {
      for lane in 0..8 {
        at = min(@packing.cursor(places[8 * row + lane]), last_cursor)
        spec earlier = windows
        spec earlier_strays = strays
        windows.chunk(8 * row + lane, window).copy_from(text[at + prefix.size..][..window])
        if not start.matches(text[at..at + block_size]) { strays |= u64(1) << (8 * row + lane) }
        proof if not has_bit(strays, 8 * row + lane) { start.match_is_alike(@names, prefix, at) }
        proof @adds_window(prefix, places, earlier, windows, earlier_strays, strays, 8 * row + lane)
      }
    }
  }

  strays
}

// Returns a bit for each entry that has to be read singly. Their places are left as they were.
simd fn Source.encode_windows(
  self,
  windows: [u8],
  count: BatchSize,
  prefix: Prefix,
  strays: u64,
  edit keys: [u64],
  edit places: [Int],
) -> u64 {
  require places.size == batch_size + lookahead, windows.size == batch_size * window
  require keys.size == batch_size
  proved require @can_pack_offsets(), @can_advance_all(places), @suits_rows(prefix)
  proved require every at in 0..whole_rows(count) {
    @has_window(prefix, places[at], has_bit(strays, at), window_at(windows, at))
  }

  claim every at in 0..count {
    @is_read_unless(has_bit(result, at), prefix, (old places)[at], keys[at], places[at])
  }

  claim every at in count..64 { not has_bit(result, at) }
  claim are_same_from(keys, old keys, whole_rows(count))
    and are_same_from(places, old places, whole_rows(count))
  claim never panics

  var all_hard: u64 = 0
  for at in 0..count by 8 {
    invariant every i in 0..at {
      @is_read_unless(has_bit(all_hard, i), prefix, (old places)[i], keys[i], places[i])
    }

    invariant every i in at..64 { not has_bit(all_hard, i) }

    // These are spread through the work, so that it goes on while memory is being waited for.
    for place in places[at + lookahead..][..8] {
      @names.text.prefetch(@packing.cursor(place))
      @names.text.prefetch(@packing.cursor(place) + prefix.size + reach)
    }

    row_windows = windows[window * at..][..8 * window]
    old_places = row_at(places, at)
    proof row_bits(strays, at)
    prove every lane in 0..8 { old_places[lane] == (old places)[at + lane] }
    prove every lane in 0..8 {
      @has_window(
        prefix,
        old_places[lane],
        has_bit(u8.wrap(strays >> at), lane),
        window_at(row_windows, lane),
      )
    } by {
      prove window_at(row_windows, lane) == window_at(windows, at + lane)
    }

    (new_keys, new_places, hard) =
      @encode_row(row_windows, old_places, prefix, u8.wrap(strays >> at))
    proof adds_row_bits(all_hard, hard, at)
    prove every i in at..at + 8 {
      @is_read_unless(
        has_bit(hard, i - at),
        prefix,
        (old places)[i],
        new_keys[i - at],
        new_places[i - at],
      )
    }

    put_row(edit keys, at, new_keys)
    put_row(edit places, at, new_places)
    all_hard |= u64(hard) << at
  }

  proof keeps_first_bits(all_hard, count)
  all_hard & (u64.max_value() >> (batch_size - count))
}

// Returns a row's keys, its new places, and the lanes that have to be read singly.
inline fn Source.encode_row(
  self,
  windows: [u8],
  places: [Int; 8],
  prefix: Prefix,
  strays: u8,
) -> ([u64; 8], [Int; 8], u8) {
  proved require windows.size == 8 * window,
    @can_pack_offsets(),
    @can_advance_all(places),
    @suits_rows(prefix)
  proved require every lane in 0..8 {
    @has_window(prefix, places[lane], has_bit(strays, lane), window_at(windows, lane))
  }

  claim every lane in 0..8 {
    @is_read_unless(has_bit(result.2, lane), prefix, places[lane], result.0[lane], result.1[lane])
  }

  claim never panics

  found = @names.specialized(names => read_row(windows, names))
  near_end = lanes_where(places, place => @packing.cursor(place) > @last_cursor(prefix))
  hard = found.hard | near_end | strays
  var new_places = [0; 8]
  for lane in 0..8 {
    size = if (hard >> lane) & 1 == 0 { prefix.size - prefix.behind + found.sizes[lane] } else { 0 }
    proof if not has_bit(hard, lane) {
      @window_is_read(
        prefix,
        places[lane],
        window_at(windows, lane),
        found.keys[lane],
        found.sizes[lane],
      )
    }

    new_places[lane] = @packing.advanced(places[lane], size)
  }

  (found.keys, new_places, hard)
}

// The first block of a prefix, and the bits of each byte that a name has to share with it.
type PrefixStart { bytes: [u8; block_size], bits: [u8; block_size] }

inline fn PrefixStart.new(text: [u8], prefix: Prefix) -> PrefixStart {
  proved require prefix.from + block_size <= text.size
  claim result.is_of(text, prefix)
  claim never panics

  block = text[prefix.from..][..block_size]
  size = u8(min(prefix.size, block_size))
  letter_bits: u8 = if prefix.is_folders { 0xff } else { 0xdf }
  var start = PrefixStart { bytes: [0; block_size], bits: [0; block_size] }
  for k in 0..block_size {
    start.bytes[k] = block[k]
    start.bits[k] = if u8(k) >= size {
      0
    } else if block[k].is_letter() {
      letter_bits
    } else {
      0xff
    }
  }

  start
}

inline fn PrefixStart.matches(self, block: [u8]) -> Bool {
  require block.size == block_size
  claim if result { @accepts(block) }

  masks.bitmask_x32(k => (block[k] ^ @bytes[k]) & @bits[k] != 0) == 0
}

// The same, but either mark of a Windows path matches the other.
inline fn PrefixStart.matches_folders(self, names: Names, block: [u8]) -> Bool {
  require block.size == block_size
  claim if result { @accepts_folders(names, block) }

  if not names.is_windows() { return @matches(block) }
  masks.bitmask_x32(k => (names.unify(block[k]) ^ names.unify(@bytes[k])) & @bits[k] != 0) == 0
}
