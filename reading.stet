// Gives a range of entries their next keys. This is where the sort goes back to the text.

import masks
import ./entries { Entries, lanes_where, put_row, row_at }
import ./keys { Reading, Stage, middle_rank, read_digits, read_spelling }
import ./leaps { Prefix }
import ./names { Names }
import ./piece_rows { read_row, window }
import ./pieces { read_pieces }
import ./places { Packing }

// How many entries ahead the text is fetched, to hide the wait for memory. Entries that are read
// singly take longer each, so fewer are enough.
const lookahead = 64
const single_lookahead = 12

// How far past a cursor the text is fetched, which is enough for the next few keys too.
const reach = 48

// A vector load has to wait for narrower stores to finish, so this many windows are copied before
// the first is used.
const batch_size = 64

type BatchSize = Int where 0 < it <= batch_size

// One vector instruction tests a prefix of up to this size, and the names that have it get the keys
// of what follows it in the same pass. A longer prefix has a pass to itself.
const block_size = 32

// The text, and how places in it are packed.
pub data Source { names: Names, packing: Packing }

// Turns places back into offsets.
pub inline fn Source.rewind(self, edit places: [Int]) {
  for edit place in places { place = @packing.start(place) }
}

pub simd fn Source.are_at_depth(self, places: [Int], depth: Int) -> Bool {
  var differences = 0
  for place in places { differences |= @packing.depth(place) ^ depth }
  differences == 0
}

pub inline fn Source.find_prefix(self, places: [Int], stage: Stage) -> Prefix {
  leaps.find_prefix(@names, @packing, stage, places)
}

// Reads a key for each entry in a range, after leaping over `prefix`.
pub inline fn Source.read_keys(
  self,
  edit entries: Entries,
  from: Size,
  to: Size,
  stage: Stage,
  prefix: Prefix,
) {
  if stage is :pieces and prefix.size <= block_size and prefix.from <= @last_cursor(prefix) {
    @read_rows(edit entries.keys[from..], edit entries.places[from..], to - from, prefix)
  } else {
    @read_singly(edit entries.keys[from..to], edit entries.places[from..to], stage, prefix)
  }
}

simd fn Source.read_singly(
  self,
  edit keys: [u64],
  edit places: [Int],
  stage: Stage,
  prefix: Prefix,
) {
  require keys.size == places.size

  for at in 0..places.size {
    place = places[at]
    if places.get(at + single_lookahead) is some(later) {
      @names.prefetch(@packing.cursor(later), prefix.size + 8)
    }

    cursor = @packing.cursor(place)
    reading = match stage {
      :pieces => {
        leap = leaps.over_pieces(@names, cursor, prefix)
        if leap.key == middle_rank and prefix.size <= block_size {
          read_pieces(@names, leap.cursor)
        } else {
          leap
        }
      }
      :digits | :spelling if prefix.size > 0 => leaps.over_bytes(@names, cursor, prefix)
      :digits => read_digits(@names, cursor)
      :spelling => read_spelling(@names, cursor)
      :offset => Reading { key: u64(@packing.start(place)), cursor }
    }

    keys[at] = reading.key
    places[at] = @packing.advanced(place, reading.cursor - cursor)
  }
}

// Reads the keys of the first `count` entries, in the stage of pieces.
fn Source.read_rows(self, edit keys: [u64], edit places: [Int], count: Size, prefix: Prefix) {
  // Rows are always written whole, so the one after the range is put back at the end.
  (next_keys, next_places) = (row_at(keys, count), row_at(places, count))
  var windows = [u8(0); batch_size * window]
  for from in 0..count by batch_size {
    size = min(batch_size, count - from)
    edit batch_keys = keys[from..from + batch_size]
    edit batch_places = places[from..from + batch_size + lookahead]
    strays = @copy_windows(batch_places, size, prefix, edit windows)
    var hard = @encode_windows(windows, size, prefix, strays, edit batch_keys, edit batch_places)
    while hard != 0 {
      at = hard.trailing_zeros()
      @read_singly(edit batch_keys[at..at + 1], edit batch_places[at..at + 1], :pieces, prefix)
      hard &= hard - 1
    }
  }

  put_row(edit keys, count, next_keys)
  put_row(edit places, count, next_places)
}

// A name whose cursor is past this gets another's window, and is then read singly.
inline fn Source.last_cursor(self, prefix: Prefix) -> Int {
  @names.text.size - block_size - prefix.size
}

// Copies the text that follows the prefix in each name. Returns a bit for each name that doesn't
// have the prefix, or spells its numbers another way.
simd fn Source.copy_windows(
  self,
  places: [Int],
  count: BatchSize,
  prefix: Prefix,
  edit windows: [u8],
) -> u64 {
  require places.size == batch_size + lookahead, windows.size == batch_size * window
  require prefix.size <= block_size, prefix.from <= @last_cursor(prefix)

  text = @names.text
  last_cursor = @last_cursor(prefix)
  start = PrefixStart(text, prefix)
  var strays: u64 = 0
  for row in 0..count.ceil_div(8) {
    if prefix.size == 0 {
      for lane in 0..8 {
        at = min(@packing.cursor(places[8 * row + lane]), last_cursor)
        windows.chunk(8 * row + lane, window).copy_from(text[at..at + window])
      }
    } else {
      for lane in 0..8 {
        at = min(@packing.cursor(places[8 * row + lane]), last_cursor)
        windows.chunk(8 * row + lane, window).copy_from(text[at + prefix.size..][..window])
        if not start.matches(text[at..at + block_size]) { strays |= u64(1) << (8 * row + lane) }
      }
    }
  }

  strays
}

// Returns a bit for each entry that has to be read singly. Their places are left as they were.
simd fn Source.encode_windows(
  self,
  windows: [u8],
  count: BatchSize,
  prefix: Prefix,
  strays: u64,
  edit keys: [u64],
  edit places: [Int],
) -> u64 {
  require places.size == batch_size + lookahead, windows.size == batch_size * window
  require keys.size == batch_size

  var all_hard: u64 = 0
  for at in 0..count by 8 {
    // These are spread through the work, so that it goes on while memory is being waited for.
    for place in places[at + lookahead..][..8] {
      @names.text.prefetch(@packing.cursor(place))
      @names.text.prefetch(@packing.cursor(place) + prefix.size + reach)
    }

    found = read_row(windows[window * at..][..8 * window], @names)
    old_places = row_at(places, at)
    near_end = lanes_where(old_places, place => @packing.cursor(place) > @last_cursor(prefix))
    hard = found.hard | near_end | u8.wrap(strays >> at)
    var new_places = [0; 8]
    for lane in 0..8 {
      size = if (hard >> lane) & 1 == 0 { prefix.size + found.sizes[lane] } else { 0 }
      new_places[lane] = @packing.advanced(old_places[lane], size)
    }

    put_row(edit keys, at, found.keys)
    put_row(edit places, at, new_places)
    all_hard |= u64(hard) << at
  }

  all_hard & (u64.max_value() >> (batch_size - count))
}

// The first block of a prefix, and the bits of each byte that a name has to share with it.
type PrefixStart { bytes: [u8; block_size], bits: [u8; block_size] }

inline fn PrefixStart.new(text: [u8], prefix: Prefix) -> PrefixStart {
  block = text[prefix.from..][..block_size]
  size = u8(min(prefix.size, block_size))
  var start = PrefixStart { bytes: [0; block_size], bits: [0; block_size] }
  for k in 0..block_size {
    start.bytes[k] = block[k]
    start.bits[k] = if u8(k) >= size { 0 } else if block[k].is_letter() { 0xdf } else { 0xff }
  }

  start
}

inline fn PrefixStart.matches(self, block: [u8]) -> Bool {
  require block.size == block_size

  masks.bitmask_x32(k => (block[k] ^ @bytes[k]) & @bits[k] != 0) == 0
}
