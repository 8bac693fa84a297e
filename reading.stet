// Gives a range of entries their next keys. This is where the sort goes back to the text.

import ./entries { Entries, lanes_where, put_row, row_at }
import ./keys { Reading, Stage, read_digits, read_spelling }
import ./leaps { Prefix }
import ./names { Names }
import ./piece_rows { read_row, window }
import ./pieces { read_pieces }
import ./places { Packing }

// How many entries ahead the text is fetched, to hide the wait for memory.
const lookahead = 16

// How many bytes of text are usually read to make a key.
const key_span = 16

const batch_size = 32
const ahead = 56

// The text, and how places in it are packed.
pub data Source { names: Names, packing: Packing }

// Turns places back into offsets.
pub inline fn Source.rewind(self, edit places: [Int]) {
  for edit place in places { place = @packing.start(place) }
}

pub simd fn Source.are_at_depth(self, places: [Int], depth: Int) -> Bool {
  var differences = 0
  for place in places { differences |= @packing.depth(place) ^ depth }
  differences == 0
}

// Returns what the names at these places seem to go on with, if that's worth a leap.
pub inline fn Source.find_prefix(self, places: [Int], stage: Stage) -> Prefix? {
  if stage is :offset { return none }
  first = @packing.cursor(places[0])
  middle = @packing.cursor(places[places.size / 2])
  last = @packing.cursor(places[places.size - 1])
  leaps.find_prefix(@names, stage, first, middle, last)
}

// Reads a key for each entry in a range. With a prefix, they're the keys of a leap over it.
pub simd fn Source.read_keys(
  self,
  edit entries: Entries,
  from: Size,
  to: Size,
  stage: Stage,
  leap: Prefix?,
) {
  names = @names
  if stage is :pieces and leap is none and names.text.size >= window {
    @read_rows(edit entries.keys[from..], edit entries.places[from..], to - from)
    return
  }

  edit keys = entries.keys[from..to]
  edit places = entries.places[from..to]
  if leap is some(prefix) {
    if stage is :pieces {
      @read_each(edit keys, edit places, prefix.size, at => leaps.over_pieces(names, at, prefix))
    } else {
      @read_each(edit keys, edit places, prefix.size, at => leaps.over_bytes(names, at, prefix))
    }

    return
  }

  match stage {
    :pieces => @read_each(edit keys, edit places, key_span, at => read_pieces(names, at))
    :digits => @read_each(edit keys, edit places, key_span, at => read_digits(names, at))
    :spelling => @read_each(edit keys, edit places, key_span, at => read_spelling(names, at))
    :offset => for at, place in places { keys[at] = u64(@packing.start(place)) }
  }
}

// `span` is how far past its cursor each name is likely to be read.
inline fn Source.read_each(
  self,
  edit keys: [u64],
  edit places: [Int],
  span: Int,
  read_key: fn(Int) -> Reading,
) {
  require keys.size == places.size

  for at in 0..places.size {
    if places.get(at + lookahead) is some(later) { @names.prefetch(@packing.cursor(later), span) }
    cursor = @packing.cursor(places[at])
    reading = read_key(cursor)
    keys[at] = reading.key
    places[at] = @packing.advanced(places[at], reading.cursor - cursor)
  }
}

// Reads the keys of the first `count` entries, in the stage of pieces.
simd fn Source.read_rows(self, edit all_keys: [u64], edit all_places: [Int], count: Size) {
  require @names.text.size >= window

  text = @names.text
  last_cursor = text.size - window
  edit keys = all_keys[..count + 8]
  edit places = all_places[..count + 8 + ahead]

  // Rows are always written whole, so the one after the range is put back at the end.
  (next_keys, next_places) = (row_at(keys, count), row_at(places, count))
  var windows = [u8(0); batch_size * window]
  for from in 0..count by batch_size {
    // A vector load has to wait for narrower stores to finish, so several rows are copied first.
    rows = min(batch_size, count - from).ceil_div(8)
    for row in 0..rows {
      some_places = places[from + 8 * row..][..8]
      edit some_windows = windows.chunk(row, 8 * window)
      for lane in 0..8 {
        at = min(@packing.cursor(some_places[lane]), last_cursor)
        some_windows.chunk(lane, window).copy_from(text[at..at + window])
      }
    }

    for row in 0..rows {
      at = from + 8 * row
      for place in places[at + ahead..][..8] {
        text.prefetch(@packing.cursor(place))
        text.prefetch(@packing.cursor(place) + window - 1)
      }

      found = read_row(windows.chunk(row, 8 * window), @names.terminator)
      old_places = row_at(places, at)
      hard = found.hard | lanes_where(old_places, place => @packing.cursor(place) > last_cursor)
      var new_places = [0; 8]
      for lane in 0..8 {
        new_places[lane] = @packing.advanced(
          old_places[lane],
          if (hard >> lane) & 1 == 0 { found.sizes[lane] } else { 0 },
        )
      }

      put_row(edit keys, at, found.keys)
      put_row(edit places, at, new_places)
      if hard != 0 {
        @read_hard(edit keys[at..count], edit places[at..count], hard)
      }
    }
  }

  put_row(edit keys, count, next_keys)
  put_row(edit places, count, next_places)
}

fn Source.read_hard(self, edit keys: [u64], edit places: [Int], lanes: u8) {
  for at in 0..min(8, places.size) {
    if (lanes >> at) & 1 == 0 { continue }
    cursor = @packing.cursor(places[at])
    reading = read_pieces(@names, cursor)
    keys[at] = reading.key
    places[at] = @packing.advanced(places[at], reading.cursor - cursor)
  }
}
