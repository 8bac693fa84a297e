// Gives a range of entries their next keys. This is where the sort goes back to the text.

import ./entries { Entries }
import ./keys { Reading, Stage, read_digits, read_pieces, read_spelling }
import ./leaps { Prefix }
import ./names { Names }
import ./places { Packing }

// How many entries ahead the text is fetched, to hide the wait for memory.
const lookahead = 16

// How many bytes of text are usually read to make a key.
const key_span = 16

// The text, and how places in it are packed.
pub data Source { names: Names, packing: Packing }

// Turns places back into offsets.
pub inline fn Source.rewind(self, edit places: [Int]) {
  for edit place in places { place = @packing.start(place) }
}

pub simd fn Source.are_at_depth(self, places: [Int], depth: Int) -> Bool {
  var differences = 0
  for place in places { differences |= @packing.depth(place) ^ depth }
  differences == 0
}

// Returns what the names at these places seem to go on with, if that's worth a leap.
pub inline fn Source.find_prefix(self, places: [Int], stage: Stage) -> Prefix? {
  if stage is :offset { return none }
  first = @packing.cursor(places[0])
  middle = @packing.cursor(places[places.size / 2])
  last = @packing.cursor(places[places.size - 1])
  leaps.find_prefix(@names, stage, first, middle, last)
}

// Reads a key for each entry in a range. With a prefix, they're the keys of a leap over it.
pub simd fn Source.read_keys(
  self,
  edit entries: Entries,
  from: Size,
  to: Size,
  stage: Stage,
  leap: Prefix?,
) {
  names = @names
  edit keys = entries.keys[from..to]
  edit places = entries.places[from..to]
  if leap is some(prefix) {
    if stage is :pieces {
      @read_each(edit keys, edit places, prefix.size, at => leaps.over_pieces(names, at, prefix))
    } else {
      @read_each(edit keys, edit places, prefix.size, at => leaps.over_bytes(names, at, prefix))
    }

    return
  }

  match stage {
    :pieces => @read_each(edit keys, edit places, key_span, at => read_pieces(names, at))
    :digits => @read_each(edit keys, edit places, key_span, at => read_digits(names, at))
    :spelling => @read_each(edit keys, edit places, key_span, at => read_spelling(names, at))
    :offset => for at, place in places { keys[at] = u64(@packing.start(place)) }
  }
}

// `span` is how far past its cursor each name is likely to be read.
inline fn Source.read_each(
  self,
  edit keys: [u64],
  edit places: [Int],
  span: Int,
  read_key: fn(Int) -> Reading,
) {
  require keys.size == places.size

  for at in 0..places.size {
    if places.get(at + lookahead) is some(ahead) { @names.prefetch(@packing.cursor(ahead), span) }
    cursor = @packing.cursor(places[at])
    reading = read_key(cursor)
    keys[at] = reading.key
    places[at] = @packing.advanced(places[at], reading.cursor - cursor)
  }
}
