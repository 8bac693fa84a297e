// Gives a range of entries their next keys. This is where the sort goes back to the text.

import ./entries { Entries, padding }
import ./folder_leaps
import ./keys { Reading, Stage, middle_rank, read_digits, read_spelling }
import ./leaps { Prefix }
import ./marks { read_marks }
import ./pieces { read_pieces }
import ./prefix_starts { block_size }
import ./row_reading { last_cursor, read_rows }
import ./sources { Source }
import ./ties { Keyed, read_next }

// How many entries ahead the text is fetched, to hide the wait for memory.
const lookahead = 12

// The entry that had the place `before` has got its next key.
pub spec fn has_read(
  source: Source,
  stage: Stage,
  prefix: Prefix,
  before: Int,
  key: u64,
  place: Int,
) -> Bool {
  opaque

  claim if result {
    source.can_advance(place) and source.bookmark(place).start == source.bookmark(before).start
  }

  source.can_advance(place)
    and Keyed { bookmark: source.bookmark(place), key }
      == read_next(source.names, stage, prefix, source.bookmark(before))
}

// Returns what the names at these places seem to go on with, if that's worth a leap.
pub inline fn find_prefix(source: Source, places: [Int], stage: Stage) -> Prefix {
  proved require places.size > 0, source.can_advance_all(places)
  claim result.suits(source.names, stage)
  claim never panics
  claim terminates

  if stage is :marks {
    return marks.find_prefix(source.names, source.packing, places)
  }

  if source.names.are_paths() and stage is :pieces {
    folders = folder_leaps.find_prefix(source.names, source.packing, places)
    if folders.size > 0 { return folders }
  }

  leaps.find_prefix(source.names, source.packing, stage, places)
}

// Reads a key for each entry in a range, after leaping over `prefix`.
pub inline fn read_keys(
  source: Source,
  edit entries: Entries,
  from: Size,
  to: Size,
  stage: Stage,
  prefix: Prefix,
) {
  proved require from <= to <= entries.places.size - padding,
    entries.keys.size == entries.places.size
  proved require source.can_pack_offsets(),
    source.can_advance_all(entries.places),
    prefix.suits(source.names, stage)
  claim entries.has_sizes_of(old entries) and entries.is_same_outside(old entries, from, to)
  claim every at in from..to {
    has_read(source, stage, prefix, (old entries).places[at], entries.keys[at], entries.places[at])
  }

  claim never panics
  claim terminates

  if stage is :pieces and prefix.size <= block_size and prefix.from <= last_cursor(source, prefix) {
    read_rows(source, edit entries.keys[from..], edit entries.places[from..], to - from, prefix)
  } else {
    read_singly(source, edit entries.keys[from..to], edit entries.places[from..to], stage, prefix)
  }
}

// Reads keys a name at a time, which suits any stage and any prefix.
pub simd fn read_singly(
  source: Source,
  edit keys: [u64],
  edit places: [Int],
  stage: Stage,
  prefix: Prefix,
) {
  proved require keys.size == places.size
  proved require source.can_pack_offsets(),
    source.can_advance_all(places),
    prefix.suits(source.names, stage)

  source.names.specialized(
    names => read_each(Source { ..source, names }, edit keys, edit places, stage, prefix)
  )
}

inline fn read_each(
  source: Source,
  edit keys: [u64],
  edit places: [Int],
  stage: Stage,
  prefix: Prefix,
) {
  require keys.size == places.size
  proved require source.can_pack_offsets(),
    source.can_advance_all(places),
    prefix.suits(source.names, stage)
  claim every at in 0..places.size {
    has_read(source, stage, prefix, (old places)[at], keys[at], places[at])
  }

  claim never panics
  claim terminates

  for at in 0..places.size {
    place = places[at]
    if places.get(at + lookahead) is some(later) {
      source.names.prefetch(source.packing.cursor(later), prefix.size + 8)
    }

    cursor = source.packing.cursor(place)
    reading = read_one(source, place, stage, prefix)
    proof ties.reading_moves_on(source.names, stage, prefix, source.bookmark(place))
    keys[at] = reading.key
    places[at] = source.packing.advanced(place, reading.cursor - cursor)
  }
}

inline fn read_one(source: Source, place: Int, stage: Stage, prefix: Prefix) -> Reading {
  proved require source.can_advance(place), prefix.suits(source.names, stage)
  claim result == ties.next_reading(source.names, stage, prefix, source.bookmark(place))
  claim never panics
  claim terminates

  cursor = source.packing.cursor(place)
  match stage {
    :pieces => {
      leap = if prefix.is_folders {
        folder_leaps.leap(source.names, source.packing.start(place), cursor, prefix)
      } else {
        leaps.over_pieces(source.names, cursor, prefix)
      }

      proof ties.exit_is_in_name(source.names, stage, prefix, source.bookmark(place))
      if leap.key == middle_rank and prefix.size <= block_size {
        read_pieces(source.names, leap.cursor)
      } else {
        leap
      }
    }
    :digits | :spelling if prefix.size > 0 => leaps.over_bytes(source.names, cursor, prefix)
    :digits => read_digits(source.names, cursor)
    :spelling => read_spelling(source.names, cursor)
    :marks => read_marks(source.names, cursor, prefix)
    :offset => Reading { key: u64(source.packing.start(place)), cursor }
  }
}
