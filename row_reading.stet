// Reads keys of pieces for eight names at once. A snippet of each is first copied to one
// buffer, for piece_rows.stet to encode. The few names that this doesn't suit are read singly.

part proofs/row_reading

import ./entries { lanes_where, padding, put_row, row_at }
import ./folder_leaps
import ./leaps { Prefix }
import ./names { Names }
import ./path_order { is_mark }
import ./piece_rows { read_row, snippet_size }
import ./places { Bookmark }
import ./prefix_starts { PrefixStart, block_size }
import ./reading { has_read, read_singly }
import ./sources { Source }
import ./text_order { are_alike, are_same }
import ./ties { Keyed, read_next }

// How many entries ahead the text is fetched, to hide the wait for memory. A row takes less time
// for each entry than reading.stet does, so it has to look further.
const lookahead = 64

// How far past a cursor the text is fetched, which is enough for the next few keys too.
const reach = 48

// A vector load has to wait for narrower stores to finish, so this many snippets are copied before
// the first is used.
const batch_size = 64

type BatchSize = Int where 0 < it <= batch_size

// Reads the keys of the first `count` entries, in the stage of pieces.
pub fn read_rows(
  source: Source,
  edit keys: [u64],
  edit places: [Int],
  count: Size,
  prefix: Prefix,
) {
  proved require keys.size == places.size, count + padding <= places.size
  proved require source.can_pack_offsets(),
    source.can_advance_all(places),
    suits_rows(source, prefix)
  claim every at in 0..count {
    has_read(source, :pieces, prefix, (old places)[at], keys[at], places[at])
  }

  claim every at in count..places.size {
    keys[at] == (old keys)[at] and places[at] == (old places)[at]
  }

  claim never panics
  claim terminates

  // Rows are always written whole, so the one after the range is put back at the end.
  (next_keys, next_places) = (row_at(keys, count), row_at(places, count))
  var snippets = [u8(0); batch_size * snippet_size]
  for from in 0..count by batch_size {
    // Nothing has changed past the batches so far, or past the row after the range.
    invariant every at in min(from, count + 8)..places.size {
      keys[at] == (old keys)[at] and places[at] == (old places)[at]
    }

    size = min(batch_size, count - from)
    edit batch_keys = keys[from..from + batch_size]
    edit batch_places = places[from..from + batch_size + lookahead]
    read_batch(source, edit batch_keys, edit batch_places, size, prefix, edit snippets)
  }

  put_row(edit keys, count, next_keys)
  put_row(edit places, count, next_places)
}

inline fn read_batch(
  source: Source,
  edit keys: [u64],
  edit places: [Int],
  count: BatchSize,
  prefix: Prefix,
  edit snippets: [u8],
) {
  proved require keys.size == batch_size,
    places.size == batch_size + lookahead,
    snippets.size == batch_size * snippet_size
  proved require source.can_pack_offsets(),
    source.can_advance_all(places),
    suits_rows(source, prefix)
  claim every at in 0..count {
    has_read(source, :pieces, prefix, (old places)[at], keys[at], places[at])
  }

  claim are_same_from(keys, old keys, whole_rows(count))
    and are_same_from(places, old places, whole_rows(count))
  claim never panics
  claim terminates

  strays = copy_snippets(source, places, count, prefix, edit snippets)
  var hard = encode_snippets(source, snippets, count, prefix, strays, edit keys, edit places)
  while hard != 0 {
    invariant every at in 0..count {
      is_read_unless(source, has_bit(hard, at), prefix, (old places)[at], keys[at], places[at])
    }

    invariant every at in count..64 { not has_bit(hard, at) }
    decreases hard

    at = hard.trailing_zeros()
    proof clears_first_bit(hard)
    read_singly(source, edit keys[at..at + 1], edit places[at..at + 1], :pieces, prefix)
    hard &= hard - 1
  }
}

// A name whose cursor is past this gets another's snippet, and is then read singly.
pub inline fn last_cursor(source: Source, prefix: Prefix) -> Int {
  source.names.text.size - block_size - prefix.size
}

// Copies the text that follows the prefix in each name. Returns a bit for each name that doesn't
// have the prefix, or spells its numbers another way.
simd fn copy_snippets(
  source: Source,
  places: [Int],
  count: BatchSize,
  prefix: Prefix,
  edit snippets: [u8],
) -> u64 {
  proved require places.size == batch_size + lookahead, snippets.size == batch_size * snippet_size
  proved require source.can_advance_all(places), suits_rows(source, prefix)

  // Each kind of prefix gets its own copy of the loop, in which what it doesn't use is a constant.
  if prefix.size == 0 {
    copy_each(source, places, count, Prefix { from: prefix.from, size: 0 }, edit snippets)
  } else if not prefix.is_folders {
    copy_each(source, places, count, Prefix { from: prefix.from, size: prefix.size }, edit snippets)
  } else {
    folders = Prefix { ..prefix, is_folders: true }
    source.names.specialized(
      names => copy_each(Source { ..source, names }, places, count, folders, edit snippets)
    )
  }
}

inline fn copy_each(
  source: Source,
  places: [Int],
  count: BatchSize,
  prefix: Prefix,
  edit snippets: [u8],
) -> u64 {
  require places.size == batch_size + lookahead, snippets.size == batch_size * snippet_size
  require prefix.size <= block_size, prefix.from <= last_cursor(source, prefix)
  proved require source.can_advance_all(places), suits_rows(source, prefix)
  claim every at in 0..whole_rows(count) {
    has_snippet(source, prefix, places[at], has_bit(result, at), snippet_at(snippets, at))
  }

  claim never panics

  text = source.names.text
  start = PrefixStart(text, prefix)
  var strays: u64 = 0
  for row in 0..count.ceil_div(8) {
    for lane in 0..8 {
      number = 8 * row + lane
      spec earlier = snippets
      spec earlier_strays = strays
      at = where_prefix_is(source, places[number], prefix)
      snippets.chunk(number, snippet_size).copy_from(text[at + prefix.size..][..snippet_size])
      if not has_prefix_at(source, places[number], at, prefix, start) { strays |= u64(1) << number }
      proof adds_snippet(source, prefix, places, earlier, snippets, earlier_strays, strays, number)
    }
  }

  strays
}

// Returns where a name should have the prefix. That's at its cursor, but folders are matched from
// the start of the cursor's part, which is taken to be as far back as it was in the sample. A name
// near either end of the text gets some other position that's safe to copy from.
inline fn where_prefix_is(source: Source, place: Int, prefix: Prefix) -> Int {
  cursor = min(source.packing.cursor(place), last_cursor(source, prefix))
  if prefix.is_folders { max(0, cursor - prefix.behind) } else { cursor }
}

inline fn has_prefix_at(
  source: Source,
  place: Int,
  at: Int,
  prefix: Prefix,
  start: PrefixStart,
) -> Bool {
  proved require source.can_advance(place), suits_rows(source, prefix)
  proved require at == where_prefix_is(source, place, prefix),
    start.is_of(source.names.text, prefix)
  claim if result and source.bookmark(place).cursor <= last_cursor(source, prefix) {
    has_prefix(source.names, prefix, source.bookmark(place))
  }

  claim never panics

  if prefix.size == 0 { return true }
  names = source.names
  if not prefix.is_folders { return start.matches_pieces(names, prefix, at) }

  // Folders only match if `at` starts a part, so it has to start the name or follow a mark in it.
  depth = source.packing.depth(place) - prefix.behind
  follows_mark = depth > 0 and at > 0 and is_mark(names.text[at - 1], names.is_windows())
  (depth == 0 or follows_mark) and start.matches_folders(names, prefix, at)
}

// Returns a bit for each entry that has to be read singly. Their places are left as they were.
simd fn encode_snippets(
  source: Source,
  snippets: [u8],
  count: BatchSize,
  prefix: Prefix,
  strays: u64,
  edit keys: [u64],
  edit places: [Int],
) -> u64 {
  require places.size == batch_size + lookahead, snippets.size == batch_size * snippet_size
  require keys.size == batch_size
  proved require source.can_pack_offsets(),
    source.can_advance_all(places),
    suits_rows(source, prefix)
  proved require every at in 0..whole_rows(count) {
    has_snippet(source, prefix, places[at], has_bit(strays, at), snippet_at(snippets, at))
  }

  claim every at in 0..count {
    is_read_unless(source, has_bit(result, at), prefix, (old places)[at], keys[at], places[at])
  }

  claim every at in count..64 { not has_bit(result, at) }
  claim are_same_from(keys, old keys, whole_rows(count))
    and are_same_from(places, old places, whole_rows(count))
  claim never panics

  var all_hard: u64 = 0
  for at in 0..count by 8 {
    invariant every i in 0..at {
      is_read_unless(source, has_bit(all_hard, i), prefix, (old places)[i], keys[i], places[i])
    }

    invariant every i in at..64 { not has_bit(all_hard, i) }

    // These are spread through the work, so that it goes on while memory is being waited for.
    for place in places[at + lookahead..][..8] {
      source.names.text.prefetch(source.packing.cursor(place))
      source.names.text.prefetch(source.packing.cursor(place) + prefix.size + reach)
    }

    row_snippets = snippets[snippet_size * at..][..8 * snippet_size]
    old_places = row_at(places, at)
    proof row_bits(strays, at)
    prove every lane in 0..8 { old_places[lane] == (old places)[at + lane] }
    prove every lane in 0..8 {
      has_snippet(
        source,
        prefix,
        old_places[lane],
        has_bit(u8.wrap(strays >> at), lane),
        snippet_at(row_snippets, lane),
      )
    } by {
      prove snippet_at(row_snippets, lane) == snippet_at(snippets, at + lane)
    }

    (new_keys, new_places, hard) =
      encode_row(source, row_snippets, old_places, prefix, u8.wrap(strays >> at))
    proof adds_row_bits(all_hard, hard, at)
    prove every i in at..at + 8 {
      is_read_unless(
        source,
        has_bit(hard, i - at),
        prefix,
        (old places)[i],
        new_keys[i - at],
        new_places[i - at],
      )
    }

    put_row(edit keys, at, new_keys)
    put_row(edit places, at, new_places)
    all_hard |= u64(hard) << at
  }

  proof keeps_first_bits(all_hard, count)
  all_hard & (u64.max_value() >> (batch_size - count))
}

// Returns a row's keys, its new places, and the lanes that have to be read singly.
inline fn encode_row(
  source: Source,
  snippets: [u8],
  places: [Int; 8],
  prefix: Prefix,
  strays: u8,
) -> ([u64; 8], [Int; 8], u8) {
  proved require snippets.size == 8 * snippet_size,
    source.can_pack_offsets(),
    source.can_advance_all(places),
    suits_rows(source, prefix)
  proved require every lane in 0..8 {
    has_snippet(source, prefix, places[lane], has_bit(strays, lane), snippet_at(snippets, lane))
  }

  claim every lane in 0..8 {
    is_read_unless(
      source,
      has_bit(result.2, lane),
      prefix,
      places[lane],
      result.0[lane],
      result.1[lane],
    )
  }

  claim never panics

  found = source.names.specialized(names => read_row(snippets, names))
  near_end =
    lanes_where(places, place => source.packing.cursor(place) > last_cursor(source, prefix))
  hard = found.hard | near_end | strays
  var new_places = [0; 8]
  for lane in 0..8 {
    size = if (hard >> lane) & 1 == 0 { prefix.size - prefix.behind + found.sizes[lane] } else { 0 }
    proof if not has_bit(hard, lane) {
      snippet_is_read(
        source,
        prefix,
        places[lane],
        snippet_at(snippets, lane),
        found.keys[lane],
        found.sizes[lane],
      )
    }

    new_places[lane] = source.packing.advanced(places[lane], size)
  }

  (found.keys, new_places, hard)
}
