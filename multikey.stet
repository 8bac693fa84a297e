// The multikey quicksort. Names are split three ways by their cached keys, without touching the
// text. Those that tie get their next keys, and are split again.

import ./compare
import ./entries { few }
import ./keys { Reading, Stage, read_digits, read_pieces, read_spelling }
import ./leaps { Prefix }
import ./names { Names }
import ./places { Packing }

// How many entries ahead the text is fetched, to hide the wait for memory.
const lookahead = 16

// How many bytes of text are usually read to make a key.
const key_span = 16

// The text, and how places in it are packed.
data Source { names: Names, packing: Packing }

// A range of entries whose names have tied so far, and are still to be put in order.
data Group {
  from: Int,
  to: Int,
  stage: Stage,
  has_keys: Bool = false,
  has_leapt: Bool = false,
  // If bad pivots use these up, a sort that's never quadratic takes over.
  splits_left: Int = 0,
}

pub fn sort(names: Names, edit offsets: [Int]) {
  tested claim if (old offsets).all(offset => 0 <= offset <= names.text.size) {
    is_permutation(offsets, old offsets)
  }

  sort_packed(Source { names, packing: Packing(names.text.size.bit_width()) }, edit offsets)
}

fn sort_packed(source: Source, edit places: [Int]) {
  if not source.packing.fits(source.names) {
    places.sort_with((a, b) => compare.goes_before(source.names, a, b))
    return
  }

  // Recursion would go as deep as the names are long, so the groups wait in a list.
  var keys = List.filled(places.size, u64(0)), pending = List<Group>()
  add_group(edit pending, Group { from: 0, to: places.size, stage: :pieces })
  while pending.pop() is some(group) { divide(source, edit keys, edit places, group, edit pending) }
  rewind(source, edit places)
}

// Puts a group's entries into parts that are in order, and adds the parts that need more work.
inline fn divide(
  source: Source,
  edit all_keys: [u64],
  edit all_places: [Int],
  next: Group,
  edit pending: List<Group>,
) {
  edit keys = all_keys[next.from..next.to]
  edit places = all_places[next.from..next.to]
  group = if next.has_keys { next } else { give_keys(source, edit keys, edit places, next) }
  if keys.size <= few {
    // A run of ties starts at each first key that isn't followed by another.
    firsts = entries.sort_few(edit keys, edit places)
    var runs = firsts & ~(firsts >> 1)
    while runs != 0 {
      from = runs.trailing_zeros()
      to = min(keys.size, from + 1 + (firsts >> from >> 1).trailing_zeros())
      add_ties(source, keys, edit places, group, from, to, edit pending)
      runs &= runs - 1
    }
  } else if group.splits_left > 0 {
    (from, to) = entries.split(edit keys, edit places, entries.choose_pivot(keys))
    rest = Group { ..group, splits_left: group.splits_left - 1 }
    add_group(edit pending, Group { ..rest, from: group.from + to })
    add_ties(source, keys, edit places, group, from, to, edit pending)
    add_group(edit pending, Group { ..rest, to: group.from + from })
  } else {
    merge_sort(edit keys, edit places)
    var to = keys.size
    for from in reverse 0..keys.size {
      if from == 0 or keys[from - 1] != keys[from] {
        add_ties(source, keys, edit places, group, from, to, edit pending)
        to = from
      }
    }
  }
}

fn merge_sort(edit keys: [u64], edit places: [Int]) {
  var pairs = List.filled_by(keys.size, at => (keys[at], places[at]))
  pairs.sort_with((a, b) => a.0 < b.0)
  for at, pair in pairs { (keys[at], places[at]) = pair }
}

// Reads the next key of each name in a group, and returns the group as it then is.
inline fn give_keys(source: Source, edit keys: [u64], edit places: [Int], group: Group) -> Group {
  // A leap may leave a cursor where it was, so it's always followed by ordinary keys.
  has_leapt = not group.has_leapt and try_leap(source, edit keys, edit places, group.stage)
  if not has_leapt { read_keys(source, edit keys, edit places, group.stage) }
  Group { ..group, has_keys: true, has_leapt, splits_left: 2 * keys.size.bit_width() }
}

// Adds a range of a group's entries whose keys are all equal, to be sorted by what comes next.
inline fn add_ties(
  source: Source,
  keys: [u64],
  edit places: [Int],
  group: Group,
  from: Int,
  to: Int,
  edit pending: List<Group>,
) {
  if to - from < 2 { return }
  edit tied = places[from..to]
  stage = group.stage.after(keys[from]) else return
  if group.stage is :pieces and stage is :spelling { rewind(source, edit tied) }
  for place in tied.first_items(lookahead) {
    source.names.prefetch(source.packing.cursor(place), key_span)
  }

  pending.push(Group {
    ..group,
    from: group.from + from,
    to: group.from + to,
    stage,
    has_keys: false,
  })
}

inline fn add_group(edit pending: List<Group>, group: Group) {
  if group.to - group.from > 1 { pending.push(group) }
}

// Turns places back into offsets.
inline fn rewind(source: Source, edit places: [Int]) {
  for edit place in places { place = source.packing.start(place) }
}

// Gives a group the keys of a leap, if its names seem to share a long prefix.
inline fn try_leap(source: Source, edit keys: [u64], edit places: [Int], stage: Stage) -> Bool {
  if stage is :offset { return false }
  first = source.packing.cursor(places[0])
  middle = source.packing.cursor(places[places.size / 2])
  last = source.packing.cursor(places[places.size - 1])
  prefix = leaps.find_prefix(source.names, stage, first, middle, last) else return false
  leap(source, edit keys, edit places, stage, prefix)
  true
}

simd fn leap(source: Source, edit keys: [u64], edit places: [Int], stage: Stage, prefix: Prefix) {
  names = source.names
  if stage is :pieces {
    read_each(
      source,
      edit keys,
      edit places,
      prefix.size,
      at => leaps.over_pieces(names, at, prefix),
    )
  } else {
    read_each(
      source,
      edit keys,
      edit places,
      prefix.size,
      at => leaps.over_bytes(names, at, prefix),
    )
  }
}

simd fn read_keys(source: Source, edit keys: [u64], edit places: [Int], stage: Stage) {
  names = source.names
  match stage {
    :pieces => read_each(source, edit keys, edit places, key_span, at => read_pieces(names, at))
    :digits => read_each(source, edit keys, edit places, key_span, at => read_digits(names, at))
    :spelling => read_each(source, edit keys, edit places, key_span, at => read_spelling(names, at))
    :offset => for at, place in places { keys[at] = u64(source.packing.start(place)) }
  }
}

// `span` is how far past its cursor each name is likely to be read.
inline fn read_each(
  source: Source,
  edit keys: [u64],
  edit places: [Int],
  span: Int,
  read_key: fn(Int) -> Reading,
) {
  require keys.size == places.size

  for at in 0..places.size {
    if places.get(at + lookahead) is some(ahead) {
      source.names.prefetch(source.packing.cursor(ahead), span)
    }

    cursor = source.packing.cursor(places[at])
    reading = read_key(cursor)
    keys[at] = reading.key
    places[at] = source.packing.advanced(places[at], reading.cursor - cursor)
  }
}
