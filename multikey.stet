// The multikey quicksort. Names are split three ways by their cached keys, without touching the
// text. Those that tie get their next keys, and are split again.

import ./compare { is_spelled_before, piece_order }
import ./entries { Entries, choose_pivot, few }
import ./keys { Stage }
import ./leaps { no_prefix }
import ./reading { Source }

// So few names are compared with each other sooner than they'd get keys.
const very_few = 4

// A range of entries whose names have tied so far, and are still to be put in order.
data Group {
  from: Size,
  to: Size,
  stage: Stage,
  has_keys: Bool = false,
  may_leap: Bool = true,
  // If bad pivots use these up, a sort that's never quadratic takes over.
  splits_left: Int = 0,
}

// Sorts as many entries as `offsets` has room for, and writes where their names start to it. The
// names have to tie up to their cursors in `stage`.
pub fn sort(source: Source, edit entries: Entries, stage: Stage, edit offsets: [Int]) {
  // Recursion would go as deep as the names are long, so the groups wait in a list.
  var pending = List<Group>()
  add_group(edit pending, Group { from: 0, to: offsets.size, stage })
  while pending.pop() is some(group) { divide(source, edit entries, group, edit pending) }
  for at, edit offset in offsets { offset = source.packing.start(entries.places[at]) }
}

// Puts a group's entries into parts that are in order, and adds the parts that need more work.
inline fn divide(source: Source, edit entries: Entries, next: Group, edit pending: List<Group>) {
  group = if next.has_keys { next } else { give_keys(source, edit entries, next) }
  size = group.to - group.from
  if size <= few {
    // A run of ties starts at each first key that isn't followed by another. The last run is added
    // first, so that they're taken up in the order that they lie in.
    firsts = entries.sort_few(group.from, group.to)
    var runs = firsts & ~(firsts >> 1)
    while runs != 0 {
      first = runs.bit_width() - 1
      from = group.from + first
      to = min(group.to, from + 1 + (firsts >> first >> 1).trailing_zeros())
      add_ties(source, edit entries, Group { ..group, from, to }, entries.keys[from], edit pending)
      runs ^= u64(1) << first
    }
  } else if group.splits_left > 0 {
    pivot = choose_pivot(entries.keys[group.from..group.to])
    (from, to) = entries.split(group.from, group.to, pivot)
    rest = Group { ..group, splits_left: group.splits_left - 1 }
    add_group(edit pending, Group { ..rest, from: to })
    add_ties(source, edit entries, Group { ..group, from, to }, pivot, edit pending)
    add_group(edit pending, Group { ..rest, to: from })
  } else {
    entries.merge_sort(group.from, group.to)
    var to = group.to
    for from in reverse group.from..group.to {
      key = entries.keys[from]
      if from == group.from or entries.keys[from - 1] != key {
        add_ties(source, edit entries, Group { ..group, from, to }, key, edit pending)
        to = from
      }
    }
  }
}

// Reads the next key of each name in a group, and returns the group as it then is.
inline fn give_keys(source: Source, edit entries: Entries, group: Group) -> Group {
  places = entries.places[group.from..group.to]
  prefix = if group.may_leap { source.find_prefix(places, group.stage) } else { no_prefix }
  source.read_keys(edit entries, group.from, group.to, group.stage, prefix)
  splits_left = 2 * (group.to - group.from).bit_width()
  Group { ..group, has_keys: true, splits_left }
}

// Adds a group whose keys are all `key`, to be sorted by what comes next.
inline fn add_ties(
  source: Source,
  edit entries: Entries,
  ties: Group,
  key: u64,
  edit pending: List<Group>,
) {
  if ties.to - ties.from < 2 { return }
  stage = ties.stage.after(key) else return
  if ties.to - ties.from <= very_few and stage is not :digits {
    sort_very_few(source, edit entries.places[ties.from..ties.to], stage is :pieces)
    return
  }

  if ties.stage is :pieces and stage is :spelling {
    source.rewind(edit entries.places[ties.from..ties.to])
  }

  pending.push(Group { ..ties, stage, has_keys: false, may_leap: leaps.may_follow(key) })
}

// An insertion sort. Unless `has_pieces`, the names are known to have no pieces that differ.
pub simd fn sort_very_few(source: Source, edit places: [Int], has_pieces: Bool) {
  for next in 1..places.size {
    place = places[next]
    var at = next
    while at > 0 and goes_before(source, place, places[at - 1], has_pieces) {
      places[at] = places[at - 1]
      at -= 1
    }

    places[at] = place
  }
}

inline fn goes_before(source: Source, a: Int, b: Int, has_pieces: Bool) -> Bool {
  Source { names, packing } = source
  order = if has_pieces { piece_order(names, packing.cursor(a), packing.cursor(b)) } else { 0 }
  if order != 0 { order < 0 } else { is_spelled_before(names, packing.start(a), packing.start(b)) }
}

inline fn add_group(edit pending: List<Group>, group: Group) {
  if group.to - group.from > 1 { pending.push(group) }
}
