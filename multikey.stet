// The multikey quicksort. Names are split three ways by their cached keys, without touching the
// text. Those that tie get their next keys, and are split again.

import ./entries as moves { Entry }
import ./keys { Reading, Stage }
import ./leaps { Prefix }
import ./names { Names }
import ./places { Narrow, Place, Wide }

// A group of this size or less is sorted by insertion.
const few = 16

// How many entries ahead the text is fetched, to hide the wait for memory.
const lookahead = 16

// How many bytes of text are usually read to make a key.
const key_span = 16

// A range of entries whose names have tied so far, and are still to be put in order.
data Group {
  from: Int,
  to: Int,
  stage: Stage,
  has_keys: Bool = false,
  has_leapt: Bool = false,
  // If bad pivots use these up, a sort that's never quadratic takes over.
  splits_left: Int = 0,
}

pub fn sort(names: Names, edit offsets: [Int]) {
  claim is_permutation(offsets, old offsets)

  if names.text.size <= places.max_narrow_text_size {
    sort_offsets<Narrow>(names, edit offsets)
  } else {
    sort_offsets<Wide>(names, edit offsets)
  }
}

fn sort_offsets<P: Place>(names: Names, edit offsets: [Int]) {
  claim is_permutation(offsets, old offsets)

  var entries = offsets.map(start => Entry { key: 0, place: P.of(start, start) })

  // Recursion would go as deep as the names are long, so the groups wait in a list.
  var pending = List<Group>()
  add_group(edit pending, Group { from: 0, to: entries.size, stage: :pieces })
  while pending.pop() is some(group) {
    invariant is_permutation(starts(entries), offsets)

    divide(names, edit entries, group, edit pending)
  }

  for at, entry in entries {
    invariant offsets[..at] == starts(entries)[..at]

    offsets[at] = entry.place.start()
  }
}

// Puts a group's entries into parts that are in order, and adds the parts that need more work.
inline fn divide<P: Place>(
  names: Names,
  edit entries: [Entry<P>],
  next: Group,
  edit pending: List<Group>,
) {
  claim is_permutation(starts(entries), starts(old entries))

  group = if next.has_keys { next } else { give_keys(names, edit entries, next) }
  if group.to - group.from > few and group.splits_left > 0 {
    split_group(
      names,
      edit entries,
      Group { ..group, splits_left: group.splits_left - 1 },
      edit pending,
    )
  } else {
    sort_by_key(edit entries[group.from..group.to])
    add_all_ties(names, edit entries, group, edit pending)
  }
}

// Reads the next key of each name in a group, and returns the group as it then is.
inline fn give_keys<P: Place>(names: Names, edit entries: [Entry<P>], group: Group) -> Group {
  claim starts(entries) == starts(old entries)

  edit members = entries[group.from..group.to]

  // A leap may leave a cursor where it was, so it's always followed by ordinary keys.
  has_leapt = not group.has_leapt and try_leap(names, edit members, group.stage)
  if not has_leapt { read_keys(names, edit members, group.stage) }
  Group { ..group, has_keys: true, has_leapt, splits_left: 2 * members.size.bit_width() }
}

inline fn sort_by_key<P: Place>(edit members: [Entry<P>]) {
  claim is_permutation(members, old members)

  if members.size <= few {
    moves.sort_few(edit members)
  } else {
    members.sort_with((a, b) => a.key < b.key)
  }
}

fn split_group<P: Place>(
  names: Names,
  edit entries: [Entry<P>],
  group: Group,
  edit pending: List<Group>,
) {
  claim is_permutation(starts(entries), starts(old entries))

  pivot = moves.choose_pivot(entries[group.from..group.to])
  (equal_from, equal_to) = moves.split(edit entries[group.from..group.to], pivot)
  ties = Group { ..group, from: group.from + equal_from, to: group.from + equal_to }
  add_group(edit pending, Group { ..group, from: ties.to })
  add_ties(names, edit entries, ties, edit pending)
  add_group(edit pending, Group { ..group, to: ties.from })
}

// Adds each run of equal keys in a group that's sorted by key.
fn add_all_ties<P: Place>(
  names: Names,
  edit entries: [Entry<P>],
  group: Group,
  edit pending: List<Group>,
) {
  claim starts(entries) == starts(old entries)

  var to = group.to
  for from in reverse group.from..group.to {
    if from == group.from or entries[from - 1].key != entries[from].key {
      add_ties(names, edit entries, Group { ..group, from, to }, edit pending)
      to = from
    }
  }
}

// Adds a group whose keys are all equal, to be sorted by what comes next.
inline fn add_ties<P: Place>(
  names: Names,
  edit entries: [Entry<P>],
  ties: Group,
  edit pending: List<Group>,
) {
  claim starts(entries) == starts(old entries)

  if ties.to - ties.from < 2 { return }
  edit members = entries[ties.from..ties.to]
  stage = ties.stage.after(members[0].key) else return
  if ties.stage is :pieces and stage is :spelling {
    for edit entry in members { entry.place = P.of(entry.place.start(), entry.place.start()) }
  }

  for entry in members.first_items(lookahead) { names.prefetch(entry.place.cursor(), key_span) }
  pending.push(Group { ..ties, stage, has_keys: false })
}

inline fn add_group(edit pending: List<Group>, group: Group) {
  if group.to - group.from > 1 { pending.push(group) }
}

// Gives the members the keys of a leap, if they seem to share a long prefix.
inline fn try_leap<P: Place>(names: Names, edit members: [Entry<P>], stage: Stage) -> Bool {
  claim starts(members) == starts(old members)

  if stage is :offset { return false }
  first = members[0].place.cursor()
  middle = members[members.size / 2].place.cursor()
  last = members[members.size - 1].place.cursor()
  prefix = leaps.find_prefix(names, stage, first, middle, last) else return false
  leap(names, edit members, stage, prefix)
  true
}

simd fn leap<P: Place>(names: Names, edit members: [Entry<P>], stage: Stage, prefix: Prefix) {
  claim starts(members) == starts(old members)

  if stage is :pieces {
    read_each(names, edit members, prefix.size, cursor => leaps.over_pieces(names, cursor, prefix))
  } else {
    read_each(names, edit members, prefix.size, cursor => leaps.over_bytes(names, cursor, prefix))
  }
}

simd fn read_keys<P: Place>(names: Names, edit members: [Entry<P>], stage: Stage) {
  claim starts(members) == starts(old members)

  match stage {
    :pieces => read_each(names, edit members, key_span, cursor => keys.read_pieces(names, cursor))
    :digits => read_each(names, edit members, key_span, cursor => keys.read_digits(names, cursor))
    :spelling =>
      read_each(names, edit members, key_span, cursor => keys.read_spelling(names, cursor))
    :offset => for edit entry in members { entry.key = u64(entry.place.start()) }
  }
}

// `span` is how far past its cursor each name is likely to be read.
inline fn read_each<P: Place>(
  names: Names,
  edit members: [Entry<P>],
  span: Int,
  read_key: fn(Int) -> Reading,
) {
  claim starts(members) == starts(old members)

  for at in 0..members.size {
    if members.get(at + lookahead) is some(ahead) { names.prefetch(ahead.place.cursor(), span) }
    reading = read_key(members[at].place.cursor())
    members[at] = Entry { key: reading.key, place: P.of(members[at].place.start(), reading.cursor) }
  }
}

// The offsets that the entries stand for.
spec fn starts<P: Place>(entries: [Entry<P>]) -> [Int] { entries.map(entry => entry.place.start()) }
