// The multikey quicksort. Names are split three ways by their cached keys, without touching the
// text. Those that tie get their next keys, and are split again.

part proofs/multikey

import ./compare { order_by_parts, piece_order, wins_tie }
import ./entries { Entries, choose_pivot, few, key_after_split }
import ./keys { Stage }
import ./leaps { no_prefix }
import ./reading { find_prefix, has_read, read_keys }
import ./rewinding { rewind }
import ./sources { Source }
import ./text_order { by_name, by_pieces, is_in_order, standing }
import ./ties { Keyed }

// So few names are compared with each other sooner than they'd get keys.
const very_few = 4

// A range of entries whose names have tied so far, and are still to be put in order.
data Group {
  from: Size,
  to: Size,
  stage: Stage,
  has_keys: Bool = false,
  may_leap: Bool = true,
  // If bad pivots use these up, a sort that's never quadratic takes over.
  splits_left: Int = 0,
  // None of its names needs more reads than this, which shows that the sort ends.
  max_reads: ProofOnly<Int> = proof_only(1 << 60),
}

// Sorts as many entries as `offsets` has room for, and writes where their names start to it. The
// names have to tie up to their cursors in `stage`.
pub fn sort(source: Source, edit entries: Entries, stage: Stage, edit offsets: [Int]) {
  proved require entries.count() == offsets.size, source.can_sort(entries)
  proved require all_tie(source, stage, entries.places[..offsets.size])
  claim is_permutation(offsets, source.starts((old entries).places[..offsets.size]))
  claim is_in_order(source.names, offsets)
  claim never panics
  claim terminates

  // Recursion would go as deep as the names are long, so the groups wait in a list.
  var pending = List<Group>()
  add_group(edit pending, Group { from: 0, to: offsets.size, stage })
  while pending.pop() is some(group) {
    invariant entries.count() == offsets.size and source.can_sort(entries)
    invariant source.keeps_names((old entries).places, entries.places, 0, offsets.size)
    invariant are_waiting(source, entries, pending, 0)
    decreases (offsets.size - front(pending, offsets.size), top_budget(pending))

    spec before = entries
    proof takes_up(source, entries, pending, group)
    divide(source, edit entries, group, edit pending)
    proof source.still_keeps_names(
      (old entries).places,
      before.places,
      entries.places,
      0,
      offsets.size,
      group.from,
      group.to,
    )
    proof earlier_names_stay(source, before, entries, pending, group.from, group.to)
  }

  for at, edit offset in offsets { offset = source.packing.start(entries.places[at]) }
  prove offsets == source.starts(entries.places[..offsets.size])
  proof all_are_in_order(source, entries)
}

pub spec fn all_tie(source: Source, stage: Stage, places: [Int]) -> Bool {
  every a in places {
    every b in places {
      ties.tie(source.names, stage, source.bookmark(a), source.bookmark(b))
    }
  }
}

// Puts a group's entries into parts that are in order, and adds the parts that need more work.
inline fn divide(source: Source, edit entries: Entries, next: Group, edit pending: List<Group>) {
  proved require source.can_sort(entries), is_next(source, entries, pending, next)
  claim keeps_group(source, old entries, entries, next)
  claim has_divided(source, entries, pending, next, next.from)
  claim never panics
  claim terminates

  group = if next.has_keys { next } else { give_keys(source, edit entries, next) }
  spec keyed = entries
  proof stays_next(source, old entries, entries, pending, next, group)
  if group.to - group.from <= few {
    divide_few(source, edit entries, group, edit pending)
  } else if group.splits_left > 0 {
    divide_by_pivot(source, edit entries, group, edit pending)
  } else {
    divide_by_merging(source, edit entries, group, edit pending)
  }

  proof source.still_keeps_names(
    (old entries).places,
    keyed.places,
    entries.places,
    next.from,
    next.to,
    next.from,
    next.to,
  )
}

inline fn divide_few(
  source: Source,
  edit entries: Entries,
  group: Group,
  edit pending: List<Group>,
) {
  proved require source.can_sort(entries), is_next(source, entries, pending, group)
  proved require group.has_keys, group.to - group.from <= few
  claim keeps_group(source, old entries, entries, group)
  claim has_divided(source, entries, pending, group, group.from)
  claim never panics
  claim terminates

  // A run of ties starts at each first key that isn't followed by another. The last run is added
  // first, so that they're taken up in the order that they lie in.
  firsts = entries.sort_few(group.from, group.to)
  proof sorting_starts_runs(source, old entries, entries, pending, group)
  var runs = firsts & ~(firsts >> 1)
  spec sorted = entries.keys
  spec var end = group.to
  while runs != 0 {
    decreases runs

    first = runs.bit_width() - 1
    from = group.from + first
    to = min(group.to, from + 1 + (firsts >> first >> 1).trailing_zeros())
    proof last_run(sorted, group.from, group.to, firsts, runs, end, first, to)
    proof skips_singles(source, entries, pending, group, to, end)
    spec before = entries
    add_run(source, edit entries, group, from, to, edit pending)
    proof source.still_keeps_names(
      (old entries).places,
      before.places,
      entries.places,
      group.from,
      group.to,
      from,
      to,
    )
    runs ^= u64(1) << first
    spec end = from
  }

  proof skips_singles(source, entries, pending, group, group.from, end)
}

inline fn divide_by_pivot(
  source: Source,
  edit entries: Entries,
  group: Group,
  edit pending: List<Group>,
) {
  proved require source.can_sort(entries), is_next(source, entries, pending, group)
  proved require group.has_keys, group.to - group.from > few, group.splits_left > 0
  claim keeps_group(source, old entries, entries, group)
  claim has_divided(source, entries, pending, group, group.from)
  claim never panics
  claim terminates

  pivot = choose_pivot(entries.keys[group.from..group.to])
  (from, to) = entries.split(group.from, group.to, pivot)
  proof splitting_makes_parts(source, old entries, entries, pending, group, pivot, from, to)
  rest = Group { ..group, splits_left: group.splits_left - 1 }
  spec waiting = pending
  add_group(edit pending, Group { ..rest, from: to })
  proof adds_group(source, entries, waiting, pending, group, Group { ..rest, from: to })

  spec before = entries
  add_ties(source, edit entries, Group { ..group, from, to }, pivot, edit pending)
  proof source.still_keeps_names(
    (old entries).places,
    before.places,
    entries.places,
    group.from,
    group.to,
    from,
    to,
  )
  proof lower_part_stays(source, before, entries, Group { ..rest, to: from }, to)

  spec later = pending
  add_group(edit pending, Group { ..rest, to: from })
  proof adds_group(source, entries, later, pending, group, Group { ..rest, to: from })
}

inline fn divide_by_merging(
  source: Source,
  edit entries: Entries,
  group: Group,
  edit pending: List<Group>,
) {
  proved require source.can_sort(entries), is_next(source, entries, pending, group), group.has_keys
  claim keeps_group(source, old entries, entries, group)
  claim has_divided(source, entries, pending, group, group.from)
  claim never panics
  claim terminates

  entries.merge_sort(group.from, group.to)
  proof sorting_starts_runs(source, old entries, entries, pending, group)
  var to = group.to
  for from in reverse group.from..group.to {
    if from == group.from or entries.keys[from - 1] != entries.keys[from] {
      spec before = entries
      add_run(source, edit entries, group, from, to, edit pending)
      proof source.still_keeps_names(
        (old entries).places,
        before.places,
        entries.places,
        group.from,
        group.to,
        from,
        to,
      )
      to = from
    }
  }
}

// Adds the last run of equal keys that's left in a sorted group.
inline fn add_run(
  source: Source,
  edit entries: Entries,
  group: Group,
  from: Size,
  to: Size,
  edit pending: List<Group>,
) {
  proved require source.can_sort(entries), group.from <= from < to <= group.to <= entries.count()
  proved require has_runs_before(source, entries, pending, group, to),
    is_run(entries.keys, group.from, from, to)
  claim keeps_group(source, old entries, entries, Group { ..group, from, to })
    and entries.keys == (old entries).keys
  claim has_runs_before(source, entries, pending, group, from)
  claim never panics
  claim terminates

  add_ties(source, edit entries, Group { ..group, from, to }, entries.keys[from], edit pending)
  proof earlier_runs_stay(source, old entries, entries, old pending, pending, group, from, to)
}

// Reads the next key of each name in a group, and returns the group as it then is.
inline fn give_keys(source: Source, edit entries: Entries, group: Group) -> Group {
  proved require source.can_sort(entries), group.from < group.to <= entries.count()
  proved require not group.has_keys, is_ready(source, entries, group)
  claim keeps_group(source, old entries, entries, group) and is_ready(source, entries, result)
  claim result.from == group.from
    and result.to == group.to
    and result.has_keys
    and result.budget() <= group.budget()
  claim never panics
  claim terminates

  places = entries.places[group.from..group.to]
  prefix = if group.may_leap { find_prefix(source, places, group.stage) } else { no_prefix }
  read_keys(source, edit entries, group.from, group.to, group.stage, prefix)
  splits_left = 2 * (group.to - group.from).bit_width()
  proof reading_gives_keys(source, old entries, entries, group, prefix)
  Group { ..group, has_keys: true, splits_left }
}

// Adds a group whose keys are all `key`, to be sorted by what comes next.
inline fn add_ties(
  source: Source,
  edit entries: Entries,
  group: Group,
  key: u64,
  edit pending: List<Group>,
) {
  proved require source.can_sort(entries), are_ties(source, entries, group, key)
  proved require has_divided(source, entries, pending, group, group.to)
  claim entries.keys == (old entries).keys
  claim keeps_group(source, old entries, entries, group)
  claim has_divided(source, entries, pending, group, group.from)
  claim never panics
  claim terminates

  proof if group.to - group.from < 2 or group.stage.after(source.names, key) is none {
    ties_need_nothing(source, entries, pending, group, key)
  }

  if group.to - group.from < 2 { return }
  stage = group.stage.after(source.names, key) else return
  if group.to - group.from <= very_few and stage is not :digits {
    proof ties_can_be_compared(source, entries, group, key, stage)
    sort_very_few(source, edit entries.places[group.from..group.to], stage)
    proof source.reordering_keeps_names((old entries).places, entries.places, group.from, group.to)
    proof sorted_part_is_settled(source, old entries, entries, pending, group)
    return
  }

  if group.stage.rewinds_for(stage) {
    rewind(source, edit entries.places[group.from..group.to], stage)
  }

  next = Group {
    ..group,
    stage,
    has_keys: false,
    may_leap: leaps.may_follow(key),
    max_reads: proof_only(group.max_reads - 1),
  }

  proof ties_go_on(source, old entries, entries, pending, group, key, next)
  pending.push(next)
}

// An insertion sort. The names have to tie in the stages before `stage`.
pub simd fn sort_very_few(source: Source, edit places: [Int], stage: Stage) {
  proved require every place in places { source.can_inspect(place) },
    can_compare(source, places, stage)

  source.names.specialized(names => insert_each(Source { ..source, names }, edit places, stage))
}

inline fn insert_each(source: Source, edit places: [Int], stage: Stage) {
  proved require every place in places { source.can_inspect(place) },
    can_compare(source, places, stage)
  claim is_permutation(places, old places)
  claim rises(source, places, places.size)
  claim never panics
  claim terminates

  for next in 1..places.size {
    invariant is_permutation(places, old places) and rises(source, places, min(next, places.size))

    spec before = places
    place = places[next]
    var at = next
    while at > 0 and goes_before(source, place, places[at - 1], stage) {
      invariant every i in at..next { standing_of(source, place) < standing_of(source, before[i]) }

      places[at] = places[at - 1]
      at -= 1
    }

    places[at] = place
    prove places == before[..at] + [place] + before[at..next] + before[next + 1..]
  }
}

// Any two of these tie in their earlier parts. Their cursors tell how the pieces of this part
// compare, or else those are equal. In the last two stages, all their parts are the same.
pub spec fn can_compare(source: Source, places: [Int], stage: Stage) -> Bool {
  every a in places {
    every b in places { cursors_tell(source, a, b, stage) }
  }
}

pub spec fn cursors_tell(source: Source, a: Int, b: Int, stage: Stage) -> Bool {
  (names, bookmark_a, bookmark_b) = (source.names, source.bookmark(a), source.bookmark(b))
  if stage is :marks | :offset {
    return by_name(names, bookmark_a.start, bookmark_b.start) == 0
  }

  (part_a, part_b) = (bookmark_a.part_start(names), bookmark_b.part_start(names))
  by_name(names, bookmark_a.start, bookmark_b.start) == by_name(names, part_a, part_b)
    and by_pieces(names, part_a, part_b)
      == if stage is :pieces { by_pieces(names, bookmark_a.cursor, bookmark_b.cursor) } else { 0 }
}

pub spec fn standing_of(source: Source, place: Int) -> Int {
  standing(source.names, source.bookmark(place).start)
}

// The names before `end` are in order.
pub spec fn rises(source: Source, places: [Int], end: Int) -> Bool {
  end <= places.size and every j in 0..end {
    every i in 0..j {
      standing_of(source, places[i]) <= standing_of(source, places[j])
    }
  }
}

inline fn goes_before(source: Source, a: Int, b: Int, stage: Stage) -> Bool {
  proved require source.can_inspect(a), source.can_inspect(b), cursors_tell(source, a, b, stage)
  claim result == (standing_of(source, a) < standing_of(source, b))
  claim never panics
  claim terminates

  proof text_order.standing_is_the_order(
    source.names,
    source.bookmark(a).start,
    source.bookmark(b).start,
  )
  Source { names, packing } = source
  (cursor_a, cursor_b) = (packing.cursor(a), packing.cursor(b))
  order = if stage is :pieces { piece_order(names, cursor_a, cursor_b) } else { 0 }
  if order != 0 { return order < 0 }
  if names.are_paths() and stage is not :marks | :offset {
    rest = order_by_parts(names, source.part_start(a), source.part_start(b))
    if rest != 0 { return rest < 0 }
  }

  wins_tie(names, packing.start(a), packing.start(b))
}

inline fn add_group(edit pending: List<Group>, group: Group) {
  if group.to - group.from > 1 { pending.push(group) }
}
