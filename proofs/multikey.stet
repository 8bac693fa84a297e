part of multikey

// The pending groups lie in order, with the first on top. Every name outside them is where it
// belongs, and every name inside one belongs in that group's range.

spec fn standing_at(source: Source, entries: Entries, at: Int) -> Int {
  if 0 <= at < entries.places.size { standing_of(source, entries.places[at]) } else { 0 }
}

// No name in the range goes after any name past it.
spec fn precedes(source: Source, entries: Entries, from: Int, to: Int) -> Bool {
  opaque

  every i in from..to {
    every j in to..entries.count() {
      standing_at(source, entries, i) <= standing_at(source, entries, j)
    }
  }
}

// No name in the range goes after any later one.
spec fn is_settled(source: Source, entries: Entries, from: Int, to: Int) -> Bool {
  opaque

  every i in from..to {
    every j in i..entries.count() {
      standing_at(source, entries, i) <= standing_at(source, entries, j)
    }
  }
}

spec fn keyed_at(source: Source, keys: [u64], places: [Int], at: Int) -> Keyed {
  Keyed { bookmark: source.bookmark(places.get(at) else 0), key: keys.get(at) else 0 }
}

spec fn are_keyed(
  source: Source,
  keys: [u64],
  places: [Int],
  stage: Stage,
  max_reads: Int,
  from: Int,
  to: Int,
) -> Bool {
  opaque

  (every i in from..to {
    ties.reads_after(source.names, stage, keyed_at(source, keys, places, i)) < max_reads
  })
    and every i in from..to {
      every j in from..to {
        ties.keys_decide(
          source.names,
          stage,
          keyed_at(source, keys, places, i),
          keyed_at(source, keys, places, j),
        )
      }
    }
}

spec fn are_tied(
  source: Source,
  places: [Int],
  stage: Stage,
  may_leap: Bool,
  max_reads: Int,
) -> Bool {
  opaque

  all_tie(source, stage, places) and every place in places {
    ties.reads_left(source.names, stage, source.bookmark(place), may_leap) <= max_reads
  }
}

spec fn Group.is_within(self, entries: Entries) -> Bool {
  @from <= @to <= entries.count() and @max_reads >= 0 and 0 <= @splits_left <= 128
}

spec fn is_ready(source: Source, entries: Entries, group: Group) -> Bool {
  group.is_within(entries)
    and if group.has_keys {
      are_keyed(
        source, entries.keys, entries.places, group.stage, group.max_reads, group.from, group.to,
      )
    } else {
      are_tied(
        source,
        entries.places[group.from..group.to],
        group.stage,
        group.may_leap,
        group.max_reads,
      )
    }
}

// This says all that there is to say of the entries from `from` on.
spec fn are_waiting(source: Source, entries: Entries, pending: [Group], from: Int) -> Bool {
  opaque

  decreases pending.size
  claim if result and pending.last() is some(group) {
    from <= group.from < group.to and group.is_within(entries)
  }

  group = pending.last() else return is_settled(source, entries, from, entries.count())
  from <= group.from < group.to
    and is_settled(source, entries, from, group.from)
    and is_ready(source, entries, group)
    and precedes(source, entries, group.from, group.to)
    and are_waiting(source, entries, pending[..pending.size - 1], group.to)
}

spec fn is_next(source: Source, entries: Entries, pending: [Group], group: Group) -> Bool {
  group.from < group.to
    and is_ready(source, entries, group)
    and precedes(source, entries, group.from, group.to)
    and are_waiting(source, entries, pending, group.to)
}

// Each part of a group has a smaller budget than the group had.
spec fn Group.budget(self) -> Int {
  256 * @max_reads + if @has_keys { @splits_left } else { 128 }
}

spec fn front(pending: [Group], count: Int) -> Int {
  if pending.last() is some(group) { Int(group.from) } else { count }
}

spec fn top_budget(pending: [Group]) -> Int {
  if pending.last() is some(group) { group.budget() } else { 0 }
}

// The group's entries from `from` on have been dealt with.
spec fn has_divided(
  source: Source,
  entries: Entries,
  pending: [Group],
  group: Group,
  from: Int,
) -> Bool {
  are_waiting(source, entries, pending, from)
    and (pending.size == 0 or front(pending, 0) >= group.to or top_budget(pending) < group.budget())
}

spec fn keeps_group(source: Source, before: Entries, after: Entries, group: Group) -> Bool {
  after.has_sizes_of(before)
    and after.is_same_outside(before, group.from, group.to)
    and source.keeps_names(before.places, after.places, group.from, group.to)
}

// The group's names have all just tied on `key`.
spec fn are_ties(source: Source, entries: Entries, group: Group, key: u64) -> Bool {
  group.has_keys
    and group.is_within(entries)
    and precedes(source, entries, group.from, group.to)
    and share_key(source, entries.places[group.from..group.to], group.stage, group.max_reads, key)
}

spec fn share_key(source: Source, places: [Int], stage: Stage, max_reads: Int, key: u64) -> Bool {
  opaque

  (every place in places {
    ties.reads_after(source.names, stage, Keyed { bookmark: source.bookmark(place), key })
      < max_reads
  })
    and every a in places {
      every b in places {
        ties.keys_decide(
          source.names,
          stage,
          Keyed { bookmark: source.bookmark(a), key },
          Keyed { bookmark: source.bookmark(b), key },
        )
      }
    }
}

// What stays true when other entries change

spec fn is_same_from(before: Entries, after: Entries, from: Int) -> Bool {
  from >= 0 and after.has_sizes_of(before) and after.is_same_outside(before, 0, from)
}

proof fn stays_keyed(source: Source, before: Entries, after: Entries, group: Group, to: Int) {
  require are_keyed(
    source, before.keys, before.places, group.stage, group.max_reads, group.from, group.to,
  ),
    to <= group.to
  require every at in group.from..to {
    keyed_at(source, after.keys, after.places, at)
      == keyed_at(source, before.keys, before.places, at)
  }

  claim are_keyed(source, after.keys, after.places, group.stage, group.max_reads, group.from, to)
}

proof fn stay_waiting(
  source: Source,
  before: Entries,
  after: Entries,
  pending: [Group],
  from: Int,
) {
  require are_waiting(source, before, pending, from), is_same_from(before, after, from)
  decreases pending.size
  claim are_waiting(source, after, pending, from)

  prove every at in from..before.count() {
    standing_at(source, after, at) == standing_at(source, before, at)
  }

  if pending.last() is some(group) {
    stay_waiting(source, before, after, pending[..pending.size - 1], group.to)

    if group.has_keys { stays_keyed(source, before, after, group, group.to) }
  }
}

// Reordering `from..to` doesn't change whether `low..high` precedes the rest, unless it crosses an
// end.
proof fn still_precedes(
  source: Source,
  before: Entries,
  after: Entries,
  from: Int,
  to: Int,
  low: Int,
  high: Int,
) {
  require source.keeps_names(before.places, after.places, from, to), to <= before.count()
  require precedes(source, before, low, high), 0 <= low <= high <= before.count()
  require high <= from or (low <= from and to <= high)
  claim precedes(source, after, low, high)

  prove every i in low..high {
    every j in high..after.count() {
      standing_at(source, after, i) <= standing_at(source, after, j)
    }
  }
}

// The main loop

proof fn takes_up(source: Source, entries: Entries, pending: [Group], group: Group) {
  require are_waiting(source, entries, pending + [group], 0)
  claim is_next(source, entries, pending, group) and is_settled(source, entries, 0, group.from)
}

proof fn earlier_names_stay(
  source: Source,
  before: Entries,
  after: Entries,
  pending: [Group],
  from: Int,
  to: Int,
) {
  require source.keeps_names(before.places, after.places, from, to), to <= before.count()
  require is_settled(source, before, 0, from), are_waiting(source, after, pending, from)
  claim are_waiting(source, after, pending, 0)

  prove every i in 0..from {
    every j in i..after.count() {
      standing_at(source, after, i) <= standing_at(source, after, j)
    }
  }
}

proof fn all_are_in_order(source: Source, entries: Entries) {
  require entries.count() >= 0, are_waiting(source, entries, [], 0)
  claim is_in_order(source.names, source.starts(entries.places[..entries.count()]))
}

// Reading keys

proof fn reading_gives_keys(
  source: Source,
  before: Entries,
  after: Entries,
  group: Group,
  prefix: leaps.Prefix,
) {
  require source.can_sort(before), not group.has_keys, is_ready(source, before, group)
  require prefix.suits(source.names, group.stage), group.may_leap or prefix.size == 0
  require after.has_sizes_of(before), after.is_same_outside(before, group.from, group.to)
  require every at in group.from..group.to {
    has_read(source, group.stage, prefix, before.places[at], after.keys[at], after.places[at])
  }

  claim source.keeps_names(before.places, after.places, group.from, group.to)
  claim are_keyed(
    source, after.keys, after.places, group.stage, group.max_reads, group.from, group.to,
  )

  (names, stage, given) = (source.names, group.stage, before.places[group.from..group.to])
  prove every i in group.from..group.to {
    keyed_at(source, after.keys, after.places, i)
      == ties.read_next(names, stage, prefix, source.bookmark(given[i - group.from]))
  }

  prove every i in group.from..group.to {
    ties.reads_after(names, stage, keyed_at(source, after.keys, after.places, i)) < group.max_reads
  } by {
    ties.reading_moves_on(names, stage, prefix, source.bookmark(given[i - group.from]))
  }

  prove every i in group.from..group.to {
    every j in group.from..group.to {
      ties.keys_decide(
        names,
        stage,
        keyed_at(source, after.keys, after.places, i),
        keyed_at(source, after.keys, after.places, j),
      )
    }
  } by {
    ties.reading_decides(
      names,
      stage,
      prefix,
      source.bookmark(given[i - group.from]),
      source.bookmark(given[j - group.from]),
    )
  }
}

proof fn stays_next(
  source: Source,
  before: Entries,
  after: Entries,
  pending: [Group],
  group: Group,
  keyed: Group,
) {
  require is_next(source, before, pending, group), keeps_group(source, before, after, group)
  require is_ready(source, after, keyed), keyed.from == group.from, keyed.to == group.to
  claim is_next(source, after, pending, keyed)

  stay_waiting(source, before, after, pending, group.to)
  still_precedes(source, before, after, group.from, group.to, group.from, group.to)
}

// Ordering by keys

// `keys` are the keys that the entries now at `places` had.
proof fn reordering_keeps_keys(
  source: Source,
  before: Entries,
  keys: [u64],
  places: [Int],
  group: Group,
) {
  require group.has_keys, is_ready(source, before, group), group.to <= min(keys.size, places.size)
  require every at in group.from..group.to {
    before.had(group.from, group.to, keys[at], places[at])
  }

  claim are_keyed(source, keys, places, group.stage, group.max_reads, group.from, group.to)
}

// Part of a group precedes the rest if its keys are lower than the group's later ones.
proof fn lower_keys_precede(
  source: Source,
  entries: Entries,
  keys: [u64],
  group: Group,
  from: Int,
  to: Int,
) {
  require group.from <= from <= to <= group.to <= min(entries.count(), keys.size),
    precedes(source, entries, group.from, group.to)
  require are_keyed(
    source, keys, entries.places, group.stage, group.max_reads, group.from, group.to,
  )
  require every i in from..to {
    every j in to..group.to { keys[i] < keys[j] }
  }

  claim precedes(source, entries, from, to)
}

proof fn reordering_keeps_the_rest(
  source: Source,
  before: Entries,
  after: Entries,
  pending: [Group],
  group: Group,
) {
  require source.can_sort(before),
    is_next(source, before, pending, group),
    after.reorders(before, group.from, group.to)
  claim keeps_group(source, before, after, group) and precedes(source, after, group.from, group.to)
  claim has_divided(source, after, pending, group, group.to)

  source.reordering_keeps_names(before.places, after.places, group.from, group.to)
  stay_waiting(source, before, after, pending, group.to)
}

proof fn splitting_makes_parts(
  source: Source,
  before: Entries,
  after: Entries,
  pending: [Group],
  group: Group,
  pivot: u64,
  from: Size,
  to: Size,
) {
  require source.can_sort(before), is_next(source, before, pending, group), group.has_keys
  require after.splits(before, group.from, group.to, pivot, (from, to))
  claim keeps_group(source, before, after, group)
    and has_divided(source, after, pending, group, group.to)
  claim is_ready(source, after, Group { ..group, from: to })
    and precedes(source, after, to, group.to)
  claim are_ties(source, after, Group { ..group, from, to }, pivot)
  claim is_ready(source, after, Group { ..group, to: from })
    and precedes(source, after, group.from, from)

  known = range_list(0, group.to).map(at => key_after_split(after.keys, (from, to), pivot, at))
  prove every at in 0..group.to {
    known[at] == key_after_split(after.keys, (from, to), pivot, at)
  }

  reordering_keeps_the_rest(source, before, after, pending, group)
  reordering_keeps_keys(source, before, known, after.places, group)
  lower_keys_precede(source, after, known, group, group.from, from)
  lower_keys_precede(source, after, known, group, from, to)
}

proof fn lower_part_stays(source: Source, before: Entries, after: Entries, part: Group, to: Int) {
  require part.has_keys,
    is_ready(source, before, part),
    precedes(source, before, part.from, part.to),
    to <= before.count()
  require source.keeps_names(before.places, after.places, part.to, to), after.keys == before.keys
  claim is_ready(source, after, part) and precedes(source, after, part.from, part.to)

  still_precedes(source, before, after, part.to, to, part.from, part.to)
}

proof fn adds_group(
  source: Source,
  entries: Entries,
  before: [Group],
  after: [Group],
  group: Group,
  part: Group,
) {
  require has_divided(source, entries, before, group, part.to), part.budget() < group.budget()
  require is_ready(source, entries, part), precedes(source, entries, part.from, part.to)
  require identical(after, if part.to - part.from > 1 { before + [part] } else { before })
  claim has_divided(source, entries, after, group, part.from)
}

// Runs of equal keys in a sorted group

// The group's entries before `end` are still as they were sorted, and the rest have been dealt
// with.
spec fn has_runs_before(
  source: Source,
  entries: Entries,
  pending: [Group],
  group: Group,
  end: Int,
) -> Bool {
  opaque

  group.has_keys
    and group.is_within(entries)
    and group.from <= end <= group.to <= entries.keys.size
    and has_divided(source, entries, pending, group, end)
    and precedes(source, entries, group.from, end)
    and are_keyed(
      source, entries.keys, entries.places, group.stage, group.max_reads, group.from, end,
    )
    and every j in group.from..end {
      every i in group.from..j { entries.keys[i] <= entries.keys[j] }
    }
}

spec fn is_run(keys: [u64], first: Int, from: Int, to: Int) -> Bool {
  0 <= first <= from < to <= keys.size
    and (from == first or keys[from - 1] != keys[from])
    and every at in from..to { keys[at] == keys[from] }
}

spec fn are_singles(keys: [u64], first: Int, from: Int, to: Int) -> Bool {
  0 <= first <= from <= to <= keys.size
    and every at in from..to { at == first or keys[at - 1] != keys[at] }
}

proof fn sorting_starts_runs(
  source: Source,
  before: Entries,
  after: Entries,
  pending: [Group],
  group: Group,
) {
  require source.can_sort(before), is_next(source, before, pending, group), group.has_keys
  require after.sorts(before, group.from, group.to)
  claim keeps_group(source, before, after, group)
    and has_runs_before(source, after, pending, group, group.to)

  reordering_keeps_the_rest(source, before, after, pending, group)
  reordering_keeps_keys(source, before, after.keys, after.places, group)
}

proof fn run_ties(
  source: Source,
  entries: Entries,
  pending: [Group],
  group: Group,
  from: Size,
  to: Size,
) {
  require has_runs_before(source, entries, pending, group, to),
    is_run(entries.keys, group.from, from, to)

  spec run = Group { ..group, from, to }
  claim are_ties(source, entries, run, entries.keys[from])
    and has_divided(source, entries, pending, run, to)
  claim precedes(source, entries, group.from, from)

  left = Group { ..group, to }

  lower_keys_precede(source, entries, entries.keys, left, group.from, from)
}

proof fn earlier_runs_stay(
  source: Source,
  before: Entries,
  after: Entries,
  waiting: [Group],
  pending: [Group],
  group: Group,
  from: Size,
  to: Size,
) {
  require has_runs_before(source, before, waiting, group, to),
    is_run(before.keys, group.from, from, to)
  require source.keeps_names(before.places, after.places, from, to), after.keys == before.keys
  require has_divided(source, after, pending, group, from)
  claim has_runs_before(source, after, pending, group, from)

  run_ties(source, before, waiting, group, from, to)
  still_precedes(source, before, after, from, to, group.from, from)
}

proof fn skips_singles(
  source: Source,
  entries: Entries,
  pending: [Group],
  group: Group,
  from: Size,
  to: Size,
) {
  require source.can_sort(entries),
    has_runs_before(source, entries, pending, group, to),
    are_singles(entries.keys, group.from, from, to)
  decreases to
  claim has_runs_before(source, entries, pending, group, from)

  if from < to { skips_singles(source, entries, pending, group, from, to - 1) }
}

// `firsts` is what `sort_few` returned for the range.
spec fn are_firsts(keys: [u64], from: Int, to: Int, firsts: u64) -> Bool {
  0 <= from <= to <= min(keys.size, from + few) and every k in 0..few {
    has_bit(firsts, k) == (from + k < to and (k == 0 or keys[from + k - 1] != keys[from + k]))
  }
}

spec fn are_runs(firsts: u64, runs: u64, end: Int) -> Bool {
  every k in 0..64 {
    has_bit(runs, k) == (k < end and has_bit(firsts, k) and not has_bit(firsts, k + 1))
  }
}

proof fn top_bit(runs: u64, first: Int) {
  require runs != 0, first == runs.bit_width() - 1
  claim has_bit(runs, first) and runs ^ (u64(1) << first) < runs by bits
  claim every k in 0..64 { k <= first or not has_bit(runs, k) } by bits
  claim every k in 0..64 {
    has_bit(runs ^ (u64(1) << first), k) == (k < first and has_bit(runs, k))
  } by bits
}

proof fn next_bit(firsts: u64, first: Int) {
  require 0 <= first < 64

  spec next = first + 1 + (firsts >> first >> 1).trailing_zeros()
  claim every k in 0..64 { not first < k <= next or has_bit(firsts, k) == (k == next) } by bits
}

proof fn no_firsts(keys: [u64], from: Int, to: Int, firsts: u64, low: Int, high: Int) {
  require are_firsts(keys, from, to, firsts), from <= low < high <= to, has_bit(firsts, low - from)
  require every k in low - from + 1..high - from { not has_bit(firsts, k) }
  decreases high
  claim is_run(keys, from, low, high)

  if low + 1 < high { no_firsts(keys, from, to, firsts, low, high - 1) }
}

proof fn last_run(
  keys: [u64],
  from: Int,
  to: Int,
  firsts: u64,
  runs: u64,
  end: Int,
  first: Int,
  run_end: Int,
) {
  require are_firsts(keys, from, to, firsts),
    from <= end <= to,
    end == to or has_bit(firsts, end - from)
  require are_runs(firsts, runs, end - from), runs != 0, first == runs.bit_width() - 1
  require run_end == min(to, from + first + 1 + (firsts >> first >> 1).trailing_zeros())
  claim is_run(keys, from, from + first, run_end) and are_singles(keys, from, run_end, end)
  claim has_bit(firsts, first)
    and are_runs(firsts, runs ^ (u64(1) << first), first)
    and runs ^ (u64(1) << first) < runs

  top_bit(runs, first)
  next_bit(firsts, first)
  no_firsts(keys, from, to, firsts, from + first, run_end)
}

// Names that tied

proof fn ties_need_nothing(
  source: Source,
  entries: Entries,
  pending: [Group],
  group: Group,
  key: u64,
) {
  require are_ties(source, entries, group, key),
    has_divided(source, entries, pending, group, group.to)
  require group.to - group.from < 2 or group.stage.after(source.names, key) is none
  claim has_divided(source, entries, pending, group, group.from)
}

proof fn ties_can_be_compared(
  source: Source,
  entries: Entries,
  group: Group,
  key: u64,
  stage: Stage,
) {
  require are_ties(source, entries, group, key),
    group.stage.after(source.names, key) == stage,
    stage is not :digits

  spec part = entries.places[group.from..group.to]
  claim can_compare(source, part, stage)
}

proof fn sorted_part_is_settled(
  source: Source,
  before: Entries,
  after: Entries,
  pending: [Group],
  group: Group,
) {
  require group.is_within(before),
    precedes(source, before, group.from, group.to),
    are_waiting(source, before, pending, group.to)
  require keeps_group(source, before, after, group),
    rises(source, after.places[group.from..group.to], group.to - group.from)
  claim are_waiting(source, after, pending, group.from)

  stay_waiting(source, before, after, pending, group.to)
  still_precedes(source, before, after, group.from, group.to, group.from, group.to)
}

proof fn ties_go_on(
  source: Source,
  before: Entries,
  after: Entries,
  pending: [Group],
  group: Group,
  key: u64,
  next: Group,
) {
  require source.can_sort(before),
    are_ties(source, before, group, key),
    are_waiting(source, before, pending, group.to)
  require group.from == next.from < next.to == group.to,
    group.stage.after(source.names, key) == next.stage,
    not next.has_keys
  require next.may_leap == leaps.may_follow(key),
    next.max_reads == group.max_reads - 1,
    next.splits_left == group.splits_left
  require after.has_sizes_of(before), after.is_same_outside(before, group.from, group.to)
  require every at in group.from..group.to {
    after.places[at] >= 0
      and source.bookmark(after.places[at])
        == ties.resumed(source.names, group.stage, key, source.bookmark(before.places[at]))
  }

  claim keeps_group(source, before, after, group) and is_next(source, after, pending, next)

  (names, given, part) =
    (source.names, before.places[group.from..group.to], after.places[group.from..group.to])
  source.moving_cursors_keeps_names(before.places, after.places, group.from, group.to)
  stay_waiting(source, before, after, pending, group.to)
  still_precedes(source, before, after, group.from, group.to, group.from, group.to)
  prove every at in 0..part.size {
    0
      <= ties.reads_left(names, next.stage, source.bookmark(part[at]), next.may_leap)
      <= next.max_reads
  }

  prove every i in 0..part.size {
    every j in 0..part.size {
      ties.tie(names, next.stage, source.bookmark(part[i]), source.bookmark(part[j]))
    }
  }
}
