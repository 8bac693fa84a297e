part of buckets

proof fn offsets_are_places(source: Source, offsets: [Int]) {
  require source.can_pack_offsets(), source.names.has_all(offsets)
  claim every offset in offsets {
    source.bookmark(offset) == Bookmark { start: offset, cursor: offset }
  }
}

// Runs

spec fn run_end(starts: [Int], run: Int, end: Int) -> Int { starts.get(run + 1) else end }

spec fn is_run(names: Names, offsets: [Int], from: Int, to: Int) -> Bool {
  opaque

  0 <= from <= to <= offsets.size and is_in_order(names, offsets[from..to])
}

// The offsets before `end` are in order from each of `starts` to the next.
spec fn are_runs(names: Names, offsets: [Int], starts: [Int], end: Int) -> Bool {
  0 <= end <= offsets.size
    and run_end(starts, -1, end) == 0
    and (every j in 0..starts.size {
      every i in 0..j { starts[i] <= starts[j] }
    })
    and every run, start in starts {
      0 <= start <= end and is_run(names, offsets, start, run_end(starts, run, end))
    }
}

proof fn runs_stay(names: Names, before: [Int], after: [Int], starts: [Int], from: Int, to: Int) {
  require are_runs(names, before, starts, from), names.has_all(before)
  require from <= to <= before.size, after.size == before.size
  require after[..from] == before[..from], after[to..] == before[to..]
  require is_permutation(after[from..to], before[from..to])
  claim are_runs(names, after, starts, from)
  claim is_permutation(after, before) and names.has_all(after)
}

proof fn last_run(names: Names, offsets: [Int], starts: [Int], end: Int) {
  require are_runs(names, offsets, starts, end)
  claim if starts.last() is some(start) {
    are_runs(names, offsets, starts[..starts.size - 1], start)
      and is_in_order(names, offsets[start..end])
  }
}

// Chunks

spec fn offsets_in<S: Stored>(stored: [S]) -> [Int] {
  opaque

  claim result.size == stored.size
    and every at in 0..stored.size { result[at] == stored[at].offset() }

  stored.map(each => each.offset())
}

spec fn are_chunk_bounds(bounds: [Int], count: Int) -> Bool {
  bounds.size > 0
    and bounds[0] == 0
    and bounds[bounds.size - 1] == count
    and (every bound in bounds { 0 <= bound <= count })
    and every at in 1..bounds.size { 0 <= bounds[at] - bounds[at - 1] < 1 << 16 }
}

spec fn is_split_chunk(
  names: Names,
  plan: Plan,
  before: [Int],
  after: [Int],
  outcome: Outcome,
) -> Bool {
  is_permutation(after, before) and plan.has_split(names, outcome, after)
}

spec fn are_split(
  names: Names,
  plan: Plan,
  offsets: [Int],
  chunk_bounds: [Int],
  outcomes: [Outcome],
) -> Bool {
  are_chunk_bounds(chunk_bounds, offsets.size)
    and outcomes.size == chunk_bounds.size - 1
    and every chunk, outcome in outcomes {
      plan.has_split(names, outcome, offsets[chunk_bounds[chunk]..chunk_bounds[chunk + 1]])
    }
}

proof fn chunks_join(before: [Int], after: [Int], bounds: [Int], end: Int) {
  require before.size == after.size, are_chunk_bounds(bounds, before.size), 0 <= end < bounds.size
  require every chunk in 0..bounds.size - 1 {
    is_permutation(
      after[bounds[chunk]..bounds[chunk + 1]],
      before[bounds[chunk]..bounds[chunk + 1]],
    )
  }

  decreases end
  claim is_permutation(after[..bounds[end]], before[..bounds[end]])

  if end > 0 { chunks_join(before, after, bounds, end - 1) }
}

// Buckets

spec fn in_buckets(names: Names, plan: Plan, offsets: [Int], from: Int, to: Int) -> [Int] {
  opaque

  offsets.filter(offset => from <= plan.bucket_of(names, offset) < to)
}

proof fn in_all_or_none(names: Names, plan: Plan, offsets: [Int], from: Int, to: Int) {
  spec found = in_buckets(names, plan, offsets, from, to)
  claim if every offset in offsets { from <= plan.bucket_of(names, offset) < to } {
    found == offsets
  }

  claim if every offset in offsets { not from <= plan.bucket_of(names, offset) < to } {
    found.size == 0
  }

  claim every offset in found {
    offsets.has(offset) and from <= plan.bucket_of(names, offset) < to
  }
}

proof fn buckets_join(names: Names, plan: Plan, offsets: [Int], bucket: Int) {
  require bucket >= 0

  spec earlier = in_buckets(names, plan, offsets, 0, bucket)
  spec own = in_buckets(names, plan, offsets, bucket, bucket + 1)
  spec both = in_buckets(names, plan, offsets, 0, bucket + 1)

  decreases offsets.size

  claim is_permutation(earlier + own, both) and earlier.size + own.size == both.size

  if offsets.size > 0 {
    (rest, last) = (offsets[..offsets.size - 1], offsets[offsets.size - 1..])
    buckets_join(names, plan, rest, bucket)
  }
}

proof fn chunk_has_buckets(
  names: Names,
  plan: Plan,
  outcome: Outcome,
  offsets: [Int],
  from: Int,
  to: Int,
) {
  require plan.has_split(names, outcome, offsets), 0 <= from <= to <= plan.bucket_count()
  claim in_buckets(names, plan, offsets, from, to)
    == offsets[Int(outcome.bounds[from])..Int(outcome.bounds[to])]

  (low, high) = (Int(outcome.bounds[from]), Int(outcome.bounds[to]))

  in_all_or_none(names, plan, offsets[..low], from, to)
  in_all_or_none(names, plan, offsets[high..], from, to)
}

// What one more chunk adds to some buckets.
proof fn adds_chunk(
  names: Names,
  plan: Plan,
  offsets: [Int],
  chunk_bounds: [Int],
  outcomes: [Outcome],
  chunk: Int,
  from: Int,
  to: Int,
) {
  require are_split(names, plan, offsets, chunk_bounds, outcomes),
    0 <= chunk < outcomes.size,
    0 <= from <= to <= plan.bucket_count()

  spec start = chunk_bounds[chunk]
  spec end = chunk_bounds[chunk + 1]
  spec bounds = outcomes[chunk].bounds
  claim start + bounds[from] <= start + bounds[to] <= end
  claim in_buckets(names, plan, offsets[..end], from, to)
    == in_buckets(names, plan, offsets[..start], from, to)
      + offsets[start + bounds[from]..start + bounds[to]]

  chunk_has_buckets(names, plan, outcomes[chunk], offsets[start..end], from, to)
}

// The sum of one bound in the chunks before `end`.
spec fn total(outcomes: [Outcome], bucket: Int, end: Int) -> Int {
  claim result >= 0

  if 0 < end <= outcomes.size {
    total(outcomes, bucket, end - 1) + (outcomes[end - 1].bounds.get(bucket) else 0)
  } else {
    0
  }
}

proof fn total_counts(
  names: Names,
  plan: Plan,
  offsets: [Int],
  chunk_bounds: [Int],
  outcomes: [Outcome],
  bucket: Int,
  end: Int,
) {
  require are_split(names, plan, offsets, chunk_bounds, outcomes),
    0 <= end <= outcomes.size,
    0 <= bucket <= plan.bucket_count()
  decreases end
  claim total(outcomes, bucket, end)
    == in_buckets(names, plan, offsets[..chunk_bounds[end]], 0, bucket).size
    <= chunk_bounds[end]

  if end > 0 {
    total_counts(names, plan, offsets, chunk_bounds, outcomes, bucket, end - 1)
    adds_chunk(names, plan, offsets, chunk_bounds, outcomes, end - 1, 0, bucket)
  }
}

proof fn totals_are_bounds(
  names: Names,
  plan: Plan,
  offsets: [Int],
  chunk_bounds: [Int],
  outcomes: [Outcome],
) {
  require are_split(names, plan, offsets, chunk_bounds, outcomes)
  claim every bucket in 0..plan.bucket_count() + 1 {
    total(outcomes, bucket, outcomes.size)
      == in_buckets(names, plan, offsets, 0, bucket).size
      <= offsets.size
  } by {
    total_counts(names, plan, offsets, chunk_bounds, outcomes, bucket, outcomes.size)
  }

  claim every bucket in 1..plan.bucket_count() + 1 {
    in_buckets(names, plan, offsets, 0, bucket - 1).size
      <= in_buckets(names, plan, offsets, 0, bucket).size
  }
}

proof fn offset_is_covered(
  names: Names,
  plan: Plan,
  offsets: [Int],
  chunk_bounds: [Int],
  outcomes: [Outcome],
  at: Int,
  end: Int,
) {
  require are_split(names, plan, offsets, chunk_bounds, outcomes),
    0 <= end <= outcomes.size,
    0 <= at < chunk_bounds[end]
  decreases end
  claim names.has(offsets[at]) and plan.is_covered(names, outcomes, offsets[at])
  claim 0 <= plan.bucket_of(names, offsets[at]) < plan.bucket_count()

  from = chunk_bounds[end - 1]
  if at < from {
    offset_is_covered(names, plan, offsets, chunk_bounds, outcomes, at, end - 1)
  }
}

proof fn all_are_in_buckets(
  names: Names,
  plan: Plan,
  offsets: [Int],
  chunk_bounds: [Int],
  outcomes: [Outcome],
) {
  require are_split(names, plan, offsets, chunk_bounds, outcomes)
  claim names.has_all(offsets)
    and every offset in offsets { plan.is_covered(names, outcomes, offset) }
  claim in_buckets(names, plan, offsets, 0, plan.bucket_count()) == offsets

  prove every at, offset in offsets {
    names.has(offset)
      and plan.is_covered(names, outcomes, offset)
      and 0 <= plan.bucket_of(names, offset) < plan.bucket_count()
  } by {
    offset_is_covered(names, plan, offsets, chunk_bounds, outcomes, at, outcomes.size)
  }
}

spec fn is_sorted_from(names: Names, sorted: [Int], given: [Int]) -> Bool {
  opaque

  is_permutation(sorted, given) and is_in_order(names, sorted)
}

proof fn adds_bucket(
  names: Names,
  plan: Plan,
  offsets: [Int],
  chunk_bounds: [Int],
  outcomes: [Outcome],
  bucket: Int,
  earlier: [Int],
  own: [Int],
) {
  require plan.is_sound(names), are_split(names, plan, offsets, chunk_bounds, outcomes), bucket >= 0
  require is_sorted_from(names, earlier, in_buckets(names, plan, offsets, 0, bucket))
  require is_permutation(own, in_buckets(names, plan, offsets, bucket, bucket + 1)),
    is_in_order(names, own)
  claim is_sorted_from(names, earlier + own, in_buckets(names, plan, offsets, 0, bucket + 1))

  all_are_in_buckets(names, plan, offsets, chunk_bounds, outcomes)
  prove every a in earlier {
    every b in own { standing(names, a) < standing(names, b) }
  } by {
    plan.buckets_are_in_order(names, a, b)
  }
}

// One bucket

spec fn range_of(chunk_bounds: [Int], outcomes: [Outcome], bucket: Int, chunk: Int) -> (Int, Int) {
  require 0 <= chunk < outcomes.size

  (start, bounds) = (chunk_bounds.get(chunk) else 0, outcomes[chunk].bounds)
  (start + (bounds.get(bucket) else 0), start + (bounds.get(bucket + 1) else 0))
}

spec fn have_ranges(chunk_bounds: [Int], outcomes: [Outcome], bucket: Int, count: Int) -> Bool {
  outcomes.size < chunk_bounds.size and every chunk, outcome in outcomes {
    (from, to) = range_of(chunk_bounds, outcomes, bucket, chunk)
    0 <= bucket < outcome.bounds.size - 1 and 0 <= from <= to <= count
  }
}

spec fn gathered(
  offsets: [Int],
  chunk_bounds: [Int],
  outcomes: [Outcome],
  bucket: Int,
  end: Int,
) -> [Int] {
  if not 0 < end <= outcomes.size { return [] }
  (from, to) = range_of(chunk_bounds, outcomes, bucket, end - 1)
  earlier = gathered(offsets, chunk_bounds, outcomes, bucket, end - 1)
  if 0 <= from <= to <= offsets.size { earlier + offsets[from..to] } else { earlier }
}

proof fn gathered_grows(
  offsets: [Int],
  chunk_bounds: [Int],
  outcomes: [Outcome],
  bucket: Int,
  from: Int,
  to: Int,
) {
  require 0 <= from <= to <= outcomes.size
  decreases to
  claim gathered(offsets, chunk_bounds, outcomes, bucket, from).size
    <= gathered(offsets, chunk_bounds, outcomes, bucket, to).size

  if from < to {
    gathered_grows(offsets, chunk_bounds, outcomes, bucket, from, to - 1)
  }
}

proof fn gathers_the_bucket(
  names: Names,
  plan: Plan,
  offsets: [Int],
  chunk_bounds: [Int],
  outcomes: [Outcome],
  bucket: Int,
  end: Int,
) {
  require are_split(names, plan, offsets, chunk_bounds, outcomes),
    0 <= end <= outcomes.size,
    0 <= bucket < plan.bucket_count()
  decreases end
  claim have_ranges(chunk_bounds, outcomes, bucket, offsets.size)
  claim gathered(offsets, chunk_bounds, outcomes, bucket, end)
    == in_buckets(names, plan, offsets[..chunk_bounds[end]], bucket, bucket + 1)

  if end > 0 {
    gathers_the_bucket(names, plan, offsets, chunk_bounds, outcomes, bucket, end - 1)
    adds_chunk(names, plan, offsets, chunk_bounds, outcomes, end - 1, bucket, bucket + 1)
  }
}

spec fn tie_at_depth(names: Names, offsets: [Int], stage: keys.Stage, depth: Int) -> Bool {
  (every offset in offsets {
    Bookmark { start: offset, cursor: offset + depth }.is_in(names)
  })
    and every a in offsets {
      every b in offsets {
        ties.tie(
          names,
          stage,
          Bookmark { start: a, cursor: a + depth },
          Bookmark { start: b, cursor: b + depth },
        )
      }
    }
}

proof fn bucket_resumes(
  names: Names,
  plan: Plan,
  offsets: [Int],
  chunk_bounds: [Int],
  outcomes: [Outcome],
  bucket: Int,
) {
  require plan.is_sound(names), are_split(names, plan, offsets, chunk_bounds, outcomes)

  spec own = in_buckets(names, plan, offsets, bucket, bucket + 1)
  spec point = plan.resumes_at(bucket, outcomes)
  claim tie_at_depth(names, own, point.0, point.1)

  all_are_in_buckets(names, plan, offsets, chunk_bounds, outcomes)
  prove every a in own { Bookmark { start: a, cursor: a + point.1 }.is_in(names) } by {
    plan.bucket_ties(names, outcomes, a, a)
  }

  prove every a in own {
    every b in own {
      ties.tie(
        names,
        point.0,
        Bookmark { start: a, cursor: a + point.1 },
        Bookmark { start: b, cursor: b + point.1 },
      )
    }
  } by {
    plan.bucket_ties(names, outcomes, a, b)
  }
}

proof fn resumed_entries_tie(
  source: Source,
  entries: Entries,
  offsets: [Int],
  stage: keys.Stage,
  depth: Int,
) {
  require tie_at_depth(source.names, offsets, stage, depth), offsets.size <= entries.places.size
  require every at, offset in offsets {
    entries.places[at] >= 0
      and source.bookmark(entries.places[at]) == Bookmark { start: offset, cursor: offset + depth }
  }

  require source.can_pack_names(offsets)
  require every at in offsets.size..entries.places.size { source.can_advance(entries.places[at]) }
  claim source.can_advance_all(entries.places)
    and multikey.all_tie(source, stage, entries.places[..offsets.size])
  claim source.starts(entries.places[..offsets.size]) == offsets
}
