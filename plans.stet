// The first splits of a large sort. Their pivots are chosen ahead, by running the quicksort on a
// sample. Every chunk of the input can then take the same splits by itself, on any core and while
// its names are in that core's cache, and the chunks' parts add up to what one big split would have
// made.

part proofs/plans

import ./entries { Entries, choose_pivot, key_after_split }
import ./keys { Stage }
import ./leaps { Prefix, no_prefix }
import ./names { Names }
import ./places { Bookmark }
import ./reading { find_prefix, has_read, read_keys }
import ./rewinding { rewind }
import ./sources { Source }
import ./text_order { standing }
import ./ties { Keyed }

// How many steps a plan may take for each bucket that it aims at, and how many more in all.
const steps_per_bucket = 16
const spare_steps = 64

// A Windows path that fills a bucket by itself also takes a rewind, a read and a split for its
// marks, and two more buckets have to be ended.
const steps_for_marks = 5

// The steps are in the order that a recursive sort would take them. Each works on the first range
// that isn't a bucket yet, so the buckets are in order too.
pub type Plan {
  steps: List<Step> = [],
  reads: List<Read> = [],
  // For each bucket, the number of the last read that its names took part in.
  last_reads: List<Int?> = [],
}

type Step = read_keys(Int) | rewind(Stage) | split(u64) | end_bucket

// `depth` is how far into its name the first cursor was, and `earlier` is the read before this one.
data Read { stage: Stage, prefix: Prefix, depth: Int, earlier: Int? }

// What a plan did with one chunk.
pub data Outcome {
  // Where each bucket's names start, and last where the chunk ends.
  bounds: List<u16>,
  // For each read, whether its cursors were all at its depth. Leading zeros can make them differ.
  is_level: List<Bool>,
}

// A range of the sample that's still to be planned for.
data Span { from: Size, to: Size, stage: Stage, last_read: Int?, next: Next }

type Next = read_first | after_tie(u64) | split

// Any name that takes the steps ends up in a bucket, whether or not it was in the sample.
pub spec fn Plan.is_sound(self, names: Names) -> Bool { @is_building(names, []) }

pub spec fn Plan.bucket_of(self, names: Names, offset: Int) -> Int {
  @track(names, offset, @steps.size).node
}

pub spec fn Plan.describes(self, outcome: Outcome, count: Int) -> Bool {
  outcome.is_level.size == @reads.size
    and outcome.bounds.size == @bucket_count() + 1
    and outcome.bounds[0] == 0
    and outcome.bounds[@bucket_count()] == count
    and every j in 0..outcome.bounds.size {
      every i in 0..j { outcome.bounds[i] <= outcome.bounds[j] }
    }
}

// A chunk's offsets are in the order of their buckets, and `outcome` tells the truth about them.
pub spec fn Plan.has_split(self, names: Names, outcome: Outcome, offsets: [Int]) -> Bool {
  opaque

  claim if result { @describes(outcome, offsets.size) }

  @describes(outcome, offsets.size) and every at, offset in offsets {
    bucket = @bucket_of(names, offset)
    names.has(offset)
      and 0 <= bucket < @bucket_count()
      and outcome.bounds[bucket] <= at < outcome.bounds[bucket + 1]
      and @is_level_for(names, outcome.is_level, offset, @steps.size)
  }
}

// The reads that every chunk found level were level for this name too.
pub spec fn Plan.is_covered(self, names: Names, outcomes: [Outcome], offset: Int) -> Bool {
  opaque

  names.has(offset)
    and any outcome in outcomes { @is_level_for(names, outcome.is_level, offset, @steps.size) }
}

// Plans for buckets that have at most `per_bucket` of the sample's offsets each.
pub fn Plan.new(source: Source, sample: [Int], per_bucket: Size) -> Plan {
  require per_bucket >= 2
  proved require source.can_pack_names(sample)
  claim result.is_sound(source.names)
  claim never panics
  claim terminates

  var plan = Plan {}, entries = source.entries_for(sample)

  // Every chunk pays for every step, so unlucky pivots and huge names get larger buckets instead.
  // A span may only spend what the sample has earned up to its end, which leaves the later names
  // their share. Otherwise those would fall into a few huge buckets, each for one core.
  allowance = steps_per_bucket + if source.names.is_windows() { steps_for_marks } else { 0 }
  spec max_steps = allowance * sample.size / per_bucket + spare_steps
  var pending: List<Span> = [
    Span { from: 0, to: sample.size, stage: :pieces, last_read: none, next: :read_first },
  ]
  proof plan.starts_building(source.names, pending)
  while pending.pop() is some(span) {
    invariant source.can_sort(entries) and entries.count() == sample.size
    invariant every waiting in pending { waiting.from <= waiting.to <= sample.size }
    invariant plan.is_building(source.names, pending)
    decreases (max(0, max_steps - plan.steps.size), pending.size)

    spec before = plan
    spec rest = pending
    step_limit = allowance * span.to / per_bucket + spare_steps
    if span.to - span.from <= per_bucket or plan.steps.size >= step_limit {
      plan.end_bucket(span)
      proof plan.goes_on(source.names, before, rest, span, [])
      continue
    }

    match span.next {
      :read_first => {
        keyed = plan.read_keys(source, edit entries, span, true)
        proof plan.goes_on(source.names, before, rest, span, [keyed])
        pending.push(keyed)
      }
      :after_tie(key) => {
        stage = span.stage.after(source.names, key) else {
          plan.end_bucket(span)
          proof plan.goes_on(source.names, before, rest, span, [])
          continue
        }

        spec var tied = span
        if span.stage.rewinds_for(stage) {
          rewind(source, edit entries.places[span.from..span.to], stage)
          plan.steps.push(:rewind(stage))
          spec tied = Span { ..span, stage, next: :read_first }
          proof plan.goes_on(source.names, before, rest, span, [tied])
        }

        spec rewound = plan
        keyed = plan.read_keys(source, edit entries, Span { ..span, stage }, leaps.may_follow(key))
        proof plan.goes_on(source.names, rewound, rest, tied, [keyed])
        pending.push(keyed)
      }
      :split => {
        pivot = choose_pivot(entries.keys[span.from..span.to])
        spec unsplit = entries.places
        (from, to) = entries.split(span.from, span.to, pivot)
        proof source.reordering_keeps_names(unsplit, entries.places, span.from, span.to)
        plan.steps.push(:split(pivot))
        spans = [
          Span { ..span, from: to },
          Span { ..span, from, to, next: :after_tie(pivot) },
          Span { ..span, to: from },
        ]
        proof plan.goes_on(source.names, before, rest, span, spans)
        pending.extend(spans)
      }
    }
  }

  plan
}

pub fn Plan.bucket_count(self) -> Size { @last_reads.size }

// Reorders the first `count` entries by bucket.
pub fn Plan.follow(self, source: Source, edit entries: Entries, count: u16) -> Outcome {
  proved require @is_sound(source.names), source.can_sort(entries), entries.count() == count
  proved require every at in 0..Int(count) {
    source.bookmark(entries.places[at]).cursor == source.bookmark(entries.places[at]).start
  }

  claim source.keeps_names((old entries).places, entries.places, 0, count)
  claim @has_split(source.names, result, source.starts(entries.places[..count]))
  claim never panics
  claim terminates

  var outcome = Outcome { bounds: [0], is_level: [] }, ends: List<Size> = [count], from: Size = 0
  outcome.bounds.reserve_exact(@bucket_count())
  for time, step in @steps {
    invariant @is_following(source, entries, outcome, ends, time)
      and outcome.bounds.last() == u16.of(from)

    spec before = entries
    spec earlier = outcome
    spec earlier_ends = ends
    proof @can_take_step(source, entries, outcome, ends, time)
    to = ends[ends.size - 1]
    spec first = from
    match step {
      :read_keys(number) => {
        reading = @reads[number]
        is_level = source.are_at_depth(entries.places[from..to], reading.depth)
        outcome.is_level.push(is_level)
        read_keys(source, edit entries, from, to, reading.stage, reading.prefix)
        proof @follows_read(source, before, entries, earlier, outcome, ends, time, number, is_level)
      }
      :rewind(stage) => {
        rewind(source, edit entries.places[from..to], stage)
        proof @follows_rewind(source, before, entries, outcome, ends, time, stage)
      }
      :split(pivot) => {
        (equal_from, equal_to) = entries.split(from, to, pivot)
        ends.push(equal_to)
        ends.push(equal_from)
        proof @follows_split(
          source, before, entries, outcome, earlier_ends, ends, time, pivot, equal_from, equal_to,
        )
      }
      :end_bucket => {
        outcome.bounds.push(u16(to))
        from = to
        ends.pop()
        proof @follows_end(source, entries, earlier, outcome, earlier_ends, ends, time)
      }
    }

    proof source.still_keeps_names(
      (old entries).places,
      before.places,
      entries.places,
      0,
      count,
      first,
      to,
    )
  }

  proof @has_followed(source, entries, outcome, ends)
  outcome
}

// Returns the stage and the depth up to which a bucket's names are known to tie.
pub fn Plan.resume_point(self, bucket: Int, outcomes: [Outcome]) -> (Stage, Int) {
  proved require 0 <= bucket < @bucket_count(), @is_linked()
  proved require every outcome in outcomes { outcome.is_level.size == @reads.size }
  claim result == @resumes_at(bucket, outcomes)
  claim never panics
  claim terminates

  var next = @last_reads[bucket]
  while next is some(number) {
    decreases 1 + (next else -1)

    reading = @reads[number]
    if outcomes.all(outcome => outcome.is_level[number]) { return (reading.stage, reading.depth) }
    next = reading.earlier
  }

  (:pieces, 0)
}

fn Plan.read_keys(
  edit self,
  source: Source,
  edit entries: Entries,
  span: Span,
  may_leap: Bool,
) -> Span {
  proved require source.can_sort(entries), span.from < span.to <= entries.count()
  claim source.can_sort(entries) and entries.has_sizes_of(old entries)
  claim result == Span { ..span, last_read: old @reads.size, next: :split }
  claim @steps == old @steps + [:read_keys(old @reads.size)] and @last_reads == old @last_reads
  claim @reads.size == old @reads.size + 1 and @reads[..old @reads.size] == old @reads
  claim @reads[old @reads.size].is_for(source.names, span.stage, span.last_read)
  claim never panics
  claim terminates

  places = entries.places[span.from..span.to]
  prefix = if may_leap { find_prefix(source, places, span.stage) } else { no_prefix }
  number = @reads.size
  @reads.push(Read {
    stage: span.stage,
    prefix,
    depth: source.packing.depth(places[0]),
    earlier: span.last_read,
  })

  @steps.push(:read_keys(number))
  read_keys(source, edit entries, span.from, span.to, span.stage, prefix)
  Span { ..span, last_read: number, next: :split }
}

fn Plan.end_bucket(edit self, span: Span) {
  @steps.push(:end_bucket)
  @last_reads.push(span.last_read)
}
