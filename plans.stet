// The first splits of a large sort. Their pivots are chosen ahead, by running the quicksort on a
// sample. Every chunk of the input can then take the same splits by itself, on any core and while
// its names are in that core's cache, and the chunks' parts add up to what one big split would have
// made.

import ./entries { Entries, choose_pivot }
import ./keys { Stage }
import ./leaps { Prefix, no_prefix }
import ./reading { Source }

// The steps are in the order that a recursive sort would take them. Each works on the first range
// that isn't a bucket yet, so the buckets are in order too.
pub type Plan {
  steps: List<Step> = [],
  reads: List<Read> = [],
  // For each bucket, the number of the last read that its names took part in.
  last_reads: List<Int?> = [],
}

type Step = read_keys(Int) | rewind | split(u64) | end_bucket

// `depth` is how far into its name the first cursor was, and `earlier` is the read before this one.
data Read { stage: Stage, prefix: Prefix, depth: Int, earlier: Int? }

// What a plan did with one chunk.
pub data Outcome {
  // Where each bucket's names start, and last where the chunk ends.
  bounds: List<u16>,
  // For each read, whether its cursors were all at its depth. Leading zeros can make them differ.
  is_level: List<Bool>,
}

// A range of the sample that's still to be planned for.
data Part { from: Size, to: Size, stage: Stage, last_read: Int?, next: Next }

type Next = read_first | after_tie(u64) | split

// Plans for buckets that have at most `per_bucket` of the sample's offsets each.
pub fn Plan.new(source: Source, sample: [Int], per_bucket: Size) -> Plan {
  require per_bucket >= 2

  var plan = Plan {}, entries = Entries(sample.size)
  entries.places[..sample.size].copy_from(sample)

  // Every chunk pays for every step, so unlucky pivots and huge names get larger buckets instead.
  max_steps = 16 * sample.size / per_bucket + 64
  var pending: List<Part> = [
    Part { from: 0, to: sample.size, stage: :pieces, last_read: none, next: :read_first },
  ]
  while pending.pop() is some(part) {
    if part.to - part.from <= per_bucket or plan.steps.size >= max_steps {
      plan.end_bucket(part)
      continue
    }

    match part.next {
      :read_first => pending.push(plan.read_keys(source, edit entries, part, true))
      :after_tie(key) => {
        stage = part.stage.after(key) else {
          plan.end_bucket(part)
          continue
        }

        if part.stage is :pieces and stage is :spelling {
          source.rewind(edit entries.places[part.from..part.to])
          plan.steps.push(:rewind)
        }

        pending.push(
          plan.read_keys(source, edit entries, Part { ..part, stage }, leaps.may_follow(key))
        )
      }
      :split => {
        pivot = choose_pivot(entries.keys[part.from..part.to])
        (from, to) = entries.split(part.from, part.to, pivot)
        plan.steps.push(:split(pivot))
        pending.push(Part { ..part, from: to })
        pending.push(Part { ..part, from, to, next: :after_tie(pivot) })
        pending.push(Part { ..part, to: from })
      }
    }
  }

  plan
}

pub fn Plan.bucket_count(self) -> Size { @last_reads.size }

// Reorders the first `count` entries by bucket.
pub fn Plan.follow(self, source: Source, edit entries: Entries, count: u16) -> Outcome {
  var outcome = Outcome { bounds: [0], is_level: [] }, ends: List<Size> = [count], from: Size = 0
  outcome.bounds.reserve_exact(@bucket_count())
  for step in @steps {
    to = ends[ends.size - 1]
    match step {
      :read_keys(number) => {
        reading = @reads[number]
        outcome.is_level.push(source.are_at_depth(entries.places[from..to], reading.depth))
        source.read_keys(edit entries, from, to, reading.stage, reading.prefix)
      }
      :rewind => source.rewind(edit entries.places[from..to])
      :split(pivot) => {
        (equal_from, equal_to) = entries.split(from, to, pivot)
        ends.push(equal_to)
        ends.push(equal_from)
      }
      :end_bucket => {
        outcome.bounds.push(u16(to))
        from = to
        ends.pop()
      }
    }
  }

  outcome
}

// Returns the stage and the depth up to which a bucket's names are known to tie.
pub fn Plan.resume_point(self, bucket: Int, outcomes: [Outcome]) -> (Stage, Int) {
  var next = @last_reads[bucket]
  while next is some(number) {
    reading = @reads[number]
    if outcomes.all(outcome => outcome.is_level[number]) { return (reading.stage, reading.depth) }
    next = reading.earlier
  }

  (:pieces, 0)
}

fn Plan.read_keys(
  edit self,
  source: Source,
  edit entries: Entries,
  part: Part,
  may_leap: Bool,
) -> Part {
  places = entries.places[part.from..part.to]
  prefix = if may_leap { source.find_prefix(places, part.stage) } else { no_prefix }
  number = @reads.size
  @reads.push(Read {
    stage: part.stage,
    prefix,
    depth: source.packing.depth(places[0]),
    earlier: part.last_read,
  })

  @steps.push(:read_keys(number))
  source.read_keys(edit entries, part.from, part.to, part.stage, prefix)
  Part { ..part, last_read: number, next: :split }
}

fn Plan.end_bucket(edit self, part: Part) {
  @steps.push(:end_bucket)
  @last_reads.push(part.last_read)
}
