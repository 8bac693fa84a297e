// Spreads a sort over the cores. Each chunk of the offsets is split into buckets by one plan, and
// then each bucket's names are gathered from all the chunks and sorted.

part proofs/buckets

import parallel
import random
import ./entries { Entries }
import ./keys
import ./multikey
import ./names { Names }
import ./places { Bookmark, Packing }
import ./plans { Outcome, Plan }
import ./presorted
import ./sources { Source }
import ./text_order { is_in_order, standing }
import ./ties

// How many names a chunk has, and a bucket should have. A core's cache has room for about so many.
data Sizes { chunk: u16 where it > 0, bucket: Size where it > 0 }

const cache_sizes = Sizes { chunk: 16384, bucket: 16384 }

// With fewer buckets some cores would be idle, and with more a chunk's parts would be tiny.
const min_buckets = 16
const max_buckets = 1024

const samples_per_bucket = 16

// So few names are compared with each other sooner than their entries could be set up.
const max_compared = 16

// How many chunks ahead a bucket's names are fetched.
const lookahead = 8

// How an offset is kept while it waits for its bucket. Under 4 GiB of text, it takes half the room.
trait Stored: Plain {
  max_offset() -> Int
  from_offset(offset: Int) -> Self
  offset(self) -> Int
}

type Narrow { value: u32 }

Narrow is Stored {
  fn max_offset() -> Int { u32.max_value() }
  fn from_offset(offset: Int) -> Narrow { Narrow { value: u32(offset) } }
  fn offset(self) -> Int { @value }
}

type Wide { value: Int }

Wide is Stored {
  fn max_offset() -> Int { Int.max_value() }
  fn from_offset(offset: Int) -> Wide { Wide { value: offset } }
  fn offset(self) -> Int { @value }
}

pub fn sort(names: Names, edit offsets: [Int]) {
  proved require names.has_all(offsets)
  claim is_permutation(offsets, old offsets) and is_in_order(names, offsets)
  claim never panics
  claim terminates

  source = Source { names, packing: Packing(names.text.size.bit_width()) }
  sort_packed(source, edit offsets, cache_sizes)
}

fn sort_packed(source: Source, edit offsets: [Int], sizes: Sizes) {
  proved require source.can_pack_offsets(), source.names.has_all(offsets)
  claim is_permutation(offsets, old offsets) and is_in_order(source.names, offsets)
  claim never panics
  claim terminates

  if offsets.size <= max_compared {
    sort_by_inserting(source, edit offsets)
  } else if not source.packing.fits(source.names, offsets) {
    sort_by_merging(source, edit offsets)
  } else if offsets.size <= sizes.bucket {
    var entries = source.entries_for(offsets)

    multikey.sort(source, edit entries, :pieces, edit offsets)
  } else if source.packing.cursor_bits <= 32 {
    sort_by_plan<Narrow>(source, edit offsets, sizes)
  } else {
    sort_by_plan<Wide>(source, edit offsets, sizes)
  }
}

fn sort_by_inserting(source: Source, edit offsets: [Int]) {
  proved require source.can_pack_offsets(), source.names.has_all(offsets)
  claim is_permutation(offsets, old offsets) and is_in_order(source.names, offsets)
  claim never panics
  claim terminates

  proof offsets_are_places(source, offsets)
  multikey.sort_very_few(source, edit offsets, :pieces)
}

// This is much slower, so it's only for a list that has a huge name. `sort_with` might compare that
// with every other name, and read all of it each time, which `presorted.merge` never does.
fn sort_by_merging(source: Source, edit offsets: [Int]) {
  proved require source.can_pack_offsets(), source.names.has_all(offsets)
  proved require any offset in offsets { source.packing.is_huge(source.names, offset) }
  claim is_permutation(offsets, old offsets) and is_in_order(source.names, offsets)
  claim never panics
  claim terminates

  // The offsets before `end` are in sorted runs, each shorter than the one before it.
  var starts = List<Int>(), end = 0
  while end < offsets.size {
    invariant is_permutation(offsets, old offsets) and source.names.has_all(offsets)
    invariant are_runs(source.names, offsets, starts, end)
    decreases offsets.size - end

    var from = end
    end = min(end + max_compared, offsets.size)
    spec unsorted = offsets
    sort_by_inserting(source, edit offsets[from..end])
    proof runs_stay(source.names, unsorted, offsets, starts, from, end)
    while starts.last() is some(start) and (from - start <= end - from or end == offsets.size) {
      invariant is_permutation(offsets, old offsets) and source.names.has_all(offsets)
      invariant are_runs(source.names, offsets, starts, from) and from <= end
      invariant is_in_order(source.names, offsets[from..end])
      decreases starts.size

      spec unmerged = offsets
      proof last_run(source.names, offsets, starts, from)
      starts.pop()
      presorted.merge(source.names, edit offsets[start..end], from - start)
      from = start
      proof runs_stay(source.names, unmerged, offsets, starts, from, end)
    }

    starts.push(from)
  }
}

fn sort_by_plan<S: Stored>(source: Source, edit offsets: [Int], sizes: Sizes) {
  proved require source.can_pack_names(offsets), source.names.text.size <= S.max_offset()
  proved require offsets.size > 0
  claim is_permutation(offsets, old offsets) and is_in_order(source.names, offsets)
  claim never panics
  claim terminates

  wanted_buckets = (offsets.size / sizes.bucket).clamp(min_buckets, max_buckets)
  plan = Plan(source, sample_of(offsets, wanted_buckets * samples_per_bucket), samples_per_bucket)
  chunk_bounds = bounds_of_chunks(offsets.size, sizes.chunk)
  var waiting = List.filled(offsets.size, S.from_offset(0))
  outcomes = split_chunks(source, plan, offsets, chunk_bounds, edit waiting)
  sort_buckets(source, plan, waiting, chunk_bounds, outcomes, edit offsets)
}

fn bounds_of_chunks(count: Size, chunk_size: u16) -> List<Int> {
  proved require chunk_size > 0
  claim are_chunk_bounds(result, count)
  claim never panics
  claim terminates

  var bounds: List<Int> = [0], end = 0
  while end < count {
    decreases count - end

    end = min(end + chunk_size, count)
    bounds.push(end)
  }

  bounds
}

fn split_chunks<S: Stored>(
  source: Source,
  plan: Plan,
  offsets: [Int],
  chunk_bounds: [Int],
  edit waiting: [S],
) -> List<Outcome> {
  proved require source.can_pack_names(offsets),
    source.names.text.size <= S.max_offset(),
    plan.is_sound(source.names)
  proved require waiting.size == offsets.size, are_chunk_bounds(chunk_bounds, offsets.size)
  claim is_permutation(offsets_in(waiting), offsets)
  claim are_split(source.names, plan, offsets_in(waiting), chunk_bounds, result)
  claim never panics
  claim terminates

  outcomes = parallel.map_parts(edit waiting, chunk_bounds, (chunk, edit part) => {
    split_chunk(source, plan, offsets[chunk_bounds[chunk]..chunk_bounds[chunk + 1]], edit part)
  })

  prove every chunk in 0..outcomes.size {
    (from, to) = (chunk_bounds[chunk], chunk_bounds[chunk + 1])
    is_split_chunk(
      source.names,
      plan,
      offsets[from..to],
      offsets_in(waiting[from..to]),
      outcomes[chunk],
    )
  }

  prove every chunk in 0..outcomes.size {
    (from, to) = (chunk_bounds[chunk], chunk_bounds[chunk + 1])
    offsets_in(waiting[from..to]) == offsets_in(waiting)[from..to]
  }

  proof chunks_join(offsets, offsets_in(waiting), chunk_bounds, outcomes.size)
  outcomes
}

fn sort_buckets<S: Stored>(
  source: Source,
  plan: Plan,
  waiting: [S],
  chunk_bounds: [Int],
  outcomes: [Outcome],
  edit offsets: [Int],
) {
  spec given = offsets_in(waiting)
  proved require source.can_pack_names(given),
    plan.is_sound(source.names),
    offsets.size == waiting.size
  proved require are_split(source.names, plan, given, chunk_bounds, outcomes)
  claim is_permutation(offsets, given) and is_in_order(source.names, offsets)
  claim never panics
  claim terminates

  proof totals_are_bounds(source.names, plan, given, chunk_bounds, outcomes)
  bucket_bounds = add_up_bounds(outcomes, plan.bucket_count())
  parallel.parts(edit offsets, bucket_bounds, (bucket, edit part) => {
    spec earlier = offsets[..bucket_bounds[bucket]]
    proof buckets_join(source.names, plan, given, bucket)
    sort_bucket(source, plan, waiting, chunk_bounds, outcomes, bucket, edit part)
    proof adds_bucket(source.names, plan, given, chunk_bounds, outcomes, bucket, earlier, part)
  })

  proof all_are_in_buckets(source.names, plan, given, chunk_bounds, outcomes)
}

// Returns where each bucket starts in the result, and last where they end.
fn add_up_bounds(outcomes: [Outcome], bucket_count: Size) -> List<Int> {
  proved require every outcome in outcomes { outcome.bounds.size == bucket_count + 1 }
  proved require every bucket in 0..bucket_count + 1 {
    total(outcomes, bucket, outcomes.size) <= 1 << 56
  }

  claim result.size == bucket_count + 1
    and every bucket, bound in result { bound == total(outcomes, bucket, outcomes.size) }
  claim never panics

  var totals = List.filled(bucket_count + 1, 0)
  for chunk, outcome in outcomes {
    invariant totals.size == bucket_count + 1
      and every i, sum in totals { sum == total(outcomes, i, chunk) }

    for bucket, bound in outcome.bounds { totals[bucket] += bound }
  }

  totals
}

fn sort_bucket<S: Stored>(
  source: Source,
  plan: Plan,
  waiting: [S],
  chunk_bounds: [Int],
  outcomes: [Outcome],
  bucket: Int,
  edit offsets: [Int],
) {
  spec given = offsets_in(waiting)
  spec own = in_buckets(source.names, plan, given, bucket, bucket + 1)
  proved require source.can_pack_names(given),
    plan.is_sound(source.names),
    0 <= bucket < plan.bucket_count()
  proved require are_split(source.names, plan, given, chunk_bounds, outcomes),
    offsets.size == own.size
  claim is_permutation(offsets, own) and is_in_order(source.names, offsets)
  claim never panics
  claim terminates

  if offsets.is_empty() { return }
  var entries = source.new_entries(offsets.size)
  proof gathers_the_bucket(source.names, plan, given, chunk_bounds, outcomes, bucket, outcomes.size)
  gather(waiting, chunk_bounds, outcomes, bucket, edit entries.places[..offsets.size])
  (stage, depth) = plan.resume_point(bucket, outcomes)
  proof bucket_resumes(source.names, plan, given, chunk_bounds, outcomes, bucket)
  advance_all(source, edit entries.places[..offsets.size], depth)
  proof resumed_entries_tie(source, entries, own, stage, depth)
  multikey.sort(source, edit entries, stage, edit offsets)
}

// Turns offsets into places whose cursors are `depth` bytes into their names.
inline fn advance_all(source: Source, edit places: [Int], depth: Int) {
  proved require source.can_pack_names(places),
    every offset in places {
      Bookmark { start: offset, cursor: offset + depth }.is_in(source.names)
    }

  claim every at, place in places {
    place >= 0
      and source.bookmark(place)
        == Bookmark { start: (old places)[at], cursor: (old places)[at] + depth }
  }

  claim never panics

  for at in 0..places.size { places[at] = source.packing.advanced(places[at], depth) }
}

// The sample only affects the speed. It's irregular, so that a pattern in the input can't skew it.
fn sample_of(offsets: [Int], count: Size) -> List<Int> {
  proved require offsets.size > 0
  claim every offset in result { offsets.has(offset) }
  claim never panics
  claim terminates

  var rng = random.new(0)
  List.filled_by(count, _ => offsets[rng.below(offsets.size)])
}

fn split_chunk<S: Stored>(
  source: Source,
  plan: Plan,
  offsets: [Int],
  edit by_bucket: [S],
) -> Outcome {
  proved require source.can_pack_names(offsets),
    source.names.text.size <= S.max_offset(),
    plan.is_sound(source.names)
  proved require by_bucket.size == offsets.size < 1 << 16
  claim is_split_chunk(source.names, plan, offsets, offsets_in(by_bucket), result)
  claim never panics
  claim terminates

  var entries = source.entries_for(offsets)
  outcome = plan.follow(source, edit entries, u16(offsets.size))
  for at, edit stored in by_bucket {
    stored = S.from_offset(source.packing.start(entries.places[at]))
  }

  prove offsets_in(by_bucket) == source.starts(entries.places[..offsets.size])
  outcome
}

// Collects the offsets of one bucket from every chunk.
fn gather<S: Stored>(
  waiting: [S],
  chunk_bounds: [Int],
  outcomes: [Outcome],
  bucket: Int,
  edit offsets: [Int],
) {
  spec given = offsets_in(waiting)
  proved require have_ranges(chunk_bounds, outcomes, bucket, waiting.size)
  proved require offsets.size == gathered(given, chunk_bounds, outcomes, bucket, outcomes.size).size
  claim offsets == gathered(given, chunk_bounds, outcomes, bucket, outcomes.size)
  claim never panics

  ranges = List.filled_by(outcomes.size, chunk => {
    bounds = outcomes[chunk].bounds
    (chunk_bounds[chunk] + bounds[bucket], chunk_bounds[chunk] + bounds[bucket + 1])
  })

  var count = 0
  for chunk, (from, to) in ranges {
    invariant 0 <= count <= offsets.size
      and offsets[..count] == gathered(given, chunk_bounds, outcomes, bucket, chunk)

    if ranges.get(chunk + lookahead) is some(ahead) {
      waiting.prefetch(ahead.0)
      waiting.prefetch(ahead.1)
    }

    proof gathered_grows(given, chunk_bounds, outcomes, bucket, chunk + 1, outcomes.size)
    spec earlier = offsets[..count]
    for at, stored in waiting[from..to] {
      invariant count == earlier.size + at and offsets[..count] == earlier + given[from..from + at]

      offsets[count] = stored.offset()
      count += 1
    }
  }
}
