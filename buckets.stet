// Spreads a sort over the cores. Each chunk of the offsets is split into buckets by one plan, and
// then each bucket's names are gathered from all the chunks and sorted.

import parallel
import random
import ./compare
import ./entries { Entries }
import ./multikey
import ./names { Names }
import ./places { Packing }
import ./plans { Outcome, Plan }
import ./reading { Source }

// How many names a chunk has, and a bucket should have. A core's cache has room for about so many.
data Sizes { chunk: u16 where it > 0, bucket: Size where it > 0 }

const cache_sizes = Sizes { chunk: 16384, bucket: 16384 }

// With fewer buckets some cores would be idle, and with more a chunk's parts would be tiny.
const min_buckets = 16
const max_buckets = 1024

const samples_per_bucket = 16

// So few names are compared with each other sooner than their entries could be set up.
const max_compared = 16

// How many chunks ahead a bucket's names are fetched.
const lookahead = 8

// How an offset is kept while it waits for its bucket. Under 4 GiB of text, it takes half the room.
trait Stored: Plain {
  from_offset(offset: Int) -> Self
  offset(self) -> Int
}

type Narrow { value: u32 }

Narrow is Stored {
  fn from_offset(offset: Int) -> Narrow { Narrow { value: u32(offset) } }
  fn offset(self) -> Int { @value }
}

type Wide { value: Int }

Wide is Stored {
  fn from_offset(offset: Int) -> Wide { Wide { value: offset } }
  fn offset(self) -> Int { @value }
}

pub fn sort(names: Names, edit offsets: [Int]) {
  proved require every offset in offsets { 0 <= offset <= names.text.size }
  tested claim is_permutation(offsets, old offsets)

  source = Source { names, packing: Packing(names.text.size.bit_width()) }
  sort_packed(source, edit offsets, cache_sizes)
}

fn sort_packed(source: Source, edit offsets: [Int], sizes: Sizes) {
  proved require every offset in offsets { 0 <= offset <= source.names.text.size }

  if offsets.size <= max_compared {
    multikey.sort_very_few(source, edit offsets, has_pieces: true)
  } else if not source.packing.fits(source.names) {
    offsets.sort_with((a, b) => compare.goes_before_at_any_length(source.names, a, b))
  } else if offsets.size <= sizes.bucket {
    var entries = source.entries_for(offsets)
    multikey.sort(source, edit entries, :pieces, edit offsets)
  } else if source.packing.cursor_bits <= 32 {
    sort_by_plan<Narrow>(source, edit offsets, sizes)
  } else {
    sort_by_plan<Wide>(source, edit offsets, sizes)
  }
}

fn sort_by_plan<S: Stored>(source: Source, edit offsets: [Int], sizes: Sizes) {
  wanted_buckets = (offsets.size / sizes.bucket).clamp(min_buckets, max_buckets)
  plan = Plan(source, sample_of(offsets, wanted_buckets * samples_per_bucket), samples_per_bucket)

  chunk_size = Int(sizes.chunk)
  chunk_bounds = List.filled_by(
    offsets.size.ceil_div(chunk_size) + 1,
    chunk => min(chunk * chunk_size, offsets.size),
  )
  var waiting = List.filled(offsets.size, S.from_offset(0))
  outcomes = parallel.map_parts(edit waiting, chunk_bounds, (chunk, edit part) => {
    split_chunk(source, plan, offsets[chunk * chunk_size..][..part.size], edit part)
  })

  var bucket_bounds = List.filled(plan.bucket_count() + 1, 0)
  for outcome in outcomes {
    for bucket, bound in outcome.bounds { bucket_bounds[bucket] += bound }
  }

  parallel.parts(edit offsets, bucket_bounds, (bucket, edit part) => {
    if part.is_empty() { return }
    var entries = Entries(part.size)
    gather(waiting, chunk_size, outcomes, bucket, edit entries.places[..part.size])
    (stage, depth) = plan.resume_point(bucket, outcomes)
    for edit place in entries.places[..part.size] { place = source.packing.advanced(place, depth) }
    multikey.sort(source, edit entries, stage, edit part)
  })
}

// The sample only affects the speed. It's irregular, so that a pattern in the input can't skew it.
fn sample_of(offsets: [Int], count: Size) -> List<Int> {
  var rng = random.new(0)
  List.filled_by(count, _ => offsets[rng.below(offsets.size)])
}

fn split_chunk<S: Stored>(
  source: Source,
  plan: Plan,
  offsets: [Int],
  edit by_bucket: [S],
) -> Outcome {
  var entries = source.entries_for(offsets)
  outcome = plan.follow(source, edit entries, u16(offsets.size))
  for at, edit stored in by_bucket {
    stored = S.from_offset(source.packing.start(entries.places[at]))
  }

  outcome
}

// Collects the offsets of one bucket from every chunk.
fn gather<S: Stored>(
  waiting: [S],
  chunk_size: Size,
  outcomes: [Outcome],
  bucket: Int,
  edit offsets: [Int],
) {
  ranges = List.filled_by(outcomes.size, chunk => {
    bounds = outcomes[chunk].bounds
    (chunk * chunk_size + bounds[bucket], chunk * chunk_size + bounds[bucket + 1])
  })

  var count = 0
  for chunk, (from, to) in ranges {
    if ranges.get(chunk + lookahead) is some(ahead) {
      waiting.prefetch(ahead.0)
      waiting.prefetch(ahead.1)
    }

    for stored in waiting[from..to] {
      offsets[count] = stored.offset()
      count += 1
    }
  }
}
