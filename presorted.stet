// A shortcut for offsets that start with a long run that's already in order, as a listing does
// when a few names have been added to it. Only the rest have to be sorted, and then merged in.

import parallel
import ./compare { goes_before }
import ./names { Names }

// How many names a core checks at a time.
const check_size = 1 << 14

// How many names ahead the text is fetched.
const lookahead = 64

// How many searches take their steps together, so that they wait for memory together.
const batch_size = 64

// Moving the kept offsets is limited by memory, so more cores than this wouldn't help.
const part_count = 4

// Returns how many of the first offsets are in order, or 0 if they're too few to be worth keeping.
// Merging a name in costs about twice as much as sorting it.
pub fn count_kept(names: Names, offsets: [Int]) -> Int {
  count = count_in_order(names, offsets)
  if offsets.size - count <= offsets.size / 8 { count } else { 0 }
}

// Merges the offsets before `kept` with the rest. Both have to be in order.
pub fn merge(names: Names, edit offsets: [Int], kept: Int) {
  require 0 <= kept <= offsets.size
  tested claim is_permutation(offsets, old offsets)

  if kept == 0 or kept == offsets.size { return }
  added = copy offsets[kept..]
  var ranks = List.filled(added.size, 0)
  ranks.parallel_chunks(batch_size, (from, edit batch) => {
    find_ranks(names, offsets[..kept], added[from..from + batch.size], edit batch)
  })

  // Each part of the result takes an equal share of the added names. The kept ones all move up, so
  // a part's first few come from the parts before it, and are copied before anything moves.
  firsts = List.filled_by(part_count + 1, part => part * added.size / part_count)
  bounds = firsts.map(first => if first < added.size { ranks[first] + first } else { offsets.size })
  incoming = List.filled_by(part_count, part => {
    from = bounds[part] - firsts[part]
    copy offsets[from..min(bounds[part], bounds[part + 1] - firsts[part + 1])]
  })

  parallel.parts(edit offsets, bounds, (part, edit merged) => {
    (first, last) = (firsts[part], firsts[part + 1])
    fill_part(edit merged, incoming[part], added[first..last], ranks[first..last])
  })
}

// The kept offsets of this part are `incoming` and then the first of `merged`. It starts with an
// added one.
fn fill_part(edit merged: [Int], incoming: [Int], added: [Int], ranks: [Int]) {
  var end = merged.size - added.size
  for at in reverse 0..added.size {
    from = ranks[at] - ranks[0]
    middle = incoming.size.clamp(from, end)
    if middle < end {
      merged.copy_items(middle - incoming.size, middle + at + 1, end - middle)
    }

    if from < middle {
      merged[from + at + 1..middle + at + 1].copy_from(incoming[from..middle])
    }

    merged[from + at] = added[at]
    end = from
  }
}

fn count_in_order(names: Names, offsets: [Int]) -> Int {
  // Most input is out of order from the start, and no other core need hear of it.
  first = count_rising(names, offsets.first_items(check_size))
  if first < check_size { return first }

  // Each chunk includes the first name of the next.
  counts = parallel.filled_by(offsets.size.ceil_div(check_size), chunk => {
    count_rising(names, offsets[chunk * check_size..].first_items(check_size + 1))
  })

  last = counts.find_where(count => count <= check_size) else panic("the last chunk is short")
  last * check_size + counts[last]
}

simd fn count_rising(names: Names, offsets: [Int]) -> Int {
  for at in 1..offsets.size {
    if offsets.get(at + lookahead) is some(ahead) { names.prefetch(ahead, 128) }
    if goes_before(names, offsets[at], offsets[at - 1]) { return at }
  }

  offsets.size
}

// Finds how many of `sorted` go before each of `added`, which is in order too.
simd fn find_ranks(names: Names, sorted: [Int], added: [Int], edit ranks: [Int]) {
  require 0 < added.size == ranks.size

  // The first and last names narrow the search for all of them.
  from = sorted.partition_point(offset => goes_before(names, offset, added[0]))
  var size = 1
  while from + size < sorted.size
      and goes_before(names, sorted[from + size], added[added.size - 1]) {
    size *= 2
  }

  // Each name's rank is from `ranks[at]` to `size` more than that.
  size = min(size, sorted.size - from)
  ranks.fill(from)
  while size > 0 {
    half = size / 2
    for rank in ranks { sorted.prefetch(rank + half) }
    for rank in ranks { names.prefetch(sorted[rank + half], 128) }
    for at, offset in added {
      ranks[at] += (size - half) * Int(goes_before(names, sorted[ranks[at] + half], offset))
    }

    size = half
  }
}
