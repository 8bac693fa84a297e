// A shortcut for offsets that start with a long run that's already in order, as a listing does
// when a few names have been added to it. Only the rest have to be sorted, and then merged in.

part proofs/presorted

import parallel
import ./compare { goes_before }
import ./names { Names }
import ./text_order { is_in_order, standing }

// How many names a core checks at a time.
const check_size = 1 << 14

// How many names ahead the text is fetched.
const lookahead = 64

// How many searches take their steps together, so that they wait for memory together.
const batch_size = 64

// Moving the kept offsets is limited by memory, so more cores than this wouldn't help.
const part_count = 4

// Returns how many of the first offsets are in order, or 0 if they're too few to be worth keeping.
// Merging a name in costs about twice as much as sorting it.
pub fn count_kept(names: Names, offsets: [Int]) -> Int {
  proved require names.has_all(offsets)
  claim 0 <= result <= offsets.size and is_in_order(names, offsets[..result])
  claim never panics
  claim terminates

  count = count_in_order(names, offsets)
  if offsets.size - count <= offsets.size / 8 { count } else { 0 }
}

// Merges the offsets before `kept` with the rest. Both have to be in order.
pub fn merge(names: Names, edit offsets: [Int], kept: Int) {
  require 0 <= kept <= offsets.size
  proved require names.has_all(offsets),
    is_in_order(names, offsets[..kept]),
    is_in_order(names, offsets[kept..])
  claim is_permutation(offsets, old offsets) and is_in_order(names, offsets)
  claim never panics
  claim terminates

  if kept == 0 or kept == offsets.size { return }
  added = copy offsets[kept..]
  ranks = find_all_ranks(names, offsets[..kept], added)
  insert_at_ranks(edit offsets, added, ranks)
  proof placed_are_merged(names, (old offsets)[..kept], added, ranks, offsets, added.size)
}

// Finds how many of `sorted` go before each of `added`, which is in order too.
//
// Each round ranks twice as many of the added names, by searching between the ranks of the round
// before. So a round's searches never overlap, and it compares no sorted name twice. That matters
// because a comparison may read all of a huge number, however short the other name is.
fn find_all_ranks(names: Names, sorted: [Int], added: [Int]) -> List<Int> {
  proved require can_search(names, sorted, added)
  claim are_ranks(names, sorted, added, result)
  claim never panics
  claim terminates

  var ranks = List<Int>()
  for round in reverse 0..added.size.bit_width() {
    invariant are_ranks_by_step(names, sorted, added, 1 << round, ranks)

    ranks = halve_step(names, sorted, added, 1 << round, ranks)
  }

  ranks
}

// Returns the rank of every `step`th added name, given those for twice that step.
fn halve_step(names: Names, sorted: [Int], added: [Int], step: Int, known: [Int]) -> List<Int> {
  proved require step > 0, can_search(names, sorted, added)
  proved require are_ranks_by_step(names, sorted, added, 2 * step, known)
  claim are_ranks_by_step(names, sorted, added, step, result)
  claim never panics
  claim terminates

  chosen = List.filled_by(added.size / step, at => added[(at + 1) * step - 1])
  proof chosen_have_gaps(names, sorted, added, step, chosen, known)
  fill_gaps(names, sorted, chosen, known)
}

// Returns the ranks of all of `added`, given those of its second name, its fourth and so on.
fn fill_gaps(names: Names, sorted: [Int], added: [Int], known: [Int]) -> List<Int> {
  proved require can_fill_gaps(names, sorted, added, known)
  claim are_ranks(names, sorted, added, result)
  claim never panics
  claim terminates

  var found = List.filled(added.size - known.size, 0)
  found.parallel_chunks(batch_size, (from, edit batch) => {
    find_ranks(names, sorted, added, known, from, edit batch)
  })

  prove every gap, rank in found { is_rank(names, sorted, added[2 * gap], rank, 0) }
  List.filled_by(added.size, at => if at % 2 == 0 { found[at / 2] } else { known[at / 2] })
}

// Moves the kept offsets up, and puts each added one after as many of them as its rank says.
fn insert_at_ranks(edit offsets: [Int], added: [Int], ranks: [Int]) {
  spec kept = (old offsets)[..max(0, (old offsets).size - added.size)]
  proved require 0 < added.size == ranks.size, added.size <= offsets.size, rise_to(ranks, kept.size)
  claim are_placed(offsets, kept, added, ranks, added.size)
  claim never panics
  claim terminates

  // Each part of the result takes an equal share of the added names. The kept ones all move up, so
  // a part's first few come from the parts before it, and are copied before anything moves.
  firsts = List.filled_by(part_count + 1, part => part * added.size / part_count)
  prove firsts[0] == 0 and firsts[part_count] == added.size
  prove every part in 0..part_count {
    0 <= firsts[part] <= firsts[part + 1] <= added.size and firsts[part] < added.size
  }

  bounds = firsts.map(first => if first < added.size { ranks[first] + first } else { offsets.size })
  prove every part in 0..part_count + 1 {
    bounds[part] == rank_at(ranks, firsts[part], kept.size) + firsts[part]
  }

  prove every part in 0..part_count {
    0 <= bounds[part] - firsts[part] <= bounds[part + 1] - firsts[part + 1] <= kept.size
  }

  incoming = List.filled_by(part_count, part => {
    from = bounds[part] - firsts[part]
    copy offsets[from..min(bounds[part], bounds[part + 1] - firsts[part + 1])]
  })

  prove every part in 0..part_count {
    incoming[part]
      == offsets[
        bounds[part] - firsts[part]..min(bounds[part], bounds[part + 1] - firsts[part + 1])
      ]
  }

  spec given = offsets
  proof unfold are_placed(offsets, kept, added, ranks, 0)
  parallel.parts(edit offsets, bounds, (part, edit merged) => {
    invariant are_placed(offsets, kept, added, ranks, firsts[part])
    invariant every at in bounds[part]..offsets.size { offsets[at] == given[at] }

    spec before = offsets
    (first, last) = (firsts[part], firsts[part + 1])
    spec own = kept[bounds[part] - first..bounds[part + 1] - last]
    prove (incoming[part] + merged)[..own.size] == own
    fill_part(edit merged, incoming[part], added[first..last], ranks[first..last])
    prove offsets[bounds[part]..bounds[part + 1]] == merged
    proof adds_part(before, offsets, kept, added, ranks, first, last)
  })
}

// The kept offsets of this part are `incoming` and then the first of `merged`. It starts with an
// added one.
fn fill_part(edit merged: [Int], incoming: [Int], added: [Int], ranks: [Int]) {
  spec kept = (incoming + old merged)[..max(0, (old merged).size - added.size)]
  proved require added.size == ranks.size <= merged.size
  proved require ranks.size == 0 or rise_to(ranks, ranks[0] + kept.size)
  claim every at in 0..added.size { is_in_part(merged, kept, added, ranks, at) }
  claim never panics
  claim terminates

  var end = merged.size - added.size
  for at in reverse 0..added.size {
    invariant end == rank_in_part(ranks, at, kept.size)
    invariant every i in 0..end + at { merged[i] == (old merged)[i] }

    from = ranks[at] - ranks[0]
    middle = incoming.size.clamp(from, end)
    if middle < end {
      merged.copy_items(middle - incoming.size, middle + at + 1, end - middle)
    }

    if from < middle {
      merged[from + at + 1..middle + at + 1].copy_from(incoming[from..middle])
    }

    merged[from + at] = added[at]

    end = from
  }
}

fn count_in_order(names: Names, offsets: [Int]) -> Int {
  proved require names.has_all(offsets)
  claim 0 <= result <= offsets.size and every at in 1..result { rises_at(names, offsets, at) }
  claim never panics
  claim terminates

  // Most input is out of order from the start, and no other core need hear of it.
  first = count_rising(names, offsets.first_items(check_size))
  if first < check_size { return first }

  // Each chunk includes the first name of the next.
  counts = parallel.filled_by(offsets.size.ceil_div(check_size), chunk => {
    count_rising(names, offsets[chunk * check_size..].first_items(check_size + 1))
  })

  last = counts.find_where(count => count <= check_size) else panic("the last chunk is short")
  prove every at in 1..last * check_size + counts[last] { rises_at(names, offsets, at) } by {
    chunk = (at - 1) / check_size
    prove at - chunk * check_size < counts[chunk]
  }

  last * check_size + counts[last]
}

simd fn count_rising(names: Names, offsets: [Int]) -> Int {
  proved require names.has_all(offsets)
  claim 0 <= result <= offsets.size and every at in 1..result { rises_at(names, offsets, at) }
  claim never panics
  claim terminates

  for at in 1..offsets.size {
    if offsets.get(at + lookahead) is some(ahead) { names.prefetch(ahead, 128) }
    if goes_before(names, offsets[at], offsets[at - 1]) { return at }
  }

  offsets.size
}

// Ranks the added name in each gap that `known` leaves, starting with gap number `first`.
simd fn find_ranks(
  names: Names,
  sorted: [Int],
  added: [Int],
  known: [Int],
  first: Int,
  edit ranks: [Int],
) {
  proved require can_fill_gaps(names, sorted, added, known)
  proved require 0 <= first, first + ranks.size <= added.size - known.size, ranks.size <= batch_size
  claim every at, rank in ranks { is_rank(names, sorted, added[2 * (first + at)], rank, 0) }
  claim never panics
  claim terminates

  // Each name's rank is from `ranks[at]` to `sizes[at]` more than that.
  var sizes = [0; batch_size], largest = 0
  for at in 0..ranks.size {
    invariant every i in 0..at {
      is_rank(names, sorted, added[2 * (first + i)], ranks[i], sizes[i]) and sizes[i] <= largest
    }

    gap = first + at
    ranks[at] = if gap == 0 { 0 } else { known[gap - 1] }
    sizes[at] = (if gap == known.size { sorted.size } else { known[gap] }) - ranks[at]
    largest = max(largest, sizes[at])
  }

  while largest > 0 {
    invariant every i in 0..ranks.size {
      is_rank(names, sorted, added[2 * (first + i)], ranks[i], sizes[i]) and sizes[i] <= largest
    }

    decreases largest

    for at, rank in ranks { sorted.prefetch(rank + sizes[at] / 2) }
    for at, rank in ranks {
      if sizes[at] > 0 { names.prefetch(sorted[rank + sizes[at] / 2], 128) }
    }

    for at in 0..ranks.size {
      invariant every i in 0..ranks.size {
        is_rank(names, sorted, added[2 * (first + i)], ranks[i], sizes[i])
          and sizes[i] <= if i < at { largest / 2 } else { largest }
      }

      if sizes[at] == 0 { continue }
      half = sizes[at] / 2
      is_later = goes_before(names, sorted[ranks[at] + half], added[2 * (first + at)])
      ranks[at] += (half + 1) * Int(is_later)
      sizes[at] = (sizes[at] - Int(is_later)) / 2
    }

    largest /= 2
  }
}
