part of presorted

spec fn rises_at(names: Names, offsets: [Int], at: Int) -> Bool {
  0 < at < offsets.size and standing(names, offsets[at - 1]) <= standing(names, offsets[at])
}

spec fn can_search(names: Names, sorted: [Int], added: [Int]) -> Bool {
  names.has_all(sorted)
    and names.has_all(added)
    and is_in_order(names, sorted)
    and is_in_order(names, added)
}

// From `rank` to `slack` more than that many of `sorted` go before `offset`.
spec fn is_rank(names: Names, sorted: [Int], offset: Int, rank: Int, slack: Int) -> Bool {
  0 <= rank <= rank + slack <= sorted.size
    and (rank == 0 or standing(names, sorted[rank - 1]) < standing(names, offset))
    and (rank + slack == sorted.size
      or standing(names, offset) <= standing(names, sorted[rank + slack]))
}

spec fn are_ranks(names: Names, sorted: [Int], added: [Int], ranks: [Int]) -> Bool {
  ranks.size == added.size
    and every at, offset in added { is_rank(names, sorted, offset, ranks[at], 0) }
}

// The last offset of the group number `at`, if each group has `step` of them.
spec fn at_step(added: [Int], step: Int, at: Int) -> Int { added.get((at + 1) * step - 1) else 0 }

spec fn are_ranks_by_step(
  names: Names,
  sorted: [Int],
  added: [Int],
  step: Int,
  ranks: [Int],
) -> Bool {
  step > 0
    and ranks.size == added.size / step
    and every at, rank in ranks { is_rank(names, sorted, at_step(added, step, at), rank, 0) }
}

spec fn can_fill_gaps(names: Names, sorted: [Int], added: [Int], known: [Int]) -> Bool {
  can_search(names, sorted, added)
    and known.size == added.size / 2
    and every at, rank in known { is_rank(names, sorted, added[2 * at + 1], rank, 0) }
}

proof fn chosen_have_gaps(
  names: Names,
  sorted: [Int],
  added: [Int],
  step: Int,
  chosen: [Int],
  known: [Int],
) {
  require step > 0, can_search(names, sorted, added)
  require are_ranks_by_step(names, sorted, added, 2 * step, known)
  require chosen.size == added.size / step
  require every at, offset in chosen { offset == at_step(added, step, at) }
  claim can_fill_gaps(names, sorted, chosen, known)
}

spec fn rise_to(ranks: [Int], limit: Int) -> Bool {
  (every rank in ranks { 0 <= rank <= limit }) and every j in 0..ranks.size {
    every i in 0..j { ranks[i] <= ranks[j] }
  }
}

spec fn rank_at(ranks: [Int], at: Int, kept_count: Int) -> Int { ranks.get(at) else kept_count }

spec fn rank_in_part(ranks: [Int], at: Int, kept_count: Int) -> Int {
  if 0 <= at < ranks.size { ranks[at] - ranks[0] } else { kept_count }
}

// An added offset that has `earlier` others before it is followed by the kept ones in `from..to`.
spec fn is_placed(
  merged: [Int],
  earlier: Int,
  kept: [Int],
  offset: Int,
  from: Int,
  to: Int,
) -> Bool {
  opaque

  0 <= from <= to <= kept.size
    and 0 <= earlier < merged.size - to
    and merged[from + earlier] == offset
    and every k in from..to { merged[k + earlier + 1] == kept[k] }
}

spec fn is_in_part(merged: [Int], kept: [Int], added: [Int], ranks: [Int], at: Int) -> Bool {
  0 <= at < added.size
    and is_placed(
      merged,
      at,
      kept,
      added[at],
      rank_in_part(ranks, at, kept.size),
      rank_in_part(ranks, at + 1, kept.size),
    )
}

// The result is right up to where the added offset number `end` goes.
spec fn are_placed(merged: [Int], kept: [Int], added: [Int], ranks: [Int], end: Int) -> Bool {
  opaque

  end <= added.size == ranks.size
    and merged.size == kept.size + added.size
    and (every k in 0..min(kept.size, rank_at(ranks, 0, kept.size)) { merged[k] == kept[k] })
    and every at in 0..end {
      is_placed(merged, at, kept, added[at], ranks[at], rank_at(ranks, at + 1, kept.size))
    }
}

proof fn adds_part(
  before: [Int],
  after: [Int],
  kept: [Int],
  added: [Int],
  ranks: [Int],
  first: Int,
  last: Int,
) {
  spec from = rank_at(ranks, first, kept.size)
  spec to = rank_at(ranks, last, kept.size)

  require 0 <= first <= last <= added.size,
    added.size == ranks.size,
    rise_to(ranks, kept.size),
    from <= to
  require are_placed(before, kept, added, ranks, first),
    before.size == after.size == kept.size + added.size
  require every at in 0..from + first { after[at] == before[at] }
  require every at in 0..last - first {
    is_in_part(
      after[from + first..to + last],
      kept[from..to],
      added[first..last],
      ranks[first..last],
      at,
    )
  }

  claim are_placed(after, kept, added, ranks, last)
}

proof fn placed_are_merged(
  names: Names,
  kept: [Int],
  added: [Int],
  ranks: [Int],
  merged: [Int],
  end: Int,
) {
  require can_search(names, kept, added),
    are_ranks(names, kept, added, ranks),
    rise_to(ranks, kept.size)
  require merged.size == kept.size + added.size,
    are_placed(merged, kept, added, ranks, added.size),
    0 <= end <= added.size
  decreases end

  spec rank = rank_at(ranks, end, kept.size)
  claim is_permutation(merged[..rank + end], kept[..rank] + added[..end])
    and is_in_order(names, merged[..rank + end])
  claim end == added.size
    or rank + end == 0
    or standing(names, merged[rank + end - 1]) <= standing(names, added[end])

  if end > 0 {
    (from, offset) = (ranks[end - 1], added[end - 1])
    placed_are_merged(names, kept, added, ranks, merged, end - 1)
    prove is_rank(names, kept, offset, from, 0)
      and is_placed(merged, end - 1, kept, offset, from, rank)
    prove merged[from + end..rank + end] == kept[from..rank]
    prove kept[..rank] == kept[..from] + kept[from..rank]
      and added[..end] == added[..end - 1] + [offset]
  }
}
