part of sources

pub proof fn Source.reordering_keeps_names(self, before: [Int], after: [Int], from: Int, to: Int) {
  require 0 <= from <= to <= before.size, after.size == before.size, @can_advance_all(before)
  require every at in 0..after.size { from <= at < to or after[at] == before[at] }
  require is_permutation(after[from..to], before[from..to])
  claim @keeps_names(before, after, from, to)

  permutation_map(after[from..to], before[from..to], place => @bookmark(place).start)
}

pub proof fn Source.moving_cursors_keeps_names(
  self,
  before: [Int],
  after: [Int],
  from: Int,
  to: Int,
) {
  require 0 <= from <= to <= before.size, after.size == before.size, @can_advance_all(before)
  require every at in 0..after.size { from <= at < to or after[at] == before[at] }
  require every at in from..to {
    @can_advance(after[at]) and @bookmark(after[at]).start == @bookmark(before[at]).start
  }

  claim @keeps_names(before, after, from, to)
}

// A change within part of a range can follow any change within all of it.
pub proof fn Source.still_keeps_names(
  self,
  first: [Int],
  before: [Int],
  after: [Int],
  from: Int,
  to: Int,
  part_from: Int,
  part_to: Int,
) {
  require @keeps_names(first, before, from, to), @keeps_names(before, after, part_from, part_to)
  require from <= part_from, part_to <= to
  claim @keeps_names(first, after, from, to)

  (head, tail) = (@starts(before[from..part_from]), @starts(before[part_to..to]))
  prove @starts(before[from..to]) == head + @starts(before[part_from..part_to]) + tail
  prove @starts(after[from..to]) == head + @starts(after[part_from..part_to]) + tail
}

// Where the name at `at` was before.
pub spec fn Source.earlier_index(
  self,
  before: [Int],
  after: [Int],
  from: Int,
  to: Int,
  at: Int,
) -> Int {
  opaque

  require @keeps_names(before, after, from, to), 0 <= at < after.size
  claim if from <= at < to { from <= result < to } else { result == at } by {
    @was_there(before, after, from, to, at)
  }

  claim @bookmark(before[result]).start == @bookmark(after[at]).start by {
    @was_there(before, after, from, to, at)
  }

  if not from <= at < to { return at }
  from + (@starts(before[from..to]).find_where(start => start == @bookmark(after[at]).start) else 0)
}

proof fn Source.was_there(self, before: [Int], after: [Int], from: Int, to: Int, at: Int) {
  require @keeps_names(before, after, from, to)
  claim if from <= at < to { @starts(before[from..to]).has(@bookmark(after[at]).start) }
}

proof fn none_differ(differences: Int, a: Int, b: Int) {
  require Int.min_value() <= min(differences, min(a, b)),
    max(differences, max(a, b)) <= Int.max_value()
  claim (differences | (a ^ b) == 0) == (differences == 0 and a == b) by bits
}
