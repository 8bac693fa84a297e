part of sources

pub proof fn Source.reordering_keeps_names(self, before: [Int], after: [Int], from: Int, to: Int) {
  require 0 <= from <= to <= before.size, after.size == before.size, @can_advance_all(before)
  require every at in 0..after.size { from <= at < to or after[at] == before[at] }
  require is_permutation(after[from..to], before[from..to])
  claim @keeps_names(before, after, from, to)

  permutation_map(after[from..to], before[from..to], place => @bookmark(place).start)
}

pub proof fn Source.moving_cursors_keeps_names(
  self,
  before: [Int],
  after: [Int],
  from: Int,
  to: Int,
) {
  require 0 <= from <= to <= before.size, after.size == before.size, @can_advance_all(before)
  require every at in 0..after.size { from <= at < to or after[at] == before[at] }
  require every at in from..to {
    @can_advance(after[at]) and @bookmark(after[at]).start == @bookmark(before[at]).start
  }

  claim @keeps_names(before, after, from, to)
}

// A change within part of a range can follow any change within all of it.
pub proof fn Source.still_keeps_names(
  self,
  first: [Int],
  before: [Int],
  after: [Int],
  from: Int,
  to: Int,
  part_from: Int,
  part_to: Int,
) {
  require @keeps_names(first, before, from, to), @keeps_names(before, after, part_from, part_to)
  require from <= part_from, part_to <= to
  claim @keeps_names(first, after, from, to)

  (head, tail) = (@starts(before[from..part_from]), @starts(before[part_to..to]))
  prove @starts(before[from..to]) == head + @starts(before[part_from..part_to]) + tail
  prove @starts(after[from..to]) == head + @starts(after[part_from..part_to]) + tail
}

proof fn none_differ(differences: Int, a: Int, b: Int) {
  require Int.min_value() <= min(differences, min(a, b)),
    max(differences, max(a, b)) <= Int.max_value()
  claim (differences | (a ^ b) == 0) == (differences == 0 and a == b) by bits
}
