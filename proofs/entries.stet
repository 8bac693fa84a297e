part of entries

// Both a split and `sort_few` move each entry to its target, which is after the entries of lower
// classes and the earlier ones of its own. A class is a side of the pivot, or a key.

spec fn count_lower(classes: [u64], class: u64, end: Int) -> Int {
  claim 0 <= result <= max(end, 0)

  if 0 < end <= classes.size {
    count_lower(classes, class, end - 1) + Int(classes[end - 1] < class)
  } else {
    0
  }
}

spec fn count_equal(classes: [u64], class: u64, end: Int) -> Int {
  claim 0 <= result <= max(end, 0)

  if 0 < end <= classes.size {
    count_equal(classes, class, end - 1) + Int(classes[end - 1] == class)
  } else {
    0
  }
}

spec fn target_of(classes: [u64], at: Int) -> Int {
  opaque

  require 0 <= at < classes.size

  count_lower(classes, classes[at], classes.size) + count_equal(classes, classes[at], at)
}

proof fn count_grows(classes: [u64], at: Int, end: Int) {
  require 0 <= at < end <= classes.size
  decreases end
  claim count_equal(classes, classes[at], at) < count_equal(classes, classes[at], end)

  if at + 1 < end { count_grows(classes, at, end - 1) }
}

proof fn classes_dont_overlap(classes: [u64], low: u64, high: u64, end: Int) {
  require 0 <= end <= classes.size
  decreases end

  spec low_end = count_lower(classes, low, end) + count_equal(classes, low, end)
  claim low_end <= end and (low >= high or low_end <= count_lower(classes, high, end))

  if end > 0 { classes_dont_overlap(classes, low, high, end - 1) }
}

proof fn target_is_inside(classes: [u64], at: Int) {
  require 0 <= at < classes.size

  spec rank = count_lower(classes, classes[at], classes.size)
  claim target_of(classes, at) == rank + count_equal(classes, classes[at], at)
  claim target_of(classes, at)
    < rank + count_equal(classes, classes[at], classes.size)
    <= classes.size
}

proof fn targets_differ(classes: [u64], i: Int, j: Int) {
  require 0 <= i < classes.size, 0 <= j < classes.size
  claim i == j or target_of(classes, i) != target_of(classes, j)
  claim if classes[i] < classes[j] {
    target_of(classes, i) < count_lower(classes, classes[j], classes.size)
  }

  claim (count_lower(classes, classes[i], classes.size)
      == count_lower(classes, classes[j], classes.size))
    == (classes[i] == classes[j])

  target_is_inside(classes, i)
  classes_dont_overlap(classes, classes[i], classes[j], classes.size)
  classes_dont_overlap(classes, classes[j], classes[i], classes.size)
  if i != j { count_grows(classes, min(i, j), max(i, j)) }
}

// Items that each go to a different index are only reordered.
proof fn scattering_reorders(before: [Int], after: [Int], targets: [Int]) {
  require before.size == after.size == targets.size
  require every at, target in targets { 0 <= target < after.size and after[target] == before[at] }
  require every j in 0..targets.size {
    every i in 0..j { targets[i] != targets[j] }
  }

  decreases targets.size
  claim is_permutation(after, before)

  if targets.size > 0 {
    last = targets.size - 1
    gap = targets[last]
    rest = after[..gap] + after[gap + 1..]
    scattering_reorders(
      before[..last],
      rest,
      targets[..last].map(target => target - Int(target > gap)),
    )
  }
}

spec fn targets_of(classes: [u64]) -> [Int] {
  opaque

  claim result.size == classes.size
    and every at in 0..classes.size { result[at] == target_of(classes, at) }

  range_list(0, classes.size)
    .map(at => if 0 <= at < classes.size { target_of(classes, at) } else { 0 })
}

// The index that `target` is the target of.
spec fn source_of(classes: [u64], target: Int) -> Int {
  opaque

  require 0 <= target < classes.size
  claim 0 <= result < classes.size and target_of(classes, result) == target by {
    every_index_is_a_target(classes, target)
  }

  targets_of(classes).find_where(each => each == target) else 0
}

proof fn targets_are_distinct(classes: [u64]) {
  claim every at in 0..classes.size { 0 <= target_of(classes, at) < classes.size } by {
    target_is_inside(classes, at)
  }

  claim every j in 0..classes.size {
    every i in 0..j { target_of(classes, i) != target_of(classes, j) }
  }
}

proof fn every_index_is_a_target(classes: [u64], target: Int) {
  require 0 <= target < classes.size
  claim targets_of(classes).has(target)

  targets_are_distinct(classes)
  scattering_reorders(targets_of(classes), range_list(0, classes.size), targets_of(classes))
  prove range_list(0, classes.size)[target] == target
}

proof fn targets_reorder(classes: [u64], before: [Int], after: [Int]) {
  require classes.size == before.size == after.size
  require every at in 0..classes.size { after.get(target_of(classes, at)) == before[at] }
  claim is_permutation(after, before)

  targets_are_distinct(classes)
  scattering_reorders(before, after, targets_of(classes))
}

// Splitting

spec fn sides_of(keys: [u64], pivot: u64) -> [u64] {
  opaque

  claim result.size == keys.size
  claim every at in 0..keys.size {
    result[at] == if keys[at] < pivot { 0 } else if keys[at] == pivot { 1 } else { 2 }
  }

  keys.map(key => if key < pivot { u64(0) } else if key == pivot { 1 } else { 2 })
}

// The first `count` of `out` are the items before `end` that are on one side, in order.
spec fn is_gathered<T: Exact>(
  out: [T],
  count: Int,
  items: [T],
  sides: [u64],
  side: u64,
  end: Int,
) -> Bool {
  end <= items.size == sides.size
    and count == count_equal(sides, side, end) <= out.size
    and (end <= 0 or has_gathered(out, count, items, sides, side, end))
}

spec fn has_gathered<T: Exact>(
  out: [T],
  count: Int,
  items: [T],
  sides: [u64],
  side: u64,
  end: Int,
) -> Bool {
  opaque

  require end <= items.size == sides.size, count <= out.size

  every at in 0..end {
    if sides[at] == side {
      count_equal(sides, side, at) < count
        and identical(out[count_equal(sides, side, at)], items[at])
    }
  }
}

spec fn is_row<T: Exact>(row: [T], items: [T], at: Int) -> Bool {
  row.size == 8
    and at >= 0
    and every i in at..min(at + 8, items.size) { identical(row[i - at], items[i]) }
}

spec fn are_lanes(lanes: u8, sides: [u64], side: u64, at: Int) -> Bool {
  at >= 0 and every k in 0..8 {
    has_bit(lanes, k) == (at + k < sides.size and sides[at + k] == side)
  }
}

spec fn lanes_before(lanes: u8, lane: Int) -> Int {
  claim 0 <= result <= max(lane, 0)

  if lane <= 0 {
    0
  } else {
    lanes_before(lanes, lane - 1) + Int(has_bit(lanes, lane - 1))
  }
}

fn put_lanes_first(table: [[Lane; 8]]) -> Bool {
  every lanes in 0..table.size { puts_first(u8.wrap(lanes), table[lanes]) }
}

fn puts_first(lanes: u8, order: [Lane; 8]) -> Bool {
  every lane in 0..8 {
    (lanes >> lane) & 1 == 0 or order[(lanes & ((u8(1) << lane) - 1)).count_ones() % 8] == lane
  }
}

proof fn lanes_are_counted(lanes: u8) {
  claim every lane in 0..8 {
    (lanes & ((u8(1) << lane) - 1)).count_ones() % 8 == lanes_before(lanes, lane)
  } by bits

  claim every lane in 0..8 { ((lanes >> lane) & 1 != 0) == has_bit(lanes, lane) } by bits
  claim lanes.count_ones() == lanes_before(lanes, 8) by bits
}

proof fn order_has_lane(lanes: u8, lane: Int) {
  require 0 <= lane < 8
  claim if has_bit(lanes, lane) {
    orders.by_lanes[Int(lanes)][lanes_before(lanes, lane)] == lane
  }

  lanes_are_counted(lanes)
  prove puts_first(lanes, orders.by_lanes[Int(lanes)])
}

proof fn lanes_are_shared_out(low: u8, high: u8, inside: u8, count: Int) {
  require 0 <= count <= 8, inside == (1 << count) - 1
  require every k in 0..8 { not (has_bit(low, k) and has_bit(high, k)) }

  spec same = inside & ~(low | high)
  claim every k in 0..8 {
    has_bit(low & inside, k) == (k < count and has_bit(low, k))
      and has_bit(high & inside, k) == (k < count and has_bit(high, k))
      and has_bit(same, k) == (k < count and not has_bit(low, k) and not has_bit(high, k))
  } by bits

  claim (low & inside).count_ones() + same.count_ones() + (high & inside).count_ones()
    == count by bits
}

spec fn has_lanes<T: Exact>(before: [T], after: [T], at: Int, row: [T], lanes: u8) -> Bool {
  opaque

  0 <= at <= after.size - 8
    and before.size == after.size
    and row.size == 8
    and (every i in 0..at { identical(after[i], before[i]) })
    and every lane in 0..8 {
      not has_bit(lanes, lane) or identical(after[at + lanes_before(lanes, lane)], row[lane])
    }
}

proof fn row_is_counted(sides: [u64], side: u64, at: Int, lanes: u8, lane: Int) {
  require 0 <= at <= sides.size, are_lanes(lanes, sides, side, at), 0 <= lane <= 8
  decreases lane
  claim count_equal(sides, side, min(at + lane, sides.size))
    == count_equal(sides, side, at) + lanes_before(lanes, lane)

  if lane > 0 { row_is_counted(sides, side, at, lanes, lane - 1) }
}

proof fn gathers_row<T: Exact>(
  before: [T],
  after: [T],
  count: Int,
  items: [T],
  sides: [u64],
  side: u64,
  at: Int,
  row: [T],
  lanes: u8,
) {
  require is_gathered(before, count, items, sides, side, at),
    has_lanes(before, after, count, row, lanes)
  require is_row(row, items, at), are_lanes(lanes, sides, side, at)

  spec end = min(at + 8, items.size)
  spec total = count + lanes.count_ones()
  claim is_gathered(after, total, items, sides, side, end)

  row_is_counted(sides, side, at, lanes, 8)
}

proof fn stays_gathered<T: Exact>(
  before: [T],
  after: [T],
  count: Int,
  items: [T],
  sides: [u64],
  side: u64,
) {
  require is_gathered(before, count, items, sides, side, items.size)
  require count <= after.size, every i in 0..count { identical(after[i], before[i]) }
  claim is_gathered(after, count, items, sides, side, items.size)
}

spec fn is_split(
  old_keys: [u64],
  old_places: [Int],
  keys: [u64],
  places: [Int],
  pivot: u64,
  below: Int,
  equal: Int,
) -> Bool {
  size = old_keys.size
  0 <= below <= below + equal <= size <= min(keys.size, places.size)
    and is_permutation(places[..size], old_places)
    and (every at in 0..size {
      has_entry(
        old_keys,
        old_places,
        key_after_split(keys, (below, below + equal), pivot, at),
        places[at],
      )
    })
    and (every at in 0..below { keys[at] < pivot })
    and every at in below + equal..size { keys[at] > pivot }
}

proof fn sides_are_counted(sides: [u64], end: Int) {
  require 0 <= end <= sides.size
  decreases end
  claim count_lower(sides, 0, end) == 0 and count_lower(sides, 1, end) == count_equal(sides, 0, end)
  claim count_lower(sides, 2, end) == count_equal(sides, 0, end) + count_equal(sides, 1, end)

  if end > 0 { sides_are_counted(sides, end - 1) }
}

proof fn parts_are_a_split(
  old_keys: [u64],
  old_places: [Int],
  keys: [u64],
  places: [Int],
  pivot: u64,
  below: Int,
  equal: Int,
  above: Int,
) {
  spec size = old_keys.size
  spec sides = sides_of(old_keys, pivot)

  require below >= 0,
    equal >= 0,
    above >= 0,
    below + equal + above == size <= min(keys.size, places.size)
  require is_gathered(keys, below, old_keys, sides, 0, size),
    is_gathered(places, below, old_places, sides, 0, size)
  require is_gathered(places[below..], equal, old_places, sides, 1, size)
  require is_gathered(keys[below + equal..], above, old_keys, sides, 2, size)
  require is_gathered(places[below + equal..], above, old_places, sides, 2, size)

  claim is_split(old_keys, old_places, keys, places, pivot, below, equal)

  sides_are_counted(sides, size)
  prove every at in 0..size {
    target = target_of(sides, at)
    0 <= target < size
      and places[target] == old_places[at]
      and key_after_split(keys, (below, below + equal), pivot, target) == old_keys[at]
      and (target < below) == (old_keys[at] < pivot)
      and (target >= below + equal) == (old_keys[at] > pivot)
  } by {
    target_is_inside(sides, at)
    unfold has_gathered(keys, below, old_keys, sides, 0, size)
    unfold has_gathered(places, below, old_places, sides, 0, size)
    unfold has_gathered(places[below..], equal, old_places, sides, 1, size)
    unfold has_gathered(keys[below + equal..], above, old_keys, sides, 2, size)
    unfold has_gathered(places[below + equal..], above, old_places, sides, 2, size)
  }

  targets_reorder(sides, old_places, places[..size])
  prove every at in 0..size {
    has_entry(
      old_keys,
      old_places,
      key_after_split(keys, (below, below + equal), pivot, at),
      places[at],
    )
      and (at >= below or keys[at] < pivot)
      and (at < below + equal or keys[at] > pivot)
  } by {
    is_an_entry(old_keys, old_places, source_of(sides, at))
  }
}

proof fn is_an_entry(keys: [u64], places: [Int], at: Int) {
  require 0 <= at < min(keys.size, places.size)
  claim has_entry(keys, places, keys[at], places[at])
}

// Where an entry was.
pub spec fn Entries.index_of(self, from: Int, to: Int, key: u64, place: Int) -> Int {
  opaque

  require @had(from, to, key, place)
  claim from <= result < to and @keys[result] == key and @places[result] == place by {
    unfold has_entry(@keys[from..to], @places[from..to], key, place)
  }

  for at in from..to {
    if @keys[at] == key and @places[at] == place { return at }
  }

  from
}

// Sorting

spec fn is_sorted_from(old_keys: [u64], old_places: [Int], keys: [u64], places: [Int]) -> Bool {
  size = old_keys.size
  size <= min(keys.size, places.size)
    and is_permutation(places[..size], old_places)
    and (every at in 0..size { has_entry(old_keys, old_places, keys[at], places[at]) })
    and every j in 0..size {
      every i in 0..j { keys[i] <= keys[j] }
    }
}

// One of the first `end` keys has this many keys below it.
spec fn is_rank(keys: [u64], rank: Int, end: Int) -> Bool {
  0 < end <= keys.size
    and (count_lower(keys, keys[end - 1], keys.size) == rank or is_rank(keys, rank, end - 1))
}

// Only the first index that a key goes to is a rank.
proof fn rank_is_first(keys: [u64], at: Int, end: Int) {
  require 0 <= at < keys.size, 0 <= end <= keys.size
  decreases end

  spec is_first = target_of(keys, at) == count_lower(keys, keys[at], keys.size)
  claim if is_rank(keys, target_of(keys, at), end) { is_first }
  claim if is_first and at < end { is_rank(keys, target_of(keys, at), end) }

  if end > 0 { rank_is_first(keys, at, end - 1) }
}

proof fn ranks_are_inside(keys: [u64], rank: Int, end: Int) {
  require rank >= keys.size, 0 <= end <= keys.size
  decreases end
  claim not is_rank(keys, rank, end)

  if end > 0 { ranks_are_inside(keys, rank, end - 1) }
}

proof fn targets_sort(old_keys: [u64], old_places: [Int], keys: [u64], places: [Int]) {
  spec size = old_keys.size

  require old_places.size == size <= min(keys.size, places.size)
  require every at in 0..size {
    keys.get(target_of(old_keys, at)) == old_keys[at]
      and places.get(target_of(old_keys, at)) == old_places[at]
  }

  claim is_sorted_from(old_keys, old_places, keys, places)
  claim every k in 0..few {
    is_rank(old_keys, k, size) == (k < size and (k == 0 or keys[k - 1] != keys[k]))
  }

  targets_are_distinct(old_keys)
  targets_reorder(old_keys, old_places, places[..size])
  prove every at in 0..size { has_entry(old_keys, old_places, keys[at], places[at]) } by {
    is_an_entry(old_keys, old_places, source_of(old_keys, at))
  }

  prove every j in 0..size {
    every i in 0..j { keys[i] <= keys[j] }
  } by {
    targets_differ(old_keys, source_of(old_keys, j), source_of(old_keys, i))
    target_is_inside(old_keys, source_of(old_keys, i))
  }

  prove every k in 0..few {
    is_rank(old_keys, k, size) == (k < size and (k == 0 or keys[k - 1] != keys[k]))
  } by {
    if k >= size {
      ranks_are_inside(old_keys, k, size)
    } else {
      rank_is_first(old_keys, source_of(old_keys, k), size)
      target_is_inside(old_keys, source_of(old_keys, k))
      if k > 0 {
        target_is_inside(old_keys, source_of(old_keys, k - 1))
        classes_dont_overlap(old_keys, keys[k - 1], keys[k], size)
      }
    }
  }
}

proof fn pairs_are_sorted(
  old_keys: [u64],
  old_places: [Int],
  given: [(u64, Int)],
  pairs: [(u64, Int)],
  keys: [u64],
  places: [Int],
) {
  require old_keys.size == old_places.size == given.size == pairs.size == keys.size == places.size
  require every at in 0..given.size {
    given[at] == (old_keys[at], old_places[at]) and pairs[at] == (keys[at], places[at])
  }

  require is_permutation(pairs, given)
  claim is_permutation(places, old_places)
  claim every at in 0..keys.size { has_entry(old_keys, old_places, keys[at], places[at]) }

  prove pairs.map(pair => pair.1) == places and given.map(pair => pair.1) == old_places
}
