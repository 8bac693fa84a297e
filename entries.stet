// The entries that the sort moves around, and the ways that it moves them. Nothing here reads text.
//
// An entry is a key and the place at the same index of a second list. Keeping them apart lets eight
// entries, which are called a row, be compared and moved at once.

part proofs/entries

// `sort_few` takes up to this many entries.
pub const few = 64

// Each list has this many spare items at its end, so that the last range can be read in whole rows
// and batches, and looked ahead of, like any other.
pub const padding = 128

type Lane = u8 where it < 8

// For each set of a row's lanes, an order that has those lanes first.
const orders = Orders { by_lanes: List.filled_by(256, lanes => order_with_first(u8(lanes))) }

// The build checks this of the table, and proofs then rely on it.
type Orders { by_lanes: List<[Lane; 8]> } where by_lanes.size == 256 and put_lanes_first(by_lanes)

pub type Entries {
  pub keys: List<u64>,
  pub places: List<Int>,
  // A split keeps the entries that aren't below its pivot here.
  above_keys: List<u64>,
  above_places: List<Int>,
  equal_places: List<Int>,
}

pub spec fn Entries.has_sizes_of(self, other: Entries) -> Bool {
  @keys.size == other.keys.size
    and @places.size == other.places.size
    and @above_keys.size == other.above_keys.size
    and @above_places.size == other.above_places.size
    and @equal_places.size == other.equal_places.size
}

pub spec fn Entries.is_same_outside(self, other: Entries, from: Int, to: Int) -> Bool {
  (every at in 0..@places.size {
    from <= at < to or (at < other.places.size and @places[at] == other.places[at])
  })
    and every at in 0..@keys.size {
      from <= at < to or (at < other.keys.size and @keys[at] == other.keys[at])
    }
}

pub spec fn Entries.count(self) -> Int { @places.size - padding }

pub spec fn Entries.has_room_for(self, count: Int) -> Bool {
  min(min(@keys.size, @above_keys.size), min(@above_places.size, @equal_places.size))
      >= count + padding
    and @places.size == @keys.size
}

pub spec fn has_entry(keys: [u64], places: [Int], key: u64, place: Int) -> Bool {
  opaque

  any at in 0..min(keys.size, places.size) { keys[at] == key and places[at] == place }
}

pub spec fn Entries.had(self, from: Int, to: Int, key: u64, place: Int) -> Bool {
  0 <= from <= to <= min(@keys.size, @places.size)
    and has_entry(@keys[from..to], @places[from..to], key, place)
}

// A range has the places that it had before, and nothing else has changed.
pub spec fn Entries.reorders(self, before: Entries, from: Int, to: Int) -> Bool {
  0 <= from <= to <= @places.size
    and @has_sizes_of(before)
    and @is_same_outside(before, from, to)
    and is_permutation(@places[from..to], before.places[from..to])
}

// A range has the entries that it had before, in the order of their keys.
pub spec fn Entries.sorts(self, before: Entries, from: Int, to: Int) -> Bool {
  @reorders(before, from, to)
    and to <= @keys.size
    and (every at in from..to { before.had(from, to, @keys[at], @places[at]) })
    and every j in from..to {
      every i in from..j { @keys[i] <= @keys[j] }
    }
}

// After a split, the equal entries' keys are the pivot, whatever the list says.
pub spec fn key_after_split(keys: [u64], equal: (Int, Int), pivot: u64, at: Int) -> u64 {
  if equal.0 <= at < equal.1 or not 0 <= at < keys.size { pivot } else { keys[at] }
}

pub spec fn Entries.splits(
  self,
  before: Entries,
  from: Int,
  to: Int,
  pivot: u64,
  equal: (Int, Int),
) -> Bool {
  @reorders(before, from, to)
    and from <= equal.0 <= equal.1 <= to <= @keys.size
    and (every at in from..to {
      before.had(from, to, key_after_split(@keys, equal, pivot, at), @places[at])
    })
    and (every at in from..equal.0 { @keys[at] < pivot })
    and every at in equal.1..to { @keys[at] > pivot }
}

pub fn Entries.new(count: Size) -> Entries {
  claim result.has_room_for(count) and result.places.size == count + padding
  claim every place in result.places { place == 0 }

  size = count + padding
  Entries {
    keys: List.filled(size, 0),
    places: List.filled(size, 0),
    above_keys: List.filled(size, 0),
    above_places: List.filled(size, 0),
    equal_places: List.filled(size, 0),
  }
}

// Reorders a range into the entries whose keys are below `pivot`, equal to it and above it. Returns
// where the equal ones start and end. Their keys aren't kept, since the caller knows them.
pub simd fn Entries.split(edit self, from: Size, to: Size, pivot: u64) -> (Size, Size) {
  require from <= to
  proved require @has_room_for(to)
  claim @splits(old self, from, to, pivot, result)
  claim never panics
  claim terminates

  size = to - from
  (below, equal) = split_lists(
    edit @keys[from..to + 8],
    edit @places[from..to + 8],
    edit @above_keys[..size + 8],
    edit @above_places[..size + 8],
    edit @equal_places[..size + 8],
    size,
    pivot,
  )

  (from + below, from + below + equal)
}

// Returns how many of the first `size` entries are below `pivot`, and how many equal it.
inline fn split_lists(
  edit keys: [u64],
  edit places: [Int],
  edit above_keys: [u64],
  edit above_places: [Int],
  edit equal_places: [Int],
  size: Size,
  pivot: u64,
) -> (Size, Size) {
  proved require keys.size
    == places.size
    == above_keys.size
    == above_places.size
    == equal_places.size
    == size + 8
  claim is_split((old keys)[..size], (old places)[..size], keys, places, pivot, result.0, result.1)
  claim every at in size..size + 8 {
    keys[at] == (old keys)[at] and places[at] == (old places)[at]
  }

  claim never panics
  claim terminates

  spec old_keys = keys[..size]
  spec old_places = places[..size]
  spec sides = sides_of(old_keys, pivot)

  // Rows are always written whole, so the one after the range is put back at the end.
  (next_keys, next_places) = (row_at(keys, size), row_at(places, size))
  var below: Size = 0, equal: Size = 0, above: Size = 0
  for at in 0..size by 8 {
    spec done = min(at, size)

    invariant below + equal + above == done
    invariant every i in at..size { keys[i] == old_keys[i] and places[i] == old_places[i] }
    invariant is_gathered(equal_places, equal, old_places, sides, 1, done)

    (key_row, place_row) = (row_at(keys, at), row_at(places, at))
    (low, same, high) = compare_row(key_row, pivot, min(8, size - at))
    spec before = (keys, places, equal_places, above_keys, above_places)
    put_lanes(edit keys, below, key_row, low)
    put_lanes(edit places, below, place_row, low)
    put_lanes(edit equal_places, equal, place_row, same)
    put_lanes(edit above_keys, above, key_row, high)
    put_lanes(edit above_places, above, place_row, high)
    proof {
      gathers_row(before.0, keys, below, old_keys, sides, 0, at, key_row, low)
      gathers_row(before.1, places, below, old_places, sides, 0, at, place_row, low)
      gathers_row(before.2, equal_places, equal, old_places, sides, 1, at, place_row, same)
      gathers_row(before.3, above_keys, above, old_keys, sides, 2, at, key_row, high)
      gathers_row(before.4, above_places, above, old_places, sides, 2, at, place_row, high)
    }

    below += low.count_ones()
    equal += same.count_ones()
    above += high.count_ones()
  }

  spec low_keys = keys
  spec low_places = places
  prove is_gathered(equal_places, equal, old_places, sides, 1, size)
  join_parts(edit keys, edit places, equal_places, above_keys, above_places, below, equal, above)
  put_row(edit keys, size, next_keys)
  put_row(edit places, size, next_places)
  proof {
    stays_gathered(low_keys, keys, below, old_keys, sides, 0)
    stays_gathered(low_places, places, below, old_places, sides, 0)
    stays_gathered(above_keys, keys[below + equal..], above, old_keys, sides, 2)
    stays_gathered(above_places, places[below + equal..], above, old_places, sides, 2)
    parts_are_a_split(old_keys, old_places, keys, places, pivot, below, equal, above)
  }

  (below, equal)
}

// Returns which of a row's first `count` keys are below `pivot`, equal to it and above it.
inline fn compare_row(keys: [u64; 8], pivot: u64, count: Int) -> (u8, u8, u8) {
  proved require 0 <= count <= 8
  claim every k in 0..8 {
    has_bit(result.0, k) == (k < count and keys[k] < pivot)
      and has_bit(result.1, k) == (k < count and keys[k] == pivot)
      and has_bit(result.2, k) == (k < count and keys[k] > pivot)
  }

  claim result.0.count_ones() + result.1.count_ones() + result.2.count_ones() == count
  claim never panics

  inside = u8((u32(1) << count) - 1)
  (low, high) = (lanes_where(keys, key => key < pivot), lanes_where(keys, key => key > pivot))
  proof lanes_are_shared_out(low, high, inside, count)
  (low & inside, inside & ~(low | high), high & inside)
}

// Puts the equal and the higher entries after the lower ones. It may write over one more row.
inline fn join_parts(
  edit keys: [u64],
  edit places: [Int],
  equal_places: [Int],
  above_keys: [u64],
  above_places: [Int],
  below: Size,
  equal: Size,
  above: Size,
) {
  proved require keys.size
    == places.size
    == above_keys.size
    == above_places.size
    == equal_places.size
    == below + equal + above + 8
  claim every i in 0..below { keys[i] == (old keys)[i] and places[i] == (old places)[i] }
  claim every i in below..below + equal { places[i] == equal_places[i - below] }
  claim every i in below + equal..below + equal + above {
    keys[i] == above_keys[i - below - equal] and places[i] == above_places[i - below - equal]
  }

  claim never panics

  for at in 0..equal by 8 { put_row(edit places, below + at, row_at(equal_places, at)) }

  for at in 0..above by 8 {
    put_row(edit keys, below + equal + at, row_at(above_keys, at))
    put_row(edit places, below + equal + at, row_at(above_places, at))
  }
}

// Writes the chosen lanes of a row from `at`, and the others after them.
inline fn put_lanes<T: Plain>(edit items: [T], at: Int, row: [T; 8], lanes: u8) {
  proved require 0 <= at <= items.size - 8
  claim has_lanes(old items, items, at, row, lanes)
  claim every i in at + 8..items.size { identical(items[i], (old items)[i]) }
  claim never panics

  put_row(edit items, at, gathered(row, lanes))
}

// Returns one of the keys, which is likely to be near the middle of their order.
pub fn choose_pivot(keys: [u64]) -> u64 {
  require keys.size > 2
  claim never panics

  third = keys.size / 3
  median(
    median_of_spread(keys[..third]),
    median_of_spread(keys[third..2 * third]),
    median_of_spread(keys[2 * third..]),
  )
}

// Sorts a few entries by counting the keys that are below each, which takes no branches. Returns a
// bit for each position in the range at which a different key starts.
pub simd fn Entries.sort_few(edit self, from: Size, to: Size) -> u64 {
  require from <= to <= from + few
  proved require @has_room_for(to)
  claim @sorts(old self, from, to)
  claim every k in 0..few {
    has_bit(result, k) == (from + k < to and (k == 0 or @keys[from + k - 1] != @keys[from + k]))
  }

  claim never panics
  claim terminates

  size = to - from
  edit keys = @keys[from..from + few]
  edit places = @places[from..from + few]
  edit old_keys = @above_keys[..few]
  edit old_places = @above_places[..few]
  edit ranks = @equal_places[..few]
  find_ranks(keys, places, size, edit ranks, edit old_keys, edit old_places)
  prove old_keys[..size] == keys[..size] == (old @keys)[from..to]
  prove old_places[..size] == (old @places)[from..to]
  firsts = place_by_rank(old_keys, old_places, ranks, size, edit keys, edit places)
  prove @places[from..from + few][..size] == @places[from..to]
  firsts
}

// Counts the keys that are below each of the first `size`, and copies their entries.
inline fn find_ranks(
  keys: [u64],
  places: [Int],
  size: Size,
  edit ranks: [Int],
  edit old_keys: [u64],
  edit old_places: [Int],
) {
  proved require size <= few,
    keys.size == places.size == ranks.size == old_keys.size == old_places.size == few
  claim every at in 0..size {
    ranks[at] == count_lower(keys[..size], keys[at], size)
      and old_keys[at] == keys[at]
      and old_places[at] == places[at]
  }

  claim never panics

  for half in 0..size.ceil_div(16) {
    invariant every i in 0..16 * half {
      ranks[i] == count_lower(keys[..size], keys[i], size)
        and old_keys[i] == keys[i]
        and old_places[i] == places[i]
    }

    at = 16 * half
    (first, second) = (row_at(keys, at), row_at(keys, at + 8))
    (first_ranks, second_ranks) = rank_rows(keys[..size], first, second)
    put_row(edit ranks, at, first_ranks)
    put_row(edit ranks, at + 8, second_ranks)
    put_row(edit old_keys, at, first)
    put_row(edit old_keys, at + 8, second)
    put_row(edit old_places, at, row_at(places, at))
    put_row(edit old_places, at + 8, row_at(places, at + 8))
  }
}

inline fn rank_rows(keys: [u64], first: [u64; 8], second: [u64; 8]) -> ([Int; 8], [Int; 8]) {
  claim every k in 0..8 {
    result.0[k] == count_lower(keys, first[k], keys.size)
      and result.1[k] == count_lower(keys, second[k], keys.size)
  }

  claim never panics

  var first_ranks = [0; 8], second_ranks = [0; 8]
  for at, key in keys {
    invariant every k in 0..8 { first_ranks[k] == count_lower(keys, first[k], at) }
    invariant every k in 0..8 { second_ranks[k] == count_lower(keys, second[k], at) }

    for k in 0..8 { first_ranks[k] += Int(key < first[k]) }

    for k in 0..8 { second_ranks[k] += Int(key < second[k]) }
  }

  (first_ranks, second_ranks)
}

// Puts each entry after those with lower keys, and returns a bit for each rank.
inline fn place_by_rank(
  old_keys: [u64],
  old_places: [Int],
  ranks: [Int],
  size: Size,
  edit keys: [u64],
  edit places: [Int],
) -> u64 {
  proved require size <= few,
    keys.size == places.size == ranks.size == old_keys.size == old_places.size == few
  proved require every at in 0..size {
    ranks[at] == count_lower(old_keys[..size], old_keys[at], size)
  }

  claim is_sorted_from(old_keys[..size], old_places[..size], keys, places)
  claim every at in size..few {
    keys[at] == (old keys)[at] and places[at] == (old places)[at]
  }

  claim every k in 0..few {
    has_bit(result, k) == (k < size and (k == 0 or keys[k - 1] != keys[k]))
  }

  claim never panics

  spec given = old_keys[..size]
  var firsts: u64 = 0, taken = [u8(0); few]
  prove every i in 0..size { 0 <= ranks[i] <= target_of(given, i) < size }

  for at in 0..size {
    invariant every i in 0..size { taken[ranks[i]] == count_equal(given, given[i], at) }

    invariant every k in 0..few { has_bit(firsts, k) == is_rank(given, k, at) }

    rank = ranks[at]
    target = rank + taken[rank]
    prove target == target_of(given, at)
    prove every i in 0..size {
      (ranks[i] == rank) == (given[i] == given[at]) and (i == at or target_of(given, i) != target)
    } by {
      targets_differ(given, i, at)
    }

    taken[rank] += 1
    keys[target] = old_keys[at]
    places[target] = old_places[at]
    firsts |= u64(1) << rank
  }

  proof targets_sort(given, old_places[..size], keys, places)
  firsts
}

// Sorts a range by key, in a way that's never quadratic.
pub fn Entries.merge_sort(edit self, from: Size, to: Size) {
  proved require from <= to, @has_room_for(to)
  claim @sorts(old self, from, to)
  claim never panics
  claim terminates

  var pairs = List.filled_by(to - from, at => (@keys[from + at], @places[from + at]))
  spec given = pairs
  pairs.sort_with((a, b) => a.0 < b.0)
  for at, pair in pairs { (@keys[from + at], @places[from + at]) = pair }

  proof pairs_are_sorted(
    (old @keys)[from..to],
    (old @places)[from..to],
    given,
    pairs,
    @keys[from..to],
    @places[from..to],
  )
}

pub inline fn row_at<T: Plain>(items: [T], at: Int) -> [T; 8] {
  require 0 <= at <= items.size - 8
  claim every k in 0..8 { identical(result[k], items[at + k]) }

  var row = [items[at]; 8]
  for k in 0..8 { row[k] = items[at + k] }
  row
}

pub inline fn put_row<T: Plain>(edit items: [T], at: Int, row: [T; 8]) {
  require 0 <= at <= items.size - 8
  claim every i in 0..items.size {
    identical(items[i], if at <= i < at + 8 { row[i - at] } else { (old items)[i] })
  }

  for k in 0..8 { items[at + k] = row[k] }
}

// Returns the row with the chosen lanes moved to its front.
inline fn gathered<T: Plain>(row: [T; 8], lanes: u8) -> [T; 8] {
  claim every lane in 0..8 {
    not has_bit(lanes, lane) or identical(result[lanes_before(lanes, lane)], row[lane])
  } by {
    order_has_lane(lanes, lane)
  }

  order = orders.by_lanes[Int(lanes)]
  var moved = row
  for k in 0..8 { moved[k] = row[Int(order[k])] }
  moved
}

pub inline fn lanes_where<T: Plain>(row: [T; 8], is_wanted: fn(T) -> Bool) -> u8 {
  claim every k in 0..8 { has_bit(result, k) == is_wanted(row[k]) }

  var lanes: u8 = 0
  for k in 0..8 {
    lanes |= if is_wanted(row[k]) { u8(1) << k } else { 0 }
  }

  lanes
}

fn order_with_first(lanes: u8) -> [Lane; 8] {
  var order: [Lane; 8] = [0, 1, 2, 3, 4, 5, 6, 7]
  order.sort_by(lane => (lanes >> Int(lane)) & 1 == 0)
  order
}

fn median_of_spread(keys: [u64]) -> u64 {
  require keys.size > 0

  median(keys[keys.size / 6], keys[keys.size / 2], keys[keys.size * 5 / 6])
}

fn median(a: u64, b: u64, c: u64) -> u64 { max(min(a, b), min(max(a, b), c)) }
