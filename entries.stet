// The entries that the sort moves around, and the ways that it moves them. Nothing here reads text.
//
// An entry is a key and the place at the same index of a second list. Keeping them apart lets eight
// entries, which are called a row, be compared and moved at once.

// `sort_few` takes up to this many entries.
pub const few = 64

// Each list has this many spare items at its end, so that the last range can be read in whole rows
// and batches, and looked ahead of, like any other.
pub const padding = 128

type Lane = u8 where it < 8

// For each set of a row's lanes, an order that has those lanes first.
const orders: List<[Lane; 8]> = List.filled_by(256, lanes => order_with_first(u8(lanes)))

pub type Entries {
  pub keys: List<u64>,
  pub places: List<Int>,
  // A split keeps the entries that aren't below its pivot here.
  above_keys: List<u64>,
  above_places: List<Int>,
  equal_places: List<Int>,
}

pub spec fn Entries.has_sizes_of(self, other: Entries) -> Bool {
  @keys.size == other.keys.size
    and @places.size == other.places.size
    and @above_keys.size == other.above_keys.size
    and @above_places.size == other.above_places.size
    and @equal_places.size == other.equal_places.size
}

pub spec fn Entries.is_same_outside(self, other: Entries, from: Int, to: Int) -> Bool {
  (every at in 0..@places.size {
    from <= at < to or (at < other.places.size and @places[at] == other.places[at])
  })
    and every at in 0..@keys.size {
      from <= at < to or (at < other.keys.size and @keys[at] == other.keys[at])
    }
}

pub fn Entries.new(count: Size) -> Entries {
  size = count + padding
  Entries {
    keys: List.filled(size, 0),
    places: List.filled(size, 0),
    above_keys: List.filled(size, 0),
    above_places: List.filled(size, 0),
    equal_places: List.filled(size, 0),
  }
}

// Reorders a range into the entries whose keys are below `pivot`, equal to it and above it. Returns
// where the equal ones start and end. Their keys aren't kept, since the caller knows them.
pub simd fn Entries.split(edit self, from: Size, to: Size, pivot: u64) -> (Size, Size) {
  require from <= to

  size = to - from
  edit keys = @keys[from..to + 8]
  edit places = @places[from..to + 8]
  edit above_keys = @above_keys[..size + 8]
  edit above_places = @above_places[..size + 8]
  edit equal_places = @equal_places[..size + 8]

  // Rows are always written whole, so the one after the range is put back at the end.
  (next_keys, next_places) = (row_at(keys, size), row_at(places, size))
  var below: Size = 0, equal: Size = 0, above: Size = 0
  for at in 0..size by 8 {
    (key_row, place_row) = (row_at(keys, at), row_at(places, at))
    inside = u8((u32(1) << min(8, size - at)) - 1)
    low = lanes_where(key_row, key => key < pivot) & inside
    high = lanes_where(key_row, key => key > pivot) & inside
    same = inside & ~(low | high)
    put_row(edit keys, below, gathered(key_row, low))
    put_row(edit places, below, gathered(place_row, low))
    put_row(edit equal_places, equal, gathered(place_row, same))
    put_row(edit above_keys, above, gathered(key_row, high))
    put_row(edit above_places, above, gathered(place_row, high))
    below += low.count_ones()
    equal += same.count_ones()
    above += high.count_ones()
  }

  for at in 0..equal by 8 { put_row(edit places, below + at, row_at(equal_places, at)) }
  for at in 0..above by 8 {
    put_row(edit keys, below + equal + at, row_at(above_keys, at))
    put_row(edit places, below + equal + at, row_at(above_places, at))
  }

  put_row(edit keys, size, next_keys)
  put_row(edit places, size, next_places)
  (from + below, from + below + equal)
}

// Returns one of the keys, which is likely to be near the middle of their order.
pub fn choose_pivot(keys: [u64]) -> u64 {
  require keys.size > 2

  third = keys.size / 3
  median(
    median_of_spread(keys[..third]),
    median_of_spread(keys[third..2 * third]),
    median_of_spread(keys[2 * third..]),
  )
}

// Sorts a few entries by counting the keys that are below each, which takes no branches. Returns a
// bit for each position in the range at which a different key starts.
pub simd fn Entries.sort_few(edit self, from: Size, to: Size) -> u64 {
  require from <= to <= from + few

  size = to - from
  edit keys = @keys[from..from + few]
  edit places = @places[from..from + few]
  edit old_keys = @above_keys[..few]
  edit old_places = @above_places[..few]
  edit ranks = @equal_places[..few]
  for half in 0..size.ceil_div(16) {
    at = 16 * half
    (first, second) = (row_at(keys, at), row_at(keys, at + 8))
    var first_ranks = [0; 8], second_ranks = [0; 8]
    for key in keys[..size] {
      for k in 0..8 { first_ranks[k] += Int(key < first[k]) }
      for k in 0..8 { second_ranks[k] += Int(key < second[k]) }
    }

    put_row(edit ranks, at, first_ranks)
    put_row(edit ranks, at + 8, second_ranks)
    put_row(edit old_keys, at, first)
    put_row(edit old_keys, at + 8, second)
    put_row(edit old_places, at, row_at(places, at))
    put_row(edit old_places, at + 8, row_at(places, at + 8))
  }

  var firsts: u64 = 0, taken = [u8(0); few]
  for at in 0..size {
    rank = ranks[at]
    target = rank + taken[rank]
    taken[rank] += 1
    keys[target] = old_keys[at]
    places[target] = old_places[at]
    firsts |= u64(1) << rank
  }

  firsts
}

// Sorts a range by key, in a way that's never quadratic.
pub fn Entries.merge_sort(edit self, from: Size, to: Size) {
  var pairs = List.filled_by(to - from, at => (@keys[from + at], @places[from + at]))
  pairs.sort_with((a, b) => a.0 < b.0)
  for at, pair in pairs { (@keys[from + at], @places[from + at]) = pair }
}

pub inline fn row_at<T: Plain>(items: [T], at: Int) -> [T; 8] {
  require 0 <= at <= items.size - 8
  claim every k in 0..8 { identical(result[k], items[at + k]) }

  var row = [items[at]; 8]
  for k in 0..8 { row[k] = items[at + k] }
  row
}

pub inline fn put_row<T: Plain>(edit items: [T], at: Int, row: [T; 8]) {
  require 0 <= at <= items.size - 8
  claim every i in 0..items.size {
    identical(items[i], if at <= i < at + 8 { row[i - at] } else { (old items)[i] })
  }

  for k in 0..8 { items[at + k] = row[k] }
}

// Returns the row with the chosen lanes moved to its front.
inline fn gathered<T: Plain>(row: [T; 8], lanes: u8) -> [T; 8] {
  order = orders[Int(lanes)]
  var moved = row
  for k in 0..8 { moved[k] = row[Int(order[k])] }
  moved
}

pub inline fn lanes_where<T: Plain>(row: [T; 8], is_wanted: fn(T) -> Bool) -> u8 {
  claim every k in 0..8 { has_bit(result, k) == is_wanted(row[k]) }

  var lanes: u8 = 0
  for k in 0..8 {
    lanes |= if is_wanted(row[k]) { u8(1) << k } else { 0 }
  }

  lanes
}

fn order_with_first(lanes: u8) -> [Lane; 8] {
  var order: [Lane; 8] = [0, 1, 2, 3, 4, 5, 6, 7]
  order.sort_by(lane => (lanes >> Int(lane)) & 1 == 0)
  order
}

fn median_of_spread(keys: [u64]) -> u64 {
  require keys.size > 0

  median(keys[keys.size / 6], keys[keys.size / 2], keys[keys.size * 5 / 6])
}

fn median(a: u64, b: u64, c: u64) -> u64 { max(min(a, b), min(max(a, b), c)) }
