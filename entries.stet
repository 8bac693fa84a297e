// The ways that the sort moves names around. Nothing here reads text.
//
// An entry is a key and the place at the same index of a second list. Keeping them apart lets eight
// entries, which are called a row, be compared and moved at once.

// `sort_few` takes up to this many entries, and `split` takes more.
pub const few = 64

// A partition reads this many entries from one end before it chooses an end again.
const stride = 32

// For each set of a row's lanes, an order that has those lanes first and the others last.
const orders: List<[u8; 8]> = List.filled_by(256, lanes => order_with_first(u8(lanes)))

// Reorders the entries into those whose keys are below `pivot`, equal to it and above it. Returns
// where the equal ones start and end.
pub fn split(edit keys: [u64], edit places: [Int], pivot: u64) -> (Int, Int) {
  require few < keys.size == places.size

  equal_from = partition(edit keys, edit places, pivot)
  (equal_from, equal_from + gather_equal(edit keys[equal_from..], edit places[equal_from..], pivot))
}

// Returns one of the keys, which is likely to be near the middle of their order.
pub fn choose_pivot(keys: [u64]) -> u64 {
  require keys.size > 2

  third = keys.size / 3
  median(
    median_of_spread(keys[..third]),
    median_of_spread(keys[third..2 * third]),
    median_of_spread(keys[2 * third..]),
  )
}

// Sorts a few entries by counting the keys that are below each, which takes no branches. Returns a
// bit for each index at which a different key starts.
pub simd fn sort_few(edit keys: [u64], edit places: [Int]) -> u64 {
  require keys.size == places.size <= few

  var old_keys = [u64(0); few], old_places = [0; few], ranks = [0; few]
  for at, key in keys {
    old_keys[at] = key
    old_places[at] = places[at]
  }

  for from in 0..keys.size by 16 {
    var row = [u64(0); 16], below = [0; 16]
    for k in 0..16 { row[k] = old_keys[from + k] }
    for key in keys {
      for k in 0..16 {
        below[k] = if key < row[k] { below[k] + 1 } else { below[k] }
      }
    }

    for k in 0..16 { ranks[from + k] = below[k] }
  }

  var firsts: u64 = 0, taken = [u8(0); few]
  for at in 0..keys.size {
    rank = ranks[at]
    to = rank + taken[rank]
    taken[rank] += 1
    keys[to] = old_keys[at]
    places[to] = old_places[at]
    firsts |= u64(1) << rank
  }

  firsts
}

// Moves the entries whose keys are `lowest` to the front, and returns how many there are.
simd fn gather_equal(edit keys: [u64], edit places: [Int], lowest: u64) -> Int {
  require keys.size == places.size

  var count = 0, at = 0
  while at + 8 <= keys.size {
    var lanes = lanes_where(keys[at..at + 8], key => key == lowest)
    while lanes != 0 {
      swap_entries(edit keys, edit places, count, at + lanes.trailing_zeros())
      count += 1
      lanes &= lanes - 1
    }

    at += 8

    // Swapping them singly only pays while they're rare.
    if count > 8 + at / 16 and keys.size - count > few and lowest < u64.max_value() {
      return count + partition(edit keys[count..], edit places[count..], lowest + 1)
    }
  }

  for last in at..keys.size {
    if keys[last] == lowest {
      swap_entries(edit keys, edit places, count, last)
      count += 1
    }
  }

  count
}

// Moves the entries whose keys are below `bound` to the front, and returns how many there are.
//
// The entries at each end are set aside, which leaves a gap there. Each row is then put in order
// and written whole into both gaps, of which one keeps its low entries and the other its high ones.
simd fn partition(edit keys: [u64], edit places: [Int], bound: u64) -> Int {
  require 2 * stride <= keys.size == places.size

  var spare_keys = [u64(0); 3 * stride], spare_places = [0; 3 * stride]
  var unread_from = stride, unread_to = keys.size - stride, gap = Gap { from: 0, to: keys.size }
  copy_stride(keys, places, 0, edit spare_keys[..stride], edit spare_places[..stride])
  copy_stride(keys, places, unread_to, edit spare_keys[stride..], edit spare_places[stride..])
  while unread_to - unread_from >= stride {
    is_front_tighter = Int(unread_from - gap.from <= stride)
    at = unread_to - stride + is_front_tighter * (unread_from + stride - unread_to)
    unread_from += stride * is_front_tighter
    unread_to -= stride - stride * is_front_tighter

    var key_rows = [[u64(0); 8]; stride / 8], place_rows = [[0; 8]; stride / 8]
    (some_keys, some_places) = (keys[at..at + stride], places[at..at + stride])
    for row in 0..stride / 8 {
      for k in 0..8 { key_rows[row][k] = some_keys[8 * row + k] }
      for k in 0..8 { place_rows[row][k] = some_places[8 * row + k] }
    }

    for row in 0..stride / 8 {
      gap.put_row(edit keys, edit places, key_rows[row], place_rows[row], bound)
    }
  }

  copy_stride(
    keys,
    places,
    unread_from,
    edit spare_keys[2 * stride..],
    edit spare_places[2 * stride..],
  )

  // The odd entries go first, so that the last row fills the gap exactly.
  spare = gap.to - gap.from
  for at in spare - spare % 8..spare {
    is_low = Int(spare_keys[at] < bound)
    to = gap.to - 1 + is_low * (gap.from + 1 - gap.to)
    keys[to] = spare_keys[at]
    places[to] = spare_places[at]
    gap = Gap { from: gap.from + is_low, to: gap.to - 1 + is_low }
  }

  for row in 0..spare / 8 {
    var key_row = [u64(0); 8], place_row = [0; 8]
    for k in 0..8 { key_row[k] = spare_keys[8 * row + k] }
    for k in 0..8 { place_row[k] = spare_places[8 * row + k] }
    gap.put_row(edit keys, edit places, key_row, place_row, bound)
  }

  gap.from
}

// What lies between the low entries and the high ones that a partition has written so far.
type Gap { from: Int, to: Int }

inline fn Gap.put_row(
  edit self,
  edit keys: [u64],
  edit places: [Int],
  key_row: [u64; 8],
  place_row: [Int; 8],
  bound: u64,
) {
  var low: u8 = 0
  for k in 0..8 {
    low |= if key_row[k] < bound { u8(1) << k } else { 0 }
  }

  order = orders[Int(low)]
  var new_keys = [u64(0); 8], new_places = [0; 8]
  for k in 0..8 { new_keys[k] = key_row[Int(order[k] & 7)] }
  for k in 0..8 { new_places[k] = place_row[Int(order[k] & 7)] }
  store_row(edit keys, edit places, @from, new_keys, new_places)
  store_row(edit keys, edit places, @to - 8, new_keys, new_places)
  @from += low.count_ones()
  @to += low.count_ones() - 8
}

inline fn store_row(
  edit keys: [u64],
  edit places: [Int],
  at: Int,
  key_row: [u64; 8],
  place_row: [Int; 8],
) {
  require 0 <= at <= keys.size - 8, keys.size == places.size

  for k in 0..8 { keys[at + k] = key_row[k] }
  for k in 0..8 { places[at + k] = place_row[k] }
}

inline fn copy_stride(
  keys: [u64],
  places: [Int],
  at: Int,
  edit to_keys: [u64],
  edit to_places: [Int],
) {
  to_keys[..stride].copy_from(keys[at..at + stride])
  to_places[..stride].copy_from(places[at..at + stride])
}

inline fn lanes_where(row: [u64], is_wanted: fn(u64) -> Bool) -> u8 {
  require row.size == 8

  var lanes: u8 = 0
  for k in 0..8 {
    lanes |= if is_wanted(row[k]) { u8(1) << k } else { 0 }
  }

  lanes
}

inline fn swap_entries(edit keys: [u64], edit places: [Int], a: Int, b: Int) {
  keys.swap(a, b)
  places.swap(a, b)
}

fn order_with_first(lanes: u8) -> [u8; 8] {
  var order: [u8; 8] = [0, 1, 2, 3, 4, 5, 6, 7]
  order.sort_by(lane => (lanes >> Int(lane)) & 1 == 0)
  order
}

fn median_of_spread(keys: [u64]) -> u64 {
  require keys.size > 0

  median(keys[keys.size / 6], keys[keys.size / 2], keys[keys.size * 5 / 6])
}

fn median(a: u64, b: u64, c: u64) -> u64 { max(min(a, b), min(max(a, b), c)) }
