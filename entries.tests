import random

// Returns keys of which `kinds` differ, among them the lowest and highest that there are.
fn any_keys(edit rng: random.Rng, size: Size, kinds: Int) -> List<u64> {
  List.filled_by(size, _ => u64(rng.below(kinds)) -% u64(kinds / 2))
}

// Each place started as the index of its key.
fn expect_same_entries(keys: [u64], places: [Int], given: [u64]) {
  expect places.sorted() == List.filled_by(given.size, at => at)
  expect places.map(place => given[place]) == keys
}

test "a split makes three parts, and keeps every entry" (seed: u32, more: u8, kinds: u8) {
  var rng = random.new(seed)
  given = any_keys(edit rng, few + 1 + more, 1 + Int(kinds) % 40)
  pivot = any_keys(edit rng, 1, 6)[0]
  var keys = copy given, places = List.filled_by(keys.size, at => at)
  (from, to) = split(edit keys, edit places, pivot)
  expect keys[..from].all(key => key < pivot)
  expect keys[from..to].all(key => key == pivot)
  expect keys[to..].all(key => key > pivot)
  expect_same_entries(keys, places, given)
}

test "a few entries are sorted by key, and the first of each key is marked" {
  var rng = random.new(1)
  given = any_keys(edit rng, each(0..few + 1), each(1, 6, 1000))
  var keys = copy given, places = List.filled_by(keys.size, at => at)
  firsts = sort_few(edit keys, edit places)
  expect keys.is_sorted()
  expect_same_entries(keys, places, given)
  for at in 0..64 {
    is_first = at < keys.size and (at == 0 or keys[at - 1] != keys[at])
    expect ((firsts >> at) & 1 == 1) == is_first
  }
}

test "the pivot of sorted keys is their middle one" {
  size = each(3, 129, 999)
  expect choose_pivot(List.filled_by(size, i => u64(i))) == u64(size / 2)
}
