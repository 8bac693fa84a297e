import random

// Returns keys of which `kinds` differ, among them the lowest and highest that there are.
fn any_keys(edit rng: random.Rng, size: Size, kinds: Int) -> List<u64> {
  List.filled_by(size, _ => u64(rng.below(kinds)) -% u64(kinds / 2))
}

// The ranges that are tested have this many entries on each side, which mustn't move.
const margin = 9

// Each place is the index of its key.
fn numbered(keys: [u64]) -> Entries {
  var entries = Entries(keys.size)
  for at, key in keys { (entries.keys[at], entries.places[at]) = (key, at) }
  entries
}

// Returns the keys that the places started with.
fn expect_only_reordered(entries: Entries, given: [u64]) -> List<u64> {
  places = entries.places[..given.size]
  expect places.sorted() == List.filled_by(given.size, at => at)
  for at in 0..given.size {
    if not margin <= at < given.size - margin {
      expect places[at] == at and entries.keys[at] == given[at]
    }
  }

  places.map(place => given[place])
}

test "a split makes three parts, and keeps every entry" (seed: u32, size: u8, kinds: u8) {
  var rng = random.new(seed)
  given = any_keys(edit rng, 2 * margin + Int(size), 1 + Int(kinds) % 40)
  pivot = any_keys(edit rng, 1, 6)[0]
  end = margin + Int(size)
  var entries = numbered(given)
  (from, to) = entries.split(margin, end, pivot)
  keys = expect_only_reordered(entries, given)
  expect keys[margin..from].all(key => key < pivot)
  expect keys[from..to].all(key => key == pivot)
  expect keys[to..end].all(key => key > pivot)
  expect entries.keys[..from] == keys[..from] and entries.keys[to..end] == keys[to..end]
}

test "a few entries are sorted by key, and the first of each key is flagged" {
  size = each(0..few + 1)
  var rng = random.new(1)
  given = any_keys(edit rng, 2 * margin + size, each(1, 6, 1000))
  var entries = numbered(given)
  firsts = entries.sort_few(margin, margin + size)
  keys = entries.keys[margin..margin + size]
  expect keys.is_sorted()
  expect expect_only_reordered(entries, given) == entries.keys[..given.size]
  for at in 0..64 {
    is_first = at < size and (at == 0 or keys[at - 1] != keys[at])
    expect ((firsts >> at) & 1 == 1) == is_first
  }
}

test "the pivot of sorted keys is their middle one" {
  size = each(3, 129, 999)
  expect choose_pivot(List.filled_by(size, i => u64(i))) == u64(size / 2)
}
