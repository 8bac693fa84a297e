import ./places { Narrow }

// With so few keys, many entries tie.
type SmallKey = u64 where it < 6

fn numbered(keys: [SmallKey]) -> List<Entry<Narrow>> {
  List.filled_by(keys.size, i => Entry { key: keys[i], place: Narrow.of(i, i + 1) })
}

test "a split makes three parts, and keeps every entry" (keys: List<SmallKey>, pivot: SmallKey) {
  var entries = numbered(keys)
  (from, to) = split(edit entries, pivot)
  expect entries[..from].all(entry => entry.key < pivot)
  expect entries[from..to].all(entry => entry.key == pivot)
  expect entries[to..].all(entry => entry.key > pivot)
  expect entries.sorted_by(entry => entry.place.start()) == numbered(keys)
}

test "a few entries are sorted by key" (keys: List<SmallKey>) {
  var entries = numbered(keys)
  sort_few(edit entries)
  expect entries.is_sorted_by(entry => entry.key)
  expect entries.sorted_by(entry => entry.place.start()) == numbered(keys)
}

test "the pivot of sorted keys is their middle one" {
  size = each(1, 3, 127, 129, 999)
  entries = List.filled_by(size, i => Entry { key: u64(i), place: Narrow.of(i, i) })
  expect choose_pivot(entries) == u64(size / 2)
}
