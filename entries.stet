// The records that the sort moves around, and the ways that it moves them. Nothing here reads text.

import ./places { Place }

// One name, with a key that caches its next few pieces.
pub data Entry<P: Place> { key: u64, place: P }

// Reorders `entries` into those whose keys are below `pivot`, equal to it and above it. Returns
// where the equal ones start and end.
pub fn split<P: Place>(edit entries: [Entry<P>], pivot: u64) -> (Int, Int) {
  claim is_permutation(entries, old entries)

  var equal_from = 0, equal_to = 0
  for at in 0..entries.size {
    // Every entry takes the same three moves, since a branch on its key would often be
    // mispredicted.
    entry = copy entries[at]
    target = if entry.key < pivot { equal_from } else { equal_to }
    move(edit entries, equal_to, at)
    move(edit entries, target, equal_to)
    entries[target] = entry
    equal_from += Int(entry.key < pivot)
    equal_to += Int(entry.key <= pivot)
  }

  (equal_from, equal_to)
}

// Returns one of the keys, which is likely to be near the middle of their order.
pub fn choose_pivot<P: Place>(entries: [Entry<P>]) -> u64 {
  require entries.size > 0

  if entries.size < 128 { return median_of_spread(entries) }
  third = entries.size / 3
  median(
    median_of_spread(entries[..third]),
    median_of_spread(entries[third..2 * third]),
    median_of_spread(entries[2 * third..]),
  )
}

// An insertion sort, for a few entries.
pub fn sort_few<P: Place>(edit entries: [Entry<P>]) {
  claim is_permutation(entries, old entries)

  for next in 1..entries.size {
    entry = copy entries[next]
    var at = next
    while at > 0 and entries[at - 1].key > entry.key {
      invariant is_permutation(entries.with_item_at(at, entry), old entries)

      move(edit entries, at - 1, at)
      at -= 1
    }

    entries[at] = entry
  }
}

fn median_of_spread<P: Place>(entries: [Entry<P>]) -> u64 {
  require entries.size > 0

  size = entries.size
  median(entries[size / 6].key, entries[size / 2].key, entries[size * 5 / 6].key)
}

fn median(a: u64, b: u64, c: u64) -> u64 { max(min(a, b), min(max(a, b), c)) }

// This goes a field at a time. A whole entry would be read by one wide load, which stalls if the
// entry has just been written by narrow stores, and that makes `split` twice as slow.
inline fn move<P: Place>(edit entries: [Entry<P>], from: Int, to: Int) {
  key = entries[from].key
  place = copy entries[from].place
  entries[to] = Entry { key, place }
}
