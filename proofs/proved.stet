part of proved

// The order of arrival

spec fn is_sorted(source: Names, offsets: [Int]) -> Bool {
  every i in 1..offsets.size {
    natural_order.are_neighbors(source, offsets[i - 1], offsets[i])
  }
}

proof fn neighbors_rise(source: Names, offsets: [Int]) {
  require is_sorted(source, offsets)
  claim every i in 1..offsets.size {
    standing(source, offsets[i - 1]) < standing(source, offsets[i]) or offsets[i - 1] == offsets[i]
  } by {
    text_order.standing_is_the_order(source, offsets[i - 1], offsets[i])
  }
}

// Two lists that are in one strict order, and have the same items, are the same.
proof fn only_one_is_sorted(source: Names, a: [Int], b: [Int]) {
  require is_permutation(a, b), is_sorted(source, a), is_sorted(source, b)
  claim a == b

  neighbors_rise(source, a)
  neighbors_rise(source, b)
  permutation_sorted(a, b, (x, y) => standing(source, x) < standing(source, y))
}

// Backslashes in place of slashes

spec fn are_twins(source: Names, windows: Names) -> Bool {
  is_rewritten(source.text, windows.text)
    and source.terminator == windows.terminator
    and source.terminator is not '/' | '\\'
    and windows.order == :windows_paths
    and source.order == :paths
}

proof fn name_is_rewritten(source: Names, windows: Names, at: Int) {
  require are_twins(source, windows), source.has(at)
  claim is_rewritten(source.name(at), windows.name(at))
    and windows.plain_name(at) == source.name(at)
}

proof fn twins_sort_alike(source: Names, windows: Names, offsets: [Int]) {
  require are_twins(source, windows), is_sorted(windows, offsets)
  claim every i in 1..offsets.size {
    natural_order.are_neighbors(source, offsets[i - 1], offsets[i])
  } by {
    // Each of the two names has the same parts in both texts.
    name_is_rewritten(source, windows, offsets[i - 1])
    name_is_rewritten(source, windows, offsets[i])
  }
}

proof fn ranges_agree(
  source: Names,
  windows: Names,
  offsets: [Int],
  path: [u8],
  windows_path: [u8],
  range: Range,
  windows_range: Range,
) {
  require are_twins(source, windows), with_slashes(windows_path, true) == path
  require folders.holds_contents(source, offsets, path, range),
    0 <= range.from <= range.to <= offsets.size
  require folders.holds_contents(windows, offsets, windows_path, windows_range),
    0 <= windows_range.from <= windows_range.to <= offsets.size
  claim range == windows_range

  (from, to) = (min(range.from, windows_range.from), min(range.to, windows_range.to))
  if from < offsets.size { name_is_rewritten(source, windows, offsets[from]) }
  if to < offsets.size { name_is_rewritten(source, windows, offsets[to]) }
}

// Windows line endings

spec fn differ_in_endings(source: Names, windows: Names) -> Bool {
  has_windows_endings(source.text, windows.text)
    and source.terminator == '\n'
    and windows.terminator == '\r'
    and windows.order == source.order
}

proof fn endings_join(text: [u8], at: Int) {
  require 0 <= at <= text.size
  decreases text.size
  claim with_windows_endings(text)
    == with_windows_endings(text[..at]) + with_windows_endings(text[at..])

  if at < text.size { endings_join(text[..text.size - 1], at) }
}

proof fn line_has_no_ending(line: [u8]) {
  require not line.has('\n')
  decreases line.size
  claim with_windows_endings(line) == line

  if line.size > 0 { line_has_no_ending(line[..line.size - 1]) }
}

proof fn name_is_moved(source: Names, windows: Names, at: Int) {
  require differ_in_endings(source, windows), source.has(at)

  spec start = moved(source.text, at)
  claim windows.has(start) and windows.name(start) == source.name(at)

  (rest, name) = (source.text[at..], source.name(at))
  endings_join(source.text, at)
  endings_join(rest, name.size)
  line_has_no_ending(name)
  prove windows.text[start..] == name + with_windows_endings(rest[name.size..])
  if name.size < rest.size {
    endings_join(rest[name.size..], 1)
    prove windows.text[start + name.size] == '\r'
  }

  prove every i in start..start + name.size {
    windows.text[i] == name[i - start] and windows.text[i] != '\r'
  }

  prove windows.name_end(start) == start + name.size
}

proof fn start_is_moved(text: [u8], number: Int, at: Int) {
  require scan.is_start(text, '\n', number, at)
  claim scan.is_start(with_windows_endings(text), '\n', number, moved(text, at))

  endings_join(text, at)
}

proof fn moving_keeps_order(text: [u8], a: Int, b: Int) {
  require 0 <= a <= text.size, 0 <= b <= text.size
  claim if a <= b { moved(text, a) <= moved(text, b) }
}

spec fn are_starts(text: [u8], offsets: [Int]) -> Bool {
  offsets.size == scan.name_count(text, '\n')
    and every number, at in offsets { scan.is_start(text, '\n', number, at) }
}

proof fn starts_are_moved(text: [u8], a: [Int], b: [Int]) {
  require are_starts(text, a), are_starts(with_windows_endings(text), b)
  claim b == a.map(at => moved(text, at))

  prove every number, at in a { b[number] == moved(text, at) } by {
    start_is_moved(text, number, at)
    scan.start_is_unique(with_windows_endings(text), '\n', number, b[number], moved(text, at))
  }
}

proof fn endings_sort_alike(
  source: Names,
  windows: Names,
  found_a: [Int],
  found_b: [Int],
  a: [Int],
  b: [Int],
) {
  require differ_in_endings(source, windows)
  require are_starts(source.text, found_a), are_starts(windows.text, found_b)
  require is_permutation(a, found_a), is_permutation(b, found_b)
  require is_sorted(source, a), is_sorted(windows, b)
  claim are_same_lines(source.text, a, windows.text, b)

  expected = a.map(at => moved(source.text, at))
  starts_are_moved(source.text, found_a, found_b)
  prove source.has_all(a)
  prove every i, at in expected { windows.has(at) and windows.name(at) == source.name(a[i]) } by {
    name_is_moved(source, windows, a[i])
  }

  prove every i in 1..a.size {
    natural_order.are_neighbors(windows, expected[i - 1], expected[i])
  } by {
    moving_keeps_order(source.text, a[i - 1], a[i])
  }

  only_one_is_sorted(windows, b, expected)
}

proof fn endings_keep_the_range(
  source: Names,
  windows: Names,
  a: [Int],
  b: [Int],
  path: [u8],
  range: Range,
  windows_range: Range,
) {
  require differ_in_endings(source, windows), are_same_lines(source.text, a, windows.text, b)
  require folders.holds_contents(source, a, path, range), 0 <= range.from <= range.to <= a.size
  require folders.holds_contents(windows, b, path, windows_range),
    0 <= windows_range.from <= windows_range.to <= b.size
  claim range == windows_range

  (from, to) = (min(range.from, windows_range.from), min(range.to, windows_range.to))
  if from < a.size { prove windows.name(b[from]) == source.name(a[from]) }
  if to < a.size {
    name = source.name(a[to])
    prove windows.name(b[to]) == name and not name.has('\n') and not name.has('\r')
  }
}
