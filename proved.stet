// Laws about several calls. Nothing runs these, and the package's users can't import them.

part proofs/proved

import ./folders { is_in_folder }
import ./names { Names, Order }
import ./natural_order { Range, Terminator, find_folder, find_offsets, name_at, sort, sort_paths }
import ./path_order { comes_before, with_slashes }
import ./scan
import ./text_order { standing }

// The same offsets come out in the same order, whatever order they arrived in.
pub fn sort_ignores_arrival(text: [u8], edit a: [Int], edit b: [Int], terminator: Terminator) {
  proved require is_permutation(a, b), every offset in a { 0 <= offset <= text.size }
  claim succeeds and a == b

  spec source = Names { text, terminator }
  sort(text, edit a, terminator)
  sort(text, edit b, terminator)
  proof only_one_is_sorted(source, a, b)
}

// So they do in path order.
pub fn sort_paths_ignores_arrival(
  text: [u8],
  edit a: [Int],
  edit b: [Int],
  terminator: Terminator,
  is_windows: Bool,
) {
  proved require is_permutation(a, b), every offset in a { 0 <= offset <= text.size }
  claim succeeds and a == b

  spec source = Names { text, terminator, order: Order.of_paths(is_windows) }
  sort_paths(text, edit a, terminator, is_windows)
  sort_paths(text, edit b, terminator, is_windows)
  proof only_one_is_sorted(source, a, b)
}

// After a sort, a folder's contents stand together, and `find_folder` returns exactly those.
pub fn sort_and_find(
  text: [u8],
  edit offsets: [Int],
  path: [u8],
  terminator: Terminator,
  is_windows: Bool,
) -> Range {
  proved require every offset in offsets { 0 <= offset <= text.size }
  claim succeeds and every i, offset in offsets {
    (result.from <= i < result.to)
      == is_in_folder(name_at(text, offset, terminator), path, terminator, is_windows)
  }

  sort_paths(text, edit offsets, terminator, is_windows)
  find_folder(text, offsets, path, terminator, is_windows)
}

// A folder comes before its contents. Only its contents come between it and any of them, and for a
// Windows path its own name with other marks.
pub proof fn contents_come_straight_after(
  folder: [u8],
  inner: [u8],
  between: [u8],
  is_windows: Bool,
) {
  spec plain = with_slashes(folder, is_windows)

  require (plain + ['/']).is_prefix_of(with_slashes(inner, is_windows))

  claim comes_before(folder, inner, is_windows)
  claim if comes_before(folder, between, is_windows) and comes_before(between, inner, is_windows) {
    (plain + ['/']).is_prefix_of(with_slashes(between, is_windows))
      or (is_windows and with_slashes(between, true) == plain)
  }

  folders.contents_follow(plain, with_slashes(between, is_windows), with_slashes(inner, is_windows))
}

// As Windows paths, a listing that's written all with backslashes is sorted as it is with slashes,
// and its folders are found at the same positions.
pub fn sort_with_each_mark(
  text: [u8],
  windows_text: [u8],
  edit a: [Int],
  edit b: [Int],
  path: [u8],
  windows_path: [u8],
  terminator: Terminator,
) -> (Range, Range) {
  proved require is_rewritten(text, windows_text), terminator is not '/' | '\\'
  proved require with_slashes(windows_path, true) == path
  proved require is_permutation(a, b), every offset in a { 0 <= offset <= text.size }
  claim succeeds and a == b and result.0 == result.1

  spec source = Names { text, terminator, order: :paths }
  spec windows = Names { text: windows_text, terminator, order: :windows_paths }
  sort_paths(text, edit a, terminator)
  sort_paths(windows_text, edit b, terminator, is_windows: true)
  proof twins_sort_alike(source, windows, b)
  proof only_one_is_sorted(source, a, b)
  range = find_folder(text, a, path, terminator)
  windows_range = find_folder(windows_text, b, windows_path, terminator, is_windows: true)
  proof ranges_agree(source, windows, a, path, windows_path, range, windows_range)
  (range, windows_range)
}

// Used as README.md shows, a listing with Windows line endings has the same names as it does with
// newlines, and they come out in the same order.
pub fn sort_with_each_ending(text: [u8], windows_text: [u8]) -> (List<Int>, List<Int>) {
  proved require has_windows_endings(text, windows_text)
  claim succeeds and are_same_lines(text, result.0, windows_text, result.1)

  var a = find_offsets(text), b = find_offsets(windows_text)
  spec found = (a, b)
  sort(text, edit a)
  sort(windows_text, edit b, '\r')
  proof endings_sort_alike(
    Names { text, terminator: '\n' },
    Names { text: windows_text, terminator: '\r' },
    found.0,
    found.1,
    a,
    b,
  )
  (a, b)
}

// So they do in path order, and its folders are found at the same positions.
pub fn sort_paths_with_each_ending(
  text: [u8],
  windows_text: [u8],
  path: [u8],
  is_windows: Bool,
) -> (List<Int>, List<Int>, Range, Range) {
  proved require has_windows_endings(text, windows_text)
  claim succeeds and are_same_lines(text, result.0, windows_text, result.1) and result.2 == result.3

  spec source = Names { text, terminator: '\n', order: Order.of_paths(is_windows) }
  spec windows = Names { text: windows_text, terminator: '\r', order: Order.of_paths(is_windows) }
  var a = find_offsets(text), b = find_offsets(windows_text)
  spec found = (a, b)
  sort_paths(text, edit a, is_windows: is_windows)
  sort_paths(windows_text, edit b, '\r', is_windows)
  proof endings_sort_alike(source, windows, found.0, found.1, a, b)
  range = find_folder(text, a, path, is_windows: is_windows)
  windows_range = find_folder(windows_text, b, path, '\r', is_windows)
  proof endings_keep_the_range(source, windows, a, b, path, range, windows_range)
  (a, b, range, windows_range)
}

// `windows` has a carriage return before each newline of `plain`, which has none of its own.
spec fn has_windows_endings(plain: [u8], windows: [u8]) -> Bool {
  not plain.has('\r') and windows == with_windows_endings(plain)
}

spec fn with_windows_endings(text: [u8]) -> [u8] {
  claim result.size == text.size + text.count_of('\n') and result.last() == text.last()
  claim result.count_of('\n') == text.count_of('\n')

  last = text.last() else return []
  with_windows_endings(text[..text.size - 1]) + if last == '\n' { ['\r', '\n'] } else { [last] }
}

// Where a position of the text is once its lines have Windows endings.
spec fn moved(text: [u8], at: Int) -> Int { at + text[..at.clamp(0, text.size)].count_of('\n') }

// The two lists have the same line at each position, and it has the same name.
spec fn are_same_lines(plain: [u8], a: [Int], windows: [u8], b: [Int]) -> Bool {
  source = Names { text: plain, terminator: '\n' }
  twin = Names { text: windows, terminator: '\r' }
  a.size == b.size and source.has_all(a) and twin.has_all(b) and every i in 0..a.size {
    b[i] == moved(plain, a[i]) and twin.name(b[i]) == source.name(a[i])
  }
}

// `windows` has a backslash for each slash of `plain`, which has no backslashes of its own.
spec fn is_rewritten(plain: [u8], windows: [u8]) -> Bool {
  windows.size == plain.size and every at, byte in plain {
    byte != '\\' and windows[at] == if byte == '/' { '\\' } else { byte }
  }
}
