import random
import ./helpers { sorted_by_model }
import ./model
import ./samples {
  Scraps, any_family, any_tree, in_order, path_lists, remarked, spell, uncut_list, versions,
  windows_lists, windows_photos,
}

fn sorted_names(names: [Text]) -> List<Text> {
  text = names.map(name => "{name}\n").join("")
  var offsets = find_offsets(text)
  sort(text, edit offsets)
  offsets.map(offset => name_at(text, offset).utf8_lossy())
}

fn expect_as_model(text: [u8], offsets: [Int], terminator: Terminator = '\n') {
  for order in Order.all {
    var sorted = copy offsets
    if order is :natural {
      sort(text, edit sorted, terminator)
    } else {
      sort_paths(text, edit sorted, terminator, is_windows: order is :windows_paths)
    }

    expect sorted == sorted_by_model(Names { text, terminator, order }, offsets)
  }
}

expect sorted_names(["page10", "Page2", "page1"]) == ["page1", "Page2", "page10"]
expect sorted_names([]) == []
expect sorted_names(["alone"]) == ["alone"]

test "the samples come out in one order, however they arrive" {
  var rng = random.new(each(0..20)), names = copy in_order
  rng.shuffle(edit names)
  expect sorted_names(names) == in_order
}

test "names that are exactly the same go by offset" {
  var offsets = [6, 0, 9, 3, 0]
  sort("a1\nA1\na1\na1", edit offsets)
  expect offsets == [3, 0, 0, 6, 9]
}

test "a bad offset is refused, and nothing is moved" {
  bad = each(-1, 4, Int.min_value(), Int.max_value())
  var offsets = [0, 2, bad]
  expect sort("b\na", edit offsets) fails BadOffset { index: 2, offset: bad }
  expect offsets == [0, 2, bad]
}

test "the first of several bad offsets is the one that's reported" {
  first = each(0, 1, 4096, 19_997)
  var offsets = List.filled(20_000, 2)
  (offsets[first], offsets[first + 1], offsets[19_999]) = (4, -1, 9)
  expect sort("b\na", edit offsets) fails BadOffset { index: first, offset: 4 }
}

expect "{BadOffset { index: 2, offset: -1 }}" == "offset -1, at index 2, is outside the text"

test "generated names are sorted as the model sorts them" (shared: Scraps, endings: List<Scraps>) {
  text = endings.map(ending => spell(shared + ending)).join("\n")
  expect_as_model(text, find_offsets(text))
}

// The model copies the name at every offset, which is quadratic in the size of the text.
type ShortText = List<u8> where it.size <= 256

test "any bytes can be sorted, from every offset" (text: ShortText, terminator: Terminator) {
  expect_as_model(text, List.filled_by(text.size + 1, at => text.size - at), terminator)
}

test "families of names are sorted as the model sorts them" (seed: u32, terminator: Terminator) {
  var rng = random.new(seed)
  family = any_family(edit rng)
  text = family.flat_map(scraps => concat([spell(scraps), [terminator]]))
  var offsets = find_offsets(text, terminator)
  rng.shuffle(edit offsets)
  expect_as_model(text, offsets, terminator)
}

test find_offsets {
  "", '\n'          => []
  "\n", '\n'        => [0]
  "a\nbc\n", '\n'   => [0, 2]
  "a\n\nbc", '\n'   => [0, 2, 3]
  "a\nb\0c\0", '\0' => [0, 4]
}

test "a name runs from its offset to the next terminator, or to the end of the text" {
  expect name_at("ab\ncd", 0) == "ab"
  expect name_at("ab\ncd", 1) == "b"
  expect name_at("ab\ncd", 2) == ""
  expect name_at("ab\ncd", 3) == "cd"
  expect name_at("ab\ncd", 5) == ""
  expect name_at("a\nb,c", 0, ',') == "a\nb"
}

test "names that leave a long prefix at every place are sorted as the model sorts them" {
  prefix = each("Take 07/".repeat(6), "1234567890".repeat(5), "0".repeat(50), "a".repeat(50))
  var names = List<Text>()
  for at in 0..prefix.size {
    for byte in ["", "!", "0", "5", "t", "A"] {
      names.push("{prefix[..at]}{byte}{prefix[at + 1..]}")
    }

    names.push(prefix[..at])
  }

  // The sample that a prefix is taken from is the first, middle and last names.
  names = [prefix] + names[..names.size / 2] + [prefix] + names[names.size / 2..] + [prefix]
  text = names.join("\n")
  expect_as_model(text, find_offsets(text))
}

test "a prefix can be longer than one leap" {
  prefix = each("a", "7", "0", "a07").repeat(2500)
  names = ["{prefix}-2", "{prefix}-02", "{prefix}-10", "{prefix}-9", "{prefix}-2"]
  expect sorted_names(names) == [names[1], names[0], names[4], names[3], names[2]]
}

test "names added to a sorted list are sorted as the model sorts them" (
  old_names: List<Scraps>,
  added: Scraps,
) {
  text = (old_names.repeat(8) + [added]).map(scraps => "{spell(scraps)}\n").join("")
  offsets = find_offsets(text)
  last = offsets.size - 1
  expect_as_model(text, model.sorted_offsets(text, offsets[..last], '\n') + [offsets[last]])
}

test "the sample paths come out in one order, however they arrive" {
  (paths, copies) = (each(path_lists), each(1, 20))
  text = paths.flat_map(path => List.filled(copies, "{path}\n")).join("")
  var rng = random.new(each(0..10)), offsets = find_offsets(text)
  rng.shuffle(edit offsets)
  sort_paths(text, edit offsets)
  expect offsets == find_offsets(text)
}

expect sorted_names(versions) == ["v1/a", "V1/b", "v01/c", "v1/d", "V1/e", "v2/a", "v10/a"]

test "a path starts at its offset, and paths that are exactly the same go by offset" {
  var offsets = [8, 0, 6, 4, 12]
  sort_paths("a-b\0a/b\0a/b\0", edit offsets, '\0')
  expect offsets == [12, 4, 8, 0, 6]
}

test "the first bad offset of a path is refused, and nothing is moved" {
  var offsets = [4, 13, -1, 0]
  expect sort_paths("a-b\0a/b\0a/b\0", edit offsets, '\0') fails BadOffset { index: 1, offset: 13 }
  expect offsets == [4, 13, -1, 0]
}

test "if a slash is the terminator, each name is one part" {
  var offsets = [0, 4, 8, 10]
  sort_paths("a b/a.b/a/a/z", edit offsets, '/')
  expect offsets == [8, 10, 4, 0]
}

test "trees of paths are sorted as the model sorts them" (seed: u32) {
  var rng = random.new(seed)
  terminators: List<Terminator> = ['\n', '\n', 0xff, '\0', '/', '.']
  terminator = terminators[rng.below(terminators.size)]
  text = any_tree(edit rng).flat_map(path => concat([path, [terminator]]))
  var offsets =
    find_offsets(text, terminator) + List.filled_by(rng.below(20), _ => rng.below(text.size + 1))
  rng.shuffle(edit offsets)
  expect_as_model(text, offsets, terminator)
}

test "is_path_before can be passed by name, and then a backslash is an ordinary byte" {
  var paths = windows_photos.map(path => copy path.bytes)
  paths.sort_with(is_path_before)
  expect paths.map(path => path.utf8_lossy()) == uncut_list
}

// Sorts copies of the paths, which lie in the text in a random order, and arrive in another.
fn expect_order(paths: [Text], is_windows: Bool) {
  copies = each(1, 20)
  expected = paths.flat_map(path => List.filled(copies, path))
  var rng = random.new(each(0..10)), lines = copy expected
  rng.shuffle(edit lines)
  text = lines.join("\n")
  var offsets = find_offsets(text)
  rng.shuffle(edit offsets)
  sort_paths(text, edit offsets, is_windows: is_windows)
  expect offsets.map(offset => name_at(text, offset).utf8_lossy()) == expected
}

test "the sample Windows paths come out in one order, however they arrive" {
  expect_order(each(windows_lists), is_windows: true)
}

test "a backslash doesn't part a path unless that's asked for" {
  expect_order(uncut_list, is_windows: false)
}

test "if a backslash is the terminator, it ends a Windows path and a slash parts it" {
  text = `a-b\a/c\a\`
  var offsets = [0, 4, 8]
  sort_paths(text, edit offsets, '\\', is_windows: true)
  expect offsets == [8, 4, 0]
  expect find_folder(text, offsets, "a", '\\', is_windows: true) == Range { from: 1, to: 2 }
  expect find_folder(text, offsets, `a\`, '\\', is_windows: true) == Range { from: 1, to: 1 }
}

test "the first bad offset of a Windows path is refused, and nothing is moved" {
  var offsets = [2, 4, -1, 0]
  expect sort_paths(`a\b`, edit offsets, is_windows: true) fails BadOffset { index: 1, offset: 4 }
  expect offsets == [2, 4, -1, 0]
}

test "trees with both marks are sorted as the model sorts them" (seed: u32) {
  var rng = random.new(seed)
  terminators: List<Terminator> = ['\n', '\n', '\n', '\0', '/', '\\']
  terminator = terminators[rng.below(terminators.size)]
  paths = any_tree(edit rng)
  chance = [0.02, 0.5, 0.98][rng.below(3)]
  text = (paths + paths[..1].repeat(rng.below(100))).flat_map(path => concat([
    remarked(path, chance, edit rng),
    [terminator],
  ]))
  var offsets =
    find_offsets(text, terminator) + List.filled_by(rng.below(20), _ => rng.below(text.size + 1))
  rng.shuffle(edit offsets)
  expect_as_model(text, offsets, terminator)
}

test "a listing with backslashes is sorted and searched as it is with slashes" (seed: u32) {
  var rng = random.new(seed)
  paths = any_tree(edit rng)
  text = paths.join("\n")
  windows_text = text.replace("/", `\`)
  var offsets = find_offsets(text), windows_offsets = find_offsets(windows_text)
  sort_paths(text, edit offsets)
  sort_paths(windows_text, edit windows_offsets, is_windows: true)
  expect windows_offsets == offsets
  for path in paths {
    folder = path[..rng.below(path.size + 1)]
    expect find_folder(windows_text, offsets, folder.replace("/", `\`), is_windows: true)
      == find_folder(text, offsets, folder)
  }
}

test "with Windows line endings, a folder comes before its contents and is found" {
  lines = [`C:\photos 2`, `C:\photos\b10.jpg`, `C:\photos.txt`, `C:\photos`, `C:\photos\b2.jpg`]
  text = lines.join("\r\n") + "\r\n"
  var offsets = find_offsets(text)
  expect offsets == [0, 13, 32, 47, 58]
  sort_paths(text, edit offsets, '\r', is_windows: true)
  expect offsets == [47, 58, 13, 32, 0]
  expect name_at(text, 47, '\r') == `C:\photos`
  expect find_folder(text, offsets, `C:\photos`, '\r', is_windows: true) == Range { from: 1, to: 3 }
}

test "with Windows line endings, a line may be empty, and the last needs no ending" {
  text = "report 2.pdf\r\n\r\nreport.pdf\r\nreport"
  var offsets = find_offsets(text)
  expect offsets == [0, 14, 16, 28]
  sort_paths(text, edit offsets, '\r')
  expect offsets == [14, 28, 16, 0]
}

test "a carriage return is part of the name unless it's the terminator" {
  text = "a\r\na/b\n"
  var offsets = [0, 3]
  sort_paths(text, edit offsets)
  expect offsets == [3, 0]
  expect name_at(text, 0) == "a\r"
}

test "a listing with Windows line endings is sorted and searched as it is with newlines" (
  seed: u32,
  is_windows: Bool,
) {
  var rng = random.new(seed)
  paths = any_tree(edit rng).map(path => remarked(path, 0.3, edit rng))
  text = paths.join("\n") + if rng.chance(0.5) { "\n" } else { "" }
  windows_text = text.replace("\n", "\r\n")
  starts = find_offsets(text)
  var offsets = copy starts, windows_offsets = find_offsets(windows_text)

  // Each earlier line is one byte longer.
  sort(text, edit offsets)
  sort(windows_text, edit windows_offsets, '\r')
  expect windows_offsets == offsets.map(at => at + starts.partition_point(start => start < at))
  sort_paths(text, edit offsets, is_windows: is_windows)
  sort_paths(windows_text, edit windows_offsets, '\r', is_windows)
  expect windows_offsets == offsets.map(at => at + starts.partition_point(start => start < at))
  for at, offset in offsets {
    name = name_at(text, offset)
    expect name_at(windows_text, windows_offsets[at], '\r') == name
    folder = name[..rng.below(name.size + 1)]
    expect find_folder(windows_text, windows_offsets, folder, '\r', is_windows)
      == find_folder(text, offsets, folder, is_windows: is_windows)
  }
}

test "a folder that's listed with its slash is among its own contents" {
  text = "photos/a.jpg\nphotos.txt\nphotos/\nphotos/old/\nphotos/old/b.jpg"
  var offsets = find_offsets(text)
  sort_paths(text, edit offsets)
  expect offsets == [24, 0, 32, 44, 13]
  expect find_folder(text, offsets, each("photos", "photos/")) == Range { from: 0, to: 4 }
  expect find_folder(text, offsets, "photos/old/") == Range { from: 2, to: 4 }
}

test "full-width digits aren't numbers" {
  expect sorted_names(["第２話", "第１０話", "第10話", "第１話", "第2話"])
    == ["第2話", "第10話", "第１話", "第１０話", "第２話"]
}

test "with Windows line endings, a name comes before one that goes on with a tab" {
  text = "page10\r\npage2\tb\r\nPage2\r\npage2\r\npage02"
  var offsets = find_offsets(text)
  expect offsets == [0, 8, 17, 24, 31]
  sort(text, edit offsets, '\r')
  expect offsets == [17, 31, 24, 8, 0]
}

test "a newline is an ordinary byte in Windows paths that end with a zero byte" {
  text = "a\\x\ny\0a\n\0a\0a/w"
  var offsets = find_offsets(text, '\0')
  sort_paths(text, edit offsets, '\0', is_windows: true)
  expect offsets == [9, 11, 0, 6]
  expect find_folder(text, offsets, "a", '\0', is_windows: true) == Range { from: 1, to: 3 }
}

test "a byte order mark is part of the first name" {
  byte_order_mark: List<u8> = [0xef, 0xbb, 0xbf]
  var offsets = [0, 8]
  sort_paths(concat([byte_order_mark, "C:\\a\nC:\\b"]), edit offsets, is_windows: true)
  expect offsets == [8, 0]
}
