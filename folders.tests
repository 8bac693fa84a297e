import random
import ./model
import ./names { Order }
import ./natural_order { find_folder, find_offsets }
import ./samples {
  any_tree, drives, empty_parts, mixed_marks, photos, remarked, same_parts, uncut_list, versions,
  windows_photos,
}

fn range_in_list(order: Order, paths: [Text], path: Str) -> (Int, Int) {
  text = paths.join("\n")
  range = find_folder(text, find_offsets(text), path, is_windows: order is :windows_paths)
  (range.from, range.to)
}

test range_in_list {
  :paths, photos, "photos"                     => (1, 4)
  :paths, photos, "photos/"                    => (1, 4)
  :paths, photos, "photos/2026"                => (1, 2)
  :paths, photos, ""                           => (0, 7)
  :paths, photos, "photo"                      => (0, 0)
  :paths, photos, "photos.txt"                 => (5, 5)
  :paths, photos, "zoo"                        => (7, 7)
  :paths, photos, "photos\nphotos"             => (5, 5)
  :paths, versions, "V1"                       => (0, 2)
  :paths, versions, "v1"                       => (3, 5)
  :paths, versions, "v001"                     => (2, 2)
  :paths, empty_parts, "/"                     => (1, 2)
  :paths, empty_parts, "a"                     => (4, 8)
  :paths, empty_parts, "a//"                   => (5, 6)
  :windows_paths, windows_photos, `C:\photos`  => (1, 4)
  :windows_paths, windows_photos, `C:\photos\` => (1, 4)
  :windows_paths, windows_photos, `C:/photos`  => (1, 4)
  :windows_paths, windows_photos, `C:`         => (0, 7)
  :windows_paths, windows_photos, `C:\photo`   => (0, 0)
  :windows_paths, windows_photos, ""           => (0, 7)
  :windows_paths, mixed_marks, `src`           => (1, 7)
  :windows_paths, mixed_marks, `src/lib`       => (4, 6)
  :windows_paths, mixed_marks, `src\lib\`      => (4, 6)
  :windows_paths, drives, `\`                  => (0, 2)
  :windows_paths, drives, `\\nas`              => (0, 1)
  :windows_paths, drives, `C:\`                => (3, 7)
  :windows_paths, drives, `c:`                 => (7, 8)
  :windows_paths, same_parts, `a/b`            => (5, 10)
  :windows_paths, same_parts, `a\b`            => (5, 10)
  :windows_paths, same_parts, `a/b/c`          => (9, 9)
}

expect find_folder("", [], "a") == Range { from: 0, to: 0 }
expect find_folder("a/b", [0, 2], "a", '/') == Range { from: 1, to: 1 }

test "an offset outside the text is refused if the search meets it" {
  (text, bad) = ("a-b\0a/b\0a/b\0", each(13, -1, Int.min_value(), Int.max_value()))
  expect find_folder(text, [bad], "a", '\0') fails BadOffset { index: 0, offset: bad }
  expect find_folder(text, [12, 4, 8, bad], "a", '\0') fails BadOffset { index: 3, offset: bad }
  expect find_folder(text, [bad], "", '\0') == Range { from: 0, to: 1 }
}

test "the range has just the names that begin with the path, where the model puts them" (
  seed: u32,
) {
  var rng = random.new(seed)
  is_windows = each(false, true)
  backslash_chance = if is_windows { 0.5 } else { 0.0 }
  paths = any_tree(edit rng)
  plain_text = paths.join("\n")
  text = remarked(plain_text, backslash_chance, edit rng)
  offsets = model.sorted_paths(text, find_offsets(text), '\n', is_windows)
  keys = offsets.map(offset => model.path_key(name_at(text, offset), is_windows))
  for _ in 0..10 {
    chosen = paths[rng.below(paths.size)]
    path = chosen[..rng.below(chosen.size + 1)]
    start = if path.is_empty() or path.ends_with("/") { "{path}" } else { "{path}/" }
    given = remarked(path, backslash_chance, edit rng)
    range = find_folder(text, offsets, given, is_windows: is_windows)
    expect offsets[range.from..range.to]
      == offsets.filter(at => name_at(plain_text, at).starts_with(start))
    start_key = model.path_key(start)
    expect range.from == keys.count(key => key < start_key)
  }
}

test "in a list that's out of order, the range is still within the list" (seed: u32) {
  var rng = random.new(seed)
  text = empty_parts.join("\n")
  offsets = List.filled_by(rng.below(30), _ => rng.below(text.size + 1))
  for path in empty_parts {
    range = find_folder(text, offsets, path)
    expect 0 <= range.from <= range.to <= offsets.size
  }
}

test "at most 40 names of a million are looked at, however many the folder holds" {
  count = 1_000_000
  (from, to) = each((0, count), (1, count - 1), (400_000, 400_001), (7, 7), (count, count))

  // Each offset is bad until the search has been seen to meet it.
  var offsets = List.filled(count, -1)
  for _ in 0..40 {
    _ = find_folder("a\nb/x\nc", offsets, "b") catch bad {
      offsets[bad.index] = if bad.index < from { 0 } else if bad.index < to { 2 } else { 6 }
    }
  }

  expect find_folder("a\nb/x\nc", offsets, "b") == Range { from, to }
}

test "a backslash doesn't part a folder from its files unless Windows paths are asked for" {
  text = uncut_list.join("\n")
  expect find_folder(text, find_offsets(text), `C:\photos`) == Range { from: 1, to: 1 }
}

test "if a mark is the terminator, the other parts names, and a path that has it finds nothing" {
  (end, mark) = each((`\`, "/"), ("/", `\`))
  text = "a-b{end}a{mark}c{end}a{end}a{mark}c{mark}d"
  for (path, from, to) in [
    ("a", 1, 3),
    ("a{mark}", 1, 3),
    ("a{end}", 1, 1),
    ("a{mark}c", 2, 3),
    ("a{end}c", 2, 2),
  ] {
    expect find_folder(text, [8, 4, 10, 0], path, end[0], is_windows: true) == Range { from, to }
  }
}
