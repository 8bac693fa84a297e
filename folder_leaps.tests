import random
import ./helpers { names_in }
import ./keys { middle_rank }
import ./model
import ./names { Order }
import ./samples { Scraps, remarked, spell }

// Each cursor is `depth` bytes into its path.
fn prefix_of(a: Str, b: Str, depth: Size) -> Text? {
  (text, packing) = ("{a}\n{b}", Packing(32))
  names = Names { text: text.bytes, terminator: '\n', order: :paths }
  prefix = find_prefix(names, packing, [0, a.size + 1].map(start => packing.advanced(start, depth)))
  if prefix == no_prefix { return none }
  text[prefix.from..prefix.from + prefix.size]
}

test prefix_of {
  "a/b/c1", "a/b/c2", 0             => "a/b/"
  "a/b/c", "a/B/c", 0               => "a/"
  "a/v1/c", "a/v01/c", 0            => "a/"
  "a/photos/b/c", "a/photos/b/d", 5 => "photos/b/"
  "a/photos/b/c", "a/Photos/b/d", 5 => none
  "photos", "photos/a", 0           => none
}

fn leap_over(prefix: Str, path: Str, order: Order = :paths) -> Reading {
  text = "{path}\n{prefix}"
  names = Names { text: text.bytes, terminator: '\n', order }
  leap(names, 0, 0, Prefix { from: path.size + 1, size: prefix.size, is_folders: true })
}

test "only a path in the folders passes them, and no two are put the wrong way round" (
  shared: Scraps,
  cut_a: u8,
  a: Scraps,
  cut_b: u8,
  b: Scraps,
) {
  prefix = "{spell(shared)}/"
  path_a = spell(shared[..Int(cut_a) % (shared.size + 1)] + a)
  path_b = spell(shared[..Int(cut_b) % (shared.size + 1)] + b)
  expect (leap_over(prefix, path_a).key == middle_rank) == path_a.starts_with(prefix)
  if leap_over(prefix, path_a).key < leap_over(prefix, path_b).key {
    expect model.path_key(path_a) < model.path_key(path_b)
  }
}

test "Windows paths share folders whichever marks they have" {
  names = names_in("a/b\\c\\1\na\\b/c\\2", :windows_paths)
  expect find_prefix(names, Packing(32), [0, 8]).size == 6
}

test "a Windows path leaps just as it would with slashes" (
  shared: Scraps,
  cut: u8,
  rest: Scraps,
  seed: u32,
) {
  var rng = random.new(seed)
  prefix = "{spell(shared)}/".replace(`\`, "/")
  path = spell(shared[..Int(cut) % (shared.size + 1)] + rest).replace(`\`, "/")
  expect leap_over(remarked(prefix, 0.5, edit rng), remarked(path, 0.5, edit rng), :windows_paths)
    == leap_over(prefix, path)
}
