import random
import ./model
import ./samples { Scraps, path_lists, remarked, spell, uncut_list, windows_lists }

test "each path comes before all the later ones in its list, and no others" {
  for paths in path_lists {
    for i, a in paths {
      for j, b in paths { expect is_before(a, b) == (i < j) }
    }
  }
}

test "generated paths compare as the model says" (shared: Scraps, a: Scraps, b: Scraps) {
  (path_a, path_b) = (spell(shared + a), spell(shared + b))
  expect is_before(path_a, path_b) == (model.path_key(path_a) < model.path_key(path_b))
}

test "a dot comes after the end of a part, and before every other byte" {
  expect is_before("a/z", "a.")
  for byte in 0..256 {
    expect is_before("a.z", ['a', u8(byte)]) == (u8(byte) is not '.' | '/')
  }
}

test "each Windows path comes before all the later ones in its list, and no others" {
  for paths in windows_lists {
    for i, a in paths {
      for j, b in paths { expect is_before(a, b, is_windows: true) == (i < j) }
    }
  }
}

test "a backslash is an ordinary byte unless Windows paths are asked for" {
  for i, a in uncut_list {
    for j, b in uncut_list { expect is_before(a, b) == (i < j) }
  }
}

test "generated Windows paths compare as the model says" (
  shared: Scraps,
  a: Scraps,
  b: Scraps,
  seed: u32,
) {
  var rng = random.new(seed)
  path_a = remarked(spell(shared + a), 0.5, edit rng)
  for ending in [a, b] {
    path_b = remarked(spell(shared + ending), 0.5, edit rng)
    expect is_before(path_a, path_b, is_windows: true)
      == ((model.path_key(path_a, true), path_a) < (model.path_key(path_b, true), path_b))
  }
}
