import ./model
import ./samples { Parts, path_lists, spell }

test "each path comes before all the later ones in its list, and no others" {
  for paths in path_lists {
    for i, a in paths {
      for j, b in paths { expect is_before(a, b) == (i < j) }
    }
  }
}

test "generated paths compare as the model says" (shared: Parts, a: Parts, b: Parts) {
  (path_a, path_b) = (spell(shared + a), spell(shared + b))
  expect is_before(path_a, path_b) == (model.path_key(path_a) < model.path_key(path_b))
}

test "a dot comes after the end of a part, and before every other byte" {
  expect is_before("a/z", "a.")
  for byte in 0..256 {
    expect is_before("a.z", ['a', u8(byte)]) == (u8(byte) is not '.' | '/')
  }
}
