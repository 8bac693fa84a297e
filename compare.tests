import ./order
import ./natural_order { is_path_before }
import ./samples { Scraps, in_order, path_lists, spell, windows_lists }

// Names are compared in other ways as they get nearer to the end of the text.
fn expect_as_is_before(a: Str, b: Str) {
  for room in [0, 40, 150] {
    text = "{a}\n{b}{"\n".repeat(room)}"
    names = Names { text: text.bytes, terminator: '\n' }
    expect goes_before(names, 0, a.size + 1) == not order.is_before(b, a)
    expect goes_before(names, a.size + 1, 0) == order.is_before(b, a)

    paths = Names { ..names, order: :paths }
    expect goes_before(paths, 0, a.size + 1) == not is_path_before(b, a)
    expect goes_before(paths, a.size + 1, 0) == is_path_before(b, a)

    windows = Names { ..names, order: :windows_paths }
    expect goes_before(windows, 0, a.size + 1) == not is_path_before(b, a, is_windows: true)
    expect goes_before(windows, a.size + 1, 0) == is_path_before(b, a, is_windows: true)
  }
}

test "the samples compare as is_before says, wherever a block ends" {
  prefix = "x".repeat(each(0, 29, 30, 31, 32, 63, 127))
  for a in in_order {
    for b in in_order { expect_as_is_before(prefix + a, prefix + b) }
  }
}

test "the sample paths compare as is_path_before says, wherever a block ends" {
  folder = "x".repeat(each(0, 28, 29, 30, 31, 62, 126))
  for paths in path_lists + windows_lists {
    for a in paths {
      for b in paths { expect_as_is_before("{folder}/{a}", "{folder}/{b}") }
    }
  }
}

test "generated names compare as is_before says" (shared: Scraps, a: Scraps, b: Scraps) {
  expect_as_is_before(spell(shared + a), spell(shared + b))
}

expect not goes_before(Names { text: "same", terminator: '\n' }, 0, 0)

test "a mark that's the terminator doesn't match the other mark" {
  (end, mark) = each((`\`, "/"), ("/", `\`))
  text = "a{mark}b{end}a{end}c{end.repeat(each(0, 40, 150))}"
  names = Names { text: text.bytes, terminator: end[0], order: :windows_paths }
  expect goes_before(names, 4, 0) and not goes_before(names, 0, 4)
}
