import ./helpers { names_in }
import ./names { Order }
import ./natural_order { is_before, is_path_before }
import ./samples { Scraps, in_order, path_lists, spell, windows_lists }

// Names are compared in other ways as they get nearer to the end of the text.
fn expect_as_is_before(a: Str, b: Str) {
  for room in [0, 40, 150] {
    text = "{a}\n{b}{"\n".repeat(room)}"
    for order in Order.all {
      is_b_first = if order is :natural {
        is_before(b, a)
      } else {
        is_path_before(b, a, is_windows: order is :windows_paths)
      }

      expect goes_before(names_in(text, order), 0, a.size + 1) == not is_b_first
      expect goes_before(names_in(text, order), a.size + 1, 0) == is_b_first
    }
  }
}

test "the samples compare as is_before says, wherever a block ends" {
  prefix = "x".repeat(each(0, 29, 30, 31, 32, 63, 127))
  for a in in_order {
    for b in in_order { expect_as_is_before(prefix + a, prefix + b) }
  }
}

test "the sample paths compare as is_path_before says, wherever a block ends" {
  folder = "x".repeat(each(0, 28, 29, 30, 31, 62, 126))
  for paths in path_lists + windows_lists {
    for a in paths {
      for b in paths { expect_as_is_before("{folder}/{a}", "{folder}/{b}") }
    }
  }
}

test "generated names compare as is_before says" (shared: Scraps, a: Scraps, b: Scraps) {
  expect_as_is_before(spell(shared + a), spell(shared + b))
}

expect not goes_before(Names { text: "same", terminator: '\n' }, 0, 0)

test "a mark that's the terminator doesn't match the other mark" {
  (end, mark) = each((`\`, "/"), ("/", `\`))
  text = "a{mark}b{end}a{end}c{end.repeat(each(0, 40, 150))}"
  names = Names { text: text.bytes, terminator: end[0], order: :windows_paths }
  expect goes_before(names, 4, 0) and not goes_before(names, 0, 4)
}
