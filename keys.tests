import ./helpers { names_in }
import ./order
import ./samples { Scraps, in_order, spell }

// Returns all the keys that the sort could ask for, before it falls back on the name's offset.
fn all_keys(name: [u8]) -> List<u64> {
  names = Names { text: name, terminator: '\n' }
  var keys = List<u64>(), stage = Stage.pieces, cursor = 0
  loop {
    reading = match stage {
      :pieces => pieces.read_pieces(names, cursor)
      :digits => read_digits(names, cursor)
      :spelling => read_spelling(names, cursor)
      :marks | :offset => return keys
    }

    keys.push(reading.key)
    next = stage.after(names, reading.key) else return keys
    cursor = if stage is :pieces and next is :spelling { 0 } else { reading.cursor }
    stage = next
  }
}

test "the samples' keys are in order" { expect in_order.map(name => all_keys(name)).is_sorted() }

test "keys compare as their names do" (shared: Scraps, a: Scraps, b: Scraps) {
  name_a = spell(shared + a)
  name_b = spell(shared + b)
  expect (all_keys(name_a) < all_keys(name_b)) == order.is_before(name_a, name_b)
  expect (all_keys(name_a) == all_keys(name_b)) == (name_a == name_b)
}

test "numbers on each side of a change of code are in order, wherever they fall in a key" {
  before = "x".repeat(each(0..13))
  padding = each(0, 8, 15, 30)
  edges = List.filled_by(19, n => u64(10).pow(n + 1)) + List.filled_by(8, n => u64(256).pow(n))
  for edge in edges {
    smaller = all_keys("{before}{(edge - 1).zero_pad(padding)}z")
    expect smaller < all_keys("{before}{edge}a")
    expect all_keys("{before}{edge - 1}z") < all_keys("{before}{edge.zero_pad(padding)}a")
  }
}

test "the spelling of a Windows path's part ends at either mark" {
  part = "x".repeat(each(0..10))
  text = part + each("/y", `\y`)
  expect read_spelling(names_in(text, :windows_paths), 0)
    == read_spelling(names_in("{part}/y", :paths), 0)
}
