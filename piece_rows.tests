import random
import ./helpers { names_in }
import ./names { Order, Terminator }

// Returns the lanes that were hard.
fn expect_as_plain(snippets: [u8], terminator: Terminator, order: Order) -> u8 {
  source = names_in(snippets, order, terminator)
  found = read_row(snippets, source)
  for lane in 0..8 {
    if (found.hard >> lane) & 1 == 1 { continue }
    plain = pieces.read_pieces(source, snippet_size * lane)
    expect (found.keys[lane], snippet_size * lane + found.sizes[lane]) == (plain.key, plain.cursor)
  }

  found.hard
}

test "rows of any bytes get the plain keys" (
  bytes: [u8; 128],
  terminator: Terminator,
  order: Order,
) {
  _ = expect_as_plain(bytes, terminator, order)
}

test "rows with many digits and zeros get the plain keys" (seed: u32, order: Order) {
  var rng = random.new(seed)
  for alphabet in ["0x", "00019.", "0123456789Z", "0017aA:/\\\0\n"] {
    _ = expect_as_plain(List.filled_by(128, _ => alphabet[rng.below(alphabet.size)]), '\n', order)
  }
}

test "ordinary names aren't left to the plain way" {
  snippets = ["2024-03-09/Shoot", "IMG_0042.JPG\n/sr", "v2.10 (3).pdf\npa", "20240309_0915.jp"]
  expect expect_as_plain(snippets.join("").repeat(2), '\n', each(Order.all)) == 0
}
