// Sorts names at the end of a text of just under 4 GiB, and of just over, where a cursor needs
// more than 32 bits. It needs about 5 GB of memory, so it's run by hand.

import natural_order { find_offsets }
import ../bench/workloads { Shape }

fn main() {
  names = Shape.paths.names(1_000_000)
  var expected = find_offsets(names)
  natural_order.sort(names, edit expected)
  for size in [(1 << 32) - 1, 1 << 32, (1 << 32) + names.size / 2] {
    var text = List.filled(size, u8('\n'))
    from = size - names.size
    text[from..].copy_from(names)

    // The empty name at the very end has the largest offset that the text allows.
    var offsets = find_offsets(names).map(offset => from + offset) + [size]
    natural_order.sort(text, edit offsets)
    if offsets != [size] + expected.map(offset => from + offset) { panic("wrong at size {size}") }
    Console.print("sorted in a text of {size} bytes")
  }
}
