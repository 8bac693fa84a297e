// A law about two calls of `sort`. Nothing runs this, and the package's users can't import it.

import ./names { Names }
import ./natural_order { Terminator, sort }
import ./text_order { is_in_order, standing }

// The same offsets come out in the same order, whatever order they arrived in.
pub fn sort_both(text: [u8], edit a: [Int], edit b: [Int], terminator: Terminator) {
  proved require is_permutation(a, b), every offset in a { 0 <= offset <= text.size }
  claim succeeds and a == b

  spec source = Names { text, terminator }
  sort(text, edit a, terminator)
  sort(text, edit b, terminator)
  proof neighbors_put_all_in_order(source, a)
  prove every i in 1..b.size {
    standing(source, b[i - 1]) < standing(source, b[i]) or b[i - 1] == b[i]
  } by {
    text_order.standing_is_the_order(source, b[i - 1], b[i])
  }

  proof permutation_sorted(a, b, (x, y) => standing(source, x) < standing(source, y))
}

proof fn neighbors_put_all_in_order(source: Names, offsets: [Int]) {
  require every i in 1..offsets.size {
    natural_order.are_neighbors(source, offsets[i - 1], offsets[i])
  }

  claim is_in_order(source, offsets)

  prove every i in 1..offsets.size {
    standing(source, offsets[i - 1]) <= standing(source, offsets[i])
  } by {
    text_order.standing_is_the_order(source, offsets[i - 1], offsets[i])
  }
}
