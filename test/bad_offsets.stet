// A long list is searched for bad offsets on all cores, so a later one may well be found first.
// Tests run on one core, which is why this is a script.

import natural_order
import random

const text = "b\na\nc"
const count = 2_000_000

// Puts a different bad offset at each of `indexes`.
fn check(indexes: [Int]) {
  bad = [-1, text.size + 1, Int.min_value(), Int.max_value()]
  var given = List.filled_by(count, at => at % (text.size + 1))
  for number, index in indexes { given[index] = bad[number % bad.size] }
  first = indexes.min() else panic("a case has a bad offset")

  var offsets = copy given
  natural_order.sort(text, edit offsets) catch refusal {
    if (refusal.index, refusal.offset) != (first, given[first]) {
      panic("the first bad offset is at {first}, but the failure was: {refusal}")
    }

    if offsets != given { panic("a list with a bad offset at {first} was changed") }
    return
  }

  panic("the bad offset at {first} wasn't refused")
}

fn main() {
  check([0, count - 1])
  check([count - 1])

  // A core that starts after the first bad offset meets another at once.
  for first in [1, 4095, 4096, 65_535, 65_536, count / 2 - 1, count / 2, count - 2] {
    check(List.filled_by(count - first, at => first + at))
  }

  var rng = random.new(1)
  for round in 0..40 { check(List.filled_by(2 + round, _ => rng.below(count))) }
}
