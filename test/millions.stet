// Sorts a million names of each shape, or fewer if they are long, and checks the answers.

import natural_order { find_offsets, is_before, name_at }
import random
import ../bench/workloads { Shape }

fn check(shape: Shape, count: Size) {
  text = shape.names(count)
  given = find_offsets(text)
  var offsets = copy given
  natural_order.sort(text, edit offsets)
  if offsets.sorted() != given { panic("{shape.name}: an offset was lost") }
  for at in 1..offsets.size {
    if is_before(name_at(text, offsets[at]), name_at(text, offsets[at - 1])) {
      panic("{shape.name}: name {at} is out of order")
    }
  }

  var shuffled = copy given, rng = random.new(2)
  rng.shuffle(edit shuffled)
  natural_order.sort(text, edit shuffled)
  if shuffled != offsets {
    panic("{shape.name}: the order of arrival changed the answer")
  }
}

fn main() {
  for shape in Shape.all {
    has_long_names = shape is :long_prefix | :long_digits | :deep_folders
    check(shape, if has_long_names { 100_000 } else { 1_000_000 })
  }
}
