// A huge name mustn't be read again for each of the other names. It's hardest to avoid with a huge
// number, since even a comparison with a short name reads all of that.

import natural_order { find_offsets }
import random
import ../timing { Order, sorted_in_time, time_to_sort }

const name_count = 400_000
const huge_size = 1_000_000

// The names that share the huge ones' start, and so sort beside them.
const neighbor_count = name_count / 10

type Filling = digits | leading_zeros | only_zeros | letters | small_numbers

type Arrival = neighbors_last | neighbors_first | huge_last | huge_first | reversed

fn Arrival.arrange(self, others: [Int], neighbors: [Int], huge: [Int]) -> List<Int> {
  match self {
    :neighbors_last => others + huge + neighbors
    :neighbors_first => neighbors + others + huge
    :huge_last => others + neighbors + huge.reversed()
    :huge_first => huge + others + neighbors
    :reversed => (others + neighbors + huge).reversed()
  }
}

fn huge_name(filling: Filling, edit rng: random.Rng) -> Text {
  size = huge_size + rng.below(100)
  match filling {
    :digits => "p{"{1 + rng.below(9)}".repeat(size)}"
    :leading_zeros => "p{"0".repeat(size)}{neighbor_count + 1 + rng.below(100)}"
    :only_zeros => "p{"0".repeat(size)}"
    :letters => "p".repeat(size)
    :small_numbers => "p07".repeat(size / 3)
  }
}

// Adds lines to the text, and returns their offsets in natural order.
fn add_lines(edit text: List<u8>, lines: [Text]) -> List<Int> {
  block = lines.map(line => "{line}\n").join("")
  var offsets = find_offsets(block)
  natural_order.sort(block, edit offsets)
  for edit offset in offsets { offset += text.size }
  text.extend(block)
  offsets
}

// However the names arrive, they may only take a few times as long as they do when shuffled.
fn check(edit text: List<u8>, filling: Filling, order: Order, edit rng: random.Rng) {
  others = add_lines(edit text, List.filled_by(name_count - neighbor_count, at => "a{at}"))
  neighbors = add_lines(edit text, List.filled_by(neighbor_count, at => "p{at + 1}"))
  huge = add_lines(edit text, List.filled_by(1 + rng.below(3), _ => huge_name(filling, edit rng)))

  var sorted = others + neighbors + huge
  rng.shuffle(edit sorted)
  limit = time_to_sort(text, edit sorted, order) * 3 + 200ms
  for arrival in Arrival.all {
    given = arrival.arrange(others, neighbors, huge)
    label = "{filling.name}, {arrival.name}, {order.name}"
    if sorted_in_time(label, text, given, order, limit) != sorted {
      panic("{label}: the order of arrival changed the answer")
    }
  }
}

fn main() {
  var rng = random.new(1), text = List<u8>()
  for order in [Order.natural, Order.paths] {
    for filling in Filling.all { check(edit text, filling, order, edit rng) }
  }
}
