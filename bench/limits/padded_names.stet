// A few names that pad their numbers differently mustn't make a long shared prefix costly for all
// the others, wherever in the list they are. If many do, it may only cost what NOTES.md says.

import natural_order { find_offsets }
import random
import ../timing { Order, sorted_in_time, time_to_sort }

const numbers_in_prefix = 2000

// Where the odd names are. These are the positions that a regular sample would take.
type Placing = first_few | last_few | ends_and_middle | evenly_spread

fn Placing.has(self, at: Int, count: Size) -> Bool {
  is_end_or_middle = at == 0 or at == count / 2 or at == count - 1
  match self {
    :first_few => at < 16
    :last_few => at >= count - 16
    :ends_and_middle => is_end_or_middle
    :evenly_spread => at % count.ceil_div(16) == 0 or is_end_or_middle
  }
}

// The limit leaves room to read the prefix by ordinary keys, which takes a few times as long as the
// leaps that pass it when the names are shuffled.
fn check(placing: Placing, usual_width: Size, odd_width: Size, order: Order, edit rng: random.Rng) {
  count = 6000 + rng.below(4000)
  numbers = List.filled_by(numbers_in_prefix, _ => rng.below(10))
  usual = numbers.map(number => "{number.zero_pad(usual_width)}a").join("")
  odd = numbers.map(number => "{number.zero_pad(odd_width)}a").join("")
  lines = List.filled_by(count, at => {
    if placing.has(at, count) { "{odd}{count - at}" } else { "{usual}{count - at}" }
  })

  text = lines.join("\n")
  given = find_offsets(text)
  var sorted = copy given
  rng.shuffle(edit sorted)
  limit = time_to_sort(text, edit sorted, order) * 10 + 200ms
  label = "{placing.name}, {odd_width} digits among {usual_width}, {order.name}"
  if sorted_in_time(label, text, given, order, limit) != sorted {
    panic("{label}: the order of arrival changed the answer")
  }
}

// The names share a prefix of one-digit numbers and letters, and each pads it to one of the widths.
// With `is_mixed`, each number has a width of its own.
fn padded_text(widths: [Size], is_mixed: Bool, edit rng: random.Rng) -> Text {
  prefixes = List.filled_by(200, _ => {
    width = widths[rng.below(widths.size)]
    List
      .filled_by(500, at => {
        "{(at * 7 % 10).zero_pad(if is_mixed { widths[rng.below(widths.size)] } else { width })}a"
      })
      .join("")
  })

  List.filled_by(20_000, at => "{prefixes[rng.below(prefixes.size)]}{at * 77 % 20_000}").join("\n")
}

// NOTES.md allows 200 times for each digit. This allows half, since it doesn't count idle cores.
fn check_widths(widths: [Size], is_mixed: Bool, order: Order, edit rng: random.Rng) {
  unpadded = padded_text([1], false, edit rng)
  var offsets = find_offsets(unpadded)
  limit = time_to_sort(unpadded, edit offsets, order) * 100 * widths[widths.size - 1]
  text = padded_text(widths, is_mixed, edit rng)
  label = "widths {widths}, mixed: {is_mixed}, {order.name}"
  _ = sorted_in_time(label, text, find_offsets(text), order, limit)
}

fn main() {
  var rng = random.new(1)
  width_sets: List<List<Size>> = [
    [1, 2],
    [2, 3],
    [1, 2, 3, 4, 5],
    List.filled_by(12, at => at + 1),
    [1, 30],
  ]
  for order in [Order.natural, Order.paths] {
    for widths in width_sets {
      for is_mixed in [false, true] { check_widths(widths, is_mixed, order, edit rng) }
    }

    for placing in Placing.all {
      for (usual_width, odd_width) in [(1, 1000), (1, 30), (1, 2), (2, 1)] {
        check(placing, usual_width, odd_width, order, edit rng)
      }
    }
  }
}
