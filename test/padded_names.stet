// A few names that pad their numbers mustn't make a long shared prefix costly for all the others.

import natural_order { find_offsets }
import random
import ../bench/timing { sorted_in_time, time_to_sort }

const name_count = 8000
const numbers_in_prefix = 2000

fn main() {
  prefix = "1a".repeat(numbers_in_prefix)
  var lines = List.filled_by(name_count, at => "{prefix}{at}")
  for at in [0, name_count / 2, name_count - 1] {
    lines[at] = "{1.zero_pad(1000)}a".repeat(numbers_in_prefix)
  }

  text = lines.join("\n")
  given = find_offsets(text)
  var sorted = copy given, rng = random.new(1)
  rng.shuffle(edit sorted)
  limit = time_to_sort(text, edit sorted) * 10 + 100ms
  if sorted_in_time("three padded names", text, given, limit) != sorted {
    panic("the order of arrival changed the answer")
  }
}
