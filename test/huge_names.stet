// A huge name mustn't be read again for each of the other names.

import natural_order { find_offsets }
import random
import ../bench/timing { sorted_in_time, time_to_sort }

// The lines may take a few times as long in this order as they do when they're shuffled.
fn check(label: Str, lines: [Text], edit rng: random.Rng) {
  text = lines.join("\n")
  given = find_offsets(text)
  var shuffled = copy given
  rng.shuffle(edit shuffled)
  limit = time_to_sort(text, edit shuffled) * 5 + 100ms
  if sorted_in_time(label, text, given, limit) != shuffled {
    panic("{label}: the order of arrival changed the answer")
  }
}

fn main() {
  var rng = random.new(1)
  kept = List.filled_by(400_000, at => "a{at}") + ["p{"9".repeat(1_000_000)}"]
  check(
    "names added just below a huge number",
    kept + List.filled_by(50_000, at => "p{at}"),
    edit rng,
  )
}
