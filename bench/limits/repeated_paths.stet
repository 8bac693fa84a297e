// A log that repeats a few hundred paths mustn't cost much more with backslashes than with slashes.
// CPU time doesn't show idle cores, so plans.tests checks that its buckets are small.

import natural_order { find_offsets }
import random
import ../timing { sorted_in_time, time_to_sort }

fn main() {
  var rng = random.new(1)
  for (path_count, line_count) in [(200, 4_000_000), (300, 10_000_000)] {
    var text = ""
    for _ in 0..line_count {
      i = rng.below(path_count)
      text.add("C:/Users/user{i % 17}/AppData/Local/app{i}/Cache/data_{i}.bin\n")
    }

    given = find_offsets(text)
    var expected = copy given
    limit = time_to_sort(text, edit expected, :paths) * 3 / 2 + 50ms
    label = "{line_count} lines of {path_count} paths"
    windows_text = text.replace("/", `\`)
    if sorted_in_time(label, windows_text, given, :windows_paths, limit) != expected {
      panic("{label}: backslashes gave another order than slashes")
    }
  }
}
