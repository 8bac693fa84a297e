// Long shared folders mustn't cost much more in path order than they do in natural order, however
// many parts they have. Nor may they cost much more as Windows paths, whichever marks they have.

import natural_order { find_offsets, name_at }
import random
import ../timing { sorted_in_time, time_to_sort }

const folder_size = 3000

// What else is listed, ahead of the files of the deepest folder.
type Company = nothing | each_folder | a_file_in_each | respelled

fn check(step: Str, company: Company, count: Size, edit rng: random.Rng) {
  depth = folder_size / step.size
  folder = step.repeat(depth)
  others: List<Text> = match company {
    :nothing => []
    :each_folder => List.filled_by(depth, level => step.repeat(level))
    :a_file_in_each => List.filled_by(depth, level => "{step.repeat(level)}zz.txt")
    :respelled => List.filled_by(count, at => "{folder.upper_ascii()}/{at}")
  }

  text = (others + List.filled_by(count, _ => "{folder}/{rng.below(count)}")).join("\n")
  given = find_offsets(text)
  var sorted = copy given
  rng.shuffle(edit sorted)
  limit = time_to_sort(text, edit sorted, :natural) * 4 + 50ms
  natural_order.sort_paths(text, edit sorted)
  label = "{count} files under {step}, with {company.name}"
  if sorted_in_time(label, text, given, :paths, limit) != sorted {
    panic("{label}: the order of arrival changed the answer")
  }

  var with_slashes = copy given
  windows_limit = time_to_sort(text, edit with_slashes, :paths) * 3 + 50ms
  for chance in [1.0, 0.5] {
    marked = text.bytes.map(byte => if byte == '/' and rng.chance(chance) { '\\' } else { byte })
    found =
      sorted_in_time("{label}, as Windows paths", marked, given, :windows_paths, windows_limit)
    if found.map(offset => name_at(text, offset)) != sorted.map(offset => name_at(text, offset)) {
      panic("{label}: the marks changed the order of the parts")
    }
  }
}

fn main() {
  var rng = random.new(1)
  for step in ["/", "a/", "007/", "Backups 2026/", "x"] {
    for company in Company.all {
      // Only the larger count is sorted by a plan.
      for count in [8000, 40_000] { check(step, company, count, edit rng) }
    }
  }
}
