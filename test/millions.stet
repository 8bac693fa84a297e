// Sorts a million names of each shape, or fewer if they are long, in both orders, and checks the
// answers. Unlike the other tests, this runs on several cores. vectors.sh also runs it with vector
// instructions.

import natural_order { Terminator, find_folder, find_offsets, name_at }
import random
import ../bench/listings { Listing }
import ../bench/workloads { Shape }
import ./large_lists { many_names, odd_scraps, odd_text, sorted_and_checked }

fn check_lines(label: Str, text: [u8]) {
  given = find_offsets(text)
  var at = 0
  for offset in given {
    if offset != at { panic("{label}: no name was found at {at}") }
    at += name_at(text, at).size + 1
  }

  if at < text.size { panic("{label}: the last names weren't found") }
  check(label, text, given, '\n')
}

// `given` has to be in rising order.
fn check(label: Str, text: [u8], given: [Int], terminator: Terminator) {
  _ = sorted_and_checked(label, text, given, :natural, terminator)
  paths = sorted_and_checked("{label} as paths", text, given, :paths, terminator)
  check_folders(label, text, paths, terminator)
}

// Finds the folders of a few of the names, and looks for their contents one by one too.
fn check_folders(label: Str, text: [u8], offsets: [Int], terminator: Terminator) {
  for quarter in 1..4 {
    name = name_at(text, offsets[offsets.size * quarter / 4], terminator)
    slash = name.find_last('/') else continue
    folder = name[..slash + 1]
    range = find_folder(text, offsets, folder, terminator)
    if offsets[range.from..range.to]
        != offsets.filter(offset => text[offset..].starts_with(folder)) {
      panic("{label}: a folder's contents weren't found")
    }
  }
}

fn main() {
  for shape in Shape.all { check_lines(shape.name, many_names(shape)) }

  for listing in Listing.all {
    check_lines(listing.name, listing.names(listing.full_count / 25))
  }

  terminators: List<Terminator> = ['\n', '\0', '/', 0xff]
  var rng = random.new(3)
  for round in 0..24 {
    terminator = terminators[round % terminators.size]
    text = odd_text(edit rng, odd_scraps.filter(_ => rng.chance(0.5)) + ["0"], terminator)

    // Some offsets are repeated, or point into the middle of a name.
    more = List.filled_by(5000, _ => rng.below(text.size + 1))
    check("odd text {round}", text, (find_offsets(text, terminator) + more).sorted(), terminator)
  }
}
