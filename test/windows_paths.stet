// Sorts the names of large_lists.stet as Windows paths, on several cores, and checks the answers.
// vectors.sh also runs it with vector instructions.

import natural_order { Terminator, find_folder, find_offsets, name_at }
import random
import ../bench/listings { Listing }
import ../bench/timing { sort_in_order }
import ../bench/workloads { Shape }
import ./large_lists { many_names, odd_scraps, odd_text, sorted_and_checked }

// The text has no backslashes.
fn check_backslashes(label: Str, text: [u8], given: [Int], terminator: Terminator) {
  windows_text = text.replace("/", `\`)
  var paths = copy given, offsets = copy given
  sort_in_order(text, edit paths, :paths, terminator)
  sort_in_order(windows_text, edit offsets, :windows_paths, terminator)
  if offsets != paths {
    panic("{label}: backslashes gave another order than slashes")
  }

  for quarter in 1..4 {
    (folder, _) = name_at(text, paths[paths.size * quarter / 4], terminator).cut_last('/')
    if find_folder(windows_text, offsets, folder, terminator, is_windows: true)
        != find_folder(text, paths, folder, terminator) {
      panic("{label}: backslashes moved a folder")
    }
  }
}

// Writes about half of the slashes as backslashes, and sorts the names as Windows paths.
fn check_both_marks(label: Str, text: [u8], terminator: Terminator, edit rng: random.Rng) {
  mixed = text.map(byte => if byte == '/' and rng.chance(0.5) { '\\' } else { byte })
  given = find_offsets(mixed, terminator)
  _ = sorted_and_checked("{label} with both marks", mixed, given, :windows_paths, terminator)
}

fn main() {
  for shape in Shape.all {
    text = many_names(shape)
    check_backslashes(shape.name, text, find_offsets(text), '\n')
  }

  var rng = random.new(4)
  for listing in Listing.all {
    text = listing.names(listing.full_count / 25)
    check_backslashes(listing.name, text, find_offsets(text), '\n')
    check_both_marks(listing.name, text, '\n', edit rng)
  }

  terminators: List<Terminator> = ['\n', '\0', '/', '\\', 0xff]
  for round in 0..25 {
    terminator = terminators[round % terminators.size]
    text = odd_text(edit rng, odd_scraps.filter(_ => rng.chance(0.5)) + ["/"], terminator)
    check_both_marks("odd text {round}", text, terminator, edit rng)
    if terminator is '/' | '\\' { continue }

    // Some offsets are repeated, or point into the middle of a name.
    more = List.filled_by(5000, _ => rng.below(text.size + 1))
    check_backslashes("odd text {round}", text, find_offsets(text, terminator) + more, terminator)
  }
}
