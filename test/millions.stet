// Sorts a million names of each shape, or fewer if they are long, in both orders, and checks the
// answers. Unlike the other tests, this runs on several cores. vectors.sh also runs it with vector
// instructions.

import natural_order { Terminator, find_folder, find_offsets, is_before, is_path_before, name_at }
import random
import ../bench/listings { Listing }
import ../bench/timing { Order, sort_in_order }
import ../bench/workloads { Shape }

pub const odd_scraps: List<Text> = [
  "0", "00000", "1", "9", "123456", "a", "A", "/", ".", "-", ":", "@", "[", "\0", "ÿ",
  "Shared Folder/",
]

fn check_lines(label: Str, text: [u8]) {
  given = find_offsets(text)
  var at = 0
  for offset in given {
    if offset != at { panic("{label}: no name was found at {at}") }
    at += name_at(text, at).size + 1
  }

  if at < text.size { panic("{label}: the last names weren't found") }
  check(label, text, given, '\n')
}

// `given` has to be in rising order.
fn check(label: Str, text: [u8], given: [Int], terminator: Terminator) {
  _ = sorted_and_checked(label, text, given, :natural, terminator)
  paths = sorted_and_checked("{label} as paths", text, given, :paths, terminator)
  check_folders(label, text, paths, terminator)
}

pub fn sorted_and_checked(
  label: Str,
  text: [u8],
  given: [Int],
  order: Order,
  terminator: Terminator,
) -> List<Int> {
  var offsets = copy given
  sort_in_order(text, edit offsets, order, terminator)
  if offsets.sorted() != given { panic("{label}: an offset was lost") }
  for at in 1..offsets.size {
    earlier = name_at(text, offsets[at - 1], terminator)
    later = name_at(text, offsets[at], terminator)
    is_wrong = match order {
      :natural => is_before(later, earlier)
      :paths => is_path_before(later, earlier)
      :windows_paths => is_path_before(later, earlier, is_windows: true)
    }

    if is_wrong { panic("{label}: name {at} is out of order") }
  }

  var shuffled = copy given, rng = random.new(2)
  rng.shuffle(edit shuffled)
  sort_in_order(text, edit shuffled, order, terminator)
  if shuffled != offsets { panic("{label}: the order of arrival changed the answer") }
  offsets
}

// Finds the folders of a few of the names, and looks for their contents one by one too.
fn check_folders(label: Str, text: [u8], offsets: [Int], terminator: Terminator) {
  for quarter in 1..4 {
    name = name_at(text, offsets[offsets.size * quarter / 4], terminator)
    slash = name.find_last('/') else continue
    folder = name[..slash + 1]
    range = find_folder(text, offsets, folder, terminator)
    if offsets[range.from..range.to]
        != offsets.filter(offset => text[offset..].starts_with(folder)) {
      panic("{label}: a folder's contents weren't found")
    }
  }
}

// Each name is the start of an earlier one and then a few of `scraps`, so that they tie at every
// depth.
pub fn odd_text(edit rng: random.Rng, scraps: [Text], terminator: u8) -> List<u8> {
  var names: List<List<u8>> = [[]]
  for _ in 0..20_000 + rng.below(40_000) {
    earlier = names[rng.below(names.size)]
    var name = copy earlier[..earlier.size - rng.below(min(earlier.size, 3) + 1)]
    for _ in 0..rng.below(4) { name.extend(scraps[rng.below(scraps.size)]) }
    names.push(name)
  }

  names.join([terminator])
}

fn main() {
  for shape in Shape.all {
    has_long_names = shape is :long_prefix | :long_digits | :deep_folders
    check_lines(shape.name, shape.names(if has_long_names { 100_000 } else { 1_000_000 }))
  }

  for listing in Listing.all {
    check_lines(listing.name, listing.names(listing.full_count / 25))
  }

  terminators: List<Terminator> = ['\n', '\0', '/', 0xff]
  var rng = random.new(3)
  for round in 0..24 {
    terminator = terminators[round % terminators.size]
    text = odd_text(edit rng, odd_scraps.filter(_ => rng.chance(0.5)) + ["0"], terminator)

    // Some offsets are repeated, or point into the middle of a name.
    more = List.filled_by(5000, _ => rng.below(text.size + 1))
    check("odd text {round}", text, (find_offsets(text, terminator) + more).sorted(), terminator)
  }
}
