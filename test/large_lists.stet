// Makes and checks the lists that millions.stet and windows_paths.stet sort. It isn't a script.

import natural_order { Terminator, is_before, is_path_before, name_at }
import random
import ../bench/timing { Order, sort_in_order }
import ../bench/workloads { Shape }

pub const odd_scraps: List<Text> = [
  "0", "00000", "1", "9", "123456", "a", "A", "/", ".", "-", ":", "@", "[", "\0", "ÿ",
  "Shared Folder/",
]

// Each name is the start of an earlier one and then a few of `scraps`, so that they tie at every
// depth.
pub fn odd_text(edit rng: random.Rng, scraps: [Text], terminator: u8) -> List<u8> {
  var names: List<List<u8>> = [[]]
  for _ in 0..20_000 + rng.below(40_000) {
    earlier = names[rng.below(names.size)]
    var name = copy earlier[..earlier.size - rng.below(min(earlier.size, 3) + 1)]
    for _ in 0..rng.below(4) { name.extend(scraps[rng.below(scraps.size)]) }
    names.push(name)
  }

  names.join([terminator])
}

// Returns a million names, or fewer if they're long.
pub fn many_names(shape: Shape) -> List<u8> {
  has_long_names = shape is :long_prefix | :long_digits | :deep_folders
  shape.names(if has_long_names { 100_000 } else { 1_000_000 })
}

// `given` has to be in rising order.
pub fn sorted_and_checked(
  label: Str,
  text: [u8],
  given: [Int],
  order: Order,
  terminator: Terminator,
) -> List<Int> {
  var offsets = copy given
  sort_in_order(text, edit offsets, order, terminator)
  if offsets.sorted() != given { panic("{label}: an offset was lost") }
  for at in 1..offsets.size {
    earlier = name_at(text, offsets[at - 1], terminator)
    later = name_at(text, offsets[at], terminator)
    is_wrong = match order {
      :natural => is_before(later, earlier)
      :paths => is_path_before(later, earlier)
      :windows_paths => is_path_before(later, earlier, is_windows: true)
    }

    if is_wrong { panic("{label}: name {at} is out of order") }
  }

  var shuffled = copy given, rng = random.new(2)
  rng.shuffle(edit shuffled)
  sort_in_order(text, edit shuffled, order, terminator)
  if shuffled != offsets { panic("{label}: the order of arrival changed the answer") }
  offsets
}
