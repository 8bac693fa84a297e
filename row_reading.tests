import random
import ./entries { Entries }
import ./helpers { names_in }
import ./names { Order }
import ./places { Packing }
import ./reading { find_prefix, read_keys }
import ./samples { any_family, remarked, spell }
import ./scan

test "rows get the keys that names get singly, and nothing outside the range changes" (
  seed: u32,
  order: Order,
) {
  var rng = random.new(seed)
  plain = any_family(edit rng).map(scraps => "{spell(scraps)}\n").join("")
  text = if order is :windows_paths { remarked(plain, 0.5, edit rng) } else { plain }
  source = Source { names: names_in(text, order), packing: Packing(32) }

  starts = scan.find_starts(source.names)
  var in_rows = Entries(starts.size)
  in_rows.places[..starts.size].copy_from(starts)
  var singly = copy in_rows

  from = rng.below(starts.size)
  to = from + 1 + rng.below(starts.size - from)
  prefix = if rng.chance(0.3) {
    leaps.no_prefix
  } else {
    find_prefix(source, starts[from..to], :pieces)
  }

  read_keys(source, edit in_rows, from, to, :pieces, prefix)
  read_singly(source, edit singly.keys[from..to], edit singly.places[from..to], :pieces, prefix)
  expect in_rows.keys == singly.keys
  expect in_rows.places == singly.places
}

test "in rows too, folders are only matched from the start of the cursor's part" {
  text = "ab/c/x\nAb/c/x\nzab/c/x\nz/ab/c/x\nab/c\nz\\ab\\c/x\n{"\n".repeat(64)}"
  names = names_in(text, each(Order.paths, Order.windows_paths))
  source = Source { names, packing: Packing(32) }
  prefix = Prefix { from: 0, size: 5, is_folders: true, behind: each(0..=2) }

  // These are all the cursors of the names at all offsets.
  var places = List<Int>()
  for start in 0..50 {
    for depth in 0..=text[start..].find_or_end('\n') {
      places.push(source.packing.advanced(start, depth))
    }
  }

  var in_rows = Entries(places.size), keys = List.filled(places.size, u64(0))
  in_rows.places[..places.size].copy_from(places)
  read_keys(source, edit in_rows, 0, places.size, :pieces, prefix)
  read_singly(source, edit keys, edit places, :pieces, prefix)
  expect in_rows.keys[..keys.size] == keys
  expect in_rows.places[..places.size] == places
}
