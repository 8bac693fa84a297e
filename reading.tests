import random
import ./samples { any_family, spell }
import ./scan

test "rows get the keys that names get singly, and nothing outside the range changes" (seed: u32) {
  var rng = random.new(seed)
  text = any_family(edit rng).map(parts => "{spell(parts)}\n").join("")
  source = Source { names: Names { text: text.bytes, terminator: '\n' }, packing: Packing(32) }
  starts = scan.find_starts(source.names)
  var in_rows = Entries(starts.size)
  in_rows.places[..starts.size].copy_from(starts)
  var singly = copy in_rows

  from = rng.below(starts.size)
  to = from + 1 + rng.below(starts.size - from)
  prefix = if rng.chance(0.3) {
    leaps.no_prefix
  } else {
    source.find_prefix(starts[from..to], :pieces)
  }

  source.read_keys(edit in_rows, from, to, :pieces, prefix)
  source.read_singly(edit singly.keys[from..to], edit singly.places[from..to], :pieces, prefix)
  expect in_rows.keys == singly.keys
  expect in_rows.places == singly.places
}
