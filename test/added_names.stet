// Adds names to a long sorted run, so that they're merged in on several cores. Each name is a
// number, so the right order is known without any of the package's comparisons.

import natural_order { find_offsets }
import random

const kept_count = 300_000

// Where the added names belong among the kept ones.
type Placing = first | last | both_ends | one_gap | anywhere | same_names | respelled | same_offsets

// Names go by their number, then by their bytes and then by their offset.
type Row = (Int, Text, Int)

// The kept names have the even numbers from this one up.
const lowest = 1_000_000

fn added_name(placing: Placing, edit rng: random.Rng) -> (Int, Text) {
  kept_number = lowest + 2 * rng.below(kept_count)
  (below, above) = (rng.below(lowest), lowest + 2 * kept_count + rng.below(lowest))
  number = match placing {
    :first => below
    :last => above
    :both_ends => if rng.chance(0.5) { below } else { above }
    :one_gap => lowest + kept_count + 1
    :anywhere => kept_number + rng.below(2)
    :same_names | :respelled | :same_offsets => kept_number
  }

  spellings = ["SCAN-{number}.tif", "scan-0{number}.tif", "scan-{number}.tif", "Scan-{number}.TIF"]
  (number, if placing is :respelled { spellings[rng.below(4)] } else { "scan-{number}.tif" })
}

fn check(placing: Placing, added_count: Size, edit rng: random.Rng) {
  kept = List.filled_by(kept_count, at => (lowest + 2 * at, "Scan-{lowest + 2 * at}.tif"))
  var added = List.filled_by(added_count, _ => added_name(placing, edit rng))
  if placing is :same_names {
    added = added.map(((number, _)) => kept[(number - lowest) / 2])
  }

  // Half of the added names lie before the kept ones in the text, so ties are broken both ways.
  half = added_count / 2
  lines = added[..half] + kept + added[half..]
  text = lines.map(line => line.1).join("\n")
  starts = find_offsets(text)
  rows: List<Row> = List.filled_by(lines.size, at => (lines[at].0, lines[at].1, starts[at]))

  var given = copy rows[half..half + kept_count]
  if placing is :same_offsets {
    given += added.map(((number, _)) => rows[half + (number - lowest) / 2])
  } else {
    given += rows[..half] + rows[half + kept_count..]
  }

  var offsets = given.map(row => row.2)
  natural_order.sort(text, edit offsets)
  if offsets != given.sorted().map(row => row.2) {
    panic("{placing.name}: {added_count} added names were merged wrongly")
  }
}

fn main() {
  var rng = random.new(1)
  for placing in Placing.all {
    // There are fewer names than parts, one more than a batch, and as many as are ever merged.
    for added_count in [1, 3, 65, 5000, kept_count / 7] { check(placing, added_count, edit rng) }
  }
}
