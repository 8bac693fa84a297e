import ./helpers { starts_of }
import ./model
import ./samples { Scraps, path_lists, spell }

test "two sorted lists merge as the model sorts them" (first: List<Scraps>, second: List<Scraps>) {
  lines = (first + second + first + second + second).map(scraps => spell(scraps))
  text = lines.join("\n")
  starts = starts_of(lines)
  kept = first.size + second.size
  var offsets = model.sorted_offsets(text, starts[..kept], '\n')
  offsets += model.sorted_offsets(text, starts[kept..], '\n')
  merge(Names { text: text.bytes, terminator: '\n' }, edit offsets, kept)
  expect offsets == model.sorted_offsets(text, starts, '\n')
}

test "the run ends at the first name that's out of order, wherever it is in a chunk" {
  size = each(2 * check_size, 2 * check_size + 1)
  run = each(1, check_size - 1, check_size, check_size + 1, size - 1, size)
  var offsets = List.filled(size, 2)
  if run < size { offsets[run] = 0 }
  expect count_in_order(Names { text: "a\nb\n".repeat(9).bytes, terminator: '\n' }, offsets) == run
}

test "a run is kept if it leaves at most an eighth of the names" {
  names = Names { text: "a\nb", terminator: '\n' }
  expect count_kept(names, List.filled(14, 2) + [0, 0]) == 14
  expect count_kept(names, List.filled(13, 2) + [0, 0, 0]) == 0
}

test "any count of added names is ranked, however the rounds divide them" {
  count = each(0..=4 * batch_size + 2)
  lines = List.filled_by(50, at => "{at}")
  text = lines.join("\n")
  sorted = starts_of(lines)

  // The first names share their ranks, and the last ones are further apart.
  ranks = List.filled_by(count, at => lines.size * at * at / (count * count))
  names = Names { text: text.bytes, terminator: '\n' }
  expect find_all_ranks(names, sorted, ranks.map(rank => sorted[rank])) == ranks
}

test "a run is only kept if it's in the order that's asked for" {
  lines = each(path_lists)
  text = lines.join("\n")
  names = Names { text: text.bytes, terminator: '\n' }
  expect count_kept(Names { ..names, order: :paths }, starts_of(lines)) == lines.size
  expect count_kept(names, starts_of(lines)) == 0
}
