import random

fn plain_starts(text: [u8], terminator: u8) -> List<Int> {
  List.filled_by(text.size, at => at).filter(at => at == 0 or text[at - 1] == terminator)
}

test "a large text has the starts that a plain loop finds" {
  size = min_parallel_size + each(0, 1, 2, 70)
  name_size = each(1, 3, 80, 200_000)
  var rng = random.new(size)
  var text = List.filled_by(size, _ => if rng.below(name_size) == 0 { u8(',') } else { 'x' })
  text[size - 1] = each(u8(','), 'x')
  expect find_starts(Names { text, terminator: ',' }) == plain_starts(text, ',')
}

test "a section's terminators are all found" (text: List<u8>, terminator: u8) {
  found = find_terminators(text.repeat(5), 0, terminator).map(at => Int(at) + 1)
  expect found == plain_starts(text.repeat(5) + [terminator], terminator)[1..]
}
