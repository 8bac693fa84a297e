import ./model
import ./samples { in_order }

test "wide places give the same answer as narrow ones" {
  text = in_order.join("\n").repeat(3)
  names = Names { text: text.bytes, terminator: '\n' }
  var narrow = List.filled_by(text.size, at => at), wide = copy narrow
  sort_offsets<Narrow>(names, edit narrow)
  sort_offsets<Wide>(names, edit wide)
  expect wide == narrow
}

test "a narrow place holds any position in the largest text that it's used for" {
  (start, cursor) = (each(0, places.max_narrow_text_size), each(0, places.max_narrow_text_size))
  place = Narrow.of(start, cursor)
  expect place.start() == start and place.cursor() == cursor
}

// Sorts the lines, checks the answer, and returns how often the average name was in a group that
// was divided. That measures the work without a clock.
fn passes_to_sort(lines: [Text]) -> Int {
  text = lines.join("\n")
  names = Names { text: text.bytes, terminator: '\n' }
  var starts: List<Int> = [0], visits = 0
  for line in lines[..lines.size - 1] { starts.push(starts[starts.size - 1] + line.size + 1) }
  var entries = starts.map(start => Entry { key: 0, place: Narrow.of(start, start) })
  var pending: List<Group> = [Group { from: 0, to: entries.size, stage: :pieces }]
  while pending.pop() is some(group) {
    visits += group.to - group.from
    divide(names, edit entries, group, edit pending)
  }

  expect entries.map(entry => entry.place.start()) == model.sorted_offsets(text, starts, '\n')
  visits / lines.size
}

// McIlroy's adversary. A name's number is only chosen once the name would be a pivot, and is then
// the lowest that's left. Until then, its key is `count` plus its position.
fn unlucky_numbers(count: Size) -> List<u64> {
  var entries =
    List.filled_by(count, at => Entry { key: u64(count + at), place: Narrow.of(at, at) })
  var lowest: u64 = 0, from = 0
  while from < count {
    edit rest = entries[from..]
    pivot = moves.choose_pivot(rest)
    if pivot < u64(count) {
      from += moves.split(edit rest, pivot).1
    } else {
      edit chosen = rest.first_where(entry => entry.key == pivot) else panic("a pivot is a key")
      chosen.key = lowest
      lowest += 1
    }
  }

  entries.sorted_by(entry => entry.place.start()).map(entry => entry.key)
}

test "an order that makes every pivot a bad one isn't quadratic" {
  // With no limit on splits, this takes hundreds of passes.
  lines = unlucky_numbers(2000).map(number => "{number}")
  expect passes_to_sort(lines) <= 2 * lines.size.bit_width() + 1
}

test "a long shared prefix adds only a few passes" {
  endings = List.filled_by(200, i => "-{i * 77 % 200}")
  short = passes_to_sort(endings)
  prefixes = each(["/Backups/vol7"], ["/Backups/vol7", "/BACKUPS/VOL007"], ["1234567890"])

  // Ordinary keys would take about a hundred passes. The sample's names are spelled alike.
  lines =
    List.filled_by(200, i => prefixes[Int(i % 7 == 1) % prefixes.size].repeat(60) + endings[i])
  expect passes_to_sort(lines) <= short + 5
}
