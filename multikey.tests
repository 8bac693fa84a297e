import random
import ./helpers { names_in, sorted_by_model, starts_of }
import ./names { Order }
import ./places { Packing }
import ./samples { remarked }

// Sorts the lines, checks the answer, and returns how often the average name was in a group that
// was divided. That measures the work without a clock.
fn passes_to_sort(lines: [Text], order: Order = :natural) -> Int {
  text = lines.join("\n")
  (names, starts) = (names_in(text, order), starts_of(lines))
  source = Source { names, packing: Packing(32) }
  var entries = Entries(starts.size)
  entries.places[..starts.size].copy_from(starts)
  var pending: List<Group> = [Group { from: 0, to: starts.size, stage: :pieces }]
  var visits = 0
  while pending.pop() is some(group) {
    visits += group.to - group.from
    divide(source, edit entries, group, edit pending)
  }

  sorted = entries.places[..starts.size].map(place => source.packing.start(place))
  expect sorted == sorted_by_model(names, starts)
  visits / lines.size
}

// McIlroy's adversary. A name's number is only chosen once the name would be a pivot, and is then
// the lowest that's left. Until then, its key is `count` plus its position.
fn unlucky_numbers(count: Size) -> List<u64> {
  var entries = Entries(count), numbers = List.filled_by(count, at => u64(count + at))
  entries.keys[..count].copy_from(numbers)
  entries.places[..count].copy_from(List.filled_by(count, at => at))
  var lowest: u64 = 0, from = 0
  while count - from > few {
    pivot = choose_pivot(entries.keys[from..count])
    if pivot < u64(count) {
      from = entries.split(from, count, pivot).1
    } else {
      chosen = from + (entries.keys[from..].find(pivot) else panic("a pivot is a key"))
      entries.keys[chosen] = lowest
      numbers[entries.places[chosen]] = lowest
      lowest += 1
    }
  }

  numbers
}

test "an order that makes every pivot a bad one isn't quadratic" {
  // With no limit on splits, this takes hundreds of passes.
  lines = unlucky_numbers(2000).map(number => "{number}")
  expect passes_to_sort(lines) <= 2 * lines.size.bit_width() + 1
}

test "a long shared prefix adds only a few passes" {
  endings = List.filled_by(200, i => "-{i * 77 % 200}")
  short = passes_to_sort(endings)
  prefixes = each(["/Backups/vol7"], ["/Backups/vol7", "/BACKUPS/VOL007"], ["1234567890"])

  // Ordinary keys would take about a hundred passes. The sample's names are spelled alike.
  lines =
    List.filled_by(200, i => prefixes[Int(i % 7 == 1) % prefixes.size].repeat(60) + endings[i])
  expect passes_to_sort(lines) <= short + 5
}

test "long shared folders add only a few passes, however many parts they have" {
  endings = List.filled_by(100, i => "/{i * 77 % 100}")
  folders = each("/Backups/vol007".repeat(50), "a/".repeat(400), "/".repeat(800), "x".repeat(800))
  lines = endings.map(ending => folders + ending)
  expect passes_to_sort(lines, :paths) <= passes_to_sort(endings, :paths) + 2
}

test "long shared folders add only a few passes when each is listed before its contents" {
  folders = List.filled_by(100, depth => "a{"/a".repeat(depth)}")
  files = List.filled_by(600, i => "{"a/".repeat(100)}{i * 77 % 600}")

  // Reading each part's keys would take two hundred passes.
  expect passes_to_sort(folders + files, :paths) <= 20
}

test "long shared folders add only a few passes in Windows paths, whichever marks each has" {
  var rng = random.new(1)
  endings = List.filled_by(100, i => "/{i * 77 % 100}")
  folders = each("/Backups/vol007".repeat(50), "a/".repeat(400), "/".repeat(800))
  chance = each(0.0, 0.5, 1.0)
  lines = endings.map(ending => remarked(folders + ending, chance, edit rng))
  expect passes_to_sort(lines, :windows_paths) <= passes_to_sort(endings, :paths) + 2
}

test "the marks of a path that's repeated take only one more pass, if it fits one leap" {
  path = "/Backups/vol007".repeat(50)
  lines = List.filled(100, copy path[..each(1, 7, 8, 31, 32, 55, 750)])
  expect passes_to_sort(lines, :windows_paths) <= passes_to_sort(lines, :paths) + 1
}
