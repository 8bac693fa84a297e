import natural_order { find_offsets }
import random
import system { FakeEnv, FakeLog, FakeStdin, FakeStdout }
import ../model

test "the lines are printed in natural order"
    with Stdin = FakeStdin.new("page10\npage2\nPage2\npage02"), Stdout, Console = FakeStdout.new() {
  expect main() == 0
  expect Stdout.out.utf8() == "Page2\npage02\npage2\npage10\n"
}

test "with --paths, they're printed in path order"
    with Env = FakeEnv { arguments: ["--paths"] },
      Stdin = FakeStdin.new("a 2/b\na.txt\na/b\na"),
      Stdout, Console = FakeStdout.new() {
  expect main() == 0
  expect Stdout.out.utf8() == "a\na/b\na.txt\na 2/b\n"
}

const photos: List<Text> = [
  `C:\photos`,
  `C:\photos\2026\x.jpg`,
  `C:\photos\b2.jpg`,
  `C:\photos\b10.jpg`,
  `C:\photos.txt`,
  `C:\photos 2\a.jpg`,
  `C:\photos2\a.jpg`,
]

test "with --windows-paths, a backslash parts them too"
    with Env = FakeEnv { arguments: ["--windows-paths"] },
      Stdin = FakeStdin.new(photos.reversed().join("\n")),
      Stdout, Console = FakeStdout.new() {
  expect main() == 0
  expect Stdout.out.utf8() == photos.join("\n") + "\n"
}

test "with only --paths, it doesn't"
    with Env = FakeEnv { arguments: ["--paths"] },
      Stdin = FakeStdin.new("a\\b\na.txt"),
      Stdout, Console = FakeStdout.new() {
  expect main() == 0
  expect Stdout.out.utf8() == "a.txt\na\\b\n"
}

test "a folder with a Windows line ending comes before its contents, and keeps its ending"
    with Env = FakeEnv { arguments: ["--paths"] },
      Stdin = FakeStdin.new("a.txt\na/b\r\na\r\nb"),
      Stdout, Console = FakeStdout.new() {
  expect main() == 0
  expect Stdout.out.utf8() == "a\r\na/b\r\na.txt\nb\n"
}

test "only a carriage return that's just before a newline is left out of a name"
    with Stdin = FakeStdin.new("b\ra\na\tb\r\na\r\n"), Stdout, Console = FakeStdout.new() {
  expect main() == 0
  expect Stdout.out.utf8() == "a\r\na\tb\r\nb\ra\n"
}

data Line { name: Text, ending: Text }

// The names are short, so that many are the same or are each other's folders.
fn any_lines(edit rng: random.Rng) -> List<Line> {
  bits: List<Str> = ["a", "A", "1", "/", `\`, ".", "\t", "\0", "\r"]
  count = rng.below(40)
  List.filled_by(count, at => {
    name = List.filled_by(rng.below(4), _ => bits[rng.below(bits.size)]).join("")
    if at == count - 1 and not name.is_empty() and rng.chance(0.5) {
      return Line { name, ending: "" }
    }

    Line { name, ending: if name.ends_with("\r") or rng.chance(0.5) { "\r\n" } else { "\n" } }
  })
}

test "in every order, a line's ending is kept, and has no say in where it goes" (seed: u32) {
  var rng = random.new(seed)
  lines = any_lines(edit rng)
  plain = lines.map(line => "{line.name}\n").join("")
  starts = find_offsets(plain)
  arguments: List<Text> = each([], ["--paths"], ["--windows-paths"])
  sorted = if arguments.is_empty() {
    model.sorted_offsets(plain, starts, '\n')
  } else {
    model.sorted_paths(plain, starts, '\n', is_windows: arguments.has("--windows-paths"))
  }

  expected = sorted.map(start => {
    line = lines[starts.partition_point(other => other < start)]
    "{line.name}{if line.ending.is_empty() { "\n" } else { line.ending }}"
  })

  given = lines.map(line => line.name + line.ending).join("")
  with Env = FakeEnv { arguments },
      Stdin = FakeStdin.new(given),
      Stdout, Console = FakeStdout.new() {
    expect main() == 0
    expect Stdout.out.utf8() == expected.join("")
  }
}

// Runs the demo on a small listing, and returns its exit code, its output and what it logged.
fn run_with(arguments: [Text]) -> (u8, Text, Text) {
  with Env = FakeEnv { arguments },
      Stdin = FakeStdin.new("a.txt\na\\b\na/c\na"),
      Stdout, Console = FakeStdout.new(),
      Log = FakeLog.new() {
    (main(), Stdout.out.utf8_lossy(), Log.lines.join("\n"))
  }
}

fn expect_refused(arguments: [Text], bad: Str) {
  (code, output, log) = run_with(arguments)
  expect code == 2 and output == ""
  expect log.contains("--paths") and log.contains("--windows-paths")
  expect log.replace("--paths and --windows-paths", "").contains(bad)
}

test "a mistyped argument is refused" {
  expect_refused(["--path"], "--path")
  expect_refused(["--paths", "list.txt"], "list.txt")
}

test "the demo sorts just if all its arguments are good, and otherwise names each bad one" {
  good: List<Text> = ["--paths", "--windows-paths"]
  bad: List<Text> = ["", "-", "--", "--help", "--Paths", "--paths=1", "-paths", `C:\my list.txt`]
  all = good + bad
  arguments = List.filled_by(each(0..=2), _ => copy all[each(0..all.size)])
  if arguments.any(argument => bad.has(argument)) {
    for argument in arguments.filter(argument => bad.has(argument)) {
      expect_refused(arguments, argument)
    }

    return
  }

  expected = if arguments.has("--windows-paths") {
    "a\na\\b\na/c\na.txt\n"
  } else if arguments.has("--paths") {
    "a\na/c\na.txt\na\\b\n"
  } else {
    "a\na.txt\na/c\na\\b\n"
  }

  expect run_with(arguments) == (0, expected, "")
}
