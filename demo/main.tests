import natural_order { find_offsets }
import random
import system { FakeEnv, FakeLog, FakeStdin, FakeStdout }
import ../model
import ../samples { windows_photos }

data Run { exit_code: u8, output: Text, log: Text }

fn run(arguments: [Text], input: Str) -> Run {
  with Env = FakeEnv { arguments },
      Stdin = FakeStdin.new(input),
      Stdout, Console = FakeStdout.new(),
      Log = FakeLog.new() {
    exit_code = main()
    output = Stdout.out.utf8() else panic("the demo prints only lines that it was given")
    Run { exit_code, output, log: Log.lines.join("\n") }
  }
}

// Returns the output of a run that has to succeed.
fn printed(arguments: [Text], input: Str) -> Text {
  Run { exit_code, output, log } = run(arguments, input)
  expect exit_code == 0 and log == ""
  output
}

test "the lines are printed in natural order" {
  expect printed([], "page10\npage2\nPage2\npage02") == "Page2\npage02\npage2\npage10\n"
}

test "with --paths, they're printed in path order" {
  expect printed(["--paths"], "a 2/b\na.txt\na/b\na") == "a\na/b\na.txt\na 2/b\n"
}

test "with --windows-paths, a backslash parts them too" {
  given = windows_photos.reversed().join("\n")
  expect printed(["--windows-paths"], given) == windows_photos.join("\n") + "\n"
}

test "with only --paths, a backslash doesn't part them" {
  expect printed(["--paths"], "a\\b\na.txt") == "a.txt\na\\b\n"
}

test "a folder with a Windows line ending comes before its contents, and keeps its ending" {
  expect printed(["--paths"], "a.txt\na/b\r\na\r\nb") == "a\r\na/b\r\na.txt\nb\n"
}

test "only a carriage return that's just before a newline is left out of a name" {
  expect printed([], "b\ra\na\tb\r\na\r\n") == "a\r\na\tb\r\nb\ra\n"
  expect printed([], "a\t\na\r\r\na\r\na\r") == "a\r\na\t\na\r\r\na\r\n"
}

test "an empty input prints nothing" { expect printed([], "") == "" }

data Line { name: Text, ending: Text }

// The names are short, so that many are the same or are each other's folders.
fn any_lines(edit rng: random.Rng) -> List<Line> {
  bits: List<Str> = ["a", "A", "1", "/", `\`, ".", "\t", "\0", "\r"]
  count = rng.below(40)
  List.filled_by(count, at => {
    name = List.filled_by(rng.below(4), _ => bits[rng.below(bits.size)]).join("")
    if at == count - 1 and not name.is_empty() and rng.chance(0.5) {
      return Line { name, ending: "" }
    }

    Line { name, ending: if name.ends_with("\r") or rng.chance(0.5) { "\r\n" } else { "\n" } }
  })
}

test "in every order, a line's ending is kept, and has no say in where it goes" (seed: u32) {
  var rng = random.new(seed)
  lines = any_lines(edit rng)
  plain = lines.map(line => "{line.name}\n").join("")
  starts = find_offsets(plain)
  arguments: List<Text> = each([], ["--paths"], ["--windows-paths"])
  sorted = if arguments.is_empty() {
    model.sorted_offsets(plain, starts, '\n')
  } else {
    model.sorted_paths(plain, starts, '\n', is_windows: arguments.has("--windows-paths"))
  }

  expected = sorted.map(start => {
    line = lines[starts.partition_point(other => other < start)]
    "{line.name}{if line.ending.is_empty() { "\n" } else { line.ending }}"
  })

  given = lines.map(line => line.name + line.ending).join("")
  expect printed(arguments, given) == expected.join("")
}

// Each of the three orders puts these lines differently.
const listing = "a.txt\na\\b\na/c\na"

fn expect_refused(arguments: [Text], bad: Str) {
  Run { exit_code, output, log } = run(arguments, listing)
  expect exit_code == 2 and output == ""
  expect log.contains("--paths") and log.contains("--windows-paths")
  expect log.replace("--paths and --windows-paths", "").contains(bad)
}

test "a mistyped argument is refused" {
  expect_refused(["--path"], "--path")
  expect_refused(["--paths", "list.txt"], "list.txt")
}

test "each unknown argument is named, even beside a good one" {
  expect_refused(["-x", "--paths", "y"], each("'-x'", "'y'"))
}

test "the good arguments may be repeated" {
  expect printed(["--windows-paths", "--paths", "--paths"], "a.txt\na\\b\n") == "a\\b\na.txt\n"
}

test "the demo sorts just if all its arguments are good, and otherwise names each bad one" {
  good: List<Text> = ["--paths", "--windows-paths"]
  bad: List<Text> = ["", "-", "--", "--help", "--Paths", "--paths=1", "-paths", `C:\my list.txt`]
  all = good + bad
  arguments = List.filled_by(each(0..=2), _ => copy all[each(0..all.size)])
  if arguments.any(argument => bad.has(argument)) {
    for argument in arguments.filter(argument => bad.has(argument)) {
      expect_refused(arguments, argument)
    }

    return
  }

  expected = if arguments.has("--windows-paths") {
    "a\na\\b\na/c\na.txt\n"
  } else if arguments.has("--paths") {
    "a\na/c\na.txt\na\\b\n"
  } else {
    "a\na.txt\na/c\na\\b\n"
  }

  expect printed(arguments, listing) == expected
}
