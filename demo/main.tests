import system { FakeEnv, FakeStdin, FakeStdout }

test "the lines are printed in natural order"
    with Stdin = FakeStdin.new("page10\npage2\nPage2\npage02"), Stdout, Console = FakeStdout.new() {
  expect main() == 0
  expect Stdout.out.utf8() == "Page2\npage02\npage2\npage10\n"
}

test "with --paths, they're printed in path order"
    with Env = FakeEnv { arguments: ["--paths"] },
      Stdin = FakeStdin.new("a 2/b\na.txt\na/b\na"),
      Stdout, Console = FakeStdout.new() {
  expect main() == 0
  expect Stdout.out.utf8() == "a\na/b\na.txt\na 2/b\n"
}

const photos: List<Text> = [
  `C:\photos`,
  `C:\photos\2026\x.jpg`,
  `C:\photos\b2.jpg`,
  `C:\photos\b10.jpg`,
  `C:\photos.txt`,
  `C:\photos 2\a.jpg`,
  `C:\photos2\a.jpg`,
]

test "with --windows-paths, a backslash parts them too"
    with Env = FakeEnv { arguments: ["--windows-paths"] },
      Stdin = FakeStdin.new(photos.reversed().join("\n")),
      Stdout, Console = FakeStdout.new() {
  expect main() == 0
  expect Stdout.out.utf8() == photos.join("\n") + "\n"
}

test "with only --paths, it doesn't"
    with Env = FakeEnv { arguments: ["--paths"] },
      Stdin = FakeStdin.new("a\\b\na.txt"),
      Stdout, Console = FakeStdout.new() {
  expect main() == 0
  expect Stdout.out.utf8() == "a.txt\na\\b\n"
}

test "a folder with a Windows line ending comes before its contents, and keeps its ending"
    with Env = FakeEnv { arguments: ["--paths"] },
      Stdin = FakeStdin.new("a.txt\na/b\r\na\r\nb"),
      Stdout, Console = FakeStdout.new() {
  expect main() == 0
  expect Stdout.out.utf8() == "a\r\na/b\r\na.txt\nb\n"
}

test "only a carriage return that's just before a newline is left out of a name"
    with Stdin = FakeStdin.new("b\ra\na\tb\r\na\r\n"), Stdout, Console = FakeStdout.new() {
  expect main() == 0
  expect Stdout.out.utf8() == "a\r\na\tb\r\nb\ra\n"
}
