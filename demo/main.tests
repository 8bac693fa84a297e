import system { FakeEnv, FakeStdin, FakeStdout }

test "the lines are printed in natural order"
    with Stdin = FakeStdin.new("page10\npage2\nPage2\npage02"), Stdout, Console = FakeStdout.new() {
  expect main() == 0
  expect Stdout.out.utf8() == "Page2\npage02\npage2\npage10\n"
}

test "with --paths, they're printed in path order"
    with Env = FakeEnv { arguments: ["--paths"] },
      Stdin = FakeStdin.new("a 2/b\na.txt\na/b\na"),
      Stdout, Console = FakeStdout.new() {
  expect main() == 0
  expect Stdout.out.utf8() == "a\na/b\na.txt\na 2/b\n"
}
