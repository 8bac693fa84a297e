import system { FakeStdin, FakeStdout }

test "the lines are printed in natural order"
    with Stdin = FakeStdin.new("page10\npage2\nPage2\npage02"), Stdout, Console = FakeStdout.new() {
  expect main() == 0
  expect Stdout.out.utf8() == "Page2\npage02\npage2\npage10\n"
}
