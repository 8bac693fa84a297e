import ./samples { Cut }

test "a Windows path's part starts after its last mark, however far back that is" {
  (before, mark) = (each("", "x/y\n", "x\\".repeat(20) + "\n"), each("", "/", `\`))
  for size in 0..100 {
    text = "{before}{mark}{"a".repeat(size)}"
    expect Cut.at_both_marks.names(text).find_part_start(before.size, text.size) == text.size - size
  }
}
