import ./helpers { names_in }

test "a Windows path's part starts after its last mark, however far back that is" {
  (before, mark) = (each("", "x/y\n", "x\\".repeat(20) + "\n"), each("", "/", `\`))
  for size in 0..100 {
    text = "{before}{mark}{"a".repeat(size)}"
    expect names_in(text, :windows_paths).find_part_start(before.size, text.size)
      == text.size - size
  }
}
