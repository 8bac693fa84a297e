test find_offsets {
  "", '\n'          => []
  "\n", '\n'        => [0]
  "a\nbc\n", '\n'   => [0, 2]
  "a\n\nbc", '\n'   => [0, 2, 3]
  "a\nb\0c\0", '\0' => [0, 4]
}

test "a name runs from its offset to the next terminator, or to the end of the text" {
  expect name_at("ab\ncd", 0) == "ab"
  expect name_at("ab\ncd", 1) == "b"
  expect name_at("ab\ncd", 2) == ""
  expect name_at("ab\ncd", 3) == "cd"
  expect name_at("ab\ncd", 5) == ""
  expect name_at("a\nb,c", 0, ',') == "a\nb"
}
