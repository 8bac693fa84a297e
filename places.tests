test "a place holds any position in the largest text that it's used for" {
  bits = each(8, 31, 32, 33, 56)
  packing = Packing(bits)
  last = (1 << bits) - 1
  size = min(last, (4 << (61 - bits)) - 1)
  (start, cursor) = each((0, 0), (0, size), (last - size, last), (last, last))
  place = packing.advanced(start, cursor - start)
  expect packing.start(place) == start and packing.cursor(place) == cursor
}

test "names fit unless one is too long for the bits that the cursor leaves" {
  size = each(1, 15, 64, 200)
  text = "{"x".repeat(size)}\n".repeat(each(1, 9))
  expect Packing(57).fits(Names { text: text.bytes, terminator: '\n' }) == (size < 16)
}
