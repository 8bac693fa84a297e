test "a place holds any position in the largest text that it's used for" {
  bits = each(8, 31, 32, 33, 56)
  packing = Packing(bits)
  last = (1 << bits) - 1
  size = min(last, (4 << (61 - bits)) - 1)
  (start, cursor) = each((0, 0), (0, size), (last - size, last), (last, last))
  place = packing.advanced(start, cursor - start)
  expect packing.start(place) == start and packing.cursor(place) == cursor
}

test "names fit unless one is too long for the bits that the cursor leaves" {
  size = each(1, 15, 31, 64, 200)
  text = "{"x".repeat(size)}\n".repeat(each(1, 9))
  offsets = List.filled_by(text.size, at => at * (size + 1) % text.size).first_items(each(1, 100))
  expect Packing(57).fits(Names { text: text.bytes, terminator: '\n' }, offsets) == (size < 32)
}

test "only the names at the offsets have to fit" {
  text = "a\n{"x".repeat(200)}\nb"
  names = Names { text: text.bytes, terminator: '\n' }
  short = [203, 0, 190, 204].repeat(each(1, 10, chunk_size / 2))
  expect Packing(57).fits(names, short)
  expect not Packing(57).fits(names, short + [each(2, 100)])
}
