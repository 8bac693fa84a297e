import ./samples { in_order }

test "wide places give the same answer as narrow ones" {
  text = in_order.join("\n").repeat(3)
  names = Names { text: text.bytes, terminator: '\n' }
  var narrow = List.filled_by(text.size, at => at), wide = copy narrow
  sort_offsets<Narrow>(names, edit narrow)
  sort_offsets<Wide>(names, edit wide)
  expect wide == narrow
}

test "a narrow place holds any position in the largest text that it's used for" {
  (start, cursor) = (each(0, places.max_narrow_text_size), each(0, places.max_narrow_text_size))
  place = Narrow.of(start, cursor)
  expect place.start() == start and place.cursor() == cursor
}
