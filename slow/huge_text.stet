// Sorts names in texts of several gigabytes. It needs about 5 GB of memory, so it's run by hand.

import natural_order { find_offsets }
import ../bench/timing { Order, sort_in_order, sorted_in_time, time_to_sort }
import ../bench/workloads { Shape }

fn main() {
  for order in Order.all {
    check_around_4_gib(order)
    check_name_too_long_for_a_place(order)
  }
}

// The names end a text of just under 4 GiB, and of just over, where a cursor needs over 32 bits.
fn check_around_4_gib(order: Order) {
  names = Shape.paths.names(1_000_000)
  var expected = find_offsets(names)
  sort_in_order(names, edit expected, if order is :windows_paths { :paths } else { order })
  for size in [(1 << 32) - 1, 1 << 32, (1 << 32) + names.size / 2] {
    var text = List.filled(size, u8('\n'))
    from = size - names.size
    text[from..].copy_from(names.replace("/", if order is :windows_paths { `\` } else { "/" }))

    // The empty name at the very end has the largest offset that the text allows.
    var offsets = find_offsets(names).map(offset => from + offset) + [size]
    sort_in_order(text, edit offsets, order)
    if offsets != [size] + expected.map(offset => from + offset) { panic("wrong at size {size}") }
    Console.print("sorted in a text of {size} bytes")
  }
}

// Such a list is sorted by comparisons. Each one with the huge name reads a gigabyte of digits, so
// only a few of its neighbors may meet it.
fn check_name_too_long_for_a_place(order: Order) {
  lines = List.filled_by(511, at => "a{at}") + List.filled_by(512, at => "p{at}") + ["p"]
  var text = lines.join("\n").into_bytes()
  expected = find_offsets(text)
  text.grow_by(1 << 30, '9')
  text.grow_to(1 << 31, '\n')

  (others, neighbors, huge) = (expected[..511], expected[511..1023], expected[1023..])
  var pair = huge + neighbors[..1]
  limit = time_to_sort(text, edit pair, order) * 40
  for given in [others + huge + neighbors, neighbors + huge + others, huge + others + neighbors] {
    if sorted_in_time("a name of 1 GiB", text, given, order, limit) != expected {
      panic("wrong with a name of 1 GiB")
    }
  }
}
