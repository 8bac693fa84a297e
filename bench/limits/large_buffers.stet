// In a text of gigabytes, the bytes that aren't being sorted mustn't slow a sort of short names.
// This takes a little over 2 GiB of memory.

import natural_order { find_offsets }
import random
import ../timing { Order, check_time, cpu_time, sort_in_order, sorted_in_time, time_to_sort }

const line_count = 2_000_000

// The small sorts are timed in batches, so that slow ones are given up on early.
const batch_count = 10
const sorts_per_batch = 1000
const names_per_sort = 20

// Sorts each stretch of `names_per_sort` offsets by itself.
fn time_small_sorts(text: [u8], edit offsets: [Int], order: Order) -> Duration {
  start = cpu_time()
  for from in 0..offsets.size by names_per_sort {
    sort_in_order(text, edit offsets[from..from + names_per_sort], order)
  }

  cpu_time() - start
}

// The names have to sort in `text` as they do in `small`, which has them at the same offsets.
fn check(label: Str, text: [u8], small: [u8], given: [Int]) {
  for order in Order.all {
    case = "{label}, {order.name}"
    var expected = copy given
    limit = time_to_sort(small, edit expected, order) * 3 / 2 + 20ms
    if sorted_in_time(case, text, given, order, limit) != expected {
      panic("{case}: the other bytes changed the answer")
    }

    for batch in given.chunks(sorts_per_batch * names_per_sort).list()[..batch_count] {
      var in_small = copy batch, in_text = List<Int>()
      batch_limit = time_small_sorts(small, edit in_small, order) * 2 + 5ms
      check_time("{case}, in small sorts", batch_limit, () => {
        in_text = copy batch
        time_small_sorts(text, edit in_text, order)
      })

      if in_text != in_small {
        panic("{case}: the other bytes changed a small sort's answer")
      }
    }
  }
}

// Puts the lines in a few heaps, anywhere in the first 2 GiB, with no terminator between the heaps.
fn check_scattered(edit buffer: [u8], lines: [u8], filler: u8, edit rng: random.Rng) {
  small_size = (1 << 31) - 1
  buffer[..1 << 31].fill(filler)
  heap_count = 1 + rng.below(4)
  room = small_size / heap_count
  var given = List<Int>()
  for heap in 0..heap_count {
    from = heap * room + rng.below(room - lines.size)
    buffer[from..from + lines.size].copy_from(lines)
    given.extend(find_offsets(lines).map(offset => from + offset))
  }

  rng.shuffle(edit given)
  size = (1 << 31) + rng.below((1 << 31) + 1)
  check("{heap_count} heaps among bytes of {filler}", buffer[..size], buffer[..small_size], given)
}

fn main() {
  var rng = random.new(1)
  lines = List
    .filled_by(line_count, _ => "photos/{rng.below(1000)}/IMG_{rng.below(100_000)}.jpg\n")
    .join("")
  given = find_offsets(lines)
  var buffer = List.filled(1 << 32, u8(0))
  buffer[..lines.size].copy_from(lines)
  check("2 GiB that end in zeros", buffer[..1 << 31], buffer[..(1 << 31) - 1], given)
  check("4 GiB that end in zeros", buffer, buffer[..(1 << 31) - 1], given)

  buffer[lines.size..1 << 31].fill('\n')
  buffer[1 << 29..][..200 << 20].fill(0)
  check("200 MiB of zeros among newlines", buffer[..1 << 31], buffer[..(1 << 31) - 1], given)

  for filler in "\07a/".bytes {
    check_scattered(edit buffer, lines[..given[line_count / 10]], filler, edit rng)
  }
}
