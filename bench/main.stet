// Times the sort on each shape of names.
// Usage: bench COUNT [compare]. The second word also times a comparison sort, which is slow.

import natural_order { find_offsets, is_before, name_at }
import ./workloads { Shape }

type Usage {}

Usage is Shown {
  fn text(self) -> LogLine { "usage: bench COUNT [compare]" }
}

fn main() {
  args = Env.args()
  count = Size.of(args.first()?.to_int() else fail Usage {}) else fail Usage {}
  for shape in Shape.all {
    text = shape.names(count)
    var offsets = find_offsets(text)
    start = Clock.monotonic()
    natural_order.sort(text, edit offsets)
    var line = "{shape.name.pad_end(14)}{milliseconds(Clock.monotonic() - start)}"
    if args.size > 1 {
      line.add("{milliseconds(time_comparison_sort(text))} by comparison")
    }

    Console.print(line)
  }
}

fn time_comparison_sort(text: [u8]) -> Duration {
  var names = find_offsets(text).map(offset => name_at(text, offset))
  start = Clock.monotonic()
  names.sort_with((a, b) => is_before(a, b))
  Clock.monotonic() - start
}

fn milliseconds(time: Duration) -> Text { "{time.ms()} ms".pad_start(10) }
