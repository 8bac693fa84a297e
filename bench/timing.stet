// Lets scripts compare how much work two sorts take. It counts the CPU time of all cores, so other
// programs on the machine hardly matter.

import natural_order { Terminator }
import unix { Process }

// A sort that took too long is tried again, in case it was only disturbed.
const tries = 3

// These are the cases of `Order` in names.stet, which a script can't import, since it sees only
// what a user would.
pub type Order = natural | paths | windows_paths

pub type TooSlow { label: Text, limit: Duration, times: List<Duration> }

TooSlow is Shown {
  fn text(self) -> Text {
    "{@label}: the limit is {@limit}, but the sort took {@times}"
  }
}

// Makes the public call that sorts in this order.
pub fn sort_in_order(text: [u8], edit offsets: [Int], order: Order, terminator: Terminator = '\n') {
  match order {
    :natural => natural_order.sort(text, edit offsets, terminator)
    :paths => natural_order.sort_paths(text, edit offsets, terminator)
    :windows_paths => natural_order.sort_paths(text, edit offsets, terminator, is_windows: true)
  }
}

pub fn time_to_sort(text: [u8], edit offsets: [Int], order: Order) -> Duration {
  start = cpu_time()
  sort_in_order(text, edit offsets, order)
  cpu_time() - start
}

// Returns the offsets in order, and fails if that takes longer than `limit`.
pub fn sorted_in_time(
  label: Str,
  text: [u8],
  given: [Int],
  order: Order,
  limit: Duration,
) -> List<Int> {
  var offsets = List<Int>()
  check_time(label, limit, () => {
    offsets = copy given
    time_to_sort(text, edit offsets, order)
  })

  offsets
}

// Fails if every try of `measure` returns more than `limit`.
pub fn check_time(
  label: Str,
  limit: Duration,
  measure: fn() -> Duration fails natural_order.BadOffset,
) {
  var times = List<Duration>()
  for _ in 0..tries {
    time = measure()
    if time <= limit { return }
    times.push(time)
  }

  fail TooSlow { label, limit, times }
}

pub fn cpu_time() -> Duration {
  :ok(user, system, _) = Process.resource_usage() else panic("a process can read its own CPU time")
  1us * (user + system)
}
