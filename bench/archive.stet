// Times `find_offsets` and either sort on the listings of a file archive. Making a listing is a
// separate run, so that it doesn't count toward the sort's memory.
//
//     archive make paths > tmp/paths.txt
//     archive time tmp/paths.txt
//     archive time-paths tmp/paths.txt
//     tr / '\\' < tmp/paths.txt > tmp/windows.txt
//     archive time-windows tmp/windows.txt

import io
import natural_order { find_offsets }
import system { Stdout }
import ./listings { Listing }
import ./timing { Order, sort_in_order }

const min_run_time = 3s

type Usage {}

Usage is Shown {
  fn text(self) -> LogLine {
    "usage: archive make LISTING, or archive time|time-paths|time-windows FILE"
  }
}

fn main() {
  [verb, subject] = Env.args() else fail Usage {}
  if verb == "make" {
    listing = Listing.all.first_where(listing => subject == listing.name) else fail Usage {}
    Stdout.write(listing.names(listing.full_count))
  } else if verb == "time" {
    time_sorts(io.read("{subject}"), :natural)
  } else if verb == "time-paths" {
    time_sorts(io.read("{subject}"), :paths)
  } else if verb == "time-windows" {
    time_sorts(io.read("{subject}"), :windows_paths)
  } else {
    fail Usage {}
  }
}

// Prints the median times, and a checksum by which two builds' answers can be compared.
fn time_sorts(text: [u8], order: Order) {
  var finds = List<Duration>(), sorts = List<Duration>(), checksum: u64 = 0
  began = Clock.monotonic()
  while sorts.size < 3 or Clock.monotonic() - began < min_run_time {
    start = Clock.monotonic()
    var offsets = find_offsets(text)
    found = Clock.monotonic()
    sort_in_order(text, edit offsets, order)
    finds.push(found - start)
    sorts.push(Clock.monotonic() - found)
    checksum = 0
    for offset in offsets { checksum = checksum *% 0x100_0000_01b3 +% u64(offset) }
  }

  Console.print("find {median(finds)} ms, sort {median(sorts)} ms, checksum {checksum.hex(16)}")
}

fn median(times: [Duration]) -> Int { times.sorted()[times.size / 2].ms() }
