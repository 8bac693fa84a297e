// Moves cursors back, for the stages that read a part or a whole path a second time.

import ./keys { Stage }
import ./sources { Source }

// How many places ahead the text is fetched, to hide the wait for memory.
const lookahead = 64

// Moves each cursor back to where `stage` starts.
pub simd fn rewind(source: Source, edit places: [Int], stage: Stage) {
  proved require source.can_pack_offsets(), source.can_advance_all(places)
  claim every at, place in places {
    source.can_advance(place)
      and source.bookmark(place) == source.bookmark((old places)[at]).rewound(source.names, stage)
  }

  claim never panics
  claim terminates

  if stage is :marks or not source.names.are_paths() {
    for edit place in places { place = source.packing.start(place) }
    prove every at, place in places {
      source.bookmark(place) == source.bookmark((old places)[at]).rewound(source.names, stage)
    } by {
      source.packing.offset_is_a_place(place)
    }

    return
  }

  for at in 0..places.size {
    if places.get(at + lookahead) is some(later) {
      source.names.prefetch(source.packing.cursor(later) - 32, 40)
    }

    places[at] = rewound(source, places[at])
  }
}

inline fn rewound(source: Source, place: Int) -> Int {
  proved require source.can_pack_offsets(), source.can_advance(place)
  claim source.can_advance(result)
    and source.bookmark(result) == source.bookmark(place).rewound(source.names, :spelling)
  claim never panics
  claim terminates

  start = source.packing.start(place)
  source.packing.advanced(start, source.part_start(place) - start)
}
