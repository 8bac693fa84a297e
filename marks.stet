// The stage of marks, which only Windows paths reach. Paths whose parts are all the same may still
// differ in their marks, and then go in the order of their bytes. So each is read again from its
// start, as if it were all one part, with the keys and the leaps that a part's spelling gets.

part proofs/marks

import ./keys { Reading, middle_rank, read_spelling }
import ./leaps { Exit, Prefix }
import ./names { Names }
import ./places { Bookmark, Packing }
import ./text_order
import ./ties { keys_decide, read_next, reads_after, reads_left, tie }

// A path that passes a prefix and ends there gets this key, which ends the stage. Most paths that
// get this far are exactly the same, so that saves reading one more key of each. It's just below
// `middle_rank`, which the paths that go on get.
const ended_rank: u64 = 1 << 63

pub spec fn allows(names: Names, prefix: Prefix) -> Bool {
  prefix.is_in_part(names.uncut(), :spelling)
}

spec fn exit(names: Names, prefix: Prefix, cursor: Int) -> Exit {
  leaps.exit(names.uncut(), :spelling, prefix, 0, cursor)
}

pub spec fn next_reading(names: Names, prefix: Prefix, cursor: Int) -> Reading {
  require names.has(cursor), allows(names, prefix)

  if prefix.size == 0 { return keys.bytes_reading(names.uncut(), :spelling, cursor) }
  found = exit(names, prefix, cursor)
  proof leaps.exit_is_in_name(names.uncut(), :spelling, prefix, 0, cursor)
  has_ended = found.side == 0 and names.is_name_end(found.cursor)
  key = if has_ended { ended_rank } else { u64(found.key(prefix)) }
  Reading { key, cursor: found.cursor }
}

pub inline fn find_prefix(names: Names, packing: Packing, places: [Int]) -> Prefix {
  proved require places.size > 0, every place in places { names.has(packing.cursor(place)) }
  claim allows(names, result)

  leaps.find_prefix(names.uncut(), packing, :spelling, places)
}

pub inline fn read_marks(names: Names, cursor: Int, prefix: Prefix) -> Reading {
  proved require names.has(cursor), allows(names, prefix)
  claim result == next_reading(names, prefix, cursor)
  claim never panics
  claim terminates

  whole = names.uncut()
  if prefix.size == 0 { return read_spelling(whole, cursor) }
  leap = leaps.over_bytes(whole, cursor, prefix)
  has_ended = leap.key == middle_rank and whole.part_ends_at(leap.cursor)
  if has_ended { Reading { ..leap, key: ended_rank } } else { leap }
}
