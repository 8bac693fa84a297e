// Passes over the folders that most of a group of paths share, however many they are, in one step.
//
// Each folder would otherwise be read twice, for its pieces and for its spelling. Paths only share
// one if it's exactly the same, so a prefix of folders is matched byte for byte, from the start of
// the part that the cursor is in. Only the marks of a Windows path may differ. A path that leaves
// the prefix gets a key as in leaps.stet.

part proofs/folder_leaps

import ./compare { order_by_parts }
import ./keys { Reading }
import ./leaps { Exit, Prefix, count_matching, max_leap, no_prefix }
import ./names { Names }
import ./places { Bookmark, Packing }
import ./text_order { are_same, by_name, by_part, sign }

const sample_size = 4

// Where a path leaves the prefix. If that's in the part that it was in, its cursor doesn't move.
pub spec fn exit(names: Names, prefix: Prefix, bookmark: Bookmark) -> Exit {
  found = exit_from(names, prefix, 0, bookmark.part_start(names))
  Exit { ..found, cursor: max(found.cursor, bookmark.cursor) }
}

spec fn exit_from(names: Names, prefix: Prefix, done: Int, at: Int) -> Exit {
  opaque

  decreases max(0, prefix.size - done)
  claim if result.side == 0 {
    result.done >= prefix.size
  } else {
    done <= result.done < prefix.size
  }

  if done >= prefix.size { return Exit { done, side: 0, cursor: at } }
  wanted = prefix.from + done
  side = by_part(names, at, wanted)
  if side != 0 { return Exit { done, side, cursor: at } }
  exit_from(names, prefix, names.part_end(wanted) + 1 - prefix.from, names.part_end(at) + 1)
}

// Returns the folders that the paths at these places seem to share, if there are any.
pub simd fn find_prefix(names: Names, packing: Packing, places: [Int]) -> Prefix {
  proved require places.size > 0, names.are_paths()
  proved require every place in places { place >= 0 and packing.bookmark(place).is_in(names) }

  names.specialized(known => sample_folders(known, packing, places))
}

inline fn sample_folders(names: Names, packing: Packing, places: [Int]) -> Prefix {
  require places.size > 0
  proved require names.are_paths()
  proved require every place in places { place >= 0 and packing.bookmark(place).is_in(names) }
  claim result == no_prefix or result.has_whole_folders(names)
  claim never panics
  claim terminates

  // A listing has each folder's own name before its contents, so the first name is a poor sample.
  shift = leaps.draw(packing.cursor(places[0]), places.size)
  chosen = places[shift / sample_size]
  (text, cursor) = (names.text, packing.cursor(chosen))

  // A part that started too far back to fit in a prefix is passed by the leaps of leaps.stet.
  from = names.find_part_start(max(packing.start(chosen), cursor - max_leap), cursor)
  behind = cursor - from
  var size = min(max_leap, text.size - from)
  for k in 1..sample_size {
    other = packing.cursor(places[(shift + k * places.size) / sample_size]) - behind
    if other < 0 { return no_prefix }
    size = count_matching(names, other, Prefix { from, size }, false)
  }

  end = names.find_part_start(from, from + text[from..from + size].find_or_end(names.terminator))
  if end == from { no_prefix } else { Prefix { from, size: end - from, is_folders: true, behind } }
}

pub inline fn leap(names: Names, start: Int, cursor: Int, prefix: Prefix) -> Reading {
  spec found = exit(names, prefix, Bookmark { start, cursor })
  proved require Bookmark { start, cursor }.is_in(names), prefix.has_whole_folders(names)
  claim result.key == found.key(prefix) and result.cursor == found.cursor
  claim never panics
  claim terminates

  at = names.find_part_start(start, cursor)
  same = count_matching(names, at, prefix, false)
  proof if same == prefix.size { skip_same_folders(names, prefix, 0, at, same) }
  if same == prefix.size { return leaps.passed(at + same) }

  done = names.find_part_start(prefix.from, prefix.from + same) - prefix.from
  proof leaves_at_difference(names, prefix, at, same, done)
  is_lower = order_by_parts(names, at + done, prefix.from + done) < 0
  leaps.left(prefix, done, is_lower, max(at + done, cursor))
}
