// Finds where names start, 64 bytes at a time and on all cores.

part proofs/scan

import masks
import parallel
import ./names { Names }

// A position in a section fits in a u16, so the sections' lists are a quarter of the result's size.
const section_size = 1 << 16

// A smaller text is scanned sooner than another core could start.
const min_parallel_size = 1 << 18

// How many bytes ahead the text is fetched.
const lookahead = 4096

// A name starts the text or follows a terminator, and its number is how many terminators precede
// it.
pub spec fn is_start(text: [u8], terminator: u8, number: Int, at: Int) -> Bool {
  0 <= at < text.size
    and (at == 0 or text[at - 1] == terminator)
    and text[..at].count_of(terminator) == number
}

// Every terminator starts a name, unless it's the last byte.
pub spec fn name_count(text: [u8], terminator: u8) -> Int {
  if text.size == 0 { 0 } else { 1 + text[..text.size - 1].count_of(terminator) }
}

pub fn find_starts(names: Names) -> List<Int> {
  claim result.size == name_count(names.text, names.terminator)
  claim every number, at in result { is_start(names.text, names.terminator, number, at) }
  claim never panics
  claim terminates

  if names.text.size < min_parallel_size { return find_one_by_one(names) }

  text = names.text[..names.text.size - 1]
  sections = parallel.filled_by(
    text.size.ceil_div(section_size),
    number => find_terminators(text, number * section_size, names.terminator),
  )

  var bounds: List<Int> = [1]
  for number, section in sections {
    invariant bounds.size == number + 1
    invariant every k in 0..number + 1 { bounds[k] == 1 + count_before(text, names.terminator, k) }

    bounds.push(bounds[bounds.size - 1] + section.size)
  }

  prove every k in 0..sections.size {
    bounds[k] + sections[k].size == bounds[k + 1] <= bounds[sections.size]
  } by {
    count_grows(text, names.terminator, k + 1, sections.size)
  }

  var starts = List.filled(bounds[sections.size], 0)
  parallel.parts(edit starts, bounds, (number, edit part) => {
    widen(sections[number], number * section_size + 1, edit part)
    prove every i, at in part {
      is_start(names.text, names.terminator, bounds[number] + i, at)
    } by {
      follows_terminator(
        names.text,
        names.terminator,
        number * section_size,
        i,
        sections[number][i],
      )
    }
  })

  starts
}

fn find_one_by_one(names: Names) -> List<Int> {
  claim result.size == name_count(names.text, names.terminator)
  claim every number, at in result { is_start(names.text, names.terminator, number, at) }

  var starts = List<Int>(), at = 0
  while at < names.text.size {
    spec end = at + names.text[at..].find_or_end(names.terminator)
    proof next_start(names.text, names.terminator, starts.size, at, end)
    starts.push(at)
    at += names.text[at..].find_or_end(names.terminator) + 1
  }

  starts
}

// Returns the position of each terminator in the section that starts at `from`.
simd fn find_terminators(text: [u8], from: Size, terminator: u8) -> List<u16> {
  require from <= text.size
  spec size = min(section_size, text.size - from)
  claim are_terminators(text[from..from + size], terminator, result, size)

  section = text[from..].first_items(section_size)
  var found = List<u16>(), batch = [u16(0); 1024], count = 0, at = 0
  while at + 64 <= section.size {
    invariant 0 <= at <= section.size and 0 <= count <= batch.size - 64
    invariant are_terminators(section, terminator, found + batch[..count], at)

    text.prefetch(from + at + lookahead)
    block = section[at..at + 64]
    var flags = masks.bitmask_x64(k => block[k] == terminator)
    end = count + flags.count_ones()

    // Four positions are written whether or not there are so many, since a branch on each would
    // often be mispredicted. The spare ones are written over later.
    spec first = count
    spec earlier = batch[..count]
    spec all_flags = flags
    loop {
      invariant first <= count <= first + 60
        and (count - first) % 4 == 0
        and batch[..first] == earlier
      invariant flags == without_first(all_flags, count - first)
      invariant every k in first..count { batch[k] == at + nth_bit(all_flags, k - first) % 64 }
      decreases first + 64 - count

      edit slots = batch[count..count + 4]
      for k in 0..4 {
        invariant flags == without_first(all_flags, count - first + k)
        invariant every j in 0..k { slots[j] == at + nth_bit(all_flags, count - first + j) % 64 }

        slots[k] = u16(at + flags.trailing_zeros() % 64)
        flags = masks.clear_first_set_bit(flags)
      }

      count += 4
      proof flags_left(all_flags, count - first)
      if flags == 0 { break }
    }

    proof block_is_listed(section, terminator, found + earlier, at, all_flags, batch[first..end])
    prove found + batch[..end] == found + earlier + batch[first..end]
    count = end
    at += 64
    if count > batch.size - 64 {
      found.extend(batch[..count])
      count = 0
    }
  }

  found.extend(batch[..count])
  for last in at..section.size {
    invariant are_terminators(section, terminator, found, last)

    if section[last] == terminator { found.push(u16(last)) }
  }

  found
}

simd fn widen(positions: [u16], base: Size, edit starts: [Int]) {
  require starts.size == positions.size
  claim every at, position in positions { starts[at] == base + position }

  for at, position in positions { starts[at] = base + position }
}
