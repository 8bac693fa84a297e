// Finds where names start, 64 bytes at a time and on all cores.

import masks
import parallel
import ./names { Names }

// A position in a section fits in a u16, so the sections' lists are a quarter of the result's size.
const section_size = 1 << 16

// A smaller text is scanned sooner than another core could start.
const min_parallel_size = 1 << 18

// How many bytes ahead the text is fetched.
const lookahead = 4096

pub fn find_starts(names: Names) -> List<Int> {
  if names.text.size < min_parallel_size { return find_one_by_one(names) }

  // Every terminator starts a name, unless it's the last byte.
  text = names.text[..names.text.size - 1]
  sections = parallel.filled_by(
    text.size.ceil_div(section_size),
    number => find_terminators(text, number * section_size, names.terminator),
  )

  var bounds: List<Int> = [1]
  for section in sections { bounds.push(bounds[bounds.size - 1] + section.size) }
  var starts = List.filled(bounds[sections.size], 0)
  parallel.parts(edit starts, bounds, (number, edit part) => {
    widen(sections[number], number * section_size + 1, edit part)
  })

  starts
}

fn find_one_by_one(names: Names) -> List<Int> {
  var starts = List<Int>(), at = 0
  while at < names.text.size {
    starts.push(at)
    at += names.text[at..].find_or_end(names.terminator) + 1
  }

  starts
}

// Returns the position of each terminator in the section that starts at `from`.
simd fn find_terminators(text: [u8], from: Size, terminator: u8) -> List<u16> {
  section = text[from..].first_items(section_size)
  var found = List<u16>(), batch = [u16(0); 1024], count = 0, at = 0
  while at + 64 <= section.size {
    text.prefetch(from + at + lookahead)
    block = section[at..at + 64]
    var marks = masks.bitmask_x64(k => block[k] == terminator)
    end = count + marks.count_ones()

    // Four positions are written whether or not there are so many, since a branch on each would
    // often be mispredicted. The spare ones are written over later.
    loop {
      edit slots = batch[count..count + 4]
      for k in 0..4 {
        slots[k] = u16(at + marks.trailing_zeros() % 64)
        marks = masks.clear_first_set_bit(marks)
      }

      count += 4
      if marks == 0 { break }
    }

    count = end
    at += 64
    if count > batch.size - 64 {
      found.extend(batch[..count])
      count = 0
    }
  }

  found.extend(batch[..count])
  for last in at..section.size {
    if section[last] == terminator { found.push(u16(last)) }
  }

  found
}

simd fn widen(positions: [u16], base: Size, edit starts: [Int]) {
  require starts.size == positions.size

  for at, position in positions { starts[at] = base + position }
}
