// What the tests of several modules share.

import ./model
import ./names { Names, Order, Terminator }

pub fn names_in(text: [u8], order: Order, terminator: Terminator = '\n') -> Names {
  Names { text, terminator, order }
}

// Returns where each line starts, once they're joined by newlines.
pub fn starts_of(lines: [Text]) -> List<Int> {
  var starts = List<Int>(), at = 0
  for line in lines {
    starts.push(at)
    at += line.size + 1
  }

  starts
}

pub fn sorted_by_model(names: Names, offsets: [Int]) -> List<Int> {
  Names { text, terminator, order } = names
  match order {
    :natural => model.sorted_offsets(text, offsets, terminator)
    :paths => model.sorted_paths(text, offsets, terminator)
    :windows_paths => model.sorted_paths(text, offsets, terminator, is_windows: true)
  }
}
