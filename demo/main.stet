// Prints the lines of standard input in natural order, or with `--paths` in path order. With
// `--windows-paths` it's path order too, and a backslash parts a path as a slash does.
//
// A carriage return just before a newline isn't part of the name, but is printed with it.

import io
import natural_order
import system { Stdout, unquoted_line }

fn main() -> u8 {
  arguments = Env.args()
  unknown = arguments.filter(arg => arg != "--paths" and arg != "--windows-paths")
  for arg in unknown {
    Log.line("unknown argument '{unquoted_line(arg)}': the options are --paths and --windows-paths")
  }

  if not unknown.is_empty() { return 2 }

  var text = io.read_stdin()
  var offsets = natural_order.find_offsets(text)

  // The endings may be mixed, so during the sort a newline stands in for each such carriage return.
  carriage_returns = find_windows_endings(text)
  for at in carriage_returns { text[at] = '\n' }
  is_windows = arguments.any(arg => arg == "--windows-paths")
  if is_windows or arguments.any(arg => arg == "--paths") {
    natural_order.sort_paths(text, edit offsets, is_windows: is_windows)
  } else {
    natural_order.sort(text, edit offsets)
  }

  for at in carriage_returns { text[at] = '\r' }
  for offset in offsets {
    Stdout.write(natural_order.name_at(text, offset))
    Stdout.write("\n")
  }

  0
}

// Returns the position of each carriage return that's just before a newline.
fn find_windows_endings(text: [u8]) -> List<Int> {
  var found = List<Int>(), from = 0
  while text[from..].find_bytes("\r\n") is some(distance) {
    found.push(from + distance)
    from += distance + 2
  }

  found
}
