// Prints the lines of standard input in natural order, or with `--paths` in path order. With
// `--windows-paths` it's path order too, and a backslash parts a path as a slash does.

import io
import natural_order
import system { Stdout }

fn main() {
  text = io.read_stdin()
  var offsets = natural_order.find_offsets(text)
  is_windows = Env.args().any(arg => arg == "--windows-paths")
  if is_windows or Env.args().any(arg => arg == "--paths") {
    natural_order.sort_paths(text, edit offsets, is_windows: is_windows)
  } else {
    natural_order.sort(text, edit offsets)
  }

  for offset in offsets {
    Stdout.write(natural_order.name_at(text, offset))
    Stdout.write("\n")
  }
}
