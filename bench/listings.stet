// Generated listings of a large file archive, each with one name on a line.

import natural_order { find_offsets, name_at }
import random { Rng }

pub table Listing   | full_count: Size {
  paths             | 10_000_000  // The files of a tree of folders.
  file_names        | 5_000_000   // A fifth repeat another, exactly or but for case or zeros.
  long_folders      | 2_000_000   // Under a few dozen folders of 200 to 500 bytes.
  nearly_sorted     | 10_000_000  // The paths in order, and then one in a hundred that are new.
  nearly_by_path    | 10_000_000  // The same in path order.
  unrelated_folders | 10_000_000  // Paths that seldom share a whole folder.
}

const root = "/srv/archive"

const words: List<Text> = [
  "Projects", "Photos", "Scans", "Invoices", "Reports", "Video", "Audio", "Drafts", "Legal",
  "Marketing", "Research", "Backups", "Design", "Exports", "Masters", "Minutes", "Press", "Raw",
  "Review", "Selects", "Shared", "Source", "Studio", "Training", "Travel", "Website", "Contracts",
  "Presentations", "Proofs", "Production",
]

const extensions: List<Text> = ["JPG", "jpg", "pdf", "png", "html", "docx", "txt", "tif", "mov"]

pub fn Listing.names(self, count: Size) -> List<u8> {
  var rng = random.new(1), text = ""
  match self {
    :paths | :nearly_sorted | :nearly_by_path => add_tree(edit text, edit rng, count)
    :file_names => add_file_names(edit text, edit rng, count)
    :long_folders => add_long_folders(edit text, edit rng, count)
    :unrelated_folders => add_unrelated_folders(edit text, edit rng, count)
  }

  var offsets = find_offsets(text)
  rng.shuffle(edit offsets)
  if self is :nearly_sorted {
    natural_order.sort(text, edit offsets[..count - count / 100])
  } else if self is :nearly_by_path {
    natural_order.sort_paths(text, edit offsets[..count - count / 100])
  }

  var listing = List<u8>()
  listing.reserve(text.size)
  for offset in offsets {
    listing.extend(name_at(text, offset))
    listing.push('\n')
  }

  listing
}

// Walks a tree at random. Each step goes up a little, and down to a folder that's 4 to 8 deep.
fn add_tree(edit text: Text, edit rng: Rng, count: Size) {
  var folders: List<Text> = [root], left = count
  while left > 0 {
    folders.truncate(max(1, folders.size - 1))
    while folders.size > 1 and rng.below(8) == 0 { folders.pop() }
    depth = 4 + rng.below(5)
    while folders.size + 1 < depth { folders.push(folder_name(edit rng, folders.size)) }

    folder = folders.join("/")
    style = rng.below(8)
    first = rng.below(2000)
    for number in first..first + 1 + rng.below(1 << rng.below(9)) {
      path = "{folder}/{file_name(edit rng, style, number)}"
      if left > 0 and 40 <= path.size <= 120 {
        text.add("{path}\n")
        left -= 1
      }
    }
  }
}

fn add_unrelated_folders(edit text: Text, edit rng: Rng, count: Size) {
  var left = count
  while left > 0 {
    var path = copy root
    for level in 1..3 + rng.below(5) { path.add("/{folder_name(edit rng, level)}") }
    path.add("/{any_file_name(edit rng)}")
    if 40 <= path.size <= 120 {
      text.add("{path}\n")
      left -= 1
    }
  }
}

fn add_file_names(edit text: Text, edit rng: Rng, count: Size) {
  var starts = List<Int>()
  for index in 0..count {
    name = if index % 5 == 4 {
      respelled(edit rng, name_at(text, starts[rng.below(index)]).utf8_lossy())
    } else {
      file_name(edit rng, rng.below(8), rng.below(count))
    }

    starts.push(text.size)
    text.add("{name}\n")
  }
}

fn add_long_folders(edit text: Text, edit rng: Rng, count: Size) {
  // Each folder branches off from an earlier one.
  var folders: List<Text> = [root]
  for _ in 0..36 {
    earlier = folders[rng.below(folders.size)]
    var folder = copy earlier.first_bytes(root.size + rng.below(earlier.size / 2))
    size = 200 + rng.below(280)
    while folder.size < size { folder.add("/{folder_name(edit rng, 3)}") }
    folders.push(folder)
  }

  for _ in 0..count {
    text.add("{folders[1 + rng.below(36)]}/{any_file_name(edit rng)}\n")
  }
}

fn folder_name(edit rng: Rng, level: Int) -> Text {
  if level == 1 { return word(edit rng) }
  match rng.below(if level == 2 { 3 } else { 7 }) {
    0 => "client-{rng.below(200)}"
    1 => "{word(edit rng)} {word(edit rng)}"
    2 => "{word(edit rng)}_{rng.below(300).zero_pad(3)}"
    3 | 4 => date(edit rng)
    5 => "Shoot {rng.below(40)}"
    else => "v{rng.below(5)}.{rng.below(20)}.{rng.below(12)}"
  }
}

fn any_file_name(edit rng: Rng) -> Text { file_name(edit rng, rng.below(8), rng.below(100_000)) }

fn file_name(edit rng: Rng, style: Int, number: Int) -> Text {
  match style {
    0 => "IMG_{number.zero_pad(4)}.JPG"
    1 => "DSC{number.zero_pad(5)}.jpg"
    2 => "page{number}.html"
    3 => "{word(edit rng)} v{rng.below(10)}.{rng.below(30)} ({number % 100}).pdf"
    4 => "{word(edit rng)}_{date(edit rng)}.{extension(edit rng)}"
    5 => "scan-{number.zero_pad(rng.below(7))}.tif"
    6 => "{word(edit rng)} {word(edit rng)} {number}.{extension(edit rng)}"
    else => "frame_{number.zero_pad(6)}.png"
  }
}

fn respelled(edit rng: Rng, name: Str) -> Text {
  match rng.below(4) {
    0 => name.lower_ascii()
    1 => name.upper_ascii()
    2 => {
      at = name.bytes.find_where(byte => byte.is_digit()) else return name
      "{name[..at]}0{name[at..]}"
    }
    else => name
  }
}

fn word(edit rng: Rng) -> Text {
  chosen = words[rng.below(words.size)]
  match rng.below(10) {
    0 => chosen.upper_ascii()
    1 | 2 => chosen.lower_ascii()
    else => chosen
  }
}

fn date(edit rng: Rng) -> Text {
  "{2010 + rng.below(17)}-{(1 + rng.below(12)).zero_pad(2)}-{(1 + rng.below(28)).zero_pad(2)}"
}

fn extension(edit rng: Rng) -> Str { extensions[rng.below(extensions.size)] }
