// Names for the other tests to use.

import random

// These were put in order by hand.
pub const in_order: List<Text> = [
  "",
  " ",
  "-1",
  "-2",
  "0",
  "00",
  "01",
  "1",
  "1.5",
  "1.10",
  "1a",
  "9",
  "10",
  ":",
  "_",
  "A",
  "a",
  "a.txt",
  "a0",
  "a00",
  "A01",
  "A1",
  "a01",
  "a1",
  "a1a",
  "a01b",
  "a:",
  "AB",
  "Ab",
  "aB",
  "ab",
  "B",
  "id18446744073709551615",
  "id18446744073709551616",
  "id0099999999999999999999999999999999999999999",
  "id100000000000000000000000000000000000000000",
  "id100000000000000000000000000000000000000000b",
  "id100000000000000000000000000000000000000001a",
  "page1",
  "Page2",
  "page2",
  "page10",
  "pages",
  "z",
  "~",
  "Élan",
  "Ñandú",
  "élan",
]

// Each of these lists is in path order, as the package's owner wrote it.
pub const path_lists: List<List<Text>> = [photos, versions, reports, empty_parts, releases]

pub const photos: List<Text> = [
  "photos", "photos/2026/x.jpg", "photos/b2.jpg", "photos/b10.jpg", "photos.txt",
  "photos 2/a.jpg", "photos-old/a.jpg",
]

pub const versions: List<Text> = ["V1/b", "V1/e", "v01/c", "v1/a", "v1/d", "v2/a", "v10/a"]

pub const reports: List<Text> = [
  ".profile", "#draft", "report", "report.pdf", "Report.txt", "report (2).pdf", "report 2.pdf",
  "report10.pdf",
]

pub const empty_parts: List<Text> = ["", "/a", "./a", "a", "a/", "a//b", "a/../b", "a/b"]

pub const releases: List<Text> = ["1/2", "1.2/a", "1.2.10/a", "1.2-rc1/a", "1.10/a"]

// These are in order as Windows paths. The owner wrote all but the last.
pub const windows_lists: List<List<Text>> = [windows_photos, mixed_marks, drives, same_parts]

pub const windows_photos: List<Text> = [
  `C:\photos`,
  `C:\photos\2026\x.jpg`,
  `C:\photos\b2.jpg`,
  `C:\photos\b10.jpg`,
  `C:\photos.txt`,
  `C:\photos 2\a.jpg`,
  `C:\photos2\a.jpg`,
]

pub const mixed_marks: List<Text> = [
  `src`,
  `src\a.c`,
  `src/b2.c`,
  `src\b10.c`,
  `src/lib\x.c`,
  `src\lib/y.c`,
  `src/main.c`,
  `src.zip`,
]

pub const drives: List<Text> = [
  `\\nas\share`,
  `\temp`,
  `C:`,
  `C:\`,
  `C:\V1\b`,
  `C:\v01\c`,
  `C:\v1\a`,
  `c:\a`,
]

pub const same_parts: List<Text> = [
  `a/`,
  `a\`,
  `a\B`,
  `a/b`,
  `a\b`,
  `a/b/c`,
  `a/b\c`,
  `a\b/c`,
  `a\b\c`,
  `a/b/d`,
  `a\b.c`,
  `a/c`,
]

// `windows_photos`, in path order when a backslash is an ordinary byte.
pub const uncut_list: List<Text> = [
  `C:\photos`,
  `C:\photos.txt`,
  `C:\photos 2\a.jpg`,
  `C:\photos2\a.jpg`,
  `C:\photos\2026\x.jpg`,
  `C:\photos\b2.jpg`,
  `C:\photos\b10.jpg`,
]

// What generated names are made of. There are few scraps, so that names often tie for a while, and
// they include the bytes on each side of the digits and the letters.
pub table Scrap | spelling: Str {
  zero          | "0"
  one           | "1"
  nine          | "9"
  many_zeros    | "000000000"
  many_digits   | "1234567"
  lower_a       | "a"
  upper_a       | "A"
  lower_z       | "z"
  upper_z       | "Z"
  word          | "photo"
  folders       | "/home/ann/pictures/holidays/by-the-sea/"
  below_dot     | "-"
  dot           | "."
  below_digits  | "/"
  above_digits  | ":"
  below_upper   | "@"
  above_upper   | "["
  backslash     | "\\"
  below_lower   | "`"
  above_lower   | "\{"
  nul           | "\0"
  accented      | "Ű"
}

pub type Scraps = List<Scrap>

pub fn spell(scraps: [Scrap]) -> Text { scraps.map(scrap => scrap.spelling).join("") }

// Each name is an earlier one with a small change, so groups of every size tie at every depth.
pub fn any_family(edit rng: random.Rng) -> List<Scraps> {
  var family: List<Scraps> = [List.filled_by(rng.below(30), _ => any_scrap(edit rng))]
  for _ in 0..rng.below(200) {
    var scraps = copy family[rng.below(family.size)]
    at = rng.below(scraps.size + 1)
    match rng.below(4) {
      0 => scraps.insert(at, any_scrap(edit rng))
      1 => scraps.insert(at, :zero)
      2 => scraps.truncate(at)
      else => {}
    }

    family.push(scraps)
  }

  family
}

fn any_scrap(edit rng: random.Rng) -> Scrap { Scrap.all[rng.below(Scrap.all.size)] }

// Each path is the start of an earlier one, perhaps respelled, and then a little more. So folders
// of every size are shared at every depth, beside others that differ only in case or zeros.
pub fn any_tree(edit rng: random.Rng) -> List<Text> {
  bits: List<Str> = [
    "/", "/", "/", ".", "-", "\0", "a", "A", "0", "7", "Holiday photos", "12345678901234567",
    "/b/c/",
  ]
  var paths: List<Text> = [List.filled_by(rng.below(20), _ => bits[rng.below(bits.size)]).join("")]
  for _ in 0..rng.below(200) {
    var path = copy paths[rng.below(paths.size)]
    at = rng.below(path.size + 1)
    match rng.below(12) {
      0 | 1 => path.truncate(at)
      2 => path.insert(at, "0")
      3 => path = path[..at] + path[at..].upper_ascii()
      else => {}
    }

    for _ in 0..rng.below(4) { path.add(bits[rng.below(bits.size)]) }
    paths.push(path)
  }

  paths
}

// Writes each slash as a backslash, with this chance.
pub fn remarked(path: Str, chance: F64, edit rng: random.Rng) -> Text {
  path.bytes.map(byte => if byte == '/' and rng.chance(chance) { '\\' } else { byte }).utf8_lossy()
}
