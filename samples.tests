// Names for the other tests to use.

import random

// These were put in order by hand.
pub const in_order: List<Text> = [
  "",
  " ",
  "-1",
  "-2",
  "0",
  "00",
  "01",
  "1",
  "1.5",
  "1.10",
  "1a",
  "9",
  "10",
  ":",
  "_",
  "A",
  "a",
  "a.txt",
  "a0",
  "a00",
  "A01",
  "A1",
  "a01",
  "a1",
  "a1a",
  "a01b",
  "a:",
  "AB",
  "Ab",
  "aB",
  "ab",
  "B",
  "id18446744073709551615",
  "id18446744073709551616",
  "id0099999999999999999999999999999999999999999",
  "id100000000000000000000000000000000000000000",
  "id100000000000000000000000000000000000000000b",
  "id100000000000000000000000000000000000000001a",
  "page1",
  "Page2",
  "page2",
  "page10",
  "pages",
  "z",
  "~",
  "Élan",
  "Ñandú",
  "élan",
]

// What generated names are made of. There are few parts, so that names often tie for a while, and
// they include the bytes on each side of the digits and the letters.
pub table Part | spelling: Str {
  zero         | "0"
  one          | "1"
  nine         | "9"
  many_zeros   | "000000000"
  many_digits  | "1234567"
  lower_a      | "a"
  upper_a      | "A"
  lower_z      | "z"
  upper_z      | "Z"
  word         | "photo"
  folders      | "/home/ann/pictures/holidays/by-the-sea/"
  below_digits | "/"
  above_digits | ":"
  below_upper  | "@"
  above_upper  | "["
  below_lower  | "`"
  above_lower  | "\{"
  nul          | "\0"
  accented     | "Ű"
}

pub type Parts = List<Part>

pub fn spell(parts: [Part]) -> Text { parts.map(part => part.spelling).join("") }

// Each name is an earlier one with a small change, so groups of every size tie at every depth.
pub fn any_family(edit rng: random.Rng) -> List<Parts> {
  var family: List<Parts> = [List.filled_by(rng.below(30), _ => any_part(edit rng))]
  for _ in 0..rng.below(200) {
    var parts = copy family[rng.below(family.size)]
    at = rng.below(parts.size + 1)
    match rng.below(4) {
      0 => parts.insert(at, any_part(edit rng))
      1 => parts.insert(at, :zero)
      2 => parts.truncate(at)
      else => {}
    }

    family.push(parts)
  }

  family
}

fn any_part(edit rng: random.Rng) -> Part { Part.all[rng.below(Part.all.size)] }
