// Names for the other tests to use.

// These were put in order by hand.
pub const in_order: List<Text> = [
  "",
  " ",
  "-1",
  "-2",
  "0",
  "00",
  "01",
  "1",
  "1.5",
  "1.10",
  "1a",
  "9",
  "10",
  ":",
  "_",
  "A",
  "a",
  "a.txt",
  "a0",
  "a00",
  "A01",
  "A1",
  "a01",
  "a1",
  "a1a",
  "a01b",
  "a:",
  "AB",
  "Ab",
  "aB",
  "ab",
  "B",
  "id18446744073709551615",
  "id18446744073709551616",
  "id0099999999999999999999999999999999999999999",
  "id100000000000000000000000000000000000000000",
  "id100000000000000000000000000000000000000000b",
  "id100000000000000000000000000000000000000001a",
  "page1",
  "Page2",
  "page2",
  "page10",
  "pages",
  "z",
  "~",
  "Élan",
  "Ñandú",
  "élan",
]

// What generated names are made of. There are few parts, so that names often tie for a while, and
// they include the bytes on each side of the digits and the letters.
pub table Part | spelling: Str {
  zero         | "0"
  one          | "1"
  nine         | "9"
  many_zeros   | "000000000"
  many_digits  | "1234567"
  lower_a      | "a"
  upper_a      | "A"
  lower_z      | "z"
  upper_z      | "Z"
  word         | "photo"
  folders      | "/home/ann/pictures/holidays/by-the-sea/"
  below_digits | "/"
  above_digits | ":"
  below_upper  | "@"
  above_upper  | "["
  below_lower  | "`"
  above_lower  | "\{"
  nul          | "\0"
  accented     | "Ű"
}

pub type Parts = List<Part>

pub fn spell(parts: [Part]) -> Text { parts.map(part => part.spelling).join("") }
