// Puts names in the order that people expect, with page2 before page10.
//
// A name is read as pieces, each of which is a whole run of digits or any other single byte. Names
// are compared by their first pieces that differ, and one that runs out of pieces comes first.
// Runs of digits go by value, and stand among the other bytes where the digits do in ASCII. A to Z
// count as a to z. Names that differ only in case or leading zeros go in the order of their bytes.

pub module

import ./order

// Says whether `a` comes before `b`. Of two different names, exactly one comes before the other.
pub fn is_before(a: [u8], b: [u8]) -> Bool { order.is_before(a, b) }
