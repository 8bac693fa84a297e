// Path order, for two names at a time. The sort takes only `is_mark` from here, and is proved to
// agree with the rest.
//
// A Windows path has the parts that it would have if each of its backslashes were a slash.

import ./order

const marks = ascii_set("/\\")

pub inline fn is_mark(byte: u8, is_windows: Bool) -> Bool {
  (byte == '/') | (is_windows & (byte == '\\'))
}

pub spec fn with_slashes(name: [u8], is_windows: Bool) -> [u8] {
  opaque

  claim result.size == name.size and (is_windows or result == name)
  claim every at, byte in result {
    byte == if is_windows and name[at] == '\\' { '/' } else { name[at] }
  }

  if is_windows {
    name.map(byte => if byte == '\\' { '/' } else { byte })
  } else {
    name
  }
}

pub spec fn first_part(name: [u8]) -> [u8] { name[..name.find_or_end('/')] }

pub spec fn has_more_parts(name: [u8]) -> Bool { first_part(name).size < name.size }

pub spec fn later_parts(name: [u8]) -> [u8] {
  require has_more_parts(name)

  name[first_part(name).size + 1..]
}

// The first parts that aren't exactly the same decide, and a name that runs out comes first.
pub spec fn parts_come_before(a: [u8], b: [u8]) -> Bool {
  decreases a.size

  if first_part(a) != first_part(b) {
    return order.comes_before(first_part(a), first_part(b), true)
  }

  has_more_parts(b) and (not has_more_parts(a) or parts_come_before(later_parts(a), later_parts(b)))
}

// Windows paths that differ only in their marks go in the order of their bytes.
pub spec fn comes_before(a: [u8], b: [u8], is_windows: Bool) -> Bool {
  (plain_a, plain_b) = (with_slashes(a, is_windows), with_slashes(b, is_windows))
  parts_come_before(plain_a, plain_b) or (plain_a == plain_b and a.less(b))
}

pub fn is_before(a: [u8], b: [u8], is_windows: Bool = false) -> Bool {
  claim result == comes_before(a, b, is_windows)
  claim never panics
  claim terminates

  if not is_windows { return are_parts_before(a, b, false) }
  proof parts_have_one_order(with_slashes(a, true), with_slashes(b, true), [])
  if have_same_parts(a, b, true) { a.less(b) } else { are_parts_before(a, b, true) }
}

pub inline fn have_same_parts(a: [u8], b: [u8], is_windows: Bool) -> Bool {
  claim result == (with_slashes(a, is_windows) == with_slashes(b, is_windows))
  claim never panics
  claim terminates

  if not is_windows { return a == b }
  if a.size != b.size { return false }
  for at, byte in a {
    // So far the two differ at most in their marks.
    invariant with_slashes(a, true)[..at] == with_slashes(b, true)[..at]

    if byte != b[at] and not (is_mark(byte, true) and is_mark(b[at], true)) { return false }
  }

  true
}

pub inline fn are_parts_before(a: [u8], b: [u8], is_windows: Bool) -> Bool {
  spec answer = parts_come_before(with_slashes(a, is_windows), with_slashes(b, is_windows))
  claim result == answer
  claim never panics
  claim terminates

  var rest_a = a, rest_b = b
  loop {
    // The parts that have been passed are exactly the same.
    invariant parts_come_before(with_slashes(rest_a, is_windows), with_slashes(rest_b, is_windows))
      == answer
    decreases rest_a.size

    (part_a, part_b) = (cut_first_part(rest_a, is_windows), cut_first_part(rest_b, is_windows))
    if part_a != part_b { return order.is_before(part_a, part_b, is_dot_first: true) }
    if part_b.size == rest_b.size { return false }
    if part_a.size == rest_a.size { return true }
    rest_a = rest_a[part_a.size + 1..]
    rest_b = rest_b[part_b.size + 1..]
  }
}

inline fn cut_first_part(name: [u8], is_windows: Bool) -> [u8] {
  spec plain = with_slashes(name, is_windows)
  claim result == first_part(plain)
  claim if has_more_parts(plain) {
    later_parts(plain) == with_slashes(name[result.size + 1..], is_windows)
  }

  name[..if is_windows { name.find_in_or_end(marks) } else { name.find_or_end('/') }]
}

// Any set of names has just one path order, since no two different names tie, and no three go round
// in a circle.
pub proof fn is_one_fixed_order(a: [u8], b: [u8], c: [u8], is_windows: Bool) {
  claim not (comes_before(a, b, is_windows) and comes_before(b, a, is_windows))
  claim comes_before(a, b, is_windows) or comes_before(b, a, is_windows) or a == b
  claim if comes_before(a, b, is_windows) and comes_before(b, c, is_windows) {
    comes_before(a, c, is_windows)
  }

  parts_have_one_order(
    with_slashes(a, is_windows),
    with_slashes(b, is_windows),
    with_slashes(c, is_windows),
  )
}

pub proof fn parts_have_one_order(a: [u8], b: [u8], c: [u8]) {
  claim not (parts_come_before(a, b) and parts_come_before(b, a))
  claim parts_come_before(a, b) or parts_come_before(b, a) or a == b
  claim if parts_come_before(a, b) and parts_come_before(b, c) { parts_come_before(a, c) }

  chains(a, b, c)
}

proof fn chains(a: [u8], b: [u8], c: [u8]) {
  decreases a.size
  claim if parts_come_before(a, b) and parts_come_before(b, c) { parts_come_before(a, c) }

  order.spec_is_one_fixed_order(first_part(a), first_part(b), first_part(c), true)
  if has_more_parts(a) and has_more_parts(b) and has_more_parts(c) {
    chains(later_parts(a), later_parts(b), later_parts(c))
  }
}
