// Path order, for two names at a time. The sort never calls this, but is proved to agree.

import ./order

pub spec fn first_part(name: [u8]) -> [u8] { name[..name.find_or_end('/')] }

pub spec fn has_more_parts(name: [u8]) -> Bool { first_part(name).size < name.size }

pub spec fn later_parts(name: [u8]) -> [u8] {
  require has_more_parts(name)

  name[first_part(name).size + 1..]
}

// The first parts that aren't exactly the same decide, and a name that runs out comes first.
pub spec fn comes_before(a: [u8], b: [u8]) -> Bool {
  decreases a.size

  if first_part(a) != first_part(b) {
    return order.comes_before(first_part(a), first_part(b), true)
  }

  has_more_parts(b) and (not has_more_parts(a) or comes_before(later_parts(a), later_parts(b)))
}

pub fn is_before(a: [u8], b: [u8]) -> Bool {
  claim result == comes_before(a, b)
  claim never panics
  claim terminates

  var rest_a = a, rest_b = b
  loop {
    // The parts that have been passed are exactly the same.
    invariant comes_before(rest_a, rest_b) == comes_before(a, b)
    decreases rest_a.size

    (part_a, part_b) = (rest_a[..rest_a.find_or_end('/')], rest_b[..rest_b.find_or_end('/')])
    if part_a != part_b { return order.is_before(part_a, part_b, is_dot_first: true) }
    if part_b.size == rest_b.size { return false }
    if part_a.size == rest_a.size { return true }
    rest_a = rest_a[part_a.size + 1..]
    rest_b = rest_b[part_b.size + 1..]
  }
}

// Any set of names has just one path order, since no two different names tie, and no three go round
// in a circle.
pub proof fn is_one_fixed_order(a: [u8], b: [u8], c: [u8]) {
  claim not (comes_before(a, b) and comes_before(b, a))
  claim comes_before(a, b) or comes_before(b, a) or a == b
  claim if comes_before(a, b) and comes_before(b, c) { comes_before(a, c) }

  chains(a, b, c)
}

proof fn chains(a: [u8], b: [u8], c: [u8]) {
  decreases a.size
  claim if comes_before(a, b) and comes_before(b, c) { comes_before(a, c) }

  order.spec_is_one_fixed_order(first_part(a), first_part(b), first_part(c), true)
  if has_more_parts(a) and has_more_parts(b) and has_more_parts(c) {
    chains(later_parts(a), later_parts(b), later_parts(c))
  }
}
