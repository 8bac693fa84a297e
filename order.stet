// The order itself, for two names at a time. The sort never calls this, but is proved to agree.
//
// With `is_dot_first`, it's the order of a path's parts, in which "." comes before any other piece.

const digits = ascii_set("0123456789")
const zeros = ascii_set("0")

// Where a name's first piece stands. All numbers stand together, and the end of a name is lowest.
pub spec fn first_rank(name: [u8], is_dot_first: Bool) -> Int {
  if name.size == 0 { return -2 }
  if is_dot_first and name[0] == '.' { return -1 }
  if name[0].is_digit() { 48 } else { Int(name[0].lower_ascii()) }
}

// The exact value of the number that a name starts with, or 0 if it doesn't start with one.
pub spec fn first_value(name: [u8]) -> Int { value_of_digits(name[..name.skip(0, digits)], 10) }

pub spec fn after_first(name: [u8]) -> [u8] {
  require name.size > 0

  name[max(1, name.skip(0, digits))..]
}

// Negative if a's pieces come first, positive if b's do, and 0 if they're all equal.
pub spec fn piece_order(a: [u8], b: [u8], is_dot_first: Bool) -> Int {
  decreases a.size

  if first_rank(a, is_dot_first) != first_rank(b, is_dot_first) {
    return first_rank(a, is_dot_first) - first_rank(b, is_dot_first)
  }

  if first_value(a) != first_value(b) { return first_value(a) - first_value(b) }
  if a.size == 0 { 0 } else { piece_order(after_first(a), after_first(b), is_dot_first) }
}

pub spec fn comes_before(a: [u8], b: [u8], is_dot_first: Bool) -> Bool {
  piece_order(a, b, is_dot_first) < 0 or (piece_order(a, b, is_dot_first) == 0 and a.less(b))
}

pub inline fn is_before(a: [u8], b: [u8], is_dot_first: Bool = false) -> Bool {
  claim result == comes_before(a, b, is_dot_first)
  claim never panics
  claim terminates

  var rest_a = a, rest_b = b
  while rest_a.size > 0 and rest_b.size > 0 {
    invariant piece_order(rest_a, rest_b, is_dot_first) == piece_order(a, b, is_dot_first)
    decreases rest_a.size

    var size_a = 1, size_b = 1
    if rest_a[0].is_digit() and rest_b[0].is_digit() {
      size_a = rest_a.skip(0, digits)
      size_b = rest_b.skip(0, digits)
      if is_smaller(rest_a[..size_a], rest_b[..size_b]) { return true }
      if is_smaller(rest_b[..size_b], rest_a[..size_a]) { return false }
    } else if rest_a[0].lower_ascii() != rest_b[0].lower_ascii() {
      if is_dot_first and (rest_a[0] == '.' or rest_b[0] == '.') { return rest_a[0] == '.' }
      return rest_a[0].lower_ascii() < rest_b[0].lower_ascii()
    }

    rest_a = rest_a[size_a..]
    rest_b = rest_b[size_b..]
  }

  if rest_a.size == 0 and rest_b.size == 0 { a.less(b) } else { rest_a.size == 0 }
}

// Compares two runs of digits without working out their values, which may not fit in any integer.
fn is_smaller(a: [u8], b: [u8]) -> Bool {
  proved require all_digits(a), all_digits(b)
  claim result == (value_of_digits(a, 10) < value_of_digits(b, 10))

  short_a = a[a.skip(0, zeros)..]
  short_b = b[b.skip(0, zeros)..]
  proof zeros_add_nothing(a, a.skip(0, zeros))
  proof zeros_add_nothing(b, b.skip(0, zeros))
  proof longer_is_larger(short_a, short_b)
  proof longer_is_larger(short_b, short_a)
  proof digits_decide(short_a, short_b)
  if short_a.size == short_b.size { short_a.less(short_b) } else { short_a.size < short_b.size }
}

pub spec fn all_digits(run: [u8]) -> Bool {
  every byte in run { '0' <= byte <= '9' }
}

pub proof fn zeros_add_nothing(run: [u8], count: Int) {
  require 0 <= count <= run.size, every i in 0..count { run[i] == '0' }
  decreases run.size
  claim value_of_digits(run[count..], 10) == value_of_digits(run, 10)

  if run.size > 0 {
    zeros_add_nothing(run[..run.size - 1], min(count, run.size - 1))
  }
}

pub proof fn longer_is_larger(a: [u8], b: [u8]) {
  require all_digits(a), all_digits(b), b.size == 0 or b[0] != '0'
  decreases b.size
  claim if a.size < b.size { value_of_digits(a, 10) < value_of_digits(b, 10) }

  if a.size < b.size and b.size > 1 { longer_is_larger(a[..max(0, a.size - 1)], b[..b.size - 1]) }
}

pub proof fn digits_decide(a: [u8], b: [u8]) {
  require all_digits(a), all_digits(b)
  decreases a.size
  claim if a.size == b.size {
    a.less(b) == (value_of_digits(a, 10) < value_of_digits(b, 10))
      and (a == b) == (value_of_digits(a, 10) == value_of_digits(b, 10))
  }

  if a.size == b.size and a.size > 0 {
    last = a.size - 1
    digits_decide(a[..last], b[..last])
    if a[..last] == b[..last] { less_past(a, b, last) } else { less_before(a, b, last) }
  }
}

// Any set of names has just one sorted order, since no two different names tie, and no three go
// round in a circle.
pub proof fn is_one_fixed_order(a: [u8], b: [u8], c: [u8]) {
  claim not (is_before(a, b) and is_before(b, a))
  claim is_before(a, b) or is_before(b, a) or a == b
  claim if is_before(a, b) and is_before(b, c) { is_before(a, c) }

  spec_is_one_fixed_order(a, b, c, false)
}

pub proof fn spec_is_one_fixed_order(a: [u8], b: [u8], c: [u8], is_dot_first: Bool) {
  claim not (comes_before(a, b, is_dot_first) and comes_before(b, a, is_dot_first))
  claim comes_before(a, b, is_dot_first) or comes_before(b, a, is_dot_first) or a == b
  claim if comes_before(a, b, is_dot_first) and comes_before(b, c, is_dot_first) {
    comes_before(a, c, is_dot_first)
  }

  piece_order_flips(a, b, is_dot_first)
  piece_order_chains(a, b, c, is_dot_first)
}

pub proof fn piece_order_flips(a: [u8], b: [u8], is_dot_first: Bool) {
  decreases a.size
  claim piece_order(a, b, is_dot_first) == -piece_order(b, a, is_dot_first)

  if a.size > 0 and b.size > 0 {
    piece_order_flips(after_first(a), after_first(b), is_dot_first)
  }
}

proof fn piece_order_chains(a: [u8], b: [u8], c: [u8], is_dot_first: Bool) {
  decreases a.size
  claim if piece_order(a, b, is_dot_first) <= 0 and piece_order(b, c, is_dot_first) <= 0 {
    piece_order(a, c, is_dot_first) <= 0
      and (piece_order(a, c, is_dot_first) == 0)
        == (piece_order(a, b, is_dot_first) == 0 and piece_order(b, c, is_dot_first) == 0)
  }

  if a.size > 0 and b.size > 0 and c.size > 0 {
    piece_order_chains(after_first(a), after_first(b), after_first(c), is_dot_first)
  }
}
