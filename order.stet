// The order itself, for two names at a time. The sort never calls this, and is tested against it.

const digits = ascii_set("0123456789")
const zeros = ascii_set("0")

pub fn is_before(a: [u8], b: [u8]) -> Bool {
  var rest_a = a, rest_b = b
  while rest_a.size > 0 and rest_b.size > 0 {
    var size_a = 1, size_b = 1
    if rest_a[0].is_digit() and rest_b[0].is_digit() {
      size_a = rest_a.skip(0, digits)
      size_b = rest_b.skip(0, digits)
      if is_smaller(rest_a[..size_a], rest_b[..size_b]) { return true }
      if is_smaller(rest_b[..size_b], rest_a[..size_a]) { return false }
    } else if rest_a[0].lower_ascii() != rest_b[0].lower_ascii() {
      return rest_a[0].lower_ascii() < rest_b[0].lower_ascii()
    }

    rest_a = rest_a[size_a..]
    rest_b = rest_b[size_b..]
  }

  if rest_a.size == 0 and rest_b.size == 0 { a.less(b) } else { rest_a.size == 0 }
}

// Compares two runs of digits without working out their values, which may not fit in any integer.
fn is_smaller(a: [u8], b: [u8]) -> Bool {
  short_a = a[a.skip(0, zeros)..]
  short_b = b[b.skip(0, zeros)..]
  if short_a.size == short_b.size { short_a.less(short_b) } else { short_a.size < short_b.size }
}
