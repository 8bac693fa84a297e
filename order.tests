import ./samples { Scraps, in_order, spell }

test "each sample comes before all the later ones, and no others" {
  for i, a in in_order {
    for j, b in in_order { expect is_before(a, b) == (i < j) }
  }
}

test "numbers go by value, whatever zeros lead them" (a: u64, b: u64, width_a: u8, width_b: u8) {
  name_a = "page{a.zero_pad(width_a % 32)}z"
  name_b = "page{b.zero_pad(width_b % 32)}a"
  expect is_before(name_a, name_b) == (a < b)
}

test "of two different names, exactly one comes first" (shared: Scraps, a: Scraps, b: Scraps) {
  name_a = spell(shared + a)
  name_b = spell(shared + b)
  expect Int(is_before(name_a, name_b)) + Int(is_before(name_b, name_a)) == Int(name_a != name_b)
}
