import ./order
import ./samples { Scraps, spell }

fn prefix_of(stage: Stage, a: Str, b: Str, c: Str) -> Text? {
  text = "{a}\n{b}\n{c}"
  names = Names { text: text.bytes, terminator: '\n' }
  prefix = find_prefix(names, Packing(32), stage, [0, a.size + 1, a.size + b.size + 2])
  if prefix == no_prefix { return none }
  text[prefix.from..prefix.from + prefix.size]
}

test prefix_of {
  :pieces, "holidays/x", "HOLIDAYS/y", "holidays/x"         => "holidays/"
  :pieces, "holidays12", "holidays12", "holidays123"        => "holidays"
  :pieces, "holidays", "holidays", "holidays"               => "holidays"
  :pieces, "holiday", "holiday", "holiday"                  => "holiday"
  :pieces, "day", "day", "day"                              => none
  :pieces, "day12345678", "day12345678", "day12345678"      => none
  :digits, "123456789a", "123456789a", "123456789a"         => "123456789"
  :spelling, "holidays01/x", "holidays01/X", "holidays01/x" => "holidays01/"
}

test "a short prefix is dropped if a name outside the first sample leaves it" {
  names = Names { text: "holidays/x\nwork/y", terminator: '\n' }
  expect find_prefix(names, Packing(32), :pieces, [0, 0, 0, 0, 0]).size == 10
  expect find_prefix(names, Packing(32), :pieces, [0, 11, 0, 0, 0]) == no_prefix
}

test "a long prefix is cut at the limit" {
  name = "x".repeat(5000)
  expect prefix_of(:pieces, name, name, name) == "x".repeat(max_leap)
}

fn leap_over(prefix: Str, name: Str, stage: Stage) -> Reading {
  text = "{name}\n{prefix}"
  names = Names { text: text.bytes, terminator: '\n' }
  wanted = Prefix { from: name.size + 1, size: prefix.size }
  if stage is :pieces { over_pieces(names, 0, wanted) } else { over_bytes(names, 0, wanted) }
}

test "case and leading zeros don't stop a leap over pieces" {
  prefix = "/Volume07/".repeat(20)
  name = "/volume7/".repeat(10) + "/VOLUME0007/".repeat(10)
  expect leap_over(prefix, "{name}rest", :pieces) == passed(name.size)
}

test "a leap's keys never put two names the wrong way round" (
  shared: Scraps,
  cut_a: u8,
  a: Scraps,
  cut_b: u8,
  b: Scraps,
) {
  prefix = "{spell(shared)}/"
  name_a = spell(shared[..Int(cut_a) % (shared.size + 1)] + a)
  name_b = spell(shared[..Int(cut_b) % (shared.size + 1)] + b)
  if leap_over(prefix, name_a, :pieces).key < leap_over(prefix, name_b, :pieces).key {
    expect order.is_before(name_a, name_b)
  }

  if leap_over(prefix, name_a, :spelling).key < leap_over(prefix, name_b, :spelling).key {
    expect name_a < name_b
  }
}
