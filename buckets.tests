import ./helpers { names_in, sorted_by_model, starts_of }
import ./names { Order }
import ./samples { any_family, any_tree, in_order, remarked, spell }

// With these, a few dozen names take the path that millions do.
const tiny_sizes = Sizes { chunk: 25, bucket: 4 }

fn expect_as_model(text: [u8], offsets: [Int], cursor_bits: Int) {
  require every offset in offsets { 0 <= offset <= text.size }

  for order in Order.all {
    names = names_in(text, order)
    var sorted = copy offsets
    sort_packed(Source { names, packing: Packing(cursor_bits) }, edit sorted, tiny_sizes)
    expect sorted == sorted_by_model(names, offsets)
  }
}

test "families of names are sorted in buckets as the model sorts them" (seed: u32, is_wide: Bool) {
  var rng = random.new(seed)
  lines = any_family(edit rng).map(scraps => spell(scraps))
  var offsets = starts_of(lines)
  rng.shuffle(edit offsets)
  expect_as_model(lines.join("\n"), offsets, if is_wide { 40 } else { 32 })
}

test "trees of paths are sorted in buckets as the model sorts them" (seed: u32) {
  var rng = random.new(seed)
  lines = any_tree(edit rng)
  expect_as_model(lines.join("\n"), starts_of(lines), 32)
}

test "the answer is the same with the places of a huge text, whether or not its names fit them" {
  longest = each(7, 100)
  text = in_order.filter(name => name.size <= longest).join("\n").repeat(3)
  offsets = List.filled_by(text.size, at => at)
  expect Packing(58).fits(Names { text: text.bytes, terminator: '\n' }, offsets) == (longest == 7)
  expect_as_model(text, offsets, each(57, 58))
}

test "a plan can go through every stage" {
  name = each("", "Take 007", "order 123456789012345678901234567890 of 1")
  lines = List.filled_by(60, i => if i % 3 == 0 { name.lower_ascii() } else { name })
  expect_as_model(lines.join("\n"), starts_of(lines).reversed() + List.filled(each(0, 200), 0), 32)
}

test "leading zeros in a shared prefix don't shift where a bucket's sort resumes" {
  padded = each(0, 77, 299)
  lines =
    List.filled_by(300, i => "shelf-{7.zero_pad(1 + 3 * Int(i == padded))}/boxes/{i * 7 % 300}/x")
  expect_as_model(lines.join("\n"), starts_of(lines), 32)
}

test "any count of names is sorted by merging, when one is too long for a place" {
  text = (["x".repeat(64)] + in_order).join("\n")
  count = each(0..=8 * max_compared + 1)
  offsets = List.filled_by(count, at => at * 77 % text.size)
  expect Packing(57).fits(Names { text: text.bytes, terminator: '\n' }, offsets) == (count == 0)
  expect_as_model(text, offsets, 57)
}

test "short names are sorted in places, beside huge ones that aren't among them" (seed: u32) {
  var rng = random.new(seed)
  huge = ["7", "0", "a/", "\0"][rng.below(4)].repeat(200)
  inner = any_tree(edit rng).map(path => if rng.chance(0.1) { huge } else { copy path })
  lines = [huge] + inner + [huge]
  text = lines.join("\n")
  offsets = starts_of(lines).filter(start => text[start..].find_or_end('\n') < 32)
  expect Packing(57).fits(Names { text: text.bytes, terminator: '\n' }, offsets)
  expect_as_model(text, offsets, 57)
}

test "trees with both marks are sorted in buckets as the model sorts them" (seed: u32) {
  var rng = random.new(seed)
  lines = any_tree(edit rng).map(path => remarked(path, 0.5, edit rng))
  expect_as_model(lines.join("\n"), starts_of(lines), each(32, 57))
}

test "a plan can split paths that differ only in their marks" {
  var rng = random.new(1)
  path = each("/", "a/b/c", "Backups/vol07/".repeat(4), "{"x".repeat(1100)}/a/b")
  lines = List.filled_by(100, _ => remarked(path, 0.3, edit rng))
  expect_as_model(lines.join("\n"), starts_of(lines).reversed(), 32)
}
