import ./model
import ./samples { any_family, any_tree, in_order, remarked, spell }
import ./scan

// With these, a few dozen names take the path that millions do.
const tiny_sizes = Sizes { chunk: 25, bucket: 4 }

fn expect_as_model(text: [u8], offsets: [Int], cursor_bits: Int) {
  require every offset in offsets { 0 <= offset <= text.size }

  source = Source { names: Names { text, terminator: '\n' }, packing: Packing(cursor_bits) }
  var sorted = copy offsets
  sort_packed(source, edit sorted, tiny_sizes)
  expect sorted == model.sorted_offsets(text, offsets, '\n')

  var paths = copy offsets
  sort_packed(
    Source { ..source, names: Names { ..source.names, order: :paths } },
    edit paths,
    tiny_sizes,
  )
  expect paths == model.sorted_paths(text, offsets, '\n')

  var windows_paths = copy offsets
  sort_packed(
    Source { ..source, names: Names { ..source.names, order: :windows_paths } },
    edit windows_paths,
    tiny_sizes,
  )
  expect windows_paths == model.sorted_paths(text, offsets, '\n', is_windows: true)
}

fn starts_in(text: [u8]) -> List<Int> { scan.find_starts(Names { text, terminator: '\n' }) }

test "families of names are sorted in buckets as the model sorts them" (seed: u32, is_wide: Bool) {
  var rng = random.new(seed)
  text = any_family(edit rng).map(scraps => spell(scraps)).join("\n")
  var offsets = starts_in(text)
  rng.shuffle(edit offsets)
  expect_as_model(text, offsets, if is_wide { 40 } else { 32 })
}

test "trees of paths are sorted in buckets as the model sorts them" (seed: u32) {
  var rng = random.new(seed)
  text = any_tree(edit rng).join("\n")
  expect_as_model(text, starts_in(text), 32)
}

test "the answer is the same with the places of a huge text, whether or not its names fit them" {
  longest = each(7, 100)
  text = in_order.filter(name => name.size <= longest).join("\n").repeat(3)
  offsets = List.filled_by(text.size, at => at)
  expect Packing(58).fits(Names { text: text.bytes, terminator: '\n' }, offsets) == (longest == 7)
  expect_as_model(text, offsets, each(57, 58))
}

test "a plan can go through every stage" {
  name = each("", "Take 007", "order 123456789012345678901234567890 of 1")
  text = List.filled_by(60, i => if i % 3 == 0 { name.lower_ascii() } else { name }).join("\n")
  expect_as_model(text, starts_in(text).reversed() + List.filled(each(0, 200), 0), 32)
}

test "leading zeros in a shared prefix don't shift where a bucket's sort resumes" {
  padded = each(0, 77, 299)
  lines =
    List.filled_by(300, i => "shelf-{7.zero_pad(1 + 3 * Int(i == padded))}/boxes/{i * 7 % 300}/x")
  text = lines.join("\n")
  expect_as_model(text, starts_in(text), 32)
}

test "any count of names is sorted by merging, when one is too long for a place" {
  text = (["x".repeat(64)] + in_order).join("\n")
  count = each(0..=8 * max_compared + 1)
  offsets = List.filled_by(count, at => at * 77 % text.size)
  expect Packing(57).fits(Names { text: text.bytes, terminator: '\n' }, offsets) == (count == 0)
  expect_as_model(text, offsets, 57)
}

test "short names are sorted in places, beside huge ones that aren't among them" (seed: u32) {
  var rng = random.new(seed)
  huge = ["7", "0", "a/", "\0"][rng.below(4)].repeat(200)
  lines = any_tree(edit rng).map(path => if rng.chance(0.1) { huge } else { copy path })
  text = ([huge] + lines + [huge]).join("\n")
  offsets = starts_in(text).filter(start => text[start..].find_or_end('\n') < 32)
  expect Packing(57).fits(Names { text: text.bytes, terminator: '\n' }, offsets)
  expect_as_model(text, offsets, 57)
}

test "trees with both marks are sorted in buckets as the model sorts them" (seed: u32) {
  var rng = random.new(seed)
  text = remarked(any_tree(edit rng).join("\n"), 0.5, edit rng)
  expect_as_model(text, starts_in(text), each(32, 57))
}

test "a plan can split paths that differ only in their marks" {
  var rng = random.new(1)
  path = each("/", "a/b/c", "Backups/vol07/".repeat(4), "{"x".repeat(1100)}/a/b")
  text = List.filled_by(100, _ => remarked(path, 0.3, edit rng)).join("\n")
  expect_as_model(text, starts_in(text).reversed(), 32)
}
