import random
import ./helpers { names_in, starts_of }
import ./names { Order }
import ./places { Packing }

// Plans with one line in every `step` as the sample, and follows the plan with all of them.
fn plan_and_follow(lines: [Text], order: Order, step: Size) -> (Plan, Outcome) {
  (text, starts) = (lines.join("\n"), starts_of(lines))
  source = Source { names: names_in(text, order), packing: Packing(32) }
  plan = Plan(source, List.filled_by(starts.size / step, at => starts[step * at]), 16)
  var entries = source.entries_for(starts)
  outcome = plan.follow(source, edit entries, u16(starts.size))
  (plan, outcome)
}

// Plans with all the lines as the sample, and returns how many of them each bucket gets.
fn bucket_sizes(lines: [Text], order: Order) -> List<Int> {
  (plan, outcome) = plan_and_follow(lines, order, step: 1)
  bounds = outcome.bounds
  List.filled_by(plan.bucket_count(), bucket => Int(bounds[bucket + 1] - bounds[bucket]))
}

test "buckets are small, and at most a block of their shared prefix is read again" {
  prefix = each("/backups/", "123456789").repeat(each(2, 50))
  lines = List.filled_by(1000, i => "{prefix}{(i * 77 % 1000).zero_pad(3)}")
  (plan, outcome) = plan_and_follow(lines, :natural, step: 4)
  for bucket in 0..plan.bucket_count() {
    size = outcome.bounds[bucket + 1] - outcome.bounds[bucket]
    expect size <= 100
    if size > 0 {
      expect plan.resume_point(bucket, [outcome]).1 >= prefix.size - 32
    }
  }
}

test "a plan stays short when each read tells only a few names apart" {
  (plan, _) = plan_and_follow(List.filled_by(200, i => "{"0a".repeat(i * 20)}b"), :natural, step: 4)
  expect plan.steps.size <= 2 * (16 * 50 / 16 + 64)
}

test "a log of opened files is spread over small buckets, with backslashes too" {
  // These are as many as are sampled from four million lines, and from ten million.
  (path_count, sample_size) = each((200, 3904), (300, 9760))
  var rng = random.new(each(1, 2))
  lines = List.filled_by(sample_size, _ => {
    i = rng.below(path_count)
    "C:/Users/user{i % 17}/AppData/Local/app{i}/Cache/data_{i}.bin"
  })

  windows_lines = lines.map(line => line.replace("/", `\`))
  expect bucket_sizes(windows_lines, :windows_paths).all(size => size <= 64)
  expect bucket_sizes(lines, :paths).all(size => size <= 64)
}

test "however many steps a log's paths take, no bucket gets a sixteenth of its lines" (
  seed: u32,
  order: Order,
) {
  var rng = random.new(seed)
  depth = 1 + rng.below(8)
  mark = if order is :windows_paths { `\` } else { "/" }
  paths = List.filled_by(1 + rng.below(200), i => {
    List.filled_by(depth, level => "Folder {i * (level + 1)} of many").join(mark)
  })

  lines = List.filled_by(3200, _ => copy paths[rng.below(paths.size)])
  expect bucket_sizes(lines, order).all(size => size < 200)
}
