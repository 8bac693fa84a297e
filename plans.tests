import ./names { Names }
import ./places { Packing }
import ./scan

// Plans with every fourth line as the sample, and follows the plan with all of them.
fn plan_and_follow(lines: [Text]) -> (Plan, Outcome) {
  text = lines.join("\n")
  source = Source { names: Names { text: text.bytes, terminator: '\n' }, packing: Packing(32) }
  starts = scan.find_starts(source.names)
  plan = Plan(source, List.filled_by(starts.size / 4, at => starts[4 * at]), 16)
  var entries = Entries(starts.size)
  entries.places[..starts.size].copy_from(starts)
  outcome = plan.follow(source, edit entries, u16(starts.size))
  (plan, outcome)
}

test "buckets are small, and at most a block of their shared prefix is read again" {
  prefix = each("/backups/", "123456789").repeat(each(2, 50))
  (plan, outcome) =
    plan_and_follow(List.filled_by(1000, i => "{prefix}{(i * 77 % 1000).zero_pad(3)}"))
  for bucket in 0..plan.bucket_count() {
    size = outcome.bounds[bucket + 1] - outcome.bounds[bucket]
    expect size <= 100
    if size > 0 {
      expect plan.resume_point(bucket, [outcome]).1 >= prefix.size - 32
    }
  }
}

test "a plan stays short when each read tells only a few names apart" {
  (plan, _) = plan_and_follow(List.filled_by(200, i => "{"0a".repeat(i * 20)}b"))
  expect plan.steps.size <= 2 * (16 * 50 / 16 + 64)
}
