// Plans large items. The losses are those that the planner has found
// before, so they only show that a change hasn't moved them, or made the search give up.

import refit { Options }
import ../bench/workloads { Workload }

fn ends_with(
  workload: Workload,
  part_count: Size,
  expected: Str,
  options: Options = Options {},
) -> Bool {
  outcome = workload.run(part_count, options)
  if outcome != expected {
    Log.line("{workload} {part_count}: got {outcome}, expected {expected}")
  }

  outcome == expected
}

fn main() -> u8 {
  results = [
    ends_with(:film, 1000, "loss 15183"),
    ends_with(:album, 1000, "loss 3688"),
    ends_with(:mail, 1000, "loss 4030"),
    ends_with(:chains, 100, "loss 399"),
    ends_with(:overfull, 100, "can't carry 50 parts"),
    ends_with(:photos, 8, "loss 87"),
    ends_with(:archives, 18, "loss 56"),
    ends_with(:archives, 25, "too much work, with a plan of loss 107", Options {
      most_work: 300_000_000,
    }),
  ]

  if results.all(is_right => is_right) { 0 } else { 1 }
}
