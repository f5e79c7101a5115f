// Plans large items, and compares the answers with ones that are worked out another way.

import refit { Options }
import ../bench/workloads { Workload }
import ./floors/tables

fn ends_with(
  workload: Workload,
  part_count: Size,
  expected: Str,
  options: Options = Options {},
) -> Bool {
  outcome = workload.run(part_count, options)
  if outcome != expected {
    Log.line("{workload} {part_count}: got {outcome}, expected {expected}")
  }

  outcome == expected
}

// The loss is written out as well, so that a change to a workload doesn't go unnoticed.
fn loses_least(workload: Workload, part_count: Size, loss: Int) -> Bool {
  floor = tables.floor(workload.problem(part_count))
  if floor != loss {
    Log.line("{workload} {part_count}: the floor is {floor}, expected {loss}")
  }

  ends_with(workload, part_count, "loss {loss}") and floor == loss
}

fn main() -> u8 {
  results = [
    loses_least(:film, 1000, 15183),
    loses_least(:album, 1000, 3688),
    loses_least(:mail, 1000, 4030),
    loses_least(:chains, 100, 399),
    ends_with(:overfull, 100, "can't carry 50 parts"),
    ends_with(:photos, 8, "loss 87"),  // tests/packing.tests works this one out.
    ends_with(:archives, 18, "loss 56"),
    ends_with(:archives, 25, "too much work, with a plan of loss 107", Options {
      most_work: 300_000_000,
    }),
  ]

  if results.all(is_right => is_right) { 0 } else { 1 }
}
