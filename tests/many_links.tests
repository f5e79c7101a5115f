// Large items with needs and groups.

import random
import refit { Content, Group, Options }
import ../bench/linked
import ../bench/workloads { Problem, Workload }
import ./support/helpers { optional, summary }

test "no signature of two hundred goes without its scan" {
  var problem = linked.signed(200)
  (asked, loss) = each((0, 1186), (18, 1246))
  if asked > 0 {
    members = List.filled_by(20, at => "scan {181 + at}")
    problem.item.groups = [Group { name: "last", members, at_least: asked }]
  }

  plan = problem.plan()
  expect plan.loss == loss
  is_carried = plan.decisions.map(decision => decision.treatment is not :drop(_))
  for scan in 0..200 { expect is_carried[scan] == is_carried[200 + scan] }
  expect is_carried[180..200].count(is_so => is_so) >= asked
}

test "an index that every scan needs is kept, though it's worth little" {
  plan = linked.indexed(200, bytes: 5_000_000).plan()
  expect plan.loss == 1158 and plan.decisions[200].treatment is :keep
}

test "every scan is dropped if their index is too large" {
  plan = linked.indexed(200, bytes: 26_000_000).plan()
  expect plan.loss == 2588
  expect summary(plan) == List.filled(200, Text("drop (25 MB) with index")) + ["drop (25 MB)"]
}

// A search with no tolls finds the same losses, but with far more work.
test "links of each shape take little work" {
  (workload, loss) = each(
    (Workload.signed, 1186),
    (Workload.indexed, 1158),
    (Workload.serial, 1093),
    (Workload.sampled, 1313),
  )

  expect workload.run(200, Options { most_work: 50_000_000 }) == "loss {loss}"
}

// Two hundred scans that are all alike, of which 83 fit. Halving doesn't pay, so 117 are dropped.
fn alike_scans() -> Problem {
  var problem = linked.serial(200)
  for edit part in problem.item.parts {
    part = optional(part.name, Content("scan").with_number("bytes", 300_000), 9)
  }

  problem
}

test "groups that overlap along a row are decided along it" {
  var problem = alike_scans()
  names = problem.item.parts.map(part => part.name)
  problem.item.groups = List.filled_by(198, at => Group { name: "run", members: names[at..at + 3] })
  expect problem.plan(Options { most_work: 100_000_000 }).loss == 117 * 9
}

test "scans that are all alike, and need others at random, lose what they would without needs" {
  var problem = alike_scans(), rng = random.new(7)
  for at in 1..200 {
    problem.item.parts[at].needs = List.filled_by(rng.below(4), _ => "scan {1 + rng.below(at)}")
  }

  expect problem.plan(Options { most_work: 500_000_000 }).loss == 117 * 9
}

test "whatever needs a part that could never fit is dropped without a search" {
  var problem = linked.serial(1000), rng = random.new(7)
  for at, edit part in problem.item.parts {
    part.content = Content("scan").with_number("bytes", if at == 0 { 300_000_000 } else { 1 })
    if at > 0 {
      part.needs = List.filled_by(1 + rng.below(3), _ => "scan {1 + rng.below(at)}")
    }
  }

  expect problem.plan(Options { most_work: 50_000_000 }).outputs.is_empty()
}

test "a long loop that could never fit is dropped without a search" {
  var problem = linked.serial(2000)
  problem.item.parts[0].needs = ["scan 2000"]
  expect problem.plan(Options { most_work: 50_000_000 }).outputs.is_empty()
}
