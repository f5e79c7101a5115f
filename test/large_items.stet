// Plans large items, and compares the answers with ones that are worked out another way.

import refit { Content, Options }
import ../bench/workloads { Problem, Workload }
import ./floors/archives
import ./floors/linked
import ./floors/tables

fn ends_with(
  workload: Workload,
  part_count: Size,
  expected: Str,
  options: Options = Options {},
) -> Bool {
  outcome = workload.run(part_count, options)
  if outcome != expected {
    Log.line("{workload} {part_count}: got {outcome}, expected {expected}")
  }

  outcome == expected
}

// The loss is written out as well, so that a change to a workload doesn't go unnoticed.
fn loses_least(workload: Workload, part_count: Size, loss: Int) -> Bool {
  floor = tables.floor(workload.problem(part_count))
  if floor != loss {
    Log.line("{workload} {part_count}: the floor is {floor}, expected {loss}")
  }

  ends_with(workload, part_count, "loss {loss}") and floor == loss
}

fn linked_loses_least(workload: Workload, loss: Int, floor_of: fn(Problem) -> Int?) -> Bool {
  is_floor = floor_of(workload.problem(400)) == loss
  if not is_floor { Log.line("{workload} 400: the floor isn't {loss}") }
  ends_with(workload, 400, "loss {loss}") and is_floor
}

fn zips_lose_least(part_count: Size, loss: Int) -> Bool {
  problem = Workload.archives.problem(part_count)
  is_floor = archives.might_lose(problem, loss) and not archives.might_lose(problem, loss - 1)
  if not is_floor { Log.line("archives {part_count}: the floor isn't {loss}") }
  ends_with(:archives, part_count, "loss {loss}") and is_floor
}

// One zip can hold any of these parts, so they can be carried just if their smallest forms fit.
fn blames_just_enough(part_count: Size) -> Bool {
  problem = Workload.overfull.problem(part_count)
  (property, room) = tables.total_limit(problem.containers[0])
  _ = problem.plan() catch e {
    :cannot_carry([conflict]) = e else panic("the parts only fail together")
    sizes = conflict.parts.filter_map(part => {
      forms = tables.forms(problem.item.parts[part.position].content, problem.conversions)
      forms.map(form => tables.stated(form.content, property)).min()
    })

    excess = sizes.sum() - room
    is_right = excess > 0 and sizes.all(size => size >= excess)
    if not is_right {
      Log.line("overfull {part_count}: {sizes} are over by {excess}")
    }

    return is_right
  }

  false
}

// The notice has to fit in whatever room the plan happens to leave.
fn notice_fills_spare_room(workload: Workload, part_count: Size) -> Bool {
  problem = workload.problem(part_count)
  (property, room) = tables.total_limit(problem.containers[0])
  plain = problem.plan()
  spare = room - plain.contents().sum(content => tables.stated(content, property))
  fitting = Content("text").with_number(property, spare)
  sent = problem.plan(Options { notice: fitting })
  withheld = problem.plan(Options { notice: fitting.with_number(property, spare + 1) })
  is_right = sent.contents() == plain.contents() + [fitting] and withheld == plain
  if not is_right {
    Log.line("{workload} {part_count}: a notice of {spare} should just fit")
  }

  is_right
}

fn main() -> u8 {
  results = [
    loses_least(:film, 1000, 15183),
    loses_least(:album, 1000, 3688),
    loses_least(:mail, 1000, 4030),
    loses_least(:chains, 100, 399),
    ends_with(:overfull, 100, "can't carry 50 parts"),
    blames_just_enough(100),
    ends_with(:photos, 8, "loss 87"),  // tests/packing.tests works this one out.
    zips_lose_least(18, 56),
    zips_lose_least(20, 66),
    linked_loses_least(:signed, 2355, problem => linked.signed(problem, least: 0)),
    linked_loses_least(:sampled, 2616, problem => linked.signed(problem, least: 2)),
    linked_loses_least(:indexed, 2302, problem => linked.indexed(problem)),
    linked_loses_least(:serial, 2578, problem => linked.serial(problem)),
    notice_fills_spare_room(:signed, 5000),
    ends_with(:pictures, 5000, "loss 4167"),  // Five in six aren't JPEGs, and take one step.
    ends_with(:program, 5000, "can't carry 1 parts"),
    ends_with(:subtitled, 3000, "loss 3000"),
    ends_with(:alike, 100_000, "loss 480000"),  // Three in five are halved.
    // These are the planner's own earlier answers, and only show that the work is enough.
    ends_with(:fonts, 5000, "loss 30517"),
    ends_with(:signed, 5000, "loss 29459"),
    ends_with(:kinds, 6000, "loss 21389"),
    ends_with(:mail, 5000, "loss 19520"),
    // This is the planner's own earlier answer, since any plan would be right.
    ends_with(:archives, 25, "too much work, with a plan of loss 106", Options {
      most_work: 300_000_000,
    }),
  ]

  if results.all(is_right => is_right) { 0 } else { 1 }
}
