// Compares the package with the slow model.

import ../bench/workloads { Problem, Workload }
import ./support/failure_checks {
  blamed, blocks, check_conflicts, check_names, demands_of, obstacles_to, requiring,
}
import ./support/plan_checks { check_plan, fates_of }
import ./support/slow_model { World }
import ./support/worlds { Numbers, gated_world, larger_world, linked_world, planned, random_world }

const fixed_seeds = 3500

// Checks that the call gets the best plan, or else the right failure.
fn check(world: World) {
  plan = planned(world) catch e {
    expect world.best_score() is none
    match e {
      :cannot_carry(conflicts) => check_conflicts(world, conflicts)
      :no_container(obstacles) => {
        expect demands_of(world).is_empty()
        expect obstacles == obstacles_to(world, [])
      }
      :too_much_work(_) => panic("a small problem needs little work")
      :unknown_part(_) | :ambiguous_part(_) => panic("the names are sound")
    }

    return
  }

  check_plan(world, plan)
  score = world.score(plan.container_position, fates_of(plan))
  expect world.best_score() == score
}

test "it agrees with the slow model on generated problems" (seed: u64, numbers: Numbers) {
  check(random_world(seed, most_parts: 4, numbers))
}

test "it agrees with the slow model on a fixed run of small problems" {
  set_time_limit(120s)
  numbers = each(Numbers.all)
  for seed in 0..fixed_seeds { check(random_world(u64(seed), most_parts: 3, numbers)) }
}

test "it agrees with the slow model when conversions only open the way for others" {
  numbers = each(Numbers.all)
  var opened = 0
  for seed in 0..fixed_seeds {
    world = gated_world(u64(seed), numbers)
    check(world)
    plan = planned(world) catch _ { continue }
    steps = fates_of(plan).flat_map(fate => fate.chain)
    if steps.any(step => world.conversions[step].name == "open") { opened += 1 }
  }

  expect opened >= 10
}

test "it agrees with the slow model on generated problems with links" (
  seed: u64,
  numbers: Numbers,
) {
  check(linked_world(seed, part_count: 4, numbers))
}

test "it agrees with the slow model on a fixed run of small problems with links" {
  set_time_limit(120s)
  numbers = each(Numbers.all)
  var counts = Map<Text, Int>()
  for seed in 0..fixed_seeds {
    world = linked_world(u64(seed), part_count: 3, numbers)
    check(world)
    plan = planned(world) catch e {
      :cannot_carry(conflicts) = e else continue
      for conflict in conflicts {
        if not conflict.needed.is_empty() { counts.increment("conflict with needs") }
        if conflict.groups.is_empty() { continue }
        counts.increment(if blamed(conflict).size == 1 { "group" } else { "group in a clash" })
      }

      continue
    }

    if plan.decisions.any(decision => not decision.dropped_needs.is_empty()) {
      counts.increment("drop with needs")
    }
  }

  expect counts.size == 4 and counts.filter((_, count) => count < 10) == Map()
}

// If the problems were all easy, or all hopeless, agreeing on them would show little.
test "the fixed run has each kind of answer at least ten times" {
  numbers = each(Numbers.all)
  var counts = Map<Answer, Int>()
  for seed in 0..fixed_seeds {
    for answer in answers(random_world(u64(seed), most_parts: 3, numbers)) {
      counts.increment(answer)
    }
  }

  expect Answer.all.filter(answer => (counts.get(answer) else 0) < 10) == []
}

type Answer =
  | untouched
  | moved
  | dropped
  | converted
  | chained
  | merged
  | converted_and_merged
  | hopeless
  | clash
  | blocked_twice
  | blocked_by_set
  | no_container

fn answers(world: World) -> List<Answer> {
  plan = planned(world) catch e {
    :cannot_carry(conflicts) = e else return [:no_container]
    var kinds: List<Answer> = [if conflicts[0].parts.size == 1 { :hopeless } else { :clash }]
    if conflicts[0].obstacles.first() is some(obstacle) and obstacle.limits.size > 1 {
      container = world.containers[0]
      is_single = List
        .filled_by(container.limits.size, at => Size(at))
        .any(limit => blocks(world, container, [limit], blamed(conflicts[0])))
      kinds.push(if is_single { :blocked_twice } else { :blocked_by_set })
    }

    return kinds
  }

  if plan.is_untouched() { return [:untouched] }

  var found = plan.decisions.filter_map(decision => match decision.treatment {
    :drop(_) => some(Answer.dropped)
    :convert(steps) => some(if steps.size == 1 { Answer.converted } else { :chained })
    :merge(merging) => {
      some(if merging.conversions.is_empty() { Answer.merged } else { :converted_and_merged })
    }
    :keep => none
  })

  if plan.packaging is :moved(_) { found.push(:moved) }
  found
}

test "the benchmarks' plans keep the rules, and give the right reasons" {
  (workload, part_count) =
    each((Workload.film, 80), (Workload.album, 80), (Workload.mail, 80), (Workload.archives, 18))
  problem = workload.problem(Size(part_count))
  Problem { item, containers, conversions, merges } = problem
  check_plan(World { item, containers, conversions, merges }, problem.plan())
}

test "whenever the work runs out, what it returns still keeps the rules" {
  set_time_limit(120s)
  has_links = each(false, true)
  var offered = 0
  for seed in 0..500 {
    world = larger_world(seed, has_links)
    least_loss = some(planned(world).loss) catch _ { none }
    for doublings in 0..14 {
      plan = planned(world, most_work: 500 << doublings) catch e {
        if e is not :too_much_work(_) { expect least_loss is none }
        if e is :too_much_work(unfinished) and unfinished.best is some(best) {
          check_plan(world, best)
          offered += 1
        }

        if e is :cannot_carry(conflicts) {
          for conflict in conflicts {
            check_names(world, conflict)
            expect planned(requiring(world, blamed(conflict))) fails :cannot_carry(_)
          }
        }

        continue
      }

      check_plan(world, plan)
      expect plan.loss == least_loss
    }
  }

  expect offered > 0
}
