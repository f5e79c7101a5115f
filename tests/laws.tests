// What a user would count on, tried on items that are too large for the slow model.

import refit { Item, Part }
import ./support/helpers { summary }
import ./support/slow_model { Fate, World }
import ./support/worlds {
  Numbers, conversions_of, gated_world, linked_world, plan_for, planned, random_world,
}

test "every required part is in exactly one output" (seed: u64, numbers: Numbers) {
  world = random_world(seed, most_parts: 10, numbers)
  plan = plan_for(world) else return
  sources = plan.outputs.flat_map(output => output.sources)
  for position, part in world.item.parts {
    if part.need is :required { expect sources.count(source => source == position) == 1 }
  }
}

test "a plan's result is left untouched if it's sent again" (seed: u64, numbers: Numbers) {
  world = random_world(seed, most_parts: 10, numbers)
  plan = plan_for(world) else return
  parts = plan.contents().map(content => Part { name: "part", content })
  again = plan_for(World { ..world, item: Item { container: plan.container, parts } })
  expect again is some(second) and second.is_untouched()
}

test "the order of the lists doesn't change the loss" (seed: u64, numbers: Numbers) {
  world = random_world(seed, most_parts: 10, numbers)
  mirrored = World {
    ..world,
    item: Item { ..world.item, parts: world.item.parts.reversed() },
    containers: world.containers.reversed(),
    conversions: world.conversions.reversed(),
    merges: world.merges.reversed(),
  }

  expect plan_for(mirrored)?.loss == plan_for(world)?.loss
}

test "the order of the parts and groups doesn't change the loss" (seed: u64, numbers: Numbers) {
  world = linked_world(seed, part_count: 10, numbers)
  item = Item {
    ..world.item,
    parts: world.item.parts.reversed(),
    groups: world.item.groups.reversed(),
  }

  expect plan_for(World { ..world, item })?.loss == plan_for(world)?.loss
}

test "a need or a group never lowers the loss, or raises it if the plan honors it anyway" (
  seed: u64,
  numbers: Numbers,
) {
  world = linked_world(seed, part_count: 10, numbers)
  var free = copy world
  free.item.groups = []
  for edit part in free.item.parts { part.needs = [] }

  linked = plan_for(world)
  plan = plan_for(free) else {
    expect linked is none
    return
  }

  expect (linked?.loss else plan.loss) >= plan.loss
  fates = plan.decisions.map(decision => Fate {
    ending: if decision.treatment is :drop(_) { :dropped } else { :alone },
  })

  if world.is_honored(fates) { expect linked?.loss == plan.loss }
}

test "a recipient with one limit fewer never gets a worse plan" (seed: u64, numbers: Numbers) {
  var world = random_world(seed, most_parts: 10, numbers)
  strict = plan_for(world) else return
  _ = world.containers[strict.container_position].limits.pop()
  expect plan_for(world) is some(lenient) and lenient.loss <= strict.loss
}

test "listing more conversions never makes a plan lose more" (seed: u64, numbers: Numbers) {
  var world = gated_world(seed, numbers)
  while not world.conversions.is_empty() {
    longer = plan_for(world)
    _ = world.conversions.pop()
    shorter = plan_for(world) else continue
    expect longer is some(plan) and plan.loss <= shorter.loss
  }
}

// Other conversions scale the tags too, but never so far that one of them could overflow.
test "conversions that can't help change no answer, on any budget" (seed: u64, numbers: Numbers) {
  var world = random_world(seed, most_parts: 6, numbers)
  tags = List.filled_by(12, n => "tag {n}")
  for edit part in world.item.parts {
    for tag in tags { part.content.properties[tag] = :number(1000) }
  }

  for at, edit conversion in world.conversions { conversion.changes.push(:scale(tags[at], 3, 2)) }

  idle = conversions_of(tags, seed, 40, numbers)
  padded = World { ..world, conversions: idle[..20] + world.conversions + idle[20..] }
  for doublings in 0..16 {
    expect answer(padded, 500 << doublings) == answer(world, 500 << doublings)
  }
}

fn answer(world: World, most_work: Size) -> Text {
  plan = planned(world, most_work) catch e { return "{e}" }
  "{plan.container_position}: {summary(plan)}, which loses {plan.loss}"
}

// A merge takes two parts, so five parts have no use for more than two of each.
test "merges that are listed too often change nothing" (seed: u64, numbers: Numbers) {
  world = random_world(seed, most_parts: 5, numbers)
  twice = World { ..world, merges: world.merges + world.merges }
  often = World { ..world, merges: List.filled(8, twice.merges).join([]) }
  expect plan_for(often)?.loss == plan_for(twice)?.loss
}
