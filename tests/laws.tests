// What a user would count on, tried on items that are too large for the slow model.

import refit {
  Change, Condition, Content, Conversion, Item, Limit, Merge, Part, PartName, Plan, Rule,
}
import ./support/helpers { failure_of, ran_out, summary }
import ./support/slow_model { Fate, World }
import ./support/worlds {
  Numbers, conversions_of, gated_world, linked_world, plan_for, planned, random_world,
}

test "every required part is in exactly one output" (seed: u64, numbers: Numbers) {
  world = random_world(seed, most_parts: 10, numbers)
  plan = plan_for(world) else return
  sources = plan.outputs.flat_map(output => output.sources)
  for position, part in world.item.parts {
    if part.need is :required { expect sources.count(source => source == position) == 1 }
  }
}

test "a plan's result is left untouched if it's sent again" (seed: u64, numbers: Numbers) {
  world = random_world(seed, most_parts: 10, numbers)
  plan = plan_for(world) else return
  parts = plan.contents().map(content => Part { name: "part", content })
  again = plan_for(World { ..world, item: Item { container: plan.container, parts } })
  expect again is some(second) and second.is_untouched()
}

test "the order of the lists doesn't change the loss" (seed: u64, numbers: Numbers) {
  world = random_world(seed, most_parts: 10, numbers)
  mirrored = World {
    ..world,
    item: Item { ..world.item, parts: world.item.parts.reversed() },
    containers: world.containers.reversed(),
    conversions: world.conversions.reversed(),
    merges: world.merges.reversed(),
  }

  expect plan_for(mirrored)?.loss == plan_for(world)?.loss
}

test "the order of the parts and groups doesn't change the loss" (seed: u64, numbers: Numbers) {
  world = linked_world(seed, part_count: 10, numbers)
  item = Item {
    ..world.item,
    parts: world.item.parts.reversed(),
    groups: world.item.groups.reversed(),
  }

  expect plan_for(World { ..world, item })?.loss == plan_for(world)?.loss
}

test "a need or a group never lowers the loss, or raises it if the plan honors it anyway" (
  seed: u64,
  numbers: Numbers,
) {
  world = linked_world(seed, part_count: 10, numbers)
  var free = copy world
  free.item.groups = []
  for edit part in free.item.parts { part.needs = [] }

  linked = plan_for(world)
  plan = plan_for(free) else {
    expect linked is none
    return
  }

  expect (linked?.loss else plan.loss) >= plan.loss
  fates = plan.decisions.map(decision => Fate {
    ending: if decision.treatment is :drop(_) { :dropped } else { :alone },
  })

  if world.is_honored(fates) { expect linked?.loss == plan.loss }
}

test "a recipient with one limit fewer never gets a worse plan" (seed: u64, numbers: Numbers) {
  var world = random_world(seed, most_parts: 10, numbers)
  strict = plan_for(world) else return
  _ = world.containers[strict.container_position].limits.pop()
  expect plan_for(world) is some(lenient) and lenient.loss <= strict.loss
}

test "listing more conversions never makes a plan lose more" (seed: u64, numbers: Numbers) {
  var world = gated_world(seed, numbers)
  while not world.conversions.is_empty() {
    longer = plan_for(world)
    _ = world.conversions.pop()
    shorter = plan_for(world) else continue
    expect longer is some(plan) and plan.loss <= shorter.loss
  }
}

// Other conversions scale the tags too, but never so far that one of them could overflow.
test "conversions that can't help change no answer, on any budget" (seed: u64, numbers: Numbers) {
  var world = random_world(seed, most_parts: 6, numbers)
  tags = List.filled_by(12, n => "tag {n}")
  for edit part in world.item.parts {
    for tag in tags { part.content.properties[tag] = :number(1000) }
  }

  for at, edit conversion in world.conversions { conversion.changes.push(:scale(tags[at], 3, 2)) }

  idle = conversions_of(tags, seed, 40, numbers)
  padded = World { ..world, conversions: idle[..20] + world.conversions + idle[20..] }
  for doublings in 0..16 {
    expect answer(padded, 500 << doublings) == answer(world, 500 << doublings)
  }
}

test "a failure that doesn't say it's incomplete is the one that any more work gives" (
  seed: u64,
  numbers: Numbers,
) {
  world =
    each(random_world(seed, most_parts: 8, numbers), linked_world(seed, part_count: 6, numbers))
  _ = planned(world) catch unlimited {
    expect not "{unlimited}".ends_with(ran_out)
    var most_work = 500
    while most_work < 5_000_000 {
      failure = failure_of(() => planned(world, most_work))
      expect failure is :too_much_work(_) or failure.is_incomplete() or failure == unlimited
      expect failure.is_incomplete() == "{failure}".ends_with(ran_out)
      most_work += most_work / 4
    }

    return
  }
}

fn answer(world: World, most_work: Size) -> Text {
  plan = planned(world, most_work) catch e { return "{e}" }
  "{plan.container_position}: {summary(plan)}, which loses {plan.loss}"
}

// A merge takes two parts, so five parts have no use for more than two of each.
test "merges that are listed too often change nothing" (seed: u64, numbers: Numbers) {
  world = random_world(seed, most_parts: 5, numbers)
  twice = World { ..world, merges: world.merges + world.merges }
  often = World { ..world, merges: List.filled(8, twice.merges).join([]) }
  expect plan_for(often)?.loss == plan_for(twice)?.loss
}

// Makes a problem with a required part that the limit keeps out of every container, and that no
// merge takes. Returns that part too.
fn locked_world(seed: u64, rule: Rule) -> (World, PartName) {
  var world = random_world(seed, most_parts: 6)
  for edit container in world.containers {
    container.limits.push(Limit { name: "no locks", when: [:has("lock")], rule })
  }

  for edit merge in world.merges {
    merge.host.push(:lacks("lock"))
    merge.guests.push(:lacks("lock"))
  }

  locked = PartName { name: "locked", position: Size(seed % u64(world.item.parts.size + 1)) }
  content = Content("text").with_number("lock", 1)
  world.item.parts.insert(locked.position, Part { name: locked.name, content })
  (world, locked)
}

fn is_blamed(part: PartName, world: World, most_work: Size) -> Bool {
  failure_of(() => planned(world, most_work)) is :cannot_carry(conflicts)
    and conflicts.any(conflict => conflict.parts == [part])
}

test "a part that nothing takes is blamed by itself, however little work is left" (seed: u64) {
  (world, locked) = locked_world(seed, :each([:lacks("lock")]))
  var sole = copy world
  for at, edit part in sole.item.parts {
    if at != locked.position { part.need = :optional(0) }
  }

  for doublings in 0..14 {
    // With too little work to see what it can be converted to, another part may be named instead.
    most_work = Size(500 << doublings)
    if failure_of(() => planned(sole, most_work)) is :too_much_work(_) { continue }
    expect is_blamed(locked, sole, most_work) and is_blamed(locked, world, most_work)
  }
}

test "a part that nothing takes or converts is named, whatever work the others would take" (
  seed: u64,
) {
  rule: Rule = each(:each([:lacks("lock")]), :at_most_parts(0), :total_at_most("lock", 0))
  (base, locked) = locked_world(seed, rule)
  var world = base

  // No work would be enough for forty conversions that combine freely, or for forty merges.
  for n in 0..each(0, 40) {
    shrink = Change.scale("bytes", 50 + n, 101)
    world.conversions.push(Conversion { name: "shrink", changes: [shrink], loss: 1 })
  }

  unlocked = [Condition.lacks("lock")]
  for n in 0..each(0, 40) {
    world.merges.push(Merge { name: "zip", host: unlocked, guests: unlocked, loss: u32(n) })
  }

  for edit conversion in world.conversions { conversion.when.extend(unlocked) }
  for most_work in [0, 1000, 30_000, 1_000_000] { expect is_blamed(locked, world, Size(most_work)) }
}
