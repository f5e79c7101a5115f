// A part or a group that every container refuses outright is named with little or no work.

import refit {
  Change, Condition, Content, Conversion, Group, Limit, Merge, Options, Part, PartName, Rule,
}
import ../../bench/common { megabytes }
import ../../bench/plain
import ../support/helpers {
  aac_audio, audio, dubbed_film, failure_of, file, little_work, mail, mailbox, mp4, optional,
  refusal, required, sound, summary,
}
import ../support/slow_model { World }
import ../support/worlds { planned, random_world }

test "a part that's over a total is named with no work, unless another can make room for it" {
  parts = [required("report", file("pdf", 1_000_000)), required("clip", file("mov", 30_000_000))]
  containers = [mailbox([megabytes(25)])]
  expect refusal(mail(parts), containers, options: Options { most_work: 0 })
    == `can't carry "clip" (mail: 25 MB)`

  credit = optional("credit", file("txt", -10_000_000), 1)
  extra = optional("extra", file("pdf", 5_000_000), 2)
  plan = refit.plan(mail(parts + [credit, extra]), containers)
  expect summary(plan) == ["keep", "keep", "keep", "drop (25 MB)"] and plan.loss == 2
}

test "a program is named, though the hundred images beside it have thirteen conversions" {
  failure = failure_of(() => plain.program(100).plan(little_work))
  expect "{failure}" == `can't carry "program" (mail: images only)`
}

test "so is a group whose only member is that program" {
  var problem = plain.program(100)
  problem.item.parts[0].need = :optional(1)
  problem.item.groups = [Group { name: "setup", members: ["program"] }]
  failure = failure_of(() => problem.plan(little_work))
  expect "{failure}" == `can't carry enough of "setup" (mail: images only)`
}

test "a group that's refused outright is named, however little work is left" {
  var item = dubbed_film("dts", [Group { ..sound, at_least: 2 }])
  item.parts[1].content = audio("aac")
  var named = 0
  for most_work in 0..50_000 by 100 {
    options = Options { most_work }
    failure = failure_of(() => refit.plan(item, [mp4([aac_audio()])], options: options))
    if failure is :too_much_work(_) { continue }
    expect "{failure}".starts_with(`can't carry enough of "sound" (mp4: AAC audio)`)
    named += 1
  }

  expect named > 0
}

// Makes a problem with a required part that the limit keeps out of every container, and that no
// merge takes. Returns that part too.
fn locked_world(seed: u64, rule: Rule) -> (World, PartName) {
  var world = random_world(seed, most_parts: 6)
  for edit container in world.containers {
    container.limits.push(Limit { name: "no locks", when: [:has("lock")], rule })
  }

  for edit merge in world.merges {
    merge.host.push(:lacks("lock"))
    merge.guests.push(:lacks("lock"))
  }

  locked = PartName { name: "locked", position: Size(seed % u64(world.item.parts.size + 1)) }
  content = Content("text").with_number("lock", 1)
  world.item.parts.insert(locked.position, Part { name: locked.name, content })
  (world, locked)
}

fn is_blamed(part: PartName, world: World, most_work: Size) -> Bool {
  failure_of(() => planned(world, most_work)) is :cannot_carry(conflicts)
    and conflicts.any(conflict => conflict.parts == [part])
}

test "a part that nothing takes is blamed by itself, however little work is left" (seed: u64) {
  (world, locked) = locked_world(seed, :each([:lacks("lock")]))
  var sole = copy world
  for at, edit part in sole.item.parts {
    if at != locked.position { part.need = :optional(0) }
  }

  for doublings in 0..14 {
    // With too little work to see what it can be converted to, another part may be named instead.
    most_work = Size(500 << doublings)
    if failure_of(() => planned(sole, most_work)) is :too_much_work(_) { continue }
    expect is_blamed(locked, sole, most_work) and is_blamed(locked, world, most_work)
  }
}

test "a part that nothing takes or converts is named, whatever work the others would take" (
  seed: u64,
) {
  rule: Rule = each(:each([:lacks("lock")]), :at_most_parts(0), :total_at_most("lock", 0))
  (base, locked) = locked_world(seed, rule)
  var world = base

  // No work would be enough for forty conversions that combine freely, or for forty merges.
  for n in 0..each(0, 40) {
    shrink = Change.scale("bytes", 50 + n, 101)
    world.conversions.push(Conversion { name: "shrink", changes: [shrink], loss: 1 })
  }

  unlocked = [Condition.lacks("lock")]
  for n in 0..each(0, 40) {
    world.merges.push(Merge { name: "zip", host: unlocked, guests: unlocked, loss: u32(n) })
  }

  for edit conversion in world.conversions { conversion.when.extend(unlocked) }
  for most_work in [0, 1000, 30_000, 1_000_000] { expect is_blamed(locked, world, Size(most_work)) }
}
