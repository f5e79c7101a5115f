// A caller lists one merge many times, so that it may be used that often.

import random
import refit { Content, Limit, Loss, Merge }
import ../bench/common { burn_in }
import ../bench/plain
import ./support/helpers {
  little_work, mail, mailbox, no_subtitles, optional, required, summary, total_bytes,
}
import ./support/worlds { Numbers, linked_world, plan_for }

test "three listings have room for five subtitles, and with two the cheapest is dropped" {
  videos = List.filled(3, required("video", Content("video")))
  subtitles = [9, 8, 7, 6, 5].map(loss => optional("subtitles", Content("subtitles"), u32(loss)))
  merge = Merge { ..burn_in(), most_guests: 2, loss: 1 }
  (listings, guests, dropped, loss): (Size, List<Int>, List<Text>, Int) =
    each((3, [1, 2, 2], [], 3), (2, [0, 2, 2], ["drop (no subtitles)"], 7))

  containers = [mailbox([no_subtitles().limits[0]])]
  plan = refit.plan(mail(videos + subtitles), containers, [], List.filled(listings, merge))
  expect plan.outputs.map(output => output.sources.size - 1).sorted() == guests
  expect summary(plan).last_items(dropped.size) == dropped and plan.loss == loss
}

test "each of many videos has subtitles burned in" {
  count = Size(each(45, 100))
  plan = plain.subtitled(count).plan(little_work)
  expect plan.loss == count and plan.outputs.size == count
  for video, output in plan.outputs {
    expect output.sources is [host, guest] and host == video and guest >= count
  }
}

test "subtitles are dropped once the merge has been used as often as it's listed" {
  var problem = plain.subtitled(45)
  problem.merges.truncate(40)
  for edit part in problem.item.parts[45..] { part.need = :optional(2) }
  plan = problem.plan(little_work)
  lines = summary(plan)[45..]
  expect lines[..40].all(line => line.starts_with("burn in (no subtitles)"))
  expect lines[40..] == List.filled(5, Text("drop (no subtitles)")) and plan.loss == 50
}

// Tries every number of uses and of guests. The subtitles that are dearest to drop are carried.
fn least_loss(merge: Merge, most_uses: Size, drop_losses: [Loss], most_kept: Size) -> Int? {
  var losses = List<Int>()
  for uses in 0..=most_uses {
    for guests in uses..=min(drop_losses.size, uses * (merge.most_guests else drop_losses.size)) {
      dropped = drop_losses.sorted()[..max(0, drop_losses.size - guests - most_kept)]
      losses.push(
        uses * merge.loss + guests * merge.loss_per_guest + dropped.sum(loss => Int(loss))
      )
    }
  }

  losses.min()
}

test "a merge that's listed any number of times takes little work, if any pairing will do" {
  var rng = random.new(u64(each(0..40)))
  count = 20 + rng.below(60)
  var problem = plain.subtitled(count), drop_losses = List<Loss>()
  for edit part in problem.item.parts {
    part.content = part.content.with_number("bytes", rng.below(1000))
    if part.name == "video" { continue }
    loss = u32(rng.below(12))
    drop_losses.push(loss)
    part.need = :optional(loss)
  }

  rng.shuffle(edit problem.item.parts)
  merge = Merge {
    ..problem.merges[0],
    adds: if rng.below(2) == 0 { ["bytes"] } else { [] },
    most_guests: if rng.below(6) == 0 { none } else { 1 + rng.below(3) },
    loss: u32(1 + rng.below(6)),
    loss_per_guest: u32(rng.below(3)),
  }

  problem.merges = List.filled(2 + rng.below(2 * count), merge)
  most_kept = rng.below(2) * rng.below(10)
  edit limits = problem.containers[0].limits
  limits[0].rule = :at_most_parts(most_kept)

  // These leave room for any merge.
  limits.push(total_bytes(2000 * count))
  limits.push(Limit {
    name: "part size",
    rule: :each([:at_most("bytes", 1000 * (1 + (merge.most_guests else count)))]),
  })

  expect problem.plan(little_work).loss
    == least_loss(merge, min(count, problem.merges.size), drop_losses, most_kept)
}

test "listings lose what they would if each differed from the others in some idle way" {
  set_time_limit(120s)
  numbers = each(Numbers.all)
  var reused = 0
  for seed in 0..400 {
    var world = linked_world(u64(seed), part_count: 6, numbers)
    merge = world.merges.first() else continue
    world.merges = List.filled(2 + seed % 2, Merge { ..merge, most_guests: 1 + seed / 2 % 2 })

    var unlike = copy world
    for at, edit listed in unlike.merges { listed.host.push(:lacks("tag {at}")) }
    expect plan_for(world)?.loss == plan_for(unlike)?.loss

    plan = plan_for(world) else continue
    if plan.outputs.count(output => output.sources.size > 1) > 1 { reused += 1 }
  }

  expect reused >= 5
}

test "the number of uses is found at once, even if the last has room for another guest" {
  var problem = plain.subtitled(151)
  for edit merge in problem.merges { merge = Merge { ..merge, most_guests: 2, loss: 3 } }
  for edit part in problem.item.parts[151..] { part.need = :optional(4) }
  problem.containers[0].limits[0].rule = :at_most_parts(2)
  expect problem.plan(little_work).loss == 3 * 75
}

test "hosts that end up under different limits share the listings" {
  var problem = plain.subtitled(6)
  for at, edit part in problem.item.parts {
    part.content = part.content.with_number("bytes", 1).with_number("channel", at % 2)
    if at >= 6 { part.need = :optional(2) }
  }

  first = Limit { name: "first", when: [:at_most("channel", 0)], rule: :total_at_most("bytes", 99) }
  problem.containers[0].limits.push(first)
  problem.merges = List.filled(5, Merge { ..problem.merges[0], adds: ["bytes"] })
  expect problem.plan().loss == 5 + 2
}
