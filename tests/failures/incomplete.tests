// What a failure names if the work runs out while its causes are being found.

import refit { Item, Merge, Options }
import ../../bench/common { burn_in }
import ../support/failure_checks { blamed, check_ruled_out }
import ../support/helpers {
  failure_of, file, mail, mailbox, no_subtitles, noted_film, of_kind, ran_out, required,
  total_bytes,
}
import ../support/worlds { Numbers, larger_world, linked_world, planned, random_world }
import ./mms { a_video, clip, megabyte, mms, to_h264 }

test "if the work runs out while parts are being blamed, those at fault are still among them" {
  item = mail([
    required("scan", file("pdf", 6)),
    required("body", file("txt", 1)),
    required("deck", file("pdf", 6)),
  ])

  var answers = Set<List<Size>>()
  for most_work in 0..20_000 by 500 {
    options = Options { most_work }
    failure = failure_of(() => refit.plan(item, [mailbox([total_bytes(10)])], options: options))
    :cannot_carry([conflict]) = failure else continue
    answers.add(conflict.parts.map(part => part.position))
  }

  expect answers.keys() == [[0, 1, 2], [0, 2]]
}

// It takes a search to see that the merge, which has no host, doesn't help.
test "the work goes to naming parts before it goes to naming limits" {
  embed = Merge { name: "embed", host: of_kind("pdf"), guests: of_kind("video"), loss: 1 }
  item = Item { container: "mms", parts: List.filled(20, clip(5 * megabyte).parts[0]) }
  for most_work in 0..1_000_000 by 1000 {
    failure = failure_of(() => refit.plan(item, [mms()], [to_h264], [embed], Options { most_work }))
    :cannot_carry(conflicts) = failure else continue
    if conflicts.size < 20 { continue }

    // This is the least work that names every part.
    expect failure.is_incomplete()
    expect conflicts.all(conflict => conflict.obstacles[0].limits == ["h264", "1 MB"])
    return
  }

  panic("no amount of work named every part")
}

test "a failure with no part to blame says so too if the work ran out" {
  var container = mms()
  container.limits.insert(0, a_video())
  item = clip(megabyte, :optional(1))
  var texts = Set<Text>()
  for most_work in 0..100_000 by 100 {
    options = Options { most_work }
    failure = failure_of(() => refit.plan(item, [container], options: options))
    if failure is :no_container(_) { texts.add("{failure}") }
  }

  expect texts.keys() == [
    "no container accepts the item (mms: a video, h264, 1 MB){ran_out}",
    "no container accepts the item (mms: a video, h264)",
  ]
}

test "the work goes to listing needed parts before it goes to naming limits" {
  var item = noted_film()
  item.parts.extend(List.filled(2, item.parts[2]))
  for most_work in 0..1_000_000 by 2000 {
    options = Options { most_work }
    failure = failure_of(() => refit.plan(item, [no_subtitles()], [], [burn_in()], options))
    :cannot_carry(conflicts) = failure else continue
    expect failure.is_incomplete()
    if conflicts.count(conflict => conflict.needed.size == 1) < 3 { continue }

    // This is the least work that lists them all.
    expect conflicts.all(conflict => conflict.obstacles[0].is_incomplete)
    return
  }

  panic("no amount of work listed them all")
}

test "the limits that a failure names rule out its parts, however little work is left" {
  has_links = each(false, true)
  for seed in 0..500 {
    var world = larger_world(seed, has_links)
    for edit container in world.containers {
      for at, edit limit in container.limits { limit.name = "limit {at}" }
    }

    for doublings in 0..14 {
      _ = planned(world, most_work: 500 << doublings) catch e {
        match e {
          :cannot_carry(conflicts) => for conflict in conflicts {
            check_ruled_out(world, blamed(conflict), conflict.obstacles)
          }
          :no_container(obstacles) => check_ruled_out(world, [], obstacles)
          :too_much_work(_) => {}
          :unknown_part(_) | :ambiguous_part(_) => panic("the names are sound")
        }

        continue
      }
    }
  }
}

test "a failure that doesn't say it's incomplete is the one that any more work gives" (
  seed: u64,
  numbers: Numbers,
) {
  world =
    each(random_world(seed, most_parts: 8, numbers), linked_world(seed, part_count: 6, numbers))
  _ = planned(world) catch unlimited {
    expect not "{unlimited}".ends_with(ran_out)
    var most_work = 500
    while most_work < 5_000_000 {
      failure = failure_of(() => planned(world, most_work))
      expect failure is :too_much_work(_) or failure.is_incomplete() or failure == unlimited
      expect failure.is_incomplete() == "{failure}".ends_with(ran_out)
      most_work += most_work / 4
    }

    return
  }
}
