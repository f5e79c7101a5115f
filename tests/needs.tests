import refit { Group, Item, Options, Part, PartName }
import ../bench/common { burn_in, megabytes }
import ./support/helpers {
  aac_audio, commented_film, failure_of, file, mail, mailbox, mp4, needing, no_subtitles, optional,
  refusal, summary, to_aac,
}

test "subtitles are dropped along with the commentary that they need" {
  var item = commented_film("dts")
  if each(false, true) { item.parts[2].needs = ["notes", "commentary", "commentary"] }
  plan = refit.plan(item, [mp4([aac_audio()])])
  expect summary(plan) == ["keep", "drop (AAC audio)", "drop (AAC audio) with commentary"]
  expect plan.decisions[2].dropped_needs == [PartName { name: "commentary", position: 1 }]
  expect plan.loss == 7
}

test "a part is converted for the sake of one that needs it" {
  plan = refit.plan(commented_film("dts"), [mp4([aac_audio()])], [to_aac()])
  expect summary(plan) == ["keep", "to AAC (AAC audio)", "keep"]
  expect plan.loss == 6
}

test "an acceptable item with needs is untouched" {
  expect refit.plan(commented_film("aac"), [mp4([aac_audio()])], [to_aac()]).is_untouched()
}

test "a part that's merged still has its needs" {
  plan = refit.plan(noted_film(), [no_subtitles()], [to_aac()], [burn_in()])
  expect summary(plan)
    == ["burn in (no subtitles) into 0", "to AAC (AAC audio)", "burn in (no subtitles) into 0"]
  expect plan.loss == 14
}

test "a failure lists what a part needs, if the part could be carried otherwise" {
  expect refusal(noted_film(), [no_subtitles()], [], [burn_in()])
    == `can't carry "notes", needing "commentary" (mp4: AAC audio)`
  expect refusal(noted_film(), [no_subtitles()], [to_aac()])
    == `can't carry "notes" (mp4: no subtitles)`
}

test "a conflict's needed parts are in the item's order, and leave out those that it blames" {
  var item =
    mail([sized("a", 1, 1, ["d"]), sized("b", 1, 1, ["c"]), sized("c", 6, 1), sized("d", 6, 1)])
  for edit part in item.parts[..2] { part.need = :required }
  containers = [mailbox([megabytes(10)])]
  expect refusal(item, containers)
    == `can't carry "a" together with "b", needing "c" and "d" (mail: 10 MB)`

  item.parts[1].need = :optional(1)
  item.parts[1].needs = ["a", "c"]
  item.groups = [Group { name: "g", members: ["b", "c"] }]
  expect refusal(item, containers)
    == `can't carry "a" together with enough of "g", needing "c" and "d" (mail: 10 MB)`
}

test "a failure's text joins three needed parts with and" {
  needer = Part { ..sized("a", 1, 1, ["c", "d", "e"]), need: :required }
  item = mail([needer, sized("c", 4, 1), sized("d", 4, 1), sized("e", 4, 1)])
  expect refusal(item, [mailbox([megabytes(10)])])
    == `can't carry "a", needing "c" and "d" and "e" (mail: 10 MB)`
}

test "the work goes to listing needed parts before it goes to naming limits" {
  var item = noted_film()
  item.parts.extend(List.filled(2, item.parts[2]))
  for most_work in 0..1_000_000 by 2000 {
    options = Options { most_work }
    failure = failure_of(() => refit.plan(item, [no_subtitles()], [], [burn_in()], options))
    :cannot_carry(conflicts) = failure else continue
    expect failure.is_incomplete()
    if conflicts.count(conflict => conflict.needed.size == 1) < 3 { continue }

    // This is the least work that lists them all.
    expect conflicts.all(conflict => conflict.obstacles[0].is_incomplete)
    return
  }

  panic("no amount of work listed them all")
}

fn noted_film() -> Item {
  var item = commented_film("dts")
  item.parts[2].need = :required
  item
}

fn sized(name: Str, size: Int, loss: u32, needs: [Text] = []) -> Part {
  needing(optional(name, file("pdf", size * 1_000_000), loss), needs)
}

test "parts that need each other go together" {
  item = mail([sized("left", 6, 4, ["right"]), sized("right", 6, 4, ["left"])])
  plan = refit.plan(item, [mailbox([megabytes(10)])])
  expect summary(plan) == ["drop (10 MB) with right", "drop (10 MB) with left"]
  expect plan.loss == 8
}

test "the end of a chain is dropped, though it's worth the most" {
  item = mail([sized("a", 4, 1), sized("b", 4, 1, ["a"]), sized("c", 4, 10, ["b"])])
  plan = refit.plan(item, [mailbox([megabytes(10)])])
  expect summary(plan) == ["keep", "keep", "drop (10 MB)"]
  expect plan.loss == 10
}

test "a drop names a limit that's broken by a part which it only needs indirectly" {
  item = mail([sized("a", 20, 1), sized("b", 4, 1, ["a"]), sized("c", 4, 10, ["b"])])
  plan = refit.plan(item, [mailbox([megabytes(10)])])
  expect summary(plan) == ["drop (10 MB)", "drop (10 MB) with a", "drop (10 MB) with b"]
  expect plan.loss == 12
}

test "a drop that has a reason of its own lists nothing" {
  item = mail([sized("a", 20, 1), sized("b", 20, 1, ["a"])])
  expect summary(refit.plan(item, [mailbox([megabytes(10)])])) == ["drop (10 MB)", "drop (10 MB)"]
}

test "a drop lists just the needed parts that are dropped, in the item's order" {
  item = mail([
    sized("a", 20, 1),
    sized("b", 1, 1, ["d", "c", "a"]),
    sized("c", 1, 1),
    sized("d", 20, 1),
  ])
  expect summary(refit.plan(item, [mailbox([megabytes(10)])]))[1] == "drop (10 MB) with a, d"
}
