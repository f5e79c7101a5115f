import refit { Content, Limit, PartName }
import ../bench/common { burn_in, megabytes }
import ./support/helpers {
  aac_audio, at_most, commented_film, mail, mailbox, mp4, needing, no_subtitles, noted_film,
  optional, sized_pdf, summary, to_aac,
}

test "subtitles are dropped along with the commentary that they need" {
  var item = commented_film("dts")
  if each(false, true) { item.parts[2].needs = ["notes", "commentary", "commentary"] }
  plan = refit.plan(item, [mp4([aac_audio()])])
  expect summary(plan) == ["keep", "drop (AAC audio)", "drop (AAC audio) with commentary"]
  expect plan.decisions[2].dropped_needs == [PartName { name: "commentary", position: 1 }]
  expect plan.loss == 7
}

test "a part is converted for the sake of one that needs it" {
  plan = refit.plan(commented_film("dts"), [mp4([aac_audio()])], [to_aac()])
  expect summary(plan) == ["keep", "to AAC (AAC audio)", "keep"]
  expect plan.loss == 6
}

test "an acceptable item with needs is untouched" {
  expect refit.plan(commented_film("aac"), [mp4([aac_audio()])], [to_aac()]).is_untouched()
}

test "a part that's merged still has its needs" {
  plan = refit.plan(noted_film(), [no_subtitles()], [to_aac()], [burn_in()])
  expect summary(plan)
    == ["burn in (no subtitles) into 0", "to AAC (AAC audio)", "burn in (no subtitles) into 0"]
  expect plan.loss == 14
}

test "parts that need each other go together" {
  item = mail([sized_pdf("left", 6, 4, ["right"]), sized_pdf("right", 6, 4, ["left"])])
  plan = refit.plan(item, [mailbox([megabytes(10)])])
  expect summary(plan) == ["drop (10 MB) with right", "drop (10 MB) with left"]
  expect plan.loss == 8
}

test "the end of a chain is dropped, though it's worth the most" {
  item = mail([sized_pdf("a", 4, 1), sized_pdf("b", 4, 1, ["a"]), sized_pdf("c", 4, 10, ["b"])])
  plan = refit.plan(item, [mailbox([megabytes(10)])])
  expect summary(plan) == ["keep", "keep", "drop (10 MB)"]
  expect plan.loss == 10
}

test "a drop names a limit that's broken by a part which it only needs indirectly" {
  item = mail([sized_pdf("a", 20, 1), sized_pdf("b", 4, 1, ["a"]), sized_pdf("c", 4, 10, ["b"])])
  plan = refit.plan(item, [mailbox([megabytes(10)])])
  expect summary(plan) == ["drop (10 MB)", "drop (10 MB) with a", "drop (10 MB) with b"]
  expect plan.loss == 12
}

test "a drop that has a reason of its own lists nothing" {
  item = mail([sized_pdf("a", 20, 1), sized_pdf("b", 20, 1, ["a"])])
  expect summary(refit.plan(item, [mailbox([megabytes(10)])])) == ["drop (10 MB)", "drop (10 MB)"]
}

test "a drop lists just the needed parts that are dropped, in the item's order" {
  item = mail([
    sized_pdf("a", 20, 1),
    sized_pdf("b", 1, 1, ["d", "c", "a"]),
    sized_pdf("c", 1, 1),
    sized_pdf("d", 20, 1),
  ])
  expect summary(refit.plan(item, [mailbox([megabytes(10)])]))[1] == "drop (10 MB) with a, d"
}

test "a need ties together two limits that have nothing else in common" {
  item = mail([
    needing(optional("p1", Content("page"), 10), ["i2"]),
    optional("p2", Content("page"), 3),
    optional("i1", Content("image"), 5),
    optional("i2", Content("image"), 1),
  ])

  limits = ["page", "image"].map(kind => Limit { ..at_most(1, kind), name: "one {kind}" })
  plan = refit.plan(item, [mailbox(limits)])
  expect summary(plan) == ["keep", "drop (one page)", "drop (one image)", "keep"]
  expect plan.loss == 8
}
