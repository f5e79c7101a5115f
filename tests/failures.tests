import refit {
  Conflict, Container, Content, Conversion, Item, Limit, Merge, Need, Obstacle, Options, Part,
  PartName,
}
import ./support/helpers {
  audio, codecs, failure_of, file, mail, mailbox, mkv, of_kind, optional, ran_out, refusal,
  required, total_bytes, video,
}

test "a required part that can't be carried is named, with what stops it in each container" {
  item = mkv([required("picture", video("h264")), required("sound", audio("dts"))])
  containers = [
    Container { name: "mp4", limits: [codecs("audio", ["aac"])] },
    Container { name: "gif", limits: [Limit { name: "silent", rule: :each(of_kind("video")) }] },
  ]

  expected = Conflict {
    parts: [PartName { name: "sound", position: 1 }],
    obstacles: [
      Obstacle { container: "mp4", limits: ["audio codec"] },
      Obstacle { container: "gif", limits: ["silent"] },
    ],
  }

  expect refit.plan(item, containers) fails :cannot_carry([expected])
  expect refusal(item, containers) == `can't carry "sound" (mp4: audio codec; gif: silent)`
}

test "every part that can't be carried is named" {
  item = mail([
    required("scan", file("pdf", 11)),
    required("body", file("txt", 1)),
    optional("clip", file("mov", 99), 1),
    required("deck", file("pdf", 12)),
  ])

  expect refusal(item, [mailbox([total_bytes(10)])])
    == `can't carry "scan" (mail: total size); can't carry "deck" (mail: total size)`
}

test "parts that only fail together are named, and a bystander isn't" {
  item = mail([
    required("scan", file("pdf", 6)),
    required("body", file("txt", 1)),
    required("deck", file("pdf", 6)),
  ])

  expect refusal(item, [mailbox([total_bytes(10)])])
    == `can't carry "scan" together with "deck" (mail: total size)`
}

test "parts that need different containers fail together" {
  item = mkv([required("picture", video("vp9")), required("sound", audio("aac"))])
  containers = [
    Container { name: "mp4", limits: [codecs("video", ["h264"])] },
    Container { name: "webm", limits: [codecs("audio", ["opus"])] },
  ]

  expect refusal(item, containers)
    == `can't carry "picture" together with "sound" (mp4: video codec; webm: audio codec)`
}

test "an empty table carries nothing" {
  expect refusal(mkv([required("sound", audio("aac"))]), [])
    == `can't carry "sound" (the recipient has no containers)`
  expect refit.plan(mkv([]), []) fails :no_container([])
}

test "an item with no required parts fails if it lacks what every container needs" {
  needs_video = Limit { name: "has video", when: of_kind("video"), rule: :at_least_parts(1) }
  item = mkv([optional("sound", audio("aac"), 1)])
  expect refusal(item, [Container { name: "mp4", limits: [needs_video] }])
    == "no container accepts the item (mp4: has video)"
}

const megabyte = 1_000_000
const to_h264 = Conversion { name: "to H.264", changes: [:text("codec", "h264")], loss: 1 }
const doubling = Conversion { ..to_h264, changes: to_h264.changes + [:scale("bytes", 2, 1)] }

fn clip(bytes: Int, need: Need = :required) -> Item {
  content = Content("video").with_text("codec", "hevc").with_number("bytes", bytes)
  Item { container: "mms", parts: [Part { name: "clip", content, need }] }
}

fn mms() -> Container {
  Container {
    name: "mms",
    limits: [
      Limit { name: "h264", rule: :each([:one_of("codec", ["h264"])]) },
      Limit { name: "1 MB", rule: :total_at_most("bytes", megabyte) },
    ],
  }
}

fn a_video() -> Limit {
  Limit { name: "a video", when: of_kind("video"), rule: :at_least_parts(1) }
}

test "a limit is named if meeting another one would break it" {
  expect refusal(clip(megabyte), [mms()], [doubling]) == `can't carry "clip" (mms: h264, 1 MB)`
}

test "a limit isn't named if a conversion would have met it" {
  expect refusal(clip(5 * megabyte), [mms()], [to_h264]) == `can't carry "clip" (mms: 1 MB)`
}

test "every limit that blocks a part by itself is named" {
  expect refusal(clip(5 * megabyte), [mms()]) == `can't carry "clip" (mms: h264, 1 MB)`
}

test "of two groups of limits that block a part, the earlier is named" {
  var container = mms()
  container.limits.push(Limit { name: "small file", rule: :each([:at_most("bytes", 1_500_000)]) })
  expect refusal(clip(megabyte), [container], [doubling]) == `can't carry "clip" (mms: h264, 1 MB)`
}

test "an item with no required parts is told why it can't supply what a container needs" {
  var container = mms()
  container.limits.insert(0, a_video())

  expect refusal(clip(megabyte, :optional(1)), [container])
    == "no container accepts the item (mms: a video, h264)"
}

// It takes a search to see that the merge, which has no host, doesn't help.
test "the work goes to naming parts before it goes to naming limits" {
  embed = Merge { name: "embed", host: of_kind("pdf"), guests: of_kind("video"), loss: 1 }
  item = Item { container: "mms", parts: List.filled(20, clip(5 * megabyte).parts[0]) }
  for most_work in 0..1_000_000 by 1000 {
    failure = failure_of(() => refit.plan(item, [mms()], [to_h264], [embed], Options { most_work }))
    :cannot_carry(conflicts) = failure else continue
    if conflicts.size < 20 { continue }

    // This is the least work that names every part.
    expect failure.is_incomplete()
    expect conflicts.all(conflict => conflict.obstacles[0].limits == ["h264", "1 MB"])
    return
  }

  panic("no amount of work named every part")
}

test "a failure with no part to blame says so too if the work ran out" {
  var container = mms()
  container.limits.insert(0, a_video())
  item = clip(megabyte, :optional(1))
  var texts = Set<Text>()
  for most_work in 0..100_000 by 100 {
    options = Options { most_work }
    failure = failure_of(() => refit.plan(item, [container], options: options))
    if failure is :no_container(_) { texts.add("{failure}") }
  }

  expect texts.keys() == [
    "no container accepts the item (mms: a video, h264, 1 MB){ran_out}",
    "no container accepts the item (mms: a video, h264)",
  ]
}

test "a limit lets a part through if its `when` can't be compared, unless the property is demanded" {
  unknown = each(Content("video"), Content("video").with_text("width", "wide"))
  item = mail([required("clip", unknown)])
  too_wide = Limit {
    name: "none over 1920",
    when: [:kind(["video"]), :at_least("width", 1921)],
    rule: :at_most_parts(0),
  }

  expect refit.plan(item, [mailbox([too_wide])]).is_untouched()

  stated = Limit {
    name: "width stated",
    when: of_kind("video"),
    rule: :each([:at_least("width", 0)]),
  }

  expect refusal(item, [mailbox([too_wide, stated])]) == `can't carry "clip" (mail: width stated)`
}
