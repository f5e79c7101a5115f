// Which parts and groups a failure blames, and which needed parts it lists.

import refit { Conflict, Container, Group, GroupName, Limit, Obstacle, Part, PartName }
import ../../bench/common { burn_in, megabytes }
import ../support/helpers {
  aac_audio, at_most, audio, codecs, dubbed_film, file, mail, mailbox, mkv, mp4, no_subtitles,
  noted_film, of_kind, optional, player, recode, refusal, required, sized_pdf, sound, to_aac,
  total_bytes, video,
}

test "a required part that can't be carried is named, with what stops it in each container" {
  item = mkv([required("picture", video("h264")), required("sound", audio("dts"))])
  containers = [
    Container { name: "mp4", limits: [codecs("audio", ["aac"])] },
    Container { name: "gif", limits: [Limit { name: "silent", rule: :each(of_kind("video")) }] },
  ]

  expected = Conflict {
    parts: [PartName { name: "sound", position: 1 }],
    obstacles: [
      Obstacle { container: "mp4", limits: ["audio codec"] },
      Obstacle { container: "gif", limits: ["silent"] },
    ],
  }

  expect refit.plan(item, containers) fails :cannot_carry([expected])
  expect refusal(item, containers) == `can't carry "sound" (mp4: audio codec; gif: silent)`
}

test "every part that can't be carried is named" {
  item = mail([
    required("scan", file("pdf", 11)),
    required("body", file("txt", 1)),
    optional("clip", file("mov", 99), 1),
    required("deck", file("pdf", 12)),
  ])

  expect refusal(item, [mailbox([total_bytes(10)])])
    == `can't carry "scan" (mail: total size); can't carry "deck" (mail: total size)`
}

test "parts that only fail together are named, and a bystander isn't" {
  item = mail([
    required("scan", file("pdf", 6)),
    required("body", file("txt", 1)),
    required("deck", file("pdf", 6)),
  ])

  expect refusal(item, [mailbox([total_bytes(10)])])
    == `can't carry "scan" together with "deck" (mail: total size)`
}

test "parts that need different containers fail together" {
  item = mkv([required("picture", video("vp9")), required("sound", audio("aac"))])
  containers = [
    Container { name: "mp4", limits: [codecs("video", ["h264"])] },
    Container { name: "webm", limits: [codecs("audio", ["opus"])] },
  ]

  expect refusal(item, containers)
    == `can't carry "picture" together with "sound" (mp4: video codec; webm: audio codec)`
}

test "an empty table carries nothing" {
  expect refusal(mkv([required("sound", audio("aac"))]), [])
    == `can't carry "sound" (the recipient has no containers)`
  expect refit.plan(mkv([]), []) fails :no_container([])
}

test "an item with no required parts fails if it lacks what every container needs" {
  needs_video = Limit { name: "has video", when: of_kind("video"), rule: :at_least_parts(1) }
  item = mkv([optional("sound", audio("aac"), 1)])
  expect refusal(item, [Container { name: "mp4", limits: [needs_video] }])
    == "no container accepts the item (mp4: has video)"
}

test "a part isn't blamed if a conversion would have saved it" {
  item = mkv([required("picture", video("vp9")), required("sound", audio("dts"))])
  expect refusal(item, [player()], [recode("dts", "aac", 3)])
    == `can't carry "picture" (mkv: video codec)`
}

test "a group that can't be carried is named" {
  expect refusal(dubbed_film("dts", [sound]), [mp4([aac_audio()])])
    == `can't carry enough of "sound" (mp4: AAC audio)`
}

test "a group that only fails along with a part is named after it" {
  var item = dubbed_film("aac", [sound, Group { name: "dubs", members: ["fr", "de"] }])
  item.parts[1].need = :required
  containers = [mp4([aac_audio(), Limit { ..at_most(1, "audio"), name: "one audio" }])]
  expected = Conflict {
    parts: [PartName { name: "en", position: 1 }],
    groups: [GroupName { name: "dubs", position: 1 }],
    obstacles: [Obstacle { container: "mp4", limits: ["one audio"] }],
  }

  expect refit.plan(item, containers) fails :cannot_carry([expected])
  expect refusal(item, containers)
    == `can't carry "en" together with enough of "dubs" (mp4: one audio)`
}

test "an item with no required parts blames a group, unless that asks for nothing" {
  var item = dubbed_film("aac", [sound])
  item.parts[0].need = :optional(1)
  expect refusal(item, []) == `can't carry enough of "sound" (the recipient has no containers)`
  item.groups = [Group { ..sound, at_least: 0 }, Group { ..sound, members: [] }]
  expect refit.plan(item, []) fails :no_container([])
}

test "a failure lists what a part needs, if the part could be carried otherwise" {
  expect refusal(noted_film(), [no_subtitles()], [], [burn_in()])
    == `can't carry "notes", needing "commentary" (mp4: AAC audio)`
  expect refusal(noted_film(), [no_subtitles()], [to_aac()])
    == `can't carry "notes" (mp4: no subtitles)`
}

test "a conflict's needed parts are in the item's order, and leave out those that it blames" {
  var item = mail([
    sized_pdf("a", 1, 1, ["d"]),
    sized_pdf("b", 1, 1, ["c"]),
    sized_pdf("c", 6, 1),
    sized_pdf("d", 6, 1),
  ])
  for edit part in item.parts[..2] { part.need = :required }
  containers = [mailbox([megabytes(10)])]
  expect refusal(item, containers)
    == `can't carry "a" together with "b", needing "c" and "d" (mail: 10 MB)`

  item.parts[1].need = :optional(1)
  item.parts[1].needs = ["a", "c"]
  item.groups = [Group { name: "g", members: ["b", "c"] }]
  expect refusal(item, containers)
    == `can't carry "a" together with enough of "g", needing "c" and "d" (mail: 10 MB)`
}

test "a failure's text joins three needed parts with and" {
  needer = Part { ..sized_pdf("a", 1, 1, ["c", "d", "e"]), need: :required }
  item = mail([needer, sized_pdf("c", 4, 1), sized_pdf("d", 4, 1), sized_pdf("e", 4, 1)])
  expect refusal(item, [mailbox([megabytes(10)])])
    == `can't carry "a", needing "c" and "d" and "e" (mail: 10 MB)`
}
