import refit { Conflict, Group, GroupName, Item, Limit, Obstacle, Options, PartName }
import ./support/helpers {
  aac_audio, at_most, audio, failure_of, film, mp4, optional, refusal, summary, to_aac,
}

const languages: List<Text> = ["en", "fr", "de"]
const sound = Group { name: "sound", members: languages }

fn dubbed_film(codec: Str, groups: [Group]) -> Item {
  film(languages.map(language => optional(language, audio(codec), 5)), groups)
}

test "as many of a group are converted as it asks for, and the first ones" {
  (group, converted, loss) = each(
    (sound, 1, 16),
    (Group { ..sound, at_least: 2 }, 2, 17),
    (Group { ..sound, at_least: 9 }, 3, 18),
    (Group { ..sound, at_least: 0 }, 0, 15),
    (Group { ..sound, members: [] }, 0, 15),
  )

  plan = refit.plan(dubbed_film("dts", [group]), [mp4([aac_audio()])], [to_aac()])
  expect summary(plan)[1..] == List.filled_by(
    3,
    at => Text(if at < converted { "to AAC (AAC audio)" } else { "drop (AAC audio)" }),
  )
  expect plan.loss == loss
}

test "a required member counts, and so does one that's in two groups" {
  var item =
    dubbed_film("dts", [Group { ..sound, at_least: 2 }, Group { name: "dubs", members: ["de"] }])
  item.parts[2].need = :required
  expect summary(refit.plan(item, [mp4([aac_audio()])], [to_aac()]))
    == ["keep", "drop (AAC audio)", "to AAC (AAC audio)", "to AAC (AAC audio)"]
}

test "a group that can't be carried is named" {
  expect refusal(dubbed_film("dts", [sound]), [mp4([aac_audio()])])
    == `can't carry enough of "sound" (mp4: AAC audio)`
}

test "a group that only fails along with a part is named after it" {
  var item = dubbed_film("aac", [sound, Group { name: "dubs", members: ["fr", "de"] }])
  item.parts[1].need = :required
  containers = [mp4([aac_audio(), Limit { ..at_most(1, "audio"), name: "one audio" }])]
  expected = Conflict {
    parts: [PartName { name: "en", position: 1 }],
    groups: [GroupName { name: "dubs", position: 1 }],
    obstacles: [Obstacle { container: "mp4", limits: ["one audio"] }],
  }

  expect refit.plan(item, containers) fails :cannot_carry([expected])
  expect refusal(item, containers)
    == `can't carry "en" together with enough of "dubs" (mp4: one audio)`
}

test "an item with no required parts blames a group, unless that asks for nothing" {
  var item = dubbed_film("aac", [sound])
  item.parts[0].need = :optional(1)
  expect refusal(item, []) == `can't carry enough of "sound" (the recipient has no containers)`
  item.groups = [Group { ..sound, at_least: 0 }, Group { ..sound, members: [] }]
  expect refit.plan(item, []) fails :no_container([])
}

test "a group that's refused outright is named, however little work is left" {
  var item = dubbed_film("dts", [Group { ..sound, at_least: 2 }])
  item.parts[1].content = audio("aac")
  var named = 0
  for most_work in 0..50_000 by 100 {
    options = Options { most_work }
    failure = failure_of(() => refit.plan(item, [mp4([aac_audio()])], options: options))
    if failure is :too_much_work(_) { continue }
    expect "{failure}".starts_with(`can't carry enough of "sound" (mp4: AAC audio)`)
    named += 1
  }

  expect named > 0
}
