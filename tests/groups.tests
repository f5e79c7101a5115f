import refit { Group }
import ./support/helpers { aac_audio, dubbed_film, mp4, sound, summary, to_aac }

test "as many of a group are converted as it asks for, and the first ones" {
  (group, converted, loss) = each(
    (sound, 1, 16),
    (Group { ..sound, at_least: 2 }, 2, 17),
    (Group { ..sound, at_least: 9 }, 3, 18),
    (Group { ..sound, at_least: 0 }, 0, 15),
    (Group { ..sound, members: [] }, 0, 15),
  )

  plan = refit.plan(dubbed_film("dts", [group]), [mp4([aac_audio()])], [to_aac()])
  expect summary(plan)[1..] == List.filled_by(
    3,
    at => Text(if at < converted { "to AAC (AAC audio)" } else { "drop (AAC audio)" }),
  )
  expect plan.loss == loss
}

test "a required member counts, and so does one that's in two groups" {
  var item =
    dubbed_film("dts", [Group { ..sound, at_least: 2 }, Group { name: "dubs", members: ["de"] }])
  item.parts[2].need = :required
  expect summary(refit.plan(item, [mp4([aac_audio()])], [to_aac()]))
    == ["keep", "drop (AAC audio)", "to AAC (AAC audio)", "to AAC (AAC audio)"]
}
