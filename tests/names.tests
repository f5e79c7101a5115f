// The names that needs and groups list.

import refit { Group }
import ./support/helpers { aac_audio, audio, commented_film, film, mp4, needing, optional, refusal }

test "a name that no part has fails the call, though the item is acceptable" {
  var item = commented_film("aac")
  item.parts[2].needs = ["comentary"]
  expect refit.plan(item, [mp4([aac_audio()])]) fails :unknown_part("comentary")
  expect refusal(item, [mp4([aac_audio()])]) == `no part is named "comentary"`
}

test "a name that several parts have fails the call" {
  var item = commented_film(each("dts", "aac"))
  item.parts.push(item.parts[1])
  expect refit.plan(item, [mp4([aac_audio()])]) fails :ambiguous_part("commentary")
  expect refusal(item, [mp4([aac_audio()])]) == `several parts are named "commentary"`
}

test "a part can't even name itself if another has its name" {
  track = optional("en", audio("aac"), 1)
  expect refit.plan(film([track, needing(track, ["en"])]), [mp4([])]) fails :ambiguous_part("en")
}

test "a name that isn't listed may repeat" {
  var item = commented_film("aac")
  item.parts.push(item.parts[2])
  expect refit.plan(item, [mp4([aac_audio()])]).is_untouched()
}

test "the first bad name is reported, going through the needs and then the groups" {
  track = optional("en", audio("aac"), 1)
  var item = film(
    [needing(track, ["picture", "x", "en"]), needing(track, ["y"])],
    [Group { name: "none", members: ["z"], at_least: 0 }, Group { name: "one", members: ["w"] }],
  )

  expect refit.plan(item, []) fails :unknown_part("x")
  item.parts[1].needs = ["en", "x"]
  expect refit.plan(item, []) fails :ambiguous_part("en")
  item.parts[1].needs = []
  expect refit.plan(item, []) fails :unknown_part("y")
  item.parts[2].needs = []
  expect refit.plan(item, []) fails :unknown_part("z")
}
