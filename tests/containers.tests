import refit { Container, Limit }
import ./support/helpers { audio, codecs, mkv, optional, required, treatments, video }

fn film() -> refit.Item {
  mkv([required("picture", video("h264")), optional("sound", audio("dts"), 10)])
}

test "an acceptable item stays in its container, even if another is listed first" {
  plan = refit.plan(film(), [Container { name: "mp4" }, Container { name: "mkv", loss: 5 }])
  expect plan.is_untouched() and plan.loss == 0
  expect plan.container == "mkv" and plan.container_position == 1
  expect plan.contents() == film().contents()
}

test "an item moves out of a container that the recipient doesn't support" {
  plan = refit.plan(film(), [Container { name: "mp4" }, Container { name: "ts" }])
  expect plan.container == "mp4" and plan.packaging == :unsupported
  expect treatments(plan) == [:keep, :keep] and not plan.is_untouched()
}

test "an item moves to save a part, unless that does more damage than the drop" {
  loss = u32(each(9, 10, 11))
  plan = refit.plan(film(), [
    Container { name: "mp4", loss },
    Container { name: "mkv", limits: [codecs("audio", ["aac"])], loss: 99 },
  ])

  if loss <= 10 {
    expect plan.container == "mp4" and plan.packaging == :moved("audio codec") and plan.loss == loss
  } else {
    expect plan.packaging == :same and plan.loss == 10
    expect treatments(plan) == [:keep, :drop("audio codec")]
  }
}

test "a move's reason isn't a limit that the plan meets in another way" {
  plan = refit.plan(film(), [
    Container { name: "mkv", limits: [codecs("audio", ["aac"]), codecs("video", ["vp9"])] },
    Container { name: "mp4", limits: [codecs("audio", ["aac"])] },
  ])

  expect plan.packaging == :moved("video codec")
}

test "a tie goes to the item's own container" {
  limits = [codecs("audio", ["aac"])]
  plan = refit.plan(film(), [Container { name: "mp4", limits }, Container { name: "mkv", limits }])
  expect plan.container == "mkv"
}

test "a container that's listed twice has two sets of limits to choose from" {
  plan = refit.plan(film(), [
    Container { name: "mkv", limits: [codecs("video", ["h264"]), codecs("audio", ["aac"])] },
    Container { name: "mkv", limits: [codecs("video", ["h264"]), codecs("audio", ["dts"])] },
  ])

  expect plan.is_untouched() and plan.container_position == 1
}

test "a move out of a container that's listed twice names a limit of its first entry" {
  plan = refit.plan(mkv([required("picture", video("hevc"))]), [
    Container { name: "mp4", loss: 3 },
    Container { name: "mkv", limits: [Limit { ..codecs("video", ["h264"]), name: "H.264" }] },
    Container { name: "mkv", limits: [Limit { ..codecs("video", ["vp9"]), name: "VP9" }] },
  ])

  expect plan.container == "mp4" and plan.packaging == :moved("H.264")
  expect treatments(plan) == [:keep] and plan.loss == 3
}

test "an item with no parts needs only a container" {
  plan = refit.plan(mkv([]), [Container { name: "mp4" }])
  expect plan.container == "mp4" and plan.outputs.is_empty()
}
