// Which limits a failure names.

import refit { Content, Limit }
import ../support/helpers { mail, mailbox, of_kind, refusal, required }
import ./mms { a_video, clip, doubling, megabyte, mms, to_h264 }

test "a limit is named if meeting another one would break it" {
  expect refusal(clip(megabyte), [mms()], [doubling]) == `can't carry "clip" (mms: h264, 1 MB)`
}

test "a limit isn't named if a conversion would have met it" {
  expect refusal(clip(5 * megabyte), [mms()], [to_h264]) == `can't carry "clip" (mms: 1 MB)`
}

test "every limit that blocks a part by itself is named" {
  expect refusal(clip(5 * megabyte), [mms()]) == `can't carry "clip" (mms: h264, 1 MB)`
}

test "of two sets of limits that block a part, the earlier is named" {
  var container = mms()
  container.limits.push(Limit { name: "small file", rule: :each([:at_most("bytes", 1_500_000)]) })
  expect refusal(clip(megabyte), [container], [doubling]) == `can't carry "clip" (mms: h264, 1 MB)`
}

test "an item with no required parts is told why it can't supply what a container needs" {
  var container = mms()
  container.limits.insert(0, a_video())

  expect refusal(clip(megabyte, :optional(1)), [container])
    == "no container accepts the item (mms: a video, h264)"
}

test "a limit lets a part through if its `when` can't be compared, unless the property is demanded" {
  unknown = each(Content("video"), Content("video").with_text("width", "wide"))
  item = mail([required("clip", unknown)])
  too_wide = Limit {
    name: "none over 1920",
    when: [:kind(["video"]), :at_least("width", 1921)],
    rule: :at_most_parts(0),
  }

  expect refit.plan(item, [mailbox([too_wide])]).is_untouched()

  stated = Limit {
    name: "width stated",
    when: of_kind("video"),
    rule: :each([:at_least("width", 0)]),
  }

  expect refusal(item, [mailbox([too_wide, stated])]) == `can't carry "clip" (mail: width stated)`
}
