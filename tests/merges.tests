import refit { Container, Content, Limit, Merge, Options }
import ../bench/common { burn_in }
import ./support/helpers {
  at_most, codecs, file, mail, mailbox, mkv, of_kind, optional, recode, required, shrink, summary,
  total_bytes, video,
}

fn subtitles(codec: Str) -> Content { Content("subtitles").with_text("codec", codec) }

// It only takes ASS subtitles, and leaves the video as H.264.
fn burn_in_ass() -> Merge {
  Merge {
    ..burn_in(),
    guests: [:kind(["subtitles"]), :one_of("codec", ["ass"])],
    changes: [:text("codec", "h264")],
    most_guests: 1,
    loss: 10,
  }
}

fn television() -> Container {
  Container { name: "mkv", limits: [codecs("video", ["h264"]), at_most(0, "subtitles")] }
}

fn zip() -> Merge {
  Merge {
    name: "zip",
    host: of_kind("file"),
    guests: of_kind("file"),
    changes: [:text("format", "zip")],
    adds: ["bytes"],
    loss: 2,
    loss_per_guest: 1,
  }
}

fn part_size(most: Int) -> Limit {
  Limit { name: "part size", rule: :each([:at_most("bytes", most)]) }
}

fn attachments(sizes: [Int]) -> refit.Item {
  mail(sizes.map(bytes => required("{bytes} bytes", file("pdf", bytes))))
}

test "required subtitles are burned in, and those that the merge has no room for are dropped" {
  item = mkv([
    optional("French", subtitles("ass"), 1),
    required("English", subtitles("ass")),
    required("picture", video("h264", 1280)),
  ])

  plan = refit.plan(item, [television()], merges: [burn_in_ass()])
  burned = "burn in (subtitles count) into 2"
  expect summary(plan) == ["drop (subtitles count)", burned, burned]
  expect plan.outputs == [refit.Output { content: video("h264", 1280), sources: [2, 1] }]
  expect plan.loss == 11
}

test "a guest is converted so that the merge will take it" {
  item = mkv([required("picture", video("h264")), required("English", subtitles("srt"))])
  plan = refit.plan(item, [television()], [recode("srt", "ass", 0)], [burn_in_ass()])
  expect summary(plan)[1] == "srt to ass (subtitles count), burn in (subtitles count) into 0"
}

test "a merge isn't used as a conversion, with no guest" {
  item = mkv([required("picture", video("hevc"))])
  expect refit.plan(item, [television()], merges: [burn_in_ass()]) fails :cannot_carry(_)
}

test "only as many parts are merged as have to be, and the result meets the limits too" {
  limits = [at_most(3, "file"), part_size(10)]
  plan = refit.plan(attachments([9, 4, 8, 5]), [mailbox(limits)], merges: [zip()])
  expect plan.contents().sorted_by(content => content.text("format") else "")
    == [file("pdf", 9), file("pdf", 8), file("zip", 9)]
  expect plan.loss == 3
}

test "merging doesn't hide a part from a total" {
  limits = [at_most(1, "file"), total_bytes(10)]
  expect refit.plan(attachments([6, 5]), [mailbox(limits)], merges: [zip()]) fails :cannot_carry(_)
}

test "a conversion that makes the merged part fit gives that limit as its reason" {
  item = mail([required("scan", file("pdf", 4)), required("photo", file("jpeg", 8))])
  limits = [at_most(1, "file"), part_size(10)]
  plan = refit.plan(item, [mailbox(limits)], [shrink("jpeg", 50, 1)], [zip()])
  expect summary(plan)[1].starts_with("shrink jpeg (part size), zip (file count)")
  expect plan.contents() == [file("zip", 8)]
}

test "a merge is used twice only if it's listed twice" {
  item = attachments([7, 6, 4, 3])
  containers = [mailbox([at_most(2, "file"), part_size(10)])]
  expect refit.plan(item, containers, merges: [zip()]) fails :cannot_carry(_)

  plan = refit.plan(item, containers, merges: [zip(), zip()])
  expect plan.outputs.map(output => output.sources.sorted()).sorted() == [[0, 3], [1, 2]]
}

test "allowing twenty zips doesn't get in the way of an item that needs none" {
  pdfs = List.filled(each(4, 59), required("scan", file("pdf", 1)))
  item = mail([required("photo", file("jpeg", 12))] + pdfs)
  plan =
    refit.plan(item, [mailbox([part_size(10)])], [shrink("jpeg", 50, 2)], List.filled(20, zip()))
  expect summary(plan)[0] == "shrink jpeg (part size)" and plan.loss == 2
}

test "sixty attachments are packed into zips that have twice the room they need" {
  sizes = List.filled_by(60, at => 1 + at * at * 7919 % 2_000_000)
  limits = [at_most(3, "file"), part_size(2 * sizes.sum() / 3)]
  zips = List.filled(3, Merge { ..zip(), loss_per_guest: 0 })
  options = Options { most_work: 200_000_000 }
  expect refit.plan(attachments(sizes), [mailbox(limits)], [], zips, options).loss == 2 * zip().loss
}
