import refit { Container, Conversion, Limit }
import ./support/helpers {
  audio, codecs, file, mail, mailbox, mkv, of_kind, optional, player, recode, required, shrink,
  summary, total_bytes, video,
}

fn downscale() -> Conversion {
  Conversion { name: "downscale", when: of_kind("video"), changes: [:cap("width", 1920)], loss: 20 }
}

test "only the part that breaks a limit is converted" {
  item = mkv([required("picture", video("h264")), required("sound", audio("dts"))])
  plan = refit.plan(item, [player()], [downscale(), recode("dts", "aac", 3)])
  expect summary(plan) == ["keep", "dts to aac (audio codec)"]
  expect plan.contents() == [video("h264"), audio("aac")] and plan.loss == 3
}

test "a conversion that brings a conditional limit into play is followed by another" {
  item = mkv([required("picture", video("hevc", 3840))])
  plan = refit.plan(item, [player()], [recode("hevc", "h264", 10), downscale()])
  expect summary(plan) == ["hevc to h264 (video codec), downscale (H.264 width)"]
  expect plan.contents() == [video("h264", 1920)] and plan.loss == 30
}

test "a step's reason is the limit that it meets, and not the first one that's broken" {
  width = Limit { name: "width", rule: :each([:at_most("width", 1920)]) }
  item = mkv([required("picture", video("hevc", 3840))])
  container = Container { name: "mkv", limits: [width, codecs("video", ["h264"])] }
  plan = refit.plan(item, [container], [recode("hevc", "h264", 10), downscale()])
  expect summary(plan) == ["hevc to h264 (video codec), downscale (width)"]
}

test "a step's reason is the limit that it meets, even if another of that name is still broken" {
  width = Limit { name: "width", rule: :each([:at_most("width", 1920)]) }
  limits = [
    width,
    Limit { ..width, name: "profile" },
    Limit { ..codecs("video", ["h264"]), name: "profile" },
  ]
  item = mkv([required("picture", video("hevc", 3840))])
  plan =
    refit.plan(item, [Container { name: "mkv", limits }], [recode("hevc", "h264", 10), downscale()])
  expect summary(plan) == ["hevc to h264 (profile), downscale (width)"]
}

test "a chain is taken over a direct conversion only if it loses less" {
  item = mkv([required("sound", audio("dts"))])
  chain: List<Conversion> = [recode("dts", "pcm", 0), recode("pcm", "aac", 3)]
  expect summary(refit.plan(item, [player()], chain + [recode("dts", "aac", 4)]))
    == ["dts to pcm (audio codec), pcm to aac (audio codec)"]
  expect summary(refit.plan(item, [player()], chain + [recode("dts", "aac", 3)]))
    == ["dts to aac (audio codec)"]
}

test "a part is converted rather than dropped, unless dropping it loses less" {
  drop_loss = u32(each(2, 3))
  item = mkv([optional("commentary", audio("dts"), drop_loss)])
  plan = refit.plan(item, [player()], [recode("dts", "aac", 3)])
  expect summary(plan)[0]
    == if drop_loss < 3 { "drop (audio codec)" } else { "dts to aac (audio codec)" }
}

test "a conversion that loses nothing still isn't made without need" {
  item = mail([required("photo", file("jpeg", 8)), required("scan", file("pdf", 6))])
  plan =
    refit.plan(item, [mailbox([total_bytes(10)])], [shrink("pdf", 50, 0), shrink("jpeg", 50, 0)])
  expect summary(plan) == ["shrink jpeg (total size)", "keep"]
}

test "an optional part is dropped to spare a required one a worse conversion" {
  item = mail([required("scan", file("pdf", 8)), optional("logo", file("png", 3), 1)])
  plan = refit.plan(item, [mailbox([total_bytes(10)])], [shrink("pdf", 50, 5)])
  expect summary(plan) == ["keep", "drop (total size)"]
}
