import refit { Condition, Container, Conversion, Limit, Merge, Options }
import ./support/helpers {
  at_most, audio, codecs, failure_of, file, mail, mailbox, mkv, recode, required, summary,
  total_bytes,
}

test "a chain of conversions can be limited" {
  item = mkv([required("sound", audio("dts"))])
  containers = [Container { name: "mkv", limits: [codecs("audio", ["aac"])] }]
  conversions = [recode("dts", "pcm", 0), recode("pcm", "aac", 1), recode("dts", "aac", 9)]
  plan = refit.plan(item, containers, conversions, options: Options { most_conversions: 2 })
  expect plan.loss == 1

  short = refit.plan(item, containers, conversions, options: Options { most_conversions: 1 })
  expect summary(short) == ["dts to aac (audio codec)"]
  expect refit.plan(item, containers, conversions, options: Options {
    most_conversions: 0,
  }) fails :cannot_carry(_)
}

test "an acceptable item takes no work" {
  item = mail([required("scan", file("pdf", 1))])
  expect refit.plan(item, [mailbox([])], options: Options { most_work: 0 }).is_untouched()
}

test "too many chains or merges end in a failure that names the options, and blames no part" {
  conversions = List.filled_by(each(0, 40), n => {
    Conversion { name: "shrink", changes: [:scale("bytes", 50 + n, 100)], loss: 1 }
  })

  merges = List.filled_by(40, n => Merge { name: "zip", host: [], guests: [], loss: u32(n) })
  item = mail(List.filled(10, required("scan", file("pdf", 1_000_000))))
  options = Options { most_work: 1_000_000 }
  containers = [mailbox([at_most(1, "file")])]
  failure = failure_of(() => refit.plan(item, containers, conversions, merges, options))
  expect failure is :too_much_work(_)
  expect "{failure}".contains("most_work = 1000000") and "{failure}".contains("most_conversions")
}

test "the work that's allowed doesn't pay for more bytes than that, if a part is bulky" {
  photo = file("heic", 1).with_text("preview", "x".repeat(100_000))
  conversions = List.filled_by(6, n => {
    Conversion { name: "tag", changes: [:text("tag {n}", "yes")], loss: 1 }
  })

  // The tags can be combined in 64 ways, and each has its own copy of the preview.
  tagged = Limit { name: "tagged", rule: :each(List.filled_by(6, n => Condition.has("tag {n}"))) }
  item = mail([required("photo", photo)])
  options = Options { most_work: 1_000_000 }
  expect refit.plan(
    item,
    [mailbox([total_bytes(0), tagged])],
    conversions,
    [],
    options,
  ) fails :too_much_work(_)
}
