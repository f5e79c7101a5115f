import refit { Container, Limit }
import ./support/helpers {
  at_most, audio, file, mail, mailbox, mkv, optional, required, total_bytes, treatments,
}

test "the drops that lose the least make room, and not the largest part" {
  item = mail([
    optional("slides", file("pdf", 8), 9),
    optional("logo", file("png", 3), 2),
    required("body", file("txt", 1)),
    optional("map", file("png", 3), 2),
  ])

  plan = refit.plan(item, [mailbox([total_bytes(10)])])
  expect treatments(plan) == [:keep, :drop("total size"), :keep, :drop("total size")]
  expect plan.loss == 4
  expect plan.outputs.map(output => output.sources) == [[0], [2]]
}

test "of several equal parts, the first ones stay" {
  loss = u32(each(0, 5))
  item = mkv(List.filled_by(4, n => optional("track {n}", audio("aac"), loss)))
  plan = refit.plan(item, [Container { name: "mkv", limits: [at_most(2, "audio")] }])
  expect treatments(plan) == [:keep, :keep, :drop("audio count"), :drop("audio count")]
}

test "a required part stays, whatever it costs to drop the others" {
  item = mkv([optional("music", audio("aac"), u32.max_value()), required("speech", audio("aac"))])
  plan = refit.plan(item, [Container { name: "mkv", limits: [at_most(1, "audio")] }])
  expect treatments(plan) == [:drop("audio count"), :keep]
}

test "a part that the container can't do without isn't dropped" {
  needs_text = Limit { name: "body", when: [:one_of("format", ["txt"])], rule: :at_least_parts(1) }
  item = mail([optional("body", file("txt", 6), 1), optional("slides", file("pdf", 6), 9)])
  plan = refit.plan(item, [mailbox([needs_text, total_bytes(10)])])
  expect treatments(plan) == [:keep, :drop("total size")]
}
