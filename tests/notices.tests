import refit { Container, Content, Conversion, Limit, Options, Output, Part, Plan }
import ../bench/common { burn_in, megabytes }
import ./support/helpers {
  at_most, audio, failure_of, film, mail, mailbox, needing, no_subtitles, of_kind, optional,
  required, summary,
}
import ./support/notice_checks { Notice, check_notice }
import ./support/worlds { Numbers, larger_world, linked_world, random_notice, random_world }

const mb = 1_000_000

fn sized(kind: Str, bytes: Int) -> Content { Content(kind).with_number("bytes", bytes) }
fn notice() -> Content { sized("text", 200) }
fn with_notice() -> Options { Options { notice: notice() } }

fn report(bytes: Int = 6 * mb) -> Part { required("report", sized("document", bytes)) }
fn clip(bytes: Int = 20 * mb) -> Part { optional("clip", sized("video", bytes), 5) }

fn mailed(parts: [Part], conversions: [Conversion] = [], options: Options = with_notice()) -> Plan {
  refit.plan(mail(parts), [mailbox([megabytes(10)])], conversions, [], options)
}

fn sources(plan: Plan) -> List<List<Size>> { plan.outputs.map(output => output.sources) }

fn halve(kind: Str) -> Conversion {
  Conversion { name: "halve", when: of_kind(kind), changes: [:scale("bytes", 1, 2)], loss: 2 }
}

test "a plan that drops a part ends with the notice" {
  plan = mailed([report(), clip()])
  expect summary(plan) == ["keep", "drop (10 MB)"] and plan.loss == 5
  expect plan.outputs == [
    Output { content: report().content, sources: [0] },
    Output { content: notice(), sources: [] },
  ]
}

test "there's no notice unless one is given" {
  expect sources(mailed([report(), clip()], options: Options {})) == [[0]]
}

test "an untouched item has no notice" {
  plan = mailed([report(), clip(2 * mb)])
  expect plan.is_untouched() and sources(plan) == [[0], [1]]
}

test "a converted part calls for no notice" {
  plan = mailed([report(), clip(6 * mb)], [halve("video")])
  expect summary(plan) == ["keep", "halve (10 MB)"] and plan.loss == 2
  expect sources(plan) == [[0], [1]]
}

test "there's one notice, however many parts are dropped" {
  raw = optional("raw", sized("video", 30 * mb), 3)
  notes = needing(optional("notes", sized("text", 1000), 1), ["clip"])
  plan = mailed([clip(), report(), raw, notes])
  expect summary(plan) == ["drop (10 MB)", "keep", "drop (10 MB)", "drop (10 MB) with clip"]
  expect plan.loss == 9
  expect sources(plan) == [[1], []] and plan.contents() == [report().content, notice()]
}

test "the notice may be the only output" {
  plan = mailed([clip()])
  expect summary(plan) == ["drop (10 MB)"] and plan.loss == 5
  expect plan.outputs == [Output { content: notice(), sources: [] }]
}

test "a notice doesn't change a failure" {
  failure = failure_of(() => mailed([report(12 * mb), clip()]))
  expect "{failure}" == `can't carry "report" (mail: 10 MB)`
}

test "a merged part calls for no notice, and a notice comes after a merge's result" {
  var item = film([required("subs", Content("subtitles"))])
  merged = refit.plan(item, [no_subtitles()], [], [burn_in()], with_notice())
  expect summary(merged) == List.filled(2, Text("burn in (no subtitles) into 0"))
  expect merged.loss == 8 and sources(merged) == [[0, 1]]

  item.parts.push(optional("commentary", audio("dts"), 5))
  plan = refit.plan(item, [no_subtitles()], [], [burn_in()], with_notice())
  expect summary(plan) == summary(merged) + ["drop (AAC audio)"] and plan.loss == 13
  expect sources(plan) == [[0, 1], []] and plan.outputs[1].content == notice()
}

test "a notice is sent if it just fits, and isn't shrunk or given room if it doesn't" {
  conversions = [halve("text"), Conversion { ..halve("document"), loss: 9 }]
  expect sources(mailed([report(10 * mb - 200), clip()], conversions)) == [[0], []]

  full = mailed([report(10 * mb - 199), clip()], conversions)
  expect summary(full) == ["keep", "drop (10 MB)"] and sources(full) == [[0]]
}

test "a notice is left out if it would break any kind of limit" {
  limit = each(
    Limit { name: "one part", rule: :at_most_parts(1) },
    Limit { name: "documents only", rule: :each([:kind(["document"])]) },
    Limit { name: "ten pages", when: of_kind("text"), rule: :total_at_most("pages", 10) },
  )

  containers = [mailbox([megabytes(10), limit])]
  plan = refit.plan(mail([report(), clip()]), containers, options: with_notice())
  expect summary(plan) == ["keep", "drop (10 MB)"] and sources(plan) == [[0]]
}

test "only the plan's own container decides on the notice, and it isn't picked for that" {
  is_strict_first = each(false, true)
  strict = mailbox([megabytes(10), at_most(0, "text")])
  lenient = mailbox([megabytes(10)])
  closed = Container { name: "fax", limits: [at_most(0, "document"), at_most(0, "text")] }
  containers = if is_strict_first { [closed, strict, lenient] } else { [closed, lenient, strict] }
  plan = refit.plan(mail([report(), clip()]), containers, options: with_notice())
  expect plan.container_position == 1
  expect plan.contents().has(notice()) == not is_strict_first
}

test "a notice doesn't stand in for a part that a limit asks for" {
  body = Limit { name: "body", when: of_kind("text"), rule: :at_least_parts(1) }
  containers = [mailbox([megabytes(10), body])]
  expect refit.plan(
    mail([report(), clip()]),
    containers,
    options: with_notice(),
  ) fails :cannot_carry(_)

  to_text = Conversion {
    name: "to text",
    when: of_kind("document"),
    changes: [:kind("text")],
    loss: 1,
  }

  plan = refit.plan(mail([report(), clip()]), containers, [to_text], options: with_notice())
  expect summary(plan) == ["to text (body)", "drop (10 MB)"] and sources(plan) == [[0], []]
}

test "a count that parts are dropped for shuts the notice out, unless a lower limit keeps room" {
  item = mail(List.filled(4, optional("scan", sized("file", mb), 1)))
  three = Limit { name: "3 parts", rule: :at_most_parts(3) }
  expect sources(refit.plan(item, [mailbox([three])], options: with_notice())) == [[0], [1], [2]]

  roomy = mailbox([three, at_most(2, "file")])
  expect sources(refit.plan(item, [roomy], options: with_notice())) == [[0], [1], []]
}

test "a notice changes no answer but for its own output, on any budget" (
  seed: u64,
  numbers: Numbers,
) {
  world =
    each(random_world(seed, most_parts: 8, numbers), linked_world(seed, part_count: 6, numbers))
  for doublings in 0..16 {
    _ = check_notice(world, random_notice(seed, numbers), 500 << doublings)
  }
}

test "a fixed run sends, withholds and has no use for notices, in offered plans too" {
  set_time_limit(120s)
  var counts = Map<(Notice, Bool), Int>()
  for seed in 0..500 {
    world = larger_world(seed, has_links: seed % 2 == 0)
    for doublings in 0..14 {
      seen = check_notice(world, random_notice(u64(seed), :small), 500 << doublings) else continue
      counts.increment(seen)
    }
  }

  expect counts.size == 6
}
