// A recipient has a limit for each kind of part, and perhaps one on them all.

import random
import refit { Content, Limit }
import ../bench/common { megabytes }
import ../bench/plain
import ./support/frontiers { frontier_of, joined, no_parts }
import ./support/helpers { little_work, mail, mailbox, optional, summary, total_bytes }

test "sixty files of six kinds, with 5 MB for each, lose the least" {
  (overall, loss): (Int?, Int) = each((none, 228), (40, 228), (25, 262))
  var problem = plain.kinds(60, 6, 5)
  if overall is some(most) { problem.containers[0].limits.push(megabytes(most)) }
  expect problem.plan(little_work).loss == loss
}

test "a hundred files of four kinds, which can only be dropped, lose the least" {
  var problem = plain.kinds(100, 4, 10)
  problem.conversions = []
  expect problem.plan(little_work).loss == 519
}

// The limit on all the parts may be missing, never bind, only just bind, or be all that does.
test "files of any number of kinds take little work, and lose what a table says" {
  var rng = random.new(u64(each(0..8)))
  percent = each(none, some(100), some(97), some(80))
  (kind_count, each_kind) = (2 + rng.below(9), 5 + rng.below(8))
  var problem = plain.kinds(kind_count * each_kind, kind_count, each_kind / 2)
  if rng.below(3) == 0 { problem.conversions = [] }
  for edit part in problem.item.parts {
    part.content = part.content.with_number("bytes", 100_000 + rng.below(1_900_000))
  }

  kind_room = 1_000_000 * (each_kind / 2)
  room = kind_count * kind_room * (percent else 100) / 100
  var all = no_parts()
  for limit in problem.containers[0].limits {
    var kind = no_parts()
    for part in problem.item.parts.filter(part => limit.applies_to(part.content)) {
      kind = joined(kind, frontier_of(part, problem.conversions, 1, _ => true), kind_room)
    }

    all = joined(all, kind, room)
  }

  if percent is not none { problem.containers[0].limits.push(total_bytes(room)) }
  expect problem.plan(little_work).loss == all.keys().min()
}

test "a count for each of two hundred languages takes little work" {
  languages = List.filled_by(200, at => "language {at}")
  parts = languages.flat_map(language => [1, 2].map(loss => {
    optional("subtitles", Content("subtitles").with_text("language", language), u32(loss))
  }))

  limits = languages.map(language => Limit {
    name: language,
    when: [:one_of("language", [language])],
    rule: :at_most_parts(1),
  })

  plan = refit.plan(mail(parts), [mailbox(limits)], options: little_work)
  expect summary(plan) == languages.flat_map(language => ["drop ({language})", "keep"])
}
