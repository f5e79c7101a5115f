// A caller lists a conversion from each format to each other, and they all scale the size.

import ../bench/plain { formats, picture }
import ./helpers { little_work, summary }

test "one picture takes one step through a table of thirty conversions" {
  var problem = plain.pictures(20)
  problem.item.parts = [picture("PNG", 4_123_457)]
  plan = problem.plan(little_work)
  expect summary(plan) == ["PNG to JPEG (JPEG only)"] and plan.loss == 1
  expect plan.contents() == [picture("JPEG", 1_030_865).content]
}

test "each of twenty pictures goes straight to JPEG" {
  plan = plain.pictures(20).plan(little_work)
  for at, line in summary(plan) {
    (format, _) = formats[(at + 1) % 6]
    expect line == if format == "JPEG" { "keep" } else { "{format} to JPEG (JPEG only)" }
  }

  expect plan.contents().sum(content => content.number("bytes") else 0) == 23_776_110
  expect plan.loss == 17
}
