// A caller lists one merge many times, so that it may be used that often.

import ../bench/plain
import ./helpers { little_work, summary }

test "each of many videos has subtitles burned in" {
  count = Size(each(45, 100))
  plan = plain.subtitled(count).plan(little_work)
  expect plan.loss == count and plan.outputs.size == count
  for video, output in plan.outputs {
    expect output.sources is [host, guest] and host == video and guest >= count
  }
}

test "subtitles are dropped once the merge has been used as often as it's listed" {
  var problem = plain.subtitled(45)
  problem.merges.truncate(40)
  for edit part in problem.item.parts[45..] { part.need = :optional(2) }
  plan = problem.plan(little_work)
  lines = summary(plan)[45..]
  expect lines[..40].all(line => line.starts_with("burn in (no subtitles)"))
  expect lines[40..] == List.filled(5, Text("drop (no subtitles)")) and plan.loss == 50
}
