// A recipient has a limit for each kind of part, and perhaps one on them all.

import ../bench/plain
import ./helpers { little_work, megabytes }

test "sixty files of six kinds, with 5 MB for each, lose the least" {
  (overall, loss): (Int?, Int) = each((none, 228), (40, 228), (25, 262))
  var problem = plain.kinds(60, 6, 5)
  if overall is some(most) { problem.containers[0].limits.push(megabytes(most)) }
  expect problem.plan(little_work).loss == loss
}

test "a hundred files of four kinds, which can only be dropped, lose the least" {
  var problem = plain.kinds(100, 4, 10)
  problem.conversions = []
  expect problem.plan(little_work).loss == 519
}
