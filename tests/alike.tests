// Many parts are of one size, so that countless plans lose the same.

import refit { Options }
import ../bench/plain
import ./helpers { summary }

// A tenth of the default work.
const some_work = Options { most_work: 500_000_000 }

test "three fifths of thousands of equal scans are halved" {
  (count, halved, loss) = each((4000, 2400, 19_200), (5000, 3000, 24_000))
  plan = plain.alike(Size(count)).plan(some_work)
  expect summary(plan).count(line => line == "halve (room)") == halved and plan.loss == loss
}
