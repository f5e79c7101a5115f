// Many parts are of one size, so that countless plans lose the same.

import random
import refit { Options }
import ../bench/plain
import ./support/helpers { summary }

// A tenth of the default work.
const some_work = Options { most_work: 500_000_000 }

test "three fifths of thousands of equal scans are halved" {
  (count, halved, loss) = each((4000, 2400, 19_200), (5000, 3000, 24_000))
  plan = plain.alike(Size(count)).plan(some_work)
  expect summary(plan).count(line => line == "halve (room)") == halved and plan.loss == loss
}

type Needs = required | same | few | all_different

// Tries every number of drops. Those that lose least go, and just enough of the rest are halved.
fn least_loss(count: Size, bytes: Int, room: Int, halving: Int, drop_losses: [Int]) -> Int? {
  var losses = List<Int>(), dropping = 0
  for dropped, next in drop_losses.sorted() + [0] {
    halved = max(0, (count - dropped) * bytes - room).ceil_div(bytes / 2)
    if halved <= count - dropped { losses.push(dropping + halved * halving) }
    dropping += next
  }

  losses.min()
}

test "scans of any one size take little work, whatever halving or dropping them loses" {
  needs = each(Needs.all)
  var rng = random.new(u64(each(0..3)))
  (count, bytes) = (2500 + rng.below(500), 50_000 + rng.below(100_000))
  room = count * bytes * (55 + rng.below(30)) / 100 + rng.below(bytes)
  var problem = plain.alike(count), drop_losses = List<Int>()
  problem.containers[0].limits[0].rule = :total_at_most("bytes", room)
  halving = 5 + rng.below(10)
  problem.conversions[0].loss = u32(halving)
  for at, edit part in problem.item.parts {
    part.content = part.content.with_number("bytes", bytes)
    loss = match needs {
      :required => continue
      :same => 2 * halving + 1
      :few => 2 * halving - 1 + at % 5
      :all_different => halving + 7 * at
    }

    part.need = :optional(u32(loss))
    drop_losses.push(loss)
  }

  expect problem.plan(some_work).loss == least_loss(count, bytes, room, halving, drop_losses)
}
