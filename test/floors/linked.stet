// Works out the least loss for the mails in bench/linked.stet, by filling in a table. It knows how
// each of them is linked, and shares none of the search's code.

import refit { Part }
import ../../bench/workloads { Problem }
import ./tables { forms, stated, total_limit }

// The fewest bytes that some parts can take, for each loss.
type Table = Map<Int, Int>

fn nothing() -> Table { Map.of_pairs([(0, 0)]) }

fn carried(problem: Problem, part: Part) -> Table {
  Map.of(
    forms(part.content, problem.conversions),
    form => (form.loss, stated(form.content, "bytes")),
  )
}

fn dropped(parts: [Part]) -> Table {
  loss =
    parts.sum(part => if part.need is :optional(loss) { Int(loss) } else { panic("it's optional") })
  Map.of_pairs([(loss, 0)])
}

fn both(first: Table, second: Table) -> Table {
  var table = Table()
  for loss, bytes in first {
    for more_loss, more_bytes in second { offer(edit table, loss + more_loss, bytes + more_bytes) }
  }

  table
}

fn either(take first: Table, second: Table) -> Table {
  for loss, bytes in second { offer(edit first, loss, bytes) }
  first
}

fn offer(edit table: Table, loss: Int, bytes: Int) {
  edit least = table.get_or_insert(loss, bytes)
  least = min(least, bytes)
}

fn least_loss(problem: Problem, table: Table) -> Int? {
  (_, room) = total_limit(problem.containers[0])
  table.filter((_, bytes) => bytes <= room).keys().min()
}

// The scans are followed by their signatures, and `least` of each four have to be carried.
pub fn signed(problem: Problem, least: Int) -> Int? {
  parts = problem.item.parts
  count = parts.size / 2
  var table = nothing()
  for first in 0..count by 4 {
    var ways = Table()
    for kept in 0..16 {
      var way = nothing(), kept_count = 0
      for at in 0..4 {
        (scan, signature) = (parts[first + at], parts[count + first + at])
        if (kept >> at) % 2 == 0 {
          way = both(way, dropped([scan, signature]))
          continue
        }

        way = both(
          both(way, carried(problem, scan)),
          either(carried(problem, signature), dropped([signature])),
        )
        kept_count += 1
      }

      if kept_count >= least { ways = either(ways, way) }
    }

    table = both(table, ways)
  }

  least_loss(problem, table)
}

// Every scan needs the last part.
pub fn indexed(problem: Problem) -> Int? {
  parts = problem.item.parts
  var table = carried(problem, parts[parts.size - 1])
  for scan in parts[..parts.size - 1] {
    table = both(table, either(carried(problem, scan), dropped([scan])))
  }

  least_loss(problem, either(table, dropped(parts)))
}

// Each scan needs the one before, so some first few are carried.
pub fn serial(problem: Problem) -> Int? {
  parts = problem.item.parts
  var table = dropped(parts), first_few = nothing()
  for at, scan in parts {
    first_few = both(first_few, carried(problem, scan))
    table = either(table, both(first_few, dropped(parts[at + 1..])))
  }

  least_loss(problem, table)
}
