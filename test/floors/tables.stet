// Works out a loss that no plan for a large item can be below, by filling in a table. It shares
// none of the search's code, only that for what one conversion, merge or limit means. A plan that
// loses this much is the best there is.

import refit { Container, Content, Conversion, Merge, Part }
import ../../bench/workloads { Problem }

// Something that a part can be converted to.
pub data Form { content: Content, loss: Int }

// `amount` is what's used of the container's one total.
data Point { loss: Int, amount: Int }

// Points in order of rising loss and falling amount.
type Frontier = List<Point>

// The keys count the parts under each limit, and then each merge's hosts and guests.
type Table = Map<List<Int>, Frontier>

// Every container has to have exactly one total, and no minimum. No amount may be negative.
pub fn floor(problem: Problem) -> Int {
  var merge_sets: List<List<Merge>> = [[]]
  for merge in problem.merges {
    merge_sets.append(merge_sets.map(others => others + [merge]))
  }

  losses = problem.containers.flat_map(container => {
    merge_sets.filter_map(merges => floor_with(problem, container, merges))
  })

  losses.min() else panic("the item has a plan")
}

// Returns every form of a part. No workload gains by using a conversion twice on one part.
pub fn forms(content: Content, conversions: [Conversion]) -> List<Form> {
  // A set of conversions has a bit for each, and ends in different content in different orders.
  var by_set = List.filled(1 << conversions.size, List<Form>())
  by_set[0].push(Form { content, loss: 0 })
  for set in 0..by_set.size {
    for form in copy by_set[set] {
      for at, conversion in conversions {
        if (set >> at) % 2 == 1 { continue }
        converted = conversion.apply(form.content) else continue
        by_set[set + (1 << at)].push_unique(Form {
          content: converted,
          loss: form.loss + conversion.loss,
        })
      }
    }
  }

  by_set.flat_map(found => found)
}

// Returns the property that the container limits the total of, and that limit.
pub fn total_limit(container: Container) -> (Text, Int) {
  totals = container.limits.filter_map(limit => {
    if limit.rule is :total_at_most(property, most) { some((copy property, most)) } else { none }
  })

  [only] = totals else panic("a workload's container has one total")
  only
}

// Covers the plans that use just these merges.
fn floor_with(problem: Problem, container: Container, merges: [Merge]) -> Int? {
  (_, most_amount) = total_limit(container)
  most_counts = container.limits.map(limit => {
    if limit.rule is :at_most_parts(most) { Int(most) } else { 0 }
  }) + merges.flat_map(merge => [1, merge.most_guests else 0])

  var table = Table()
  table[most_counts.map(_ => 0)] = [Point { loss: 0, amount: 0 }]
  for part in problem.item.parts {
    var next = Table()
    for added, steps in choices(problem, container, merges, part) {
      for counts, frontier in table {
        sums = List.filled_by(counts.size, at => counts[at] + added[at])
        if List.filled_by(sums.size, at => sums[at] > most_counts[at]).has(true) { continue }
        edit best = next.get_or_insert(sums, [])
        for step in steps { best = joined(best, frontier, step, most_amount) }
      }
    }

    table = next
  }

  losses = table.filter_map((counts, frontier) => {
    has_hosts = counts[container.limits.size..].chunks(2).all(pair => pair[0] == 1)
    if has_hosts { frontier.first()?.loss } else { none }
  })

  losses.min()
}

// Returns the table for one part by itself.
fn choices(problem: Problem, container: Container, merges: [Merge], part: Part) -> Table {
  (property, _) = total_limit(container)
  zeros = List.filled(container.limits.size + 2 * merges.size, 0)
  var table = Table()
  if part.need is :optional(loss) { offer(edit table, zeros, loss, 0) }

  for form in forms(part.content, problem.conversions) {
    if counts_if_sent(problem, container, form.content, copy zeros) is some(counts) {
      offer(edit table, counts, form.loss, stated(form.content, property))
    }

    for at, merge in merges {
      hosts = container.limits.size + 2 * at
      if merge.takes(form.content) {
        var counts = zeros
        if merge.most_guests is not none { counts[hosts + 1] = 1 }
        amount = if merge.adds.has(property) { stated(form.content, property) } else { 0 }
        offer(edit table, counts, form.loss + merge.loss_per_guest, amount)
      }

      start = merge.start(form.content) else continue
      var counts = counts_if_sent(problem, container, start, copy zeros) else continue
      counts[hosts] = 1
      offer(edit table, counts, form.loss + merge.loss, stated(start, property))
    }
  }

  table
}

pub fn stated(content: Content, property: Str) -> Int {
  content.number(property) else panic("a workload's parts state their amounts")
}

// Returns none if the container won't have the part. It doesn't count toward a limit that the whole
// item is within, which would only make the table larger.
fn counts_if_sent(
  problem: Problem,
  container: Container,
  content: Content,
  take counts: List<Int>,
) -> List<Int>? {
  if not container.admits(content) { return none }

  for at, limit in container.limits {
    can_bind = limit.rule is :at_most_parts(most) and most < problem.item.parts.size
    if can_bind and limit.applies_to(content) { counts[at] = 1 }
  }

  counts
}

fn offer(edit table: Table, take counts: List<Int>, loss: Int, amount: Int) {
  edit best = table.get_or_insert(counts, [])
  best = joined(best, [Point { loss: 0, amount: 0 }], Point { loss, amount }, Int.max_value())
}

// Returns the best points among `kept`, and among `moved` once `step` is added to each.
fn joined(kept: [Point], moved: [Point], step: Point, most_amount: Int) -> Frontier {
  var frontier = Frontier(), at = 0
  for from in moved {
    point = Point { loss: from.loss + step.loss, amount: from.amount + step.amount }
    if point.amount > most_amount { continue }
    while at < kept.size and (kept[at].loss, kept[at].amount) <= (point.loss, point.amount) {
      extend(edit frontier, kept[at])
      at += 1
    }

    extend(edit frontier, point)
  }

  for point in kept[at..] { extend(edit frontier, point) }
  frontier
}

fn extend(edit frontier: Frontier, point: Point) {
  if frontier.last() is some(last) and last.amount <= point.amount { return }
  frontier.push(point)
}
