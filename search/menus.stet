// Lists what could be done with each part in one container, as a knapsack problem.

import ../model/content { Content }
import ../model/limits { Container }
import ./drafts { Assignment, Draft, Job }
import ./knapsack { Choice, Knapsack }

// Turns the ways that plans are compared into one cost. A unit of loss outweighs any drops, and a
// drop outweighs any number of steps, so those two only settle ties.
pub data Weights { loss: i128, drop: i128, step: i128 }

// A knapsack's groups are the parts, and `assignments` says what each of its choices stands for.
pub data Menu {
  container: Size,
  container_cost: i128,
  assignments: List<List<Assignment>>,
  knapsack: Knapsack,
}

type Entry { assignment: Assignment, shares: List<i128> }

pub fn Weights.of(job: Job) -> Weights {
  part_count = i128(job.item.parts.size)
  most_drops = part_count * (part_count + 1) / 2
  most_steps = job.routes.sum(routes => i128(routes[routes.size - 1].conversions.size))
  Weights { loss: (most_drops + 1) * (most_steps + 1), drop: most_steps + 1, step: 1 }
}

// An earlier part costs more to drop, so that the first of several equal tracks is the one to stay.
fn Weights.cost(self, job: Job, part: Size, assignment: Assignment) -> i128 {
  drops = if assignment.role is :dropped { job.item.parts.size - part } else { 0 }
  steps = job.routes[part][assignment.route].conversions.size
  @loss * job.part_loss(part, assignment) + @drop * drops + @step * steps
}

// Returns none if there's a part that nothing can be done with.
pub fn Menu.of(job: Job, container: Size, weights: Weights) -> Menu? {
  limits = job.containers[container].limits
  var assignments = List<List<Assignment>>(), groups = List<List<Choice>>()
  for part in 0..job.item.parts.size {
    entries = entries_for(job, job.containers[container], part)
    assignments.push(entries.map(entry => entry.assignment))
    groups.push(entries.map(entry => {
      Choice { cost: weights.cost(job, part, entry.assignment), shares: entry.shares }
    }))
  }

  Menu {
    container,
    container_cost: weights.loss * job.container_loss(container),
    assignments,
    knapsack: try Knapsack.of(groups, limits.map(limit => limit.capacity())),
  }
}

fn entries_for(job: Job, container: Container, part: Size) -> List<Entry> {
  var entries = List<Entry>()
  for position, route in job.routes[part] {
    shares = shares_of(container, route.content) else continue
    entries.push(Entry { assignment: Assignment { route: position, role: :carried }, shares })
  }

  if job.item.parts[part].need is :optional(_) {
    shares = List.filled(container.limits.size, i128(0))
    entries.push(Entry { assignment: Assignment { role: :dropped }, shares })
  }

  entries
}

// Returns a part's share of each limit, or none if one of them doesn't admit it.
fn shares_of(container: Container, content: Content) -> List<i128>? {
  if not container.admits(content) { return none }
  container.limits.map(limit => i128(limit.share(content)))
}

pub fn Menu.draft(self, picks: [Size]) -> Draft {
  assignments = List.filled_by(@assignments.size, part => @assignments[part][picks[part]])
  Draft { container: @container, assignments }
}
