// Turns the ways in which drafts are compared into one cost.

import ./drafts { Assignment, Draft, Job }

pub data Weights { loss: i128 = 0, drop: i128 = 0, step: i128 = 0, rank: i128 = 0 }

// Each weight outweighs any amount of those after it, so that they only settle its ties.
pub fn Weights.with_ties(job: Job) -> Weights {
  part_count = i128(job.item.parts.size)
  most_drops = part_count * (part_count + 1) / 2

  // A part may be merged after its longest route.
  most_steps = job.routes.sum(routes => {
    i128(routes.map(route => route.conversions.size).max() else panic("a part has a route")) + 1
  })

  step = 2 * i128(job.containers.size)
  drop = step * (most_steps + 1)
  Weights { loss: drop * (most_drops + 1), drop, step, rank: 1 }
}

// The item's own container ranks first, and then the others in the order that they're listed.
pub fn Weights.container_cost(self, job: Job, container: Size) -> i128 {
  rank = if job.is_own(container) { container } else { job.containers.size + container }
  @loss * job.container_loss(container) + @rank * rank
}

// An earlier part costs more to drop, so that the first of several equal tracks is the one to stay.
pub fn Weights.part_cost(self, job: Job, part: Size, assignment: Assignment) -> i128 {
  loss = @loss * job.part_loss(part, assignment)
  if assignment.role is :dropped { return loss + @drop * (job.item.parts.size - part) }
  loss + @step * job.change_count(part, assignment)
}

pub fn Weights.cost(self, job: Job, draft: Draft) -> i128 {
  var cost = @container_cost(job, draft.container)
  for part, assignment in draft.assignments { cost += @part_cost(job, part, assignment) }
  cost
}
