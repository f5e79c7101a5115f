// Finds the least damaging draft among all the containers.

import ./drafts { Draft, Job }
import ./menus { Weights, menus_for }

// Returns none if no draft meets the limits.
pub fn best_draft(job: Job) -> Draft? { cheapest(job, Weights.of(job)) }

// With no weights, all drafts cost the same, so the search ends at the first.
pub fn has_draft(job: Job) -> Bool {
  cheapest(job, Weights { loss: 0, drop: 0, step: 0 }) is not none
}

fn cheapest(job: Job, weights: Weights) -> Draft? {
  var best: Draft? = none, ceiling = i128.max_value()
  for container in preferred_order(job) {
    for menu in menus_for(job, container, weights) {
      solution = menu.knapsack.solve(ceiling - menu.container_cost) else continue
      best = menu.draft(solution.picks)
      ceiling = menu.container_cost + solution.cost
    }
  }

  best
}

// A tie goes to the item's own container, and then to the one that's listed first.
fn preferred_order(job: Job) -> List<Size> {
  positions = List.filled_by(job.containers.size, position => Size(position))
  positions.sorted_by(position => job.containers[position].name != job.item.container)
}
