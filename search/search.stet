// Finds the least damaging draft among all the containers.

import ./drafts { Draft, Job }
import ./menus { Weights, menus_for }

// `rank` is the place of the draft's container in the preferred order.
type Found { draft: Draft, cost: i128, rank: Size }

// Returns none if no draft meets the limits.
pub fn best_draft(job: Job) -> Draft? { cheapest(job, Weights.of(job)) }

// With no weights, all drafts cost the same, so the search ends at the first.
pub fn has_draft(job: Job) -> Bool {
  cheapest(job, Weights { loss: 0, drop: 0, step: 0 }) is not none
}

// Sweeps each menu narrowly at first, and then more and more widely until that was exhaustive. The
// narrow sweeps soon find a good draft, which rules out most of what the wide ones would try.
fn cheapest(job: Job, weights: Weights) -> Draft? {
  order = preferred_order(job)
  var open = order.flat_map(container => menus_for(job, container, weights))
  var best: Found? = none, width = 1
  while not open.is_empty() {
    open.retain(menu => {
      rank = order.find(menu.container) else panic("every container is in the order")
      sweep = menu.knapsack.sweep(width, cost_to_beat(best, rank) - menu.container_cost)
      if sweep.solution is some(solution) {
        best = Found {
          draft: menu.draft(solution.picks),
          cost: menu.container_cost + solution.cost,
          rank,
        }
      }

      not sweep.is_exhaustive
    })

    width *= 4
  }

  best?.draft
}

fn cost_to_beat(best: Found?, rank: Size) -> i128 {
  found = best else return i128.max_value()
  if rank < found.rank { found.cost + 1 } else { found.cost }
}

// A tie goes to the item's own container, and then to the one that's listed first.
fn preferred_order(job: Job) -> List<Size> {
  positions = List.filled_by(job.containers.size, position => Size(position))
  positions.sorted_by(position => job.containers[position].name != job.item.container)
}
