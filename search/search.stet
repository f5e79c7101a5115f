// Finds the least damaging draft among all the containers. README.md, in this folder, says how the
// search fits together.

import ./budget { Budget, OutOfWork }
import ./drafts { Draft, Job }
import ./menus { Menu, menus_for }
import ./tallies { Tally }
import ./weights { Weights }

// Ties get a limited effort, since settling the last of them can take far longer than finding the
// least loss did.
const widest_sweep_for_ties = 256

pub type Outcome =
  | best(Draft)
  // There's no plan.
  | impossible
  // No draft is known to be the best until more routes are listed.
  | needs_routes
  // The budget ran out. This has the best draft that had been found by then.
  | unfinished(Draft?)

pub fn best_draft(job: Job, edit budget: Budget) -> Outcome {
  claim if result is :best(draft) | :unfinished(some(draft)) { draft.keeps_required(job) }

  var best: Draft? = none
  ceiling = job.unlisted_loss().map(loss => i128(loss)) else i128.max_value()
  improve(job, Weights { loss: 1 }, ceiling, edit best, edit budget) catch OutOfWork(_) {
    return :unfinished(best.map(draft => tidy(job, draft)))
  }

  ties = Weights.with_ties(job)
  cost = best.map(draft => ties.cost(job, draft)) else {
    return if job.has_all_routes() { :impossible } else { :needs_routes }
  }

  // Running out of work here leaves a tie unsettled, but the loss is still the least.
  improve(job, ties, cost, edit best, edit budget, widest_sweep_for_ties) catch OutOfWork(_) {}
  :best(tidy(job, best else panic("a draft is only replaced by a better one")))
}

pub fn has_draft(job: Job, edit budget: Budget) -> Bool fails OutOfWork {
  // With no weights, all drafts cost the same, so the search ends at the first.
  var found: Draft? = none
  improve(job, Weights {}, i128.max_value(), edit found, edit budget)
  found is not none
}

// Looks for the cheapest draft below `ceiling`. It sweeps each menu narrowly at first, and then
// more and more widely until that was exhaustive. The narrow sweeps soon find a good draft, which
// rules out most of what the wide ones would try.
fn improve(
  job: Job,
  weights: Weights,
  take ceiling: i128,
  edit best: Draft?,
  edit budget: Budget,
  widest: Int = Int.max_value(),
) {
  proved require if best is some(draft) { draft.keeps_required(job) }
  claim if best is some(draft) { draft.keeps_required(job) }

  var open = List<Menu>()
  for container in 0..job.containers.size {
    open.append(menus_for(job, container, weights, edit budget))
  }

  var width = 1
  while not open.is_empty() and width <= widest {
    invariant every menu in open { menu.keeps_required(job) }

    var unsettled = List<Menu>()
    for swept in take open {
      var menu = swept
      container_cost = weights.container_cost(job, menu.container)
      while menu.branches.solution_below(ceiling - container_cost, width, edit budget)
          is some(found) {
        best = menu.draft(found.picks)
        ceiling = container_cost + found.cost
      }

      if not menu.branches.open.is_empty() { unsettled.push(menu) }
    }

    open = unsettled
    width *= 4
  }
}

// Leaves out every change that no limit calls for. A search that wasn't exhaustive may have some.
fn tidy(job: Job, take draft: Draft) -> Draft {
  claim if (old draft).keeps_required(job) { result.keeps_required(job) }

  loop {
    before = copy draft
    var tally = Tally.of(job, draft)

    // This goes stale if anything changes, but then there's another round.
    with_needs = tally.broken_with_needs(job, draft)
    for part in 0..draft.assignments.size {
      for change in 0..job.change_count(part, draft.assignments[part]) {
        var trial = tally.cut_short(job, draft, part, change)
        if not trial.is_acceptable(job) { trial = tally.without(job, draft, part, change) }
        if trial.is_acceptable(job) and with_needs.get(part) is some(broken) {
          if not broken.is_empty() { break }
          trial = tally.with_needs(job, draft, part)
        }

        if trial.is_acceptable(job) {
          tally.adopt(job, draft, trial)
          trial.apply_to(edit draft)
          break
        }
      }
    }

    for container in 0..job.containers.size {
      if job.is_own(draft.container) or not job.is_own(container) { continue }
      if job.containers[container].accepts(draft.contents(job)) { draft.container = container }
    }

    if draft == before { return draft }
  }
}
