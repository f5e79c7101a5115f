// A sweep is one try at solving a knapsack. It works out the terms that bound the cost, and then
// decides the choosers, either singly (layers.stet) or in bundles (bundles.stet).

part of knapsack

// A sweep with links seldom has to be this wide.
const crowded_width = 1024

// If a sweep was exhaustive, there's no solution below its own, or below its ceiling if it has
// none, and that's its `floor`. There's none below the floor in any case.
pub data Sweep { solution: Solution?, floor: i128, is_exhaustive: Bool }

// What a sweep goes by. `ceiling` is the cost that it was asked to get below. `cutoff` may be
// lower, so as to rule out more states, but every solution that's below the ceiling is below it
// too.
type Terms { ceiling: i128, cutoff: i128, prices: Prices }

// Looks for the cheapest solution that costs less than `ceiling`, with at most `width` states at a
// time.
pub fn Knapsack.sweep(self, width: Size, ceiling: i128, edit budget: Budget) -> Sweep {
  terms = @terms(ceiling, edit budget) else return Sweep.exhaustive(none, ceiling)
  match @batches(width, terms, edit budget) {
    some(batches) => @decide_in_bundles(batches, width, ceiling, edit budget)
    none => @decide_singly(width, terms, edit budget)
  }
}

// Tries to show that a sweep which wasn't exhaustive missed nothing, and returns it as exhaustive
// if so. If many choosers are alike, there are countless solutions as good, and each has its own
// debts. It can be far less work to show that none would be better even if there were no links.
fn Knapsack.confirm(
  self,
  take sweep: Sweep,
  width: Size,
  ceiling: i128,
  edit budget: Budget,
) -> Sweep {
  if sweep.is_exhaustive or @tangle.is_empty() or width < crowded_width { return sweep }

  unlinked = Knapsack { ..self, links: Links {}, tangle: Tangle {} }
  check = unlinked.sweep(width, sweep.solution?.cost else ceiling, edit budget)
  if not check.is_exhaustive or check.solution is not none { return sweep }
  Sweep.exhaustive(sweep.solution, ceiling)
}

fn Sweep.exhaustive(take solution: Solution?, ceiling: i128) -> Sweep {
  Sweep { floor: solution?.cost else ceiling, solution, is_exhaustive: true }
}

// Returns none if it's plain that there's no solution below the ceiling.
fn Knapsack.terms(self, ceiling: i128, edit budget: Budget) -> Terms? {
  all = @remaining[0]
  if all.least_cost >= ceiling or not is_within(all.least_shares, @capacities) { return none }

  // Once the bound passes what the dearest choices cost, it has shown that nothing fits. And if
  // costs only go up in steps, a better solution has to be a whole step better.
  var step: i128 = 0
  for chooser in @choosers {
    for choice in chooser.choices {
      step = common_divisor(step, (choice.cost - chooser.choices[0].cost).abs())
    }
  }

  dearest = min(ceiling - 1, @choosers.sum(chooser => largest(chooser.costs())))
  cutoff = dearest - (dearest - all.least_cost) % max(step, 1) + 1
  choices = @choosers.map(chooser => chooser.choices)
  Terms { ceiling, cutoff, prices: Prices.find(choices, @capacities, cutoff, @tangle, edit budget) }
}

fn common_divisor(take a: i128, take b: i128) -> i128 {
  while b != 0 { (a, b) = (b, a % b) }
  a
}
