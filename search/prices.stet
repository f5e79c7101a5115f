// A lower bound on a knapsack's cost, by Lagrangian relaxation. Put a price on each capacity, let
// each group pick what's cheapest at those prices, and refund the room that there is. No solution
// costs less than that. This holds for any prices that aren't negative, so poor ones can only make
// the search slower.

import ./budget { Budget, list_work }
import ./knapsack { Choice }
import ./simplex { Column, best_prices }

// `rest[i]` is the least that the groups from i on cost at these prices, and `margin` is more than
// rounding can have added to a bound.
pub type Prices { per_row: List<F64>, rest: List<F64>, margin: F64 }

// Looks for the prices that give the highest bound, or for any that put it well above `ceiling`.
pub fn Prices.find(
  groups: [List<Choice>],
  capacities: [i128],
  ceiling: i128,
  edit budget: Budget,
) -> Prices {
  budget.spend(groups.sum(group => group.size) * list_work)

  // The simplex method wants numbers near 1.
  cost_scale = 2.0 * F64(ceiling)
  scales = List.filled_by(capacities.size, row => {
    max(1.0, groups.sum(group => largest(group.map(choice => F64(choice.shares[row]).abs()))))
  })

  columns = groups.map(group => group.map(choice => {
    Column { cost: F64(choice.cost) / cost_scale, shares: scaled(choice.shares, scales) }
  }))

  prices = best_prices(columns, scaled(capacities, scales), edit budget)
  Prices.at(List.filled_by(prices.size, row => prices[row] * cost_scale / scales[row]), groups)
}

fn Prices.at(per_row: [F64], groups: [List<Choice>]) -> Prices {
  var rest: List<F64> = [0.0], least = 0.0, magnitude = 0.0
  for group in reverse groups {
    least -= largest(group.map(choice => -F64(choice.cost) - worth(choice.shares, per_row)))
    rest.push(least)
    magnitude += largest(group.map(choice => {
      F64(choice.cost) + worth(choice.shares.map(share => share.abs()), per_row)
    }))
  }

  operations = F64(groups.size + per_row.size + 8)
  Prices { per_row, rest: rest.reversed(), margin: 4.0 * operations * F64.epsilon() * magnitude }
}

// Returns a cost that no solution is below, if it has spent `cost` on the groups before `at`. The
// room that's left mustn't be outside what the other groups could take.
pub fn Prices.bound(self, at: Size, cost: i128, room: [i128]) -> F64 {
  F64(cost) + @rest[at] - worth(room, @per_row) - @margin
}

fn worth(amounts: [i128], prices: [F64]) -> F64 {
  var total = 0.0
  for row, amount in amounts { total += F64(amount) * prices[row] }
  total
}

fn scaled(amounts: [i128], scales: [F64]) -> List<F64> {
  List.filled_by(amounts.size, row => F64(amounts[row]) / scales[row])
}

fn largest(amounts: [F64]) -> F64 {
  amounts.max_by(amount => amount) else panic("no group is empty")
}
