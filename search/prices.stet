// A lower bound on a knapsack's cost, by Lagrangian relaxation. Put a price on each capacity, let
// each group pick what's cheapest at those prices, and refund the room that there is. No solution
// costs less than that. This holds for any prices that aren't negative, so poor ones can only make
// the search slower.

import ./budget { Budget, list_work }
import ./knapsack { Choice }
import ./simplex { Column, best_prices }

// At the best prices, some of a group's choices cost the same. If many groups are alike, the bound
// then can't tell whether a state has taken too many of one choice. It can if one price is a little
// lower or higher, so each is also tried with these fractions of it added.
const nudges = [-0.01, 0.01]

// `rest[i]` is the least that the groups from i on cost at some prices, and `margin` is more than
// rounding can have added to a bound.
type Floor { rest: List<F64>, margin: F64 }

// The floor when `extra` is added to one row's price.
type Nudged { row: Size, extra: F64, floor: Floor }

pub type Prices { per_row: List<F64>, floor: Floor, nudged: List<Nudged> }

// Looks for the prices that give the highest bound, or for any that put it well above `ceiling`.
pub fn Prices.find(
  groups: [List<Choice>],
  capacities: [i128],
  ceiling: i128,
  edit budget: Budget,
) -> Prices {
  budget.spend(groups.sum(group => group.size) * list_work)

  // The simplex method wants numbers near 1.
  cost_scale = 2.0 * F64(ceiling)
  scales = List.filled_by(capacities.size, row => {
    max(1.0, groups.sum(group => largest(group.map(choice => F64(choice.shares[row]).abs()))))
  })

  columns = groups.map(group => group.map(choice => {
    Column { cost: F64(choice.cost) / cost_scale, shares: scaled(choice.shares, scales) }
  }))

  prices = best_prices(columns, scaled(capacities, scales), edit budget)
  per_row = List.filled_by(prices.size, row => prices[row] * cost_scale / scales[row])

  var nudged = List<Nudged>()
  for row, price in per_row {
    if price == 0.0 { continue }
    for nudge in nudges {
      budget.spend(groups.sum(group => list_work + group.size * per_row.size))
      var others = copy per_row
      others[row] += nudge * price
      nudged.push(Nudged { row, extra: others[row] - price, floor: Floor.at(others, groups) })
    }
  }

  Prices { floor: Floor.at(per_row, groups), per_row, nudged }
}

fn Floor.at(per_row: [F64], groups: [List<Choice>]) -> Floor {
  var rest: List<F64> = [0.0], least = 0.0, magnitude = 0.0
  for group in reverse groups {
    least -= largest(group.map(choice => -F64(choice.cost) - worth(choice.shares, per_row)))
    rest.push(least)
    magnitude += largest(group.map(choice => {
      F64(choice.cost) + worth(choice.shares.map(share => share.abs()), per_row)
    }))
  }

  operations = F64(groups.size + per_row.size + 8)
  Floor { rest: rest.reversed(), margin: 4.0 * operations * F64.epsilon() * magnitude }
}

// Returns a cost that no solution is below, if it has spent `cost` on the groups before `at`. The
// room that's left mustn't be outside what the other groups could take.
pub fn Prices.bound(self, at: Size, cost: i128, room: [i128]) -> F64 {
  var rest = @floor.rest[at] - @floor.margin
  for Nudged { row, extra, floor } in @nudged {
    rest = max(rest, floor.rest[at] - floor.margin - extra * F64(room[row]))
  }

  F64(cost) + rest - worth(room, @per_row)
}

fn worth(amounts: [i128], prices: [F64]) -> F64 {
  var total = 0.0
  for row, amount in amounts { total += F64(amount) * prices[row] }
  total
}

fn scaled(amounts: [i128], scales: [F64]) -> List<F64> {
  List.filled_by(amounts.size, row => F64(amounts[row]) / scales[row])
}

fn largest(amounts: [F64]) -> F64 {
  amounts.max_by(amount => amount) else panic("no group is empty")
}
