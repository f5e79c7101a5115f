// A lower bound on a knapsack's cost, by Lagrangian relaxation. Put a price on each capacity, let
// each chooser pick what's cheapest at those prices, and refund the room that there is. No solution
// costs less than that. This holds for any prices that aren't negative, so poor ones can only make
// the search slower.

import ./budget { Budget, list_work }
import ./knapsack { Choice }
import ./simplex { Column, best_prices }
import ./tangles { Debts, Tangle }
import ./tolls { Surcharges, premium_of }

// At the best prices, some of a chooser's choices cost the same. If many choosers are alike, the
// bound then can't tell whether a state has taken too many of one choice. It can if one price is a
// little lower or higher, so each is also tried with these fractions of it added.
const nudges = [-0.01, 0.01]

// `rest[i]` is the least that the choosers from i on cost at some prices, and `margin` is more than
// rounding can have added to a bound. If there are links, they add the surcharges to that.
type Floor { rest: List<F64>, margin: F64, surcharges: Surcharges? }

// The floor when `extra` is added to one row's price.
type Nudged { row: Size, extra: F64, floor: Floor }

pub type Prices { per_row: List<F64>, floor: Floor, nudged: List<Nudged> }

// Looks for the prices that give the highest bound, or for any that put it well above `cutoff`.
pub fn Prices.find(
  choosers: [List<Choice>],
  capacities: [i128],
  cutoff: i128,
  tangle: Tangle,
  edit budget: Budget,
) -> Prices {
  budget.spend(choosers.sum(chooser => chooser.size) * list_work)

  // The simplex method wants numbers near 1.
  cost_scale = 2.0 * F64(cutoff)
  scales = List.filled_by(capacities.size, row => {
    max(1.0, choosers.sum(chooser => largest(chooser.map(choice => F64(choice.shares[row]).abs()))))
  })

  columns = choosers.map(chooser => chooser.map(choice => {
    Column {
      cost: F64(choice.cost) / cost_scale,
      shares: scaled(choice.shares, scales),
      side: choice.side,
    }
  }))

  prices = best_prices(columns, scaled(capacities, scales), tangle, edit budget)
  per_row = List.filled_by(prices.size, row => prices[row] * cost_scale / scales[row])

  var nudged = List<Nudged>()
  for row, price in per_row {
    if price == 0.0 { continue }
    for nudge in nudges {
      budget.spend(choosers.sum(chooser => list_work + chooser.size * per_row.size))
      var others = copy per_row
      others[row] += nudge * price
      nudged.push(Nudged {
        row,
        extra: others[row] - price,
        floor: Floor.at(others, choosers, tangle, edit budget),
      })
    }
  }

  Prices { floor: Floor.at(per_row, choosers, tangle, edit budget), per_row, nudged }
}

fn Floor.at(
  per_row: [F64],
  choosers: [List<Choice>],
  tangle: Tangle,
  edit budget: Budget,
) -> Floor {
  var rest: List<F64> = [0.0], least = 0.0, magnitude = 0.0
  for chooser in reverse choosers {
    least -= largest(chooser.map(choice => -F64(choice.cost) - worth(choice.shares, per_row)))
    rest.push(least)
    magnitude += largest(chooser.map(choice => {
      F64(choice.cost) + worth(choice.shares.map(share => share.abs()), per_row)
    }))
  }

  var surcharges: Surcharges? = none
  if not tangle.is_empty() {
    premiums = choosers.map(chooser => {
      premium_of(
        chooser.map(choice => (choice.side, F64(choice.cost) + worth(choice.shares, per_row)))
      )
    })

    surcharges = Surcharges.find(tangle, premiums, edit budget)
  }

  operations = F64(choosers.size + per_row.size + 8)
  Floor { rest: rest.reversed(), margin: 4.0 * operations * F64.epsilon() * magnitude, surcharges }
}

fn Floor.rest_from(self, tangle: Tangle, at: Size, debts: Debts) -> F64 {
  @rest[at] - @margin + (@surcharges.map(surcharges => surcharges.at(tangle, at, debts)) else 0.0)
}

// Returns the least that the choosers from `at` on cost with these debts, on each of the floors.
pub fn Prices.rests(self, tangle: Tangle, at: Size, debts: Debts) -> List<F64> {
  List.filled_by(1 + @nudged.size, floor => {
    if floor == 0 {
      @floor.rest_from(tangle, at, debts)
    } else {
      @nudged[floor - 1].floor.rest_from(tangle, at, debts)
    }
  })
}

// Returns a cost that no solution is below, if it has spent `cost` on the choosers that `rests`
// leaves out. The room that's left mustn't be outside what the other choosers could take.
pub fn Prices.bound(self, rests: [F64], cost: i128, room: [i128]) -> F64 {
  var rest = rests[0]
  for at, nudged in @nudged {
    rest = max(rest, rests[at + 1] - nudged.extra * F64(room[nudged.row]))
  }

  F64(cost) + rest - worth(room, @per_row)
}

// Returns how much more than its chooser's cheapest a choice can cost at these prices, if it has no
// links and is part of a solution below the cutoff.
pub fn Prices.leeway(self, tangle: Tangle, capacities: [i128], cutoff: i128) -> F64 {
  bound = @floor.rest_from(tangle, 0, Debts {}) - worth(capacities, @per_row)
  max(0.0, F64(cutoff - 1) - bound + @floor.margin)
}

// Returns the positions of a chooser's choices that are within the leeway.
pub fn Prices.hopeful(self, choices: [Choice], leeway: F64) -> List<Size> {
  costs = choices.map(choice => F64(choice.cost) + worth(choice.shares, @per_row))
  least = -largest(costs.map(cost => -cost))
  List.filled_by(choices.size, at => Size(at)).filter(at => costs[at] - least <= leeway)
}

fn worth(amounts: [i128], prices: [F64]) -> F64 {
  var total = 0.0
  for row, amount in amounts { total += F64(amount) * prices[row] }
  total
}

fn scaled(amounts: [i128], scales: [F64]) -> List<F64> {
  List.filled_by(amounts.size, row => F64(amounts[row]) / scales[row])
}

fn largest(amounts: [F64]) -> F64 {
  amounts.max_by(amount => amount) else panic("no chooser is empty")
}
