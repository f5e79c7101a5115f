// Finds the best prices for a knapsack's capacities, which are the dual of the linear program in
// which choices may be mixed. It uses Dantzig-Wolfe decomposition: the program mixes whole
// solutions, so it has just a row for each capacity and one that makes the mix add up to 1, and the
// next solution to bring in is whichever is cheapest at the current prices.

import ./budget { Budget }
import ./links { Side }
import ./tangles { Tangle }
import ./tolls { Tolls, premium_of }

const tolerance = 1e-11

// The method usually ends far sooner. If rounding makes it cycle, the best prices so far will do.
const most_pivots_per_row = 200

pub data Column { cost: F64, shares: List<F64>, side: Side = :carried }

// The columns that are in the mix: their costs, how much there is of each, and their inverse.
type Basis { costs: List<F64>, amounts: List<F64>, inverse: List<List<F64>> }

// No price is negative. It doesn't look for prices that put the bound above 1.
pub fn best_prices(
  choosers: [List<Column>],
  capacities: [F64],
  tangle: Tangle,
  edit budget: Budget,
) -> List<F64> {
  rows = capacities.size
  pivot_work = (choosers.sum(chooser => chooser.size) + rows) * (rows + 1)
  var basis = Basis.start(rows), best = List.filled(rows, 0.0), best_bound = -F64.infinity()
  for _ in 0..most_pivots_per_row * rows {
    budget.spend(pivot_work)
    duals = basis.duals()
    if duals[..rows].find_where(dual => dual > tolerance) is some(row) {
      if basis.bring_in(Column { cost: 0.0, shares: unit(row, rows + 1) }) { continue }
      break
    }

    prices = duals[..rows].map(dual => max(0.0, -dual))
    (sides, excess) = cheapest_sides(choosers, prices, tangle, edit budget)
    column = cheapest(choosers, capacities, prices, sides)
    bound = column.cost + dot(column.shares[..rows], prices)
    if bound - excess > best_bound {
      best = prices
      best_bound = bound - excess
    }

    if bound >= duals[rows] - tolerance or not basis.bring_in(column) { break }
  }

  best
}

// Returns the side that each linked chooser should take at some prices, and how much more those
// cost than the tolls can show that they have to.
fn cheapest_sides(
  choosers: [List<Column>],
  prices: [F64],
  tangle: Tangle,
  edit budget: Budget,
) -> (List<Side>, F64) {
  if tangle.is_empty() { return ([], 0.0) }

  premiums = choosers.map(
    chooser => premium_of(
      chooser.map(choice => (choice.side, choice.cost + dot(choice.shares, prices)))
    )
  )
  tolls = Tolls.find(tangle, premiums, edit budget)
  sides = tolls.sides(tangle)
  var excess = -tolls.bound(tangle)
  for part, side in sides {
    if side is :carried { excess += premiums[part] }
  }

  (sides, excess)
}

// Takes each chooser's cheapest choice at some prices, on its side if it has one. The column has
// what that overfills each row by.
fn cheapest(choosers: [List<Column>], capacities: [F64], prices: [F64], sides: [Side]) -> Column {
  var total = Column { cost: 0.0, shares: capacities.map(capacity => -capacity) + [1.0] }
  for at, chooser in choosers {
    choice = chooser.min_by(choice => {
      (sides.get(at) != choice.side, choice.cost + dot(choice.shares, prices))
    }) else panic("no chooser is empty")

    total.cost += choice.cost
    for row, share in choice.shares { total.shares[row] += share }
  }

  total
}

// Starts with a made-up solution that costs 1 and just fits. Each row gets a different sliver of
// room, since ties between rows can make the method cycle.
fn Basis.start(rows: Size) -> Basis {
  Basis {
    costs: unit(rows, rows + 1),
    amounts: List.filled_by(rows, row => F64(row + 1) * 1e-13) + [1.0],
    inverse: List.filled_by(rows + 1, row => unit(row, rows + 1)),
  }
}

fn Basis.duals(self) -> List<F64> {
  var duals = List.filled(@costs.size, 0.0)
  for row, cost in @costs {
    for at, edit dual in duals { dual += cost * @inverse[row][at] }
  }

  duals
}

// Mixes in as much of a column as will go, in place of the one that runs out first. Returns false
// if none runs out, which only rounding can cause.
fn Basis.bring_in(edit self, column: Column) -> Bool {
  rates = @inverse.map(row => dot(row, column.shares))
  falling = List.filled_by(rates.size, row => Size(row)).filter(row => rates[row] > tolerance)
  leaving = falling.min_by(row => @amounts[row] / rates[row]) else return false

  pivot = @inverse[leaving].map(entry => entry / rates[leaving])
  amount = @amounts[leaving] / rates[leaving]
  for row, rate in rates {
    @amounts[row] -= rate * amount
    for at, edit entry in @inverse[row] { entry -= rate * pivot[at] }
  }

  @inverse[leaving] = pivot
  @amounts[leaving] = amount
  @costs[leaving] = column.cost
  true
}

fn unit(at: Size, size: Size) -> List<F64> {
  List.filled_by(size, row => if row == at { 1.0 } else { 0.0 })
}

fn dot(amounts: [F64], prices: [F64]) -> F64 {
  var total = 0.0
  for row, amount in amounts { total += amount * prices[row] }
  total
}
