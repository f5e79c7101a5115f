import ./choices { take_or_leave }

fn root_bound(choosers: [List<Choice>], capacities: [i128], cutoff: i128 = 1000) -> F64 {
  var budget = Budget { left: Int.max_value() }
  prices = Prices.find(choosers, capacities, cutoff, Tangle {}, edit budget)
  prices.bound(prices.rests(Tangle {}, 0, Debts {}), 0, capacities)
}

test "the bound is what it would cost if an item could be taken in part" {
  // The first item is taken, along with 4/5 of another.
  choosers = [take_or_leave(6, 7), take_or_leave(5, 5), take_or_leave(5, 5)]
  expect 5.999 < root_bound(choosers, [10]) <= 6.0
}

test "it sees that two capacities can't both be met, though either could" {
  either = [Choice { cost: 0, shares: [1, 0] }, Choice { cost: 0, shares: [0, 1] }]
  expect root_bound(List.filled(5, either.map(choice => choice)), [2, 2]) > 1000.0
}

test "rounding doesn't lift the bound above a cost that can be reached" (seed: u32) {
  huge = i128(Int.max_value()) - seed
  choosers = [take_or_leave(huge, huge), take_or_leave(huge, huge)]
  expect root_bound(choosers, [huge], 2 * huge) <= F64(huge)
}
