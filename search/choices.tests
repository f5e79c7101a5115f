// Helpers for the tests of knapsacks and their prices.

import ./knapsack { Choice }

pub fn take_or_leave(share: i128, cost_to_leave: i128) -> List<Choice> {
  [Choice { cost: 0, shares: [share] }, Choice { cost: cost_to_leave, shares: [0] }]
}
