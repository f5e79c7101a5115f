test "a budget can be spent to the last unit, and no further" {
  var budget = Budget { left: 5 }
  budget.spend(2)
  expect budget.spend(4) fails OutOfWork {}
  budget.spend(3)
  expect budget.left == 0
}
