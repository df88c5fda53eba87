test "working is only cut short if it passes both the limit and a million moves" {
  expect budget_for(1_000_000, 0) == Int.max_value()
  expect budget_for(1 << 40, 1 << 40) == Int.max_value()
  expect budget_for(1_000_001, 0) == 10_000_000
  expect budget_for(2_000_001, 2_000_000) == 20_000_000
  expect budget_for(Int.max_value(), Size.largest()) == 50_000_000
}

test "a higher limit never has a lower budget" (working: Int, first: Size, second: Size) {
  expect budget_for(working, min(first, second)) <= budget_for(working, max(first, second))
}
