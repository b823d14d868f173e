fn totals(low: Int, high: Int) -> Totals {
  Totals { low: big.Integer.from_int(low), high: big.Integer.from_int(high) }
}

test "a move is material from exactly the percentage, up or down" {
  sign = each(1, -1)
  expect status_of(totals(1000, 1000), totals(sign * 50, 0), 5) == :material
  expect status_of(totals(1000, 1000), totals(0, sign * 50), 5) == :material
  expect status_of(totals(1001, 1001), totals(sign * 50, sign * 50), 5) == :changed
}

test "each total is judged against its own issued value" {
  expect status_of(totals(100, 1000), totals(5, 5), 5) == :material
  expect status_of(totals(100, 1000), totals(0, 49), 5) == :changed
}

test "any move from 0 is material, and a total that stays at 0 isn't" (percent: Percent) {
  expect status_of(totals(0, 1000), totals(1, 0), percent) == :material
  expect status_of(totals(0, 0), totals(0, 0), percent) == :unchanged
  expect status_of(totals(0, 1000), totals(0, 1), percent)
    == if percent == 0 { :material } else { :changed }
}
