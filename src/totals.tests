import ./calendar { earliest_day, latest_day }
import ./helpers { gas, merge, revision_of, write }
import ./ledger { Ledger }

fn gas_totals(ledger: Ledger, first: Day, last: Day) -> Text {
  totals = totals_of(ledger.figures, ["gas"], Span { first, last })
  "{totals.low} {totals.high}"
}

test "the low and high totals differ only by the disputed days" {
  var north = Ledger(), south = Ledger()
  write(edit north, 0, revision_of(gas(:use), 1, 10, 100))
  write(edit north, 0, revision_of(gas(:factor), 1, 6, 2))
  write(edit south, 1, revision_of(gas(:factor), 5, 10, 3))
  write(edit south, 1, revision_of(gas(:use), 6, 6, 50))
  merge(edit north, south)
  expect gas_totals(north, 1, 4) == "800 800"
  expect gas_totals(north, 5, 5) == "200 300"
  expect gas_totals(north, 6, 6) == "100 300"  // Both figures are disputed.
  expect gas_totals(north, -5, 20) == "2300 2600"
}

test "a day that lacks its use or its factor adds nothing" {
  var ledger = Ledger()
  write(edit ledger, 0, revision_of(gas(:use), 1, 2, 100))
  write(edit ledger, 0, revision_of(gas(:factor), 2, 3, 7))
  expect gas_totals(ledger, 0, 4) == "700 700"
}

test "the largest figures over the whole calendar add up exactly" {
  var ledger = Ledger()
  write(edit ledger, 0, revision_of(gas(:use), earliest_day, latest_day, Int.max_value()))
  write(edit ledger, 0, revision_of(gas(:factor), earliest_day, latest_day, Int.max_value()))
  exact = "310713956000302166786428650913825393374378825"  // (2^63 - 1)^2 * 3,652,425
  expect gas_totals(ledger, earliest_day, latest_day) == "{exact} {exact}"
}
