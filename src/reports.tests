import ./entries { Series }
import ./helpers { gas, merge, revision_of, write }

const first_days = Span { first: 1, last: 10 }

test "a report reruns the same at another office, after its figures have been revised" {
  var north = Ledger(), south = Ledger()
  write(edit south, 1, revision_of(gas(:factor), 1, 5, 9))  // North hasn't heard of this yet.
  write(edit north, 0, revision_of(gas(:use), 1, 10, 100))
  write(edit north, 0, revision_of(gas(:factor), 1, 10, 2))
  write(edit north, 0, :report(draft(north, "Q1", first_days)))
  write(edit north, 0, revision_of(gas(:use), 1, 10, 200))
  expect find_report(south, 0, "Q1") is none

  merge(edit south, north)
  issued = find_report(south, 0, "Q1") else panic("the report was merged")
  expect issued_in(south) == [issued]
  expect issued.report.totals.low.to_int() == 2000 and issued.report.totals.high.to_int() == 2000
  expect rerun(south, issued) == issued.report.totals
  expect draft(south, "now", first_days).totals.high.to_int() == 11_000
}

test "a report is found by its issuer and its name" {
  var ledger = Ledger()
  write(edit ledger, 0, :report(draft(ledger, "Q1", first_days)))
  expect find_report(ledger, 0, "Q1") is not none
  expect find_report(ledger, 1, "Q1") is none and find_report(ledger, 0, "Q2") is none
}

test "a report covers each source once" {
  var ledger = Ledger()
  write(edit ledger, 0, revision_of(Series { source: "grid", quantity: :use }, 1, 1, 5))
  write(edit ledger, 0, revision_of(gas(:use), 1, 1, 5))
  write(edit ledger, 0, revision_of(gas(:factor), 1, 1, 5))
  expect draft(ledger, "Q1", first_days).sources == ["gas", "grid"]
}
