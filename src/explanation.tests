import ./entries { Series }
import ./helpers { gas, merge, revision_of, write }
import ./reports { draft, issued_in }

// Days 1 to 10 use 100 each at a factor of 2, and are reported.
fn reported() -> Ledger {
  var ledger = Ledger()
  write(edit ledger, 0, revision_of(gas(:use), 1, 10, 100))
  write(edit ledger, 0, revision_of(gas(:factor), 1, 10, 2))
  write(edit ledger, 0, :report(draft(ledger, "Q1", Span { first: 1, last: 10 })))
  ledger
}

fn effects(ledger: Ledger) -> List<Text> {
  explain(ledger, issued_in(ledger)[0]).changes.map(change => {
    span = change.now.span
    "{change.source} {span.first}-{span.last} {change.effect(:low)} {change.effect(:high)}"
  })
}

test "overlapping corrections are explained a piece at a time, inside the report's period" {
  var north = reported(), south = reported()
  write(edit north, 0, revision_of(gas(:factor), 3, 6, 1))
  write(edit south, 1, revision_of(gas(:factor), 5, 20, 3))
  merge(edit north, south)
  expect effects(north) == ["gas 3-4 -200 -200", "gas 5-6 -200 200", "gas 7-10 400 400"]
}

test "a revision that repeats a value, or was undone, restates nothing" {
  var ledger = reported()
  write(edit ledger, 0, revision_of(gas(:factor), 3, 6, 9))
  write(edit ledger, 0, revision_of(gas(:factor), 1, 8, 2))
  expect effects(ledger).is_empty()
}

test "a source that the report had never heard of is part of the restatement" {
  var ledger = reported()
  write(edit ledger, 0, revision_of(Series { source: "coal", quantity: :use }, 9, 12, 5))
  write(edit ledger, 0, revision_of(Series { source: "coal", quantity: :factor }, 9, 12, 7))
  expect effects(ledger) == ["coal 9-10 70 70"]
  expect explain(ledger, issued_in(ledger)[0]).totals.low.to_int() == 2070
}

test "a revision that repeats the old value is a cause, if it's one side of a new dispute" {
  var north = reported(), south = reported()
  repeated = write(edit north, 0, revision_of(gas(:factor), 3, 6, 2))
  raised = write(edit south, 1, revision_of(gas(:factor), 5, 6, 3))
  merge(edit north, south)
  expect effects(north) == ["gas 5-6 0 200"]
  causes = explain(north, issued_in(north)[0]).changes[0].causes()
  expect causes.map(cause => cause.id) == [repeated.id(), raised.id()]
}
