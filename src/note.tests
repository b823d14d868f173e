import ./entries { Quantity }
import ./helpers { gas, revision_of, write }
import ./lineage { draft_restatement }
import ./reports { draft, issued_in }

// Each of these gives a figure of gas a value, from a first day to a last.
type Change = (Quantity, Int, Int, Int)

fn apply(edit ledger: Ledger, changes: [Change]) {
  for (quantity, first, last, value) in changes {
    write(edit ledger, 0, revision_of(gas(quantity), first, last, value))
  }
}

// Reports days 1 to 10 after the earlier changes, and restates them after the later ones.
fn rows(earlier: [Change], later: [Change]) -> List<Text> {
  var ledger = Ledger()
  apply(edit ledger, earlier)
  write(edit ledger, 0, :report(draft(ledger, "Q1", Span { first: 1, last: 10 })))
  apply(edit ledger, later)
  write(edit ledger, 0, :report(draft_restatement(ledger, issued_in(ledger)[0], "Q1b")))
  note = note_of(ledger, issued_in(ledger)[1]) else panic("a restatement has a note")
  note.rows.map(row => "{row.cause.name} {row.change.low} {row.change.high}")
}

test "a day that had a use of 0 isn't added, and one that had no use is" {
  expect rows([(:use, 1, 1, 0), (:factor, 1, 20, 7)], [(:use, 1, 20, 2)])
    == ["added 126 126", "use 14 14"]
}

test "rows that cancel each other are kept, and one that comes to 0 by itself isn't" {
  earlier: List<Change> = [(:use, 1, 2, 10), (:factor, 1, 2, 2)]
  expect rows(earlier, [(:use, 1, 2, 20), (:factor, 1, 2, 1)]) == ["use 40 40", "factor -40 -40"]
  expect rows(earlier, [(:use, 1, 1, 11), (:use, 2, 2, 9)]).is_empty()
}

test "the largest figures can fall to 0" {
  most = Int.max_value()
  expect rows(
    [(:use, 1, 10, most), (:factor, 1, 10, most)],
    [(:use, 1, 10, 0), (:factor, 1, 10, 0)],
  ) == ["use -850705917302346158473969077842325012490 -850705917302346158473969077842325012490"]
}
