// A real cluster gives an audit nothing to find, so these tests tamper with its disks.
import ./helpers { gas, revision_of, write }
import ./node { Node }

const first_id = EntryId { office: 0, number: 1 }

fn history(use: Size) -> Ledger {
  var ledger = Ledger()
  write(edit ledger, 0, revision_of(gas(:use), 1, 5, use))
  write(edit ledger, 0, revision_of(gas(:factor), 1, 5, 2))
  ledger
}

fn running(office: Office, ledger: Ledger) -> Machine { :up(Node.start(office, ledger.entries)) }

test "offices may be down or behind" {
  entries = history(10).entries
  expect audit([:down(entries), running(1, history(10)), running(2, Ledger())], entries).is_empty()
}

test "an entry that its own office has lost is found" {
  expect audit([:down([])], history(10).entries[..1]) == [:lost(first_id)]
}

test "an id that was used twice is found" {
  expect audit([running(0, history(11))], history(10).entries + history(11).entries)
    == [:lost(first_id)]
}

test "an altered entry is found, and so are the totals that it changes" {
  expect audit([running(0, history(10)), running(1, history(11))], history(10).entries)
    == [:altered(1, first_id), :totals_differ(0, 1)]
}

test "a report whose totals don't follow from its knowledge is found" {
  var ledger = history(10)
  write(edit ledger, 0, :report(draft(history(11), "Q1", Span { first: 1, last: 5 })))
  expect audit([running(0, ledger)], ledger.entries) == [:rerun_differs(0, 0, "Q1")]
}
