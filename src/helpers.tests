// The offices that tests use, and short ways to write revisions.
import ./calendar { Day, Span }
import ./entries { Body, Entry, Quantity, Reason, Revision, Series, SharedEntry }
import ./knowledge { Office }
import ./ledger { Ledger }
import ./timeline { Amount }

pub const names: List<Text> = ["hq", "north", "south"]

pub fn gas(quantity: Quantity) -> Series { Series { source: "gas", quantity } }

pub fn revision_of(
  series: Series,
  first: Day,
  last: Day,
  value: Amount,
  reason: Reason = "",
) -> Body {
  :revision(Revision { series, span: Span { first, last }, value, reason })
}

// Writes an entry in an office's own ledger.
pub fn write(edit ledger: Ledger, office: Office, body: Body) -> ignorable SharedEntry {
  entry = Frozen.of(Entry { office, seen: ledger.known, body })
  expect ledger.accept(entry)
  entry
}

pub fn merge(edit ledger: Ledger, other: Ledger) {
  for entry in other.entries { _ = ledger.accept(entry) }
}
