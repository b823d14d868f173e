// What offices write and send to each other. An entry never changes once it's written.
import ./calendar { Span }
import ./knowledge { EntryId, Knowledge, Office }
import ./timeline { Amount }
import ./totals { Totals }

pub type Quantity = use | factor

// One daily figure, such as the use of gas or the emission factor of the grid.
pub data Series { source: Text, quantity: Quantity }

// Three digits could be the rest of a value that was written with a space, as in 12 500.
pub type Reason = Text where not begins_with_three_digits(it)

fn begins_with_three_digits(text: Str) -> Bool {
  (text.bytes.find_where(byte => not byte.is_digit()) else text.size) == 3
}

// Gives one value to every day of a span. The first figure for a day is a revision like any other.
pub data Revision { series: Series, span: Span, value: Amount, reason: Reason = "" }

// Gives a new reason to a revision. It has only the revision's number, since the office is that of
// its own entry, so there's no way to write one for another office's revision.
pub data Rewording { number: Int, reason: Reason } where number >= 1

// It's written as hq/Q1.
pub data ReportName { issuer: Office, name: Text }

// What a restatement replaces: the report that it named, and the rivals of it that its office held.
// They all go back to one original, and so does the restatement.
pub data Replaced { named: ReportName, rivals: List<ReportName>, original: ReportName }

pub fn Replaced.titles(self) -> List<ReportName> { [@named] + @rivals }

// A report is an entry too, so it spreads like a revision, and its entry's `seen` records the
// knowledge that it was worked out from.
pub data Report {
  name: Text,
  period: Span,
  sources: List<Text>,
  totals: Totals,
  replaced: Replaced? = none,
}

pub spec fn Report.replaces(self, title: ReportName) -> Bool {
  @replaced is some(replaced) and (replaced.named == title or replaced.rivals.has(title))
}

pub type Body = revision(Revision) | report(Report) | rewording(Rewording)

// `seen` is all that the office knew when it wrote the entry.
pub data Entry { office: Office, seen: Knowledge, body: Body }

// Ledgers and messages share one copy of each entry.
pub type SharedEntry = Frozen<Entry>

pub fn Entry.id(self) -> EntryId { @seen.next_id(@office) }

pub spec fn Entry.issues(self, issuer: Office, name: Str) -> Bool {
  @office == issuer and @body is :report(report) and report.name == name
}

pub spec fn Entry.rewords(self, revision: EntryId) -> Bool {
  @office == revision.office
    and @body is :rewording(rewording)
    and rewording.number == revision.number
}

pub spec fn Entry.rewords_as(self, revision: EntryId, reason: Text) -> Bool {
  @rewords(revision) and @body is :rewording(rewording) and rewording.reason == reason
}

pub spec fn Entry.replaces(self, title: ReportName) -> Bool {
  @body is :report(report) and report.replaces(title)
}

// Each report that the entry replaces is among these, and the entry's office held it at the time.
pub spec fn replaces_only_held(entry: SharedEntry, entries: [SharedEntry]) -> Bool {
  every title: ReportName {
    not entry.replaces(title) or any held in entries {
      held.issues(title.issuer, title.name) and entry.seen.has(held.id())
    }
  }
}

// If the entry is a restatement, it has the period of the report that it names.
pub spec fn keeps_named_period(entry: SharedEntry, entries: [SharedEntry]) -> Bool {
  :report(report) = entry.body else return true
  replaced = report.replaced else return true
  any held in entries {
    held.issues(replaced.named.issuer, replaced.named.name)
      and held.body is :report(named)
      and named.period == report.period
  }
}

// No entry comes before one that it had seen.
pub spec fn in_causal_order(entries: [SharedEntry]) -> Bool {
  every j in 0..entries.size, i in 0..j { not entries[i].seen.has(entries[j].id()) }
}

// Whoever knows one of these entries also knows all that it had seen.
pub spec fn is_closed(known: Knowledge, entries: [SharedEntry]) -> Bool {
  every entry in entries { not known.has(entry.id()) or known.includes(entry.seen) }
}

// All that each entry had seen is either known already, or earlier in the list.
pub spec fn builds_on(known: Knowledge, news: [SharedEntry]) -> Bool {
  every j in 0..news.size, id: EntryId {
    not news[j].seen.has(id) or known.has(id) or any i in 0..j { news[i].id() == id }
  }
}

// No id is used twice, and each entry comes after all that it had seen. A new ledger accepts every
// entry of such a list.
pub spec fn is_history(entries: [SharedEntry]) -> Bool {
  (every j in 0..entries.size, i in 0..j { entries[i].id() != entries[j].id() })
    and every j in 0..entries.size, id: EntryId {
      not entries[j].seen.has(id) or any i in 0..j { entries[i].id() == id }
    }
}

// What's left of a history builds on the part that was taken out.
pub proof fn rest_builds_on(known: Knowledge, history: [SharedEntry]) {
  require is_history(history)
  decreases history.size
  claim builds_on(known, history.filter(entry => not known.has(entry.id())))

  if history.last() is some(last) {
    spec earlier = history[..history.size - 1]
    rest_builds_on(known, earlier)
  }
}
