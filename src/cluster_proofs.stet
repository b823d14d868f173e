// What follows from the claims on Cluster, and the lemmas that its methods use.
part of cluster

// One answer to an office's summary has all that the peer knows and it lacks, and it can take all
// of that in, whatever either of them has lost in crashes.
pub proof fn Cluster.one_answer_is_enough(self, node: Node, peer: Node) {
  require @machines.has(:up(node)), @machines.has(:up(peer))

  spec answer = peer.ledger.unknown_to(node.ledger.known)
  claim every entry in peer.ledger.entries {
    node.ledger.known.has(entry.id()) or answer.has(entry)
  }

  claim node.can_take(answer)

  rest_builds_on(node.ledger.known, peer.ledger.entries)
  prove every entry in peer.ledger.entries {
    entry.office != node.office or node.ledger.known.has(entry.id())
  } by {
    node.ledger.knows_what_it_holds(entry.id())
  }
}

// In a settled cluster, a confirmed entry is at every running office that its author can reach.
pub proof fn Cluster.settling_delivers(self, entry: SharedEntry, node: Node) {
  require @is_settled(), @confirmed.has(entry), @machines.has(:up(node))
  require @machines[entry.office] is :up(_), @network.can_reach(node.office, entry.office)
  claim node.ledger.entries.has(entry)

  // The author holds the entry, and so knows it.
  if @machines[entry.office] is :up(author) { author.ledger.knows_what_it_holds(entry.id()) }

  // This office knows the same, and so holds it too.
  node.ledger.knows_what_it_holds(entry.id())
}

// Offices that know the same entries have the same revisions standing, and the same totals.
pub proof fn Cluster.offices_match(self, one: Node, other: Node, sources: [Text], period: Span) {
  require @machines.has(:up(one)), @machines.has(:up(other))
  require one.ledger.known.is_same_as(other.ledger.known)
  claim match_up(one.ledger.figures, other.ledger.figures)
  claim totals_of(one.ledger.figures, sources, period)
    == totals_of(other.ledger.figures, sources, period)

  // Both hold only confirmed entries, and no two of those share an id.
  prove agree(one.ledger, other.ledger)

  order_is_ignored(one.ledger, other.ledger, sources, period)
}

// They also list the same reports, in the same order, with the same changes and statuses.
pub proof fn Cluster.lists_match(self, one: Node, other: Node, percent: Percent) {
  require @machines.has(:up(one)), @machines.has(:up(other))
  require one.ledger.known.is_same_as(other.ledger.known)
  claim if list_reports(one.ledger, percent) returns ours
      and list_reports(other.ledger, percent) returns theirs {
    ours == theirs
  }

  same_lists(one.ledger, other.ledger, percent)
}

// They also have the same reason for each revision.
pub proof fn Cluster.reasons_match(self, one: Node, other: Node, revision: EntryId) {
  require @machines.has(:up(one)), @machines.has(:up(other))
  require one.ledger.known.is_same_as(other.ledger.known)
  claim one.ledger.reason(revision, one.ledger.known)
    == other.ledger.reason(revision, other.ledger.known)

  same_reasons(one.ledger, other.ledger, revision)
}

// Once a report has reached an office, looking up its name there gives that very report, with the
// knowledge that it recorded.
pub proof fn Cluster.finds_what_was_issued(self, node: Node, entry: SharedEntry, name: Text) {
  require @machines.has(:up(node)), @confirmed.has(entry), entry.issues(entry.office, name)
  require node.ledger.known.has(entry.id())
  claim find_report(node.ledger, entry.office, name) is some(issued) and issued.comes_from(entry)

  node.ledger.knows_what_it_holds(entry.id())
}

// No report is replaced by one that hadn't seen it, so concurrent restatements both stand.
pub proof fn Cluster.only_seen_reports_are_replaced(
  self,
  entry: SharedEntry,
  other: SharedEntry,
  title: ReportName,
) {
  require @confirmed.has(entry), @confirmed.has(other), entry.issues(title.issuer, title.name)
  require other.replaces(title)
  claim other.seen.has(entry.id())
}

// A report has the same note in any two ledgers that hold it. Nothing that's confirmed is taken
// back, so either may be one that an office had earlier, such as its issuer's when it was issued.
pub proof fn Cluster.notes_match(
  self,
  one: Ledger,
  other: Ledger,
  entry: SharedEntry,
  issued: Issued,
) {
  require every held in one.entries { @confirmed.has(held) }
  require every held in other.entries { @confirmed.has(held) }
  require one.entries.has(entry), other.entries.has(entry), issued.comes_from(entry)
  claim if note_of(one, issued) returns ours and note_of(other, issued) returns theirs {
    ours == theirs
  }

  @note_is_supported(one, entry, issued)
  @note_is_supported(other, entry, issued)
  if issued.report.replaced is some(replaced)
      and find_report(one, replaced.named.issuer, replaced.named.name) is some(named) {
    same_notes(one, other, issued, replaced.named, named)
  }
}

// Whoever holds a restatement also holds the report that it names, and can rerun both.
proof fn Cluster.note_is_supported(self, ledger: Ledger, entry: SharedEntry, issued: Issued) {
  require every held in ledger.entries { @confirmed.has(held) }
  require ledger.entries.has(entry), issued.comes_from(entry)
  claim supports_note(ledger, issued)

  honest_report_is_supported(@confirmed, ledger, entry, issued)
  if issued.report.replaced is some(replaced) {
    spec title = replaced.named
    prove replaces_only_held(entry, @confirmed) and keeps_named_period(entry, @confirmed)
    prove every held in @confirmed {
      if held.issues(title.issuer, title.name) {
        entry.seen.has(held.id()) and ledger.entries.has(held)
      }
    } by {
      ledger.knows_what_it_holds(held.id())
    }

    if find_report(ledger, title.issuer, title.name) is some(named) {
      prove every held in ledger.entries {
        if named.comes_from(held) { supports(ledger, named) }
      } by {
        honest_report_is_supported(@confirmed, ledger, held, named)
      }
    }
  }
}

proof fn honest_report_is_supported(
  confirmed: [SharedEntry],
  ledger: Ledger,
  entry: SharedEntry,
  issued: Issued,
) {
  require is_history(confirmed), every held in ledger.entries { confirmed.has(held) }
  require ledger.entries.has(entry), is_honest(entry, confirmed), issued.comes_from(entry)
  claim supports(ledger, issued)

  prove every issuer: Ledger {
    if issuer.known == entry.seen
        and follows_from(issued.report, issuer.figures)
        and every held in issuer.entries { confirmed.has(held) } {
      supports(ledger, issued)
    }
  } by {
    rerun_is_exact(issuer, ledger, issued)
  }
}

// A node that holds all that its office has ever confirmed gives its next entry an unused id.
proof fn extends_history(confirmed: [SharedEntry], node: Node, entry: SharedEntry) {
  require is_history(confirmed)
  require every held in node.ledger.entries { confirmed.has(held) }
  require every own in confirmed { own.office != node.office or node.ledger.entries.has(own) }
  require entry.office == node.office and entry.seen == node.ledger.known
  claim is_history(confirmed + [entry])
}

// A new report follows from its own office's ledger, and the earlier ones still follow from theirs.
proof fn stays_honest(confirmed: [SharedEntry], issuer: Ledger, entry: SharedEntry) {
  require every earlier in confirmed { is_honest(earlier, confirmed) }
  require entry.seen == issuer.known, every held in issuer.entries { confirmed.has(held) }
  require if entry.body is :report(report) { follows_from(report, issuer.figures) }
  claim every each in confirmed + [entry] { is_honest(each, confirmed + [entry]) }
}
