// Checks the rules that span several offices, from outside the cluster, where every disk is in
// view.
import ./calendar { Span, earliest_day, latest_day }
import ./cluster { Machine }
import ./entries { SharedEntry }
import ./knowledge { EntryId, Office }
import ./ledger { Ledger }
import ./reports { draft, issued_in, rerun }

pub type Finding =
  | lost(EntryId)                     // its own office no longer has a confirmed entry
  | altered(holder: Office, EntryId)  // an office holds something else under that id
  | rerun_differs(holder: Office, issuer: Office, name: Text)
  | totals_differ(one: Office, other: Office)  // although they know the same entries

pub fn audit(machines: [Machine], confirmed: [SharedEntry]) -> List<Finding> {
  entry_findings(machines, confirmed) + rerun_findings(machines) + totals_findings(machines)
}

fn entry_findings(machines: [Machine], confirmed: [SharedEntry]) -> List<Finding> {
  originals = Map.of(confirmed, entry => (entry.id(), entry))
  var findings = List<Finding>(), kept = Map<EntryId, SharedEntry>()
  for holder, machine in machines {
    for entry in machine.entries() {
      if originals.get(entry.id()) != entry { findings.push(:altered(holder, entry.id())) }
      if entry.office == holder { kept[entry.id()] = entry }
    }
  }

  for entry in confirmed {
    if kept.get(entry.id()) != entry { findings.push(:lost(entry.id())) }
  }

  findings
}

fn rerun_findings(machines: [Machine]) -> List<Finding> {
  var findings = List<Finding>()
  for holder, machine in machines {
    :up(node) = machine else continue
    for issued in issued_in(node.ledger) {
      if rerun(node.ledger, issued) != issued.report.totals {
        findings.push(:rerun_differs(holder, issued.office, issued.report.name))
      }
    }
  }

  findings
}

fn totals_findings(machines: [Machine]) -> List<Finding> {
  var findings = List<Finding>()
  for other, machine in machines {
    :up(node) = machine else continue

    // Each office is compared with the first that knows the same.
    for one, earlier in machines[..other] {
      :up(peer) = earlier else continue
      if not peer.ledger.known.is_same_as(node.ledger.known) { continue }
      if not have_same_totals(peer.ledger, node.ledger) {
        findings.push(:totals_differ(one, other))
      }

      break
    }
  }

  findings
}

fn have_same_totals(one: Ledger, other: Ledger) -> Bool {
  all_time = Span { first: earliest_day, last: latest_day }
  draft(one, "audit", all_time) == draft(other, "audit", all_time)
}
