// Which reports have replaced which, and what a restatement has to replace.
import ./entries { Replaced, Report, ReportName }
import ./ledger { Ledger }
import ./reports { Issued, draft, sorted_reports }

// Each list of names is in the order of the reports that this was made from.
pub type Lineage {
  replacements: Map<ReportName, List<ReportName>>,  // by the report that they replace directly
  unreplaced: Map<ReportName, List<ReportName>>,    // by the original that they go back to
}

pub data AlreadyReplaced { report: ReportName, replacements: List<ReportName> }

// A report that restates nothing is its own original.
fn original_of(issued: Issued) -> ReportName {
  issued.report.replaced?.original else issued.title()
}

pub fn Lineage.new(reports: [Issued]) -> Lineage {
  var replacements = Map<ReportName, List<ReportName>>()
  for issued in reports {
    replaced = issued.report.replaced else continue
    for title in replaced.titles() { replacements.get_or_insert(title, []).push(issued.title()) }
  }

  var unreplaced = Map<ReportName, List<ReportName>>()
  for issued in reports {
    if not replacements.has(issued.title()) {
      unreplaced.get_or_insert(original_of(issued), []).push(issued.title())
    }
  }

  Lineage { replacements, unreplaced }
}

pub fn Lineage.replacements_of(self, title: ReportName) -> [ReportName] {
  @replacements.get(title) else []
}

// Rivals are unreplaced reports that go back to the same original, so a replaced one has none.
pub fn Lineage.rivals_of(self, issued: Issued) -> List<ReportName> {
  if @replacements.has(issued.title()) { return [] }
  unreplaced = @unreplaced.get(original_of(issued)) else return []
  unreplaced.filter(title => title != issued.title())
}

// Drafts a report for the named one's period, which replaces it and each rival that's held here.
pub fn draft_restatement(ledger: Ledger, named: Issued, name: Str) -> Report {
  lineage = Lineage(sorted_reports(ledger))
  replacements = lineage.replacements_of(named.title())
  if not replacements.is_empty() { fail AlreadyReplaced { report: named.title(), replacements } }

  replaced = Replaced {
    named: named.title(),
    rivals: lineage.rivals_of(named),
    original: original_of(named),
  }

  Report { ..draft(ledger, name, named.report.period), replaced }
}
