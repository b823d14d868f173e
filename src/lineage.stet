// Which reports have replaced which, and what a restatement has to replace.
import ./entries { Replaced, Report, ReportName }
import ./ledger { Ledger }
import ./reports { Issued, draft, follows_from, holds, sorted_reports }

// Each list of names is in the order of the reports that this was made from.
pub type Lineage {
  replacements: Map<ReportName, List<ReportName>>,  // by the report that they replace directly
  unreplaced: Map<ReportName, List<ReportName>>,    // by the original that they go back to
}

pub data AlreadyReplaced { report: ReportName, replacements: List<ReportName> }

// A report that restates nothing is its own original.
fn original_of(issued: Issued) -> ReportName {
  issued.report.replaced?.original else issued.title()
}

pub spec fn is_replaced(reports: [Issued], title: ReportName) -> Bool {
  any other in reports { other.report.replaces(title) }
}

// Rivals are unreplaced reports that go back to the same original.
pub spec fn has_rival(reports: [Issued], issued: Issued, rival: ReportName) -> Bool {
  rival != issued.title()
    and not is_replaced(reports, issued.title())
    and not is_replaced(reports, rival)
    and any other in reports {
      other.title() == rival and original_of(other) == original_of(issued)
    }
}

pub spec fn has_replacement(reports: [Issued], title: ReportName, replacement: ReportName) -> Bool {
  any other in reports {
    other.title() == replacement and other.report.replaces(title)
  }
}

pub fn Lineage.new(reports: [Issued]) -> Lineage {
  claim every title: ReportName {
    result.replacements_of(title).is_empty() == not is_replaced(reports, title)
  }

  claim every title: ReportName, other: ReportName {
    result.replacements_of(title).has(other) == has_replacement(reports, title, other)
  }

  claim every issued: Issued, other: ReportName {
    result.rivals_of(issued).has(other) == has_rival(reports, issued, other)
  }

  var replacements = Map<ReportName, List<ReportName>>()
  for at, issued in reports {
    invariant every title: ReportName {
      replacements.has(title) == is_replaced(reports[..at], title)
    }

    invariant every title: ReportName, other: ReportName {
      (replacements.get(title) is some(found) and found.has(other))
        == has_replacement(reports[..at], title, other)
    }

    replaced = issued.report.replaced else continue
    titles = replaced.titles()
    for done, replaced_title in titles {
      invariant every title: ReportName {
        replacements.has(title) == (is_replaced(reports[..at], title) or titles[..done].has(title))
      }

      invariant every title: ReportName, other: ReportName {
        (replacements.get(title) is some(found) and found.has(other))
          == (has_replacement(reports[..at], title, other)
            or (other == issued.title() and titles[..done].has(title)))
      }

      replacements.get_or_insert(replaced_title, []).push(issued.title())
    }
  }

  var unreplaced = Map<ReportName, List<ReportName>>()
  for at, issued in reports {
    invariant every original: ReportName, title: ReportName {
      (unreplaced.get(original) is some(found) and found.has(title))
        == (not replacements.has(title) and any other in reports[..at] {
          other.title() == title and original_of(other) == original
        })
    }

    if not replacements.has(issued.title()) {
      unreplaced.get_or_insert(original_of(issued), []).push(issued.title())
    }
  }

  Lineage { replacements, unreplaced }
}

pub fn Lineage.replacements_of(self, title: ReportName) -> [ReportName] {
  @replacements.get(title) else []
}

pub fn Lineage.rivals_of(self, issued: Issued) -> List<ReportName> {
  if @replacements.has(issued.title()) { return [] }
  unreplaced = @unreplaced.get(original_of(issued)) else return []
  unreplaced.filter(title => title != issued.title())
}

// Drafts a report for the named one's period, which replaces it and each rival that's held here.
pub fn draft_restatement(ledger: Ledger, named: Issued, name: Str) -> Report {
  spec reports = sorted_reports(ledger)
  claim fails == any entry in ledger.entries { entry.replaces(named.title()) }
  claim if succeeds {
    result.name == name
      and result.period == named.report.period
      and follows_from(result, ledger.figures)
  }

  claim if succeeds {
    result.replaced is some(replaced)
      and replaced.named == named.title()
      and replaced.original == original_of(named)
      and every title: ReportName {
        replaced.rivals.has(title) == has_rival(reports, named, title)
      }
  }

  claim if succeeds and holds(ledger, named) {
    every title: ReportName {
      not result.replaces(title)
        or any entry in ledger.entries { entry.issues(title.issuer, title.name) }
    }
  }

  lineage = Lineage(sorted_reports(ledger))
  replacements = lineage.replacements_of(named.title())
  if not replacements.is_empty() { fail AlreadyReplaced { report: named.title(), replacements } }

  replaced = Replaced {
    named: named.title(),
    rivals: lineage.rivals_of(named),
    original: original_of(named),
  }

  Report { ..draft(ledger, name, named.report.period), replaced }
}
