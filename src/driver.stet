// Carries out a scenario's actions on a cluster, and says what happened.
import ./audit { Finding, audit }
import ./calendar { Span }
import ./cluster { Cluster, OfficeDown, OfficeUp, keep_what_was_durable }
import ./display {
  dispute_lines, explanation_text, id_text, knowledge_text, listing_text, note_text, statement_text,
  title_text, titles_text, with_reason,
}
import ./entries { Reason, Report, ReportName, Revision, SharedEntry }
import ./explanation { explain }
import ./knowledge { Office }
import ./lineage { AlreadyReplaced }
import ./listing { Percent, list_reports, report_warnings }
import ./node { NameInUse, NotOwnRevision, UnknownReport }
import ./reports { Issued, draft, holds, rerun, supports }
import ./scenario { Action, NamedId, Request }
import ./statement { Statement, disputes_settled_by, statement_as_of, statement_today }

pub type Driver {
  offices: List<Text>,
  cluster: Cluster,
  pub readonly has_broken_rule: Bool = false,
}

pub fn Driver.new(take offices: List<Text>, seed: Int) -> Driver {
  Driver { cluster: Cluster(offices.size, seed), offices }
}

// Returns the text to print. A refusal is one of the things that can happen in a simulation, so it
// doesn't end the run.
pub fn Driver.perform(edit self, action: Action) -> Text {
  // No crash makes an office forget an entry that it held when it answered or refused a request.
  claim if action is :ask(office, _) {
    @cluster.machines[office].is_synced_since((old @cluster.machines)[office])
  }

  claim keep_what_was_durable(old @cluster.machines, @cluster.machines)

  @attempt(action) catch failure {
    reason = match failure {
      OfficeDown(down) => "{@offices[down.office]} is down"
      OfficeUp(up) => "{@offices[up.office]} is already up"
      NameInUse(used) => "{@offices[used.office]} has already issued a report named {used.name}"
      UnknownReport(unknown) => "{@offices[unknown.office]} has no report {@title(unknown.report)}"
      AlreadyReplaced(replaced) => "{@title(replaced.report)} has been replaced by "
        + titles_text(@offices, replaced.replacements)
      NotOwnRevision(named) => "{@offices[named.office]} has written no revision "
        + "{@offices[named.author]}#{named.digits}"
    }

    "refused: {reason}"
  }
}

fn Driver.attempt(edit self, action: Action) -> Text {
  match action {
    :network(faults) => {
      @cluster.set_faults(faults)
      "network: {faults.loss}% lost, {faults.repeat}% repeated, delays of up to {faults.delay.with_noun("tick", "ticks")}"
    }
    :split(groups) => {
      @cluster.split(groups)
      "split: {@sides()}"
    }
    :heal => {
      @cluster.heal()
      "healed"
    }
    :wait(ticks) => {
      for _ in 0..ticks { @cluster.tick() }
      "waited {ticks.with_noun("tick", "ticks")}"
    }
    :settle => @settle()
    :audit => @judge(audit(@cluster.machines, @cluster.confirmed))
    :crash(office) => {
      lost = @cluster.crash(office)
      "{@offices[office]} crashes, and loses {lost.with_noun("unsynced entry", "unsynced entries")}"
    }
    :restart(office) => {
      @cluster.restart(office)
      kept = @cluster.ledger(office).entries.size
      "{@offices[office]} restarts with {kept.with_noun("entry", "entries")}"
    }
    :ask(office, request) => @answer(office, request)
  }
}

fn Driver.sides(self) -> Text {
  var sides = Map<Size, List<Text>>()
  for office, name in @offices {
    sides.get_or_insert(@cluster.network.side_of(office), []).push(name)
  }

  sides.values().map(names => names.join(" ")).join(" / ")
}

fn Driver.settle(edit self) -> Text {
  before = @cluster.network.traffic
  ticks = @cluster.settle()
  after = @cluster.network.traffic
  "settled in {ticks.with_noun("tick", "ticks")}: {after.sent - before.sent} sent, "
    + "{after.lost - before.lost} lost, {after.repeated - before.repeated} repeated, "
    + "{after.blocked - before.blocked} blocked"
}

fn Driver.judge(edit self, findings: [Finding]) -> Text {
  if findings.is_empty() {
    return "audit passed, over {@cluster.confirmed.size.with_noun("entry", "entries")}"
  }

  @has_broken_rule = true
  findings.map(finding => "BROKEN: {@describe(finding)}").join("\n")
}

fn Driver.describe(self, finding: Finding) -> Text {
  match finding {
    :lost(id) => "{id_text(@offices, id)} was lost"
    :altered(holder, id) => "{@offices[holder]} holds a different {id_text(@offices, id)}"
    :rerun_differs(holder, issuer, name) =>
      "{@offices[holder]} reruns {@title(ReportName { issuer, name })} to different totals"
    :totals_differ(one, other) =>
      "{@offices[one]} and {@offices[other]} know the same, but their totals differ"
  }
}

fn Driver.answer(edit self, office: Office, request: Request) -> Text {
  claim @cluster.machines[office].is_synced_since((old @cluster.machines)[office])
  claim keep_what_was_durable(old @cluster.machines, @cluster.machines)
  claim every other, machine in old @cluster.machines {
    other == office or identical(@cluster.machines[other], machine)
  }

  // Even a refusal tells of what the office holds, so a crash mustn't take any of that back. This
  // also refuses an office that's down, ahead of any other refusal.
  @cluster.sync(office)
  match request {
    :revise(revision) => @revise(office, revision)
    :reword(named, reason) => @reword(office, named, reason)
    :show(period) => @show(office, period)
    :issue(name, period) => @issued_text(@cluster.issue(office, name, period))
    :restate(report, name) => @issued_text(@cluster.restate(office, report, name))
    :rerun(report) => @rerun(office, report)
    :explain(report) => @explain(office, report)
    :reports(percent) => @reports(office, percent)
  }
}

fn Driver.revise(edit self, office: Office, revision: Revision) -> Text {
  Revision { series, span, value, .. } = revision
  settled = disputes_settled_by(@cluster.ledger(office), revision)
  id = @cluster.revise(office, revision).id()
  sets = "{id_text(@offices, id)} sets {series.source} {series.quantity.name} "
    + "to {value.with_commas()} on {span}"
  ([sets] + dispute_lines(@offices, "settles", settled)).join("\n")
}

fn Driver.reword(edit self, office: Office, named: NamedId, reason: Reason) -> Text {
  // A huge id never reaches the cluster, so this relies on the sync in `answer` to have refused an
  // office that's down.
  proved require office < @cluster.machines.size, @cluster.machines[office] is :up(_)

  revision = named.entry_id()
    else fail NotOwnRevision { office, author: named.office, digits: named.digits }
  entry = @cluster.reword(office, revision, reason)
  with_reason("{id_text(@offices, entry.id())} rewords {id_text(@offices, revision)}", reason)
}

fn Driver.show(self, office: Office, period: Span) -> Text {
  ledger = @cluster.ledger(office)
  statement = statement_today(ledger, draft(ledger, "today", period))
  "{@offices[office]} shows {period}\n" + statement_text(@offices, statement)
}

fn Driver.title(self, report: ReportName) -> Text { title_text(@offices, report) }

fn Driver.find(self, office: Office, report: ReportName) -> Issued {
  claim if succeeds { supports(@cluster.ledger(office), result) }
  claim if succeeds {
    result.office == report.issuer and result.report.name == report.name
  }

  @cluster.report(office, report.issuer, report.name) else fail UnknownReport { office, report }
}

// Describes a report or a restatement that its office has just issued.
fn Driver.issued_text(self, entry: SharedEntry) -> Text {
  proved require @cluster.confirmed.has(entry)

  issued = Issued.of(entry) else panic("an issued entry holds a report")
  statement = statement_today(@cluster.ledger(issued.office), issued.report)
  "{id_text(@offices, entry.id())} issues " + @report_text(issued.office, issued, statement)
}

// Returns what's printed both when a report is issued and when it's rerun.
fn Driver.report_text(self, office: Office, issued: Issued, statement: Statement) -> Text {
  proved require office < @cluster.machines.size,
    @cluster.machines[office] is :up(node) and holds(node.ledger, issued)

  text = "{@title(issued.title())} for {issued.report.period}, "
    + "knowing {knowledge_text(@offices, issued.known)}\n"
    + statement_text(@offices, statement)
  note = @cluster.note(office, issued) else return text
  text + "\n" + note_text(@offices, note)
}

fn Driver.rerun(edit self, office: Office, name: ReportName) -> Text {
  // The comparison below never finds a difference, whatever the cluster has been through.
  claim @has_broken_rule == old @has_broken_rule

  issued = @find(office, name)
  report = issued.report
  ledger = @cluster.ledger(office)
  totals = rerun(ledger, issued)
  statement = statement_as_of(ledger, issued.known, Report { ..report, totals })
  is_same = totals == report.totals
  if not is_same { @has_broken_rule = true }
  "{@offices[office]} reruns {@report_text(office, issued, statement)}\n"
    + if is_same {
      "  same totals as issued"
    } else {
      "  BROKEN: these aren't the totals that were issued"
    }
}

fn Driver.explain(self, office: Office, name: ReportName) -> Text {
  issued = @find(office, name)
  ledger = @cluster.ledger(office)
  explanation = explain(ledger, issued)
  "{@offices[office]} explains {@title(name)} for {issued.report.period}\n"
    + explanation_text(@offices, issued.report, explanation)
}

fn Driver.reports(self, office: Office, percent: Percent) -> Text {
  ledger = @cluster.ledger(office)
  listing = list_reports(ledger, percent)
  "{@offices[office]} checks reports at {percent}%\n"
    + listing_text(@offices, listing, report_warnings(ledger.figures, listing))
}
