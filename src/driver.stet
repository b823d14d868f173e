// Carries out a scenario's actions on a cluster, and says what happened.
import ./calendar { Span }
import ./cluster { Cluster, OfficeDown, OfficeUp }
import ./display { Labels, id_text, statement_text }
import ./knowledge { Office }
import ./scenario { Action, Request }
import ./totals { totals_of }

pub type Driver { offices: List<Text>, cluster: Cluster }

pub fn Driver.new(take offices: List<Text>, seed: Int) -> Driver {
  Driver { cluster: Cluster(offices.size, seed), offices }
}

// Returns the text to print. A refusal is one of the things that can happen in a simulation, so it
// doesn't end the run.
pub fn Driver.perform(edit self, action: Action) -> Text {
  @attempt(action) catch failure {
    reason = match failure {
      OfficeDown(down) => "{@offices[down.office]} is down"
      OfficeUp(up) => "{@offices[up.office]} is already up"
    }

    "refused: {reason}"
  }
}

fn Driver.attempt(edit self, action: Action) -> Text {
  match action {
    :network(faults) => {
      @cluster.network.faults = faults
      "network: {faults.loss}% lost, {faults.repeat}% repeated, delays of up to {faults.delay.with_noun("tick", "ticks")}"
    }
    :split(groups) => {
      @cluster.network.split(groups)
      "split: {@sides()}"
    }
    :heal => {
      @cluster.network.heal()
      "healed"
    }
    :wait(ticks) => {
      for _ in 0..ticks { @cluster.tick() }
      "waited {ticks.with_noun("tick", "ticks")}"
    }
    :settle => @settle()
    :crash(office) => {
      lost = @cluster.crash(office)
      "{@offices[office]} crashes, and loses {lost.with_noun("unsynced entry", "unsynced entries")}"
    }
    :restart(office) => {
      @cluster.restart(office)
      kept = @cluster.ledger(office).entries.size
      "{@offices[office]} restarts with {kept.with_noun("entry", "entries")}"
    }
    :ask(office, request) => @answer(office, request)
  }
}

fn Driver.sides(self) -> Text {
  var sides = Map<Size, List<Text>>()
  for office, name in @offices {
    sides.get_or_insert(@cluster.network.side_of(office), []).push(name)
  }

  sides.values().map(names => names.join(" ")).join(" / ")
}

fn Driver.settle(edit self) -> Text {
  before = @cluster.network.traffic
  ticks = @cluster.settle()
  after = @cluster.network.traffic
  "settled in {ticks.with_noun("tick", "ticks")}: {after.sent - before.sent} sent, "
    + "{after.lost - before.lost} lost, {after.repeated - before.repeated} repeated, "
    + "{after.blocked - before.blocked} blocked"
}

fn Driver.answer(edit self, office: Office, request: Request) -> Text {
  match request {
    :revise(revision) => {
      id = id_text(@offices, @cluster.revise(office, revision).id())
      series = revision.series
      "{id} sets {series.source} {series.quantity.name} to {revision.value.with_commas()} on {revision.span}"
    }
    :show(period) => @show(office, period)
  }
}

fn Driver.show(self, office: Office, period: Span) -> Text {
  ledger = @cluster.ledger(office)
  sources = ledger.figures.sources()
  totals = totals_of(ledger.figures, sources, period)
  "{@offices[office]} shows {period}\n"
    + statement_text(Labels(@offices, ledger), ledger.figures, sources, period, totals)
}
