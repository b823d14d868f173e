// Compares a whole cluster, under every kind of fault, with a slow model that was written from the
// spec. The model goes a day at a time, and has no pieces and no version vectors: each revision
// lists the ones that its office held when it was written.
import random
import ./audit { audit }
import ./calendar { Span }
import ./cluster { Cluster }
import ./entries { Quantity, Revision, Series }
import ./explanation { explain }
import ./knowledge { EntryId }
import ./ledger { Ledger }
import ./lineage { AlreadyReplaced }
import ./network { Faults }
import ./node { NotOwnRevision }
import ./reports { draft, issued_in, rerun }
import ./statement { disputes_of, stretches_of }
import ./totals { Totals }

pub const office_count = 3
const whole = Span { first: 0, last: 5 }

// The ranges are small, so that revisions often overlap and often agree.
pub type SmallOffice = Int where 0 <= it < office_count
pub type SmallDay = Int where 0 <= it <= 5
pub type SmallValue = Int where 0 <= it <= 3
pub type SmallNumber = Int where 1 <= it <= 12
pub type Source = gas | grid

pub data Correction {
  source: Source,
  quantity: Quantity,
  one_end: SmallDay,
  other_end: SmallDay,
  value: SmallValue,
}

pub type Step =
  | revise(SmallOffice, Correction)
  | reword(SmallOffice, author: SmallOffice, number: SmallNumber, has_reason: Bool)
  | issue(SmallOffice, one_end: SmallDay, other_end: SmallDay)
  | restate(SmallOffice, age: SmallValue)  // 0 names the latest report, and 1 the one before it
  | crash_or_restart(SmallOffice)
  | isolate(SmallOffice)
  | heal
  | tick
  | settle

pub data Written { correction: Correction, had_seen: List<Int> }

// A report's name is its position in these lists, and a revision's reason is a # and its position.
pub data Model { revisions: List<Written> = [], reports: List<(Int, Int)> = [] }

fn Correction.covers(self, source: Source, quantity: Quantity, day: Int) -> Bool {
  @source == source
    and @quantity == quantity
    and min(@one_end, @other_end) <= day <= max(@one_end, @other_end)
}

pub fn days_between(one_end: SmallDay, other_end: SmallDay) -> Span {
  Span { first: min(one_end, other_end), last: max(one_end, other_end) }
}

pub fn Model.standing(
  self,
  held: [Int],
  source: Source,
  quantity: Quantity,
  day: Int,
) -> List<Int> {
  covering = held.filter(at => @revisions[at].correction.covers(source, quantity, day))
  covering.filter(at => not covering.any(other => @revisions[other].had_seen.has(at)))
}

fn Model.values(self, held: [Int], source: Source, quantity: Quantity, day: Int) -> List<Int> {
  @standing(held, source, quantity, day).map(at => Int(@revisions[at].correction.value)).sorted()
}

// Tries every pairing of a use with a factor.
pub fn Model.source_totals(self, held: [Int], source: Source, period: Span) -> (Int, Int) {
  var low = 0, high = 0
  for day in period.first..=period.last {
    factors = @values(held, source, :factor, day)
    products = @values(held, source, :use, day).flat_map(use => factors.map(f => use * f))
    low += products.min() else 0
    high += products.max() else 0
  }

  (low, high)
}

pub fn Model.totals(self, held: [Int], period: Span) -> (Int, Int) {
  each_source = Source.all.map(source => @source_totals(held, source, period))
  (each_source.sum(totals => totals.0), each_source.sum(totals => totals.1))
}

fn position(text: Str) -> Int { text.to_int() else panic("the test wrote a number here") }

pub fn held_by(ledger: Ledger) -> List<Int> {
  ledger.entries.filter_map(entry => {
    :revision(revision) = entry.body else return none
    position(revision.reason.trim_prefix("#"))
  })
}

fn pair(totals: Totals) -> (Int, Int) { (position("{totals.low}"), position("{totals.high}")) }

fn take_step(edit cluster: Cluster, edit model: Model, step: Step) {
  match step {
    :revise(office, correction) => {
      had_seen = held_by(cluster.ledger(office)) catch _ { return }
      Correction { source, quantity, one_end, other_end, value } = correction
      _ = cluster.revise(office, Revision {
        series: Series { source: source.name, quantity },
        span: days_between(one_end, other_end),
        value,
        reason: "#{model.revisions.size}",
      })

      model.revisions.push(Written { correction, had_seen })
    }
    // The model hears nothing of a rewording, so its figures match only if that changes none.
    :reword(office, author, number, _) => if cluster.machines[office] is :up(_) {
      revision = EntryId { office: author, number }
      _ = cluster.reword(office, revision, "reworded") catch NotOwnRevision(_) { return }
    }
    :issue(office, one_end, other_end) => {
      period = days_between(one_end, other_end)
      held = held_by(cluster.ledger(office)) catch _ { return }
      _ = cluster.issue(office, "{model.reports.size}", period)
      model.reports.push(model.totals(held, period))
    }
    :restate(office, age) => {
      ledger = cluster.ledger(office) catch _ { return }
      reports = issued_in(ledger)
      named = reports.get(reports.size - 1 - age) else return
      totals = model.totals(held_by(ledger), named.report.period)
      _ = cluster.restate(office, named.title(), "{model.reports.size}") catch AlreadyReplaced(_) {
        return
      }

      model.reports.push(totals)
    }
    :crash_or_restart(office) => if cluster.machines[office] is :up(_) {
      _ = cluster.crash(office)
    } else {
      cluster.restart(office)
    }
    :isolate(office) => cluster.split([[office]])
    :heal => cluster.heal()
    :tick => cluster.tick()
    :settle => _ = cluster.settle()
  }
}

fn expect_match(ledger: Ledger, model: Model) {
  held = held_by(ledger)
  for source in Source.all {
    for quantity in Quantity.all {
      series = Series { source: source.name, quantity }
      disputes = disputes_of(ledger.figures, series, whole)
      for day in -1..=6 {
        standing = ledger.figures.on(series, day)
        expect disputes.any(dispute => dispute.span.has(day))
          == (Set.of(model.values(held, source, quantity, day)).size > 1)
        expect standing.map(candidate => Int(candidate.value)).sorted()
          == model.values(held, source, quantity, day)
      }
    }
  }

  expect pair(draft(ledger, "today", whole).totals) == model.totals(held, whole)

  rows = Source.all.flat_map(source => stretches_of(ledger.figures, source.name, whole))
  expect model.totals(held, whole)
    == (
      rows.sum(row => position("{row.total(:low)}")),
      rows.sum(row => position("{row.total(:high)}")),
    )

  for issued in issued_in(ledger) {
    (low, high) = model.reports[position(issued.report.name)]
    expect pair(issued.report.totals) == (low, high)
    expect pair(rerun(ledger, issued)) == (low, high)

    restated = explain(ledger, issued)
    for change in restated.changes {
      expect not change.causes().is_empty()
      expect change.causes().all(cause => not issued.known.has(cause.id))
    }

    expect pair(restated.totals) == model.totals(held, issued.report.period)
    expect pair(restated.totals)
      == (
        low + restated.changes.sum(change => position("{change.effect(:low)}")),
        high + restated.changes.sum(change => position("{change.effect(:high)}")),
      )
  }
}

fn expect_run_to_match(seed: Int, steps: [Step]) {
  var cluster = Cluster(office_count, seed), model = Model {}
  cluster.set_faults(Faults { loss: 30, repeat: 30, delay: 4 })
  for step in steps {
    take_step(edit cluster, edit model, step)
    if step is :issue(office, _, _) | :restate(office, _) | :crash_or_restart(office)
        and cluster.machines[office] is :up(node) {
      expect_match(node.ledger, model)
    }
  }

  expect audit(cluster.machines, cluster.confirmed).is_empty()

  // Once the faults end, every office has everything that was confirmed.
  cluster.heal()
  for office in 0..office_count {
    if cluster.machines[office] is :down(_) { cluster.restart(office) }
  }

  _ = cluster.settle()
  for office in 0..office_count {
    ledger = cluster.ledger(office)
    expect held_by(ledger).sorted() == List.filled_by(model.revisions.size, at => at)
    expect issued_in(ledger).size == model.reports.size
    expect_match(ledger, model)
  }
}

test "a faulty cluster matches the model" (seed: Int, steps: List<Step>) {
  expect_run_to_match(seed, steps)
}

// Generated runs are short and have few revisions, so these can be long and have many.
pub fn busy_steps(seed: Int, count: Size) -> List<Step> {
  var rng = random.new(seed)
  List.filled_by(count, _ => {
    office = rng.below(office_count)
    match rng.below(20) {
      0 => Step.issue(office, rng.below(6), rng.below(6))
      1 | 2 => :crash_or_restart(office)
      3 => :isolate(office)
      4 => :heal
      5..=11 => :tick
      else => :revise(office, Correction {
        source: Source.all[rng.below(2)],
        quantity: Quantity.all[rng.below(2)],
        one_end: rng.below(6),
        other_end: rng.below(6),
        value: rng.below(4),
      })
    }
  })
}

// Two reports are restated again and again, often by offices that haven't heard from each other.
pub fn restating_steps(seed: Int) -> List<Step> {
  var rng = random.new(seed), steps = List<Step>()
  for at, step in busy_steps(seed, 70) {
    steps.push(step)
    if at == 10 { steps.append([:issue(0, 0, 5), :issue(1, 1, 4), :settle]) }

    // Each office restates what was the latest report, which can leave three rivals.
    if at == 30 {
      steps.append([:heal, :settle, :restate(2, 0), :restate(0, 1), :restate(1, 2)])
    }

    if at > 10 and rng.below(3) == 0 { steps.push(:restate(rng.below(office_count), rng.below(4))) }
  }

  steps
}

// Offices mostly name their own entries, which may be revisions, reports or rewordings.
pub fn rewording_steps(seed: Int) -> List<Step> {
  var rng = random.new(seed), steps = List<Step>()
  for step in restating_steps(seed) {
    steps.push(step)
    office = rng.below(office_count)
    author = if rng.below(5) == 0 { rng.below(office_count) } else { office }
    steps.push(:reword(office, author, rng.below(12) + 1, rng.below(4) > 0))
  }

  steps
}

test "rewordings change no figure, total or dispute" {
  set_time_limit(120s)
  seed = each(0..6)
  expect_run_to_match(seed, rewording_steps(seed))
}

test "long runs match the model" {
  set_time_limit(120s)
  seed = each(0..10)
  expect_run_to_match(seed, busy_steps(seed, 150))
}
