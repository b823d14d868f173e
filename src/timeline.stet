// One daily figure through time, cut into pieces at the ends of the revisions that cover it.
import ./calendar { Day, Span, earliest_day, latest_day }
import ./knowledge { EntryId, Knowledge }

// A day's energy use or emission factor, in whatever whole units the offices have agreed on.
pub type Amount = Int where it >= 0

// The value that one revision gives to a day.
pub data Candidate { id: EntryId, value: Amount }

// The order doesn't depend on how the revisions arrived, so every office prints the same.
pub fn sorted_by_id(candidates: [Candidate]) -> List<Candidate> {
  candidates.sorted_by(candidate => (candidate.id.office, candidate.id.number))
}

// A piece runs until the next one starts. It holds the revisions that cover its days and that
// haven't been replaced there, so it has several if some were concurrent.
type Piece { first: Int, candidates: List<Candidate> }

pub type Timeline { pieces: List<Piece> }
  claim @pieces.size > 0 and @pieces[0].first == earliest_day
  claim every j in 0..@pieces.size, i in 0..j { @pieces[i].first < @pieces[j].first }

pub fn Timeline.new() -> Timeline {
  claim every day: Day { result.on(day).is_empty() }

  Timeline { pieces: [Piece { first: earliest_day, candidates: [] }] }
}

// Returns the position of the piece that holds a day.
fn Timeline.locate(self, day: Int) -> Size {
  require day >= earliest_day
  claim result < @pieces.size
  claim every i in 0..@pieces.size { (@pieces[i].first <= day) == (i <= result) }

  // Readings mostly come in date order, and then need no search.
  if @pieces[@pieces.size - 1].first <= day { return @pieces.size - 1 }
  @pieces.partition_point(piece => piece.first <= day) - 1
}

// Does the same by walking on from an earlier piece, which is quicker if the day is near it.
fn Timeline.locate_from(self, earlier: Size, day: Int) -> Size {
  proved require earlier < @pieces.size, earliest_day <= @pieces[earlier].first <= day
  claim result == @locate(day)

  var at = earlier
  while at + 1 < @pieces.size and @pieces[at + 1].first <= day { at += 1 }
  at
}

// Returns the revisions that stand on a day.
pub fn Timeline.on(self, day: Day) -> [Candidate] { @pieces[@locate(day)].candidates }

// Returns the last day of the piece that holds a day.
pub fn Timeline.piece_end(self, day: Day) -> Day {
  claim result >= day
  claim every other: Day {
    if day <= other <= result { @on(other) == @on(day) }
  }

  next = @pieces.get(@locate(day) + 1) else return latest_day
  min(next.first - 1, latest_day)
}

// Makes a piece start on a day, by cutting the one at `at` that holds it, and returns its position.
fn Timeline.cut(edit self, start: Int, at: Size) -> Size {
  proved require start >= earliest_day, at == @locate(start)
  claim result < @pieces.size and @pieces[result].first == start
  claim every day: Day { @on(day) == (old self).on(day) }
  claim every i in 0..old @pieces.size {
    if (old @pieces)[i].first <= start { @pieces[i].first == (old @pieces)[i].first }
  }

  if @pieces[at].first == start { return at }
  @pieces.insert(at + 1, Piece { first: start, candidates: @pieces[at].candidates })
  at + 1
}

// Joins a piece to the one before it, if the same revisions stand on both.
fn Timeline.join(edit self, at: Size) {
  require 0 < at < @pieces.size
  claim @pieces.size >= old @pieces.size - 1
  claim every day: Day { @on(day) == (old self).on(day) }

  if @pieces[at].candidates == @pieces[at - 1].candidates { _ = @pieces.remove(at) }
}

// Applies a revision whose author had seen `seen`. On the days that it covers, it replaces the
// revisions that its author had seen, and stands beside the others.
pub fn Timeline.revise(edit self, span: Span, candidate: Candidate, seen: Knowledge) {
  claim every day: Day { span.has(day) or @on(day) == (old self).on(day) }
  claim every day: Day {
    if span.has(day) { @on(day) == revised((old self).on(day), candidate, seen) }
  }

  start = @cut(span.first, @locate(span.first))
  end = @cut(span.last + 1, @locate_from(start, span.last + 1))
  spec before = self
  for at in start..end {
    invariant every i in 0..@pieces.size {
      @pieces[i].candidates
        == if start <= i < at {
          revised(before.pieces[i].candidates, candidate, seen)
        } else {
          before.pieces[i].candidates
        }
    }

    @pieces[at].candidates.retain(rival => not seen.has(rival.id))
    @pieces[at].candidates.push(candidate)
  }

  for at in reverse start + 1..end { @join(at) }
}

// What stands on a day after a revision that covers it.
pub spec fn revised(rivals: [Candidate], candidate: Candidate, seen: Knowledge) -> [Candidate] {
  rivals.filter(rival => not seen.has(rival.id)) + [candidate]
}
