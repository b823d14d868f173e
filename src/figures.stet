// The figures that follow from a set of entries.
import ./calendar { Day, latest_day }
import ./entries { Entry, Series, SharedEntry, in_causal_order }
import ./timeline { Amount, Candidate, Timeline }

pub spec fn covers(entry: Entry, series: Series, day: Day) -> Bool {
  entry.body is :revision(revision) and revision.series == series and revision.span.has(day)
}

pub spec fn proposes(entry: Entry, candidate: Candidate) -> Bool {
  entry.body is :revision(revision)
    and revision.value == candidate.value
    and entry.id() == candidate.id
}

// The rule for merging: a revision stands on a day that it covers, unless a revision that had seen
// it covers that day too. The order of the entries plays no part.
pub spec fn stands(entries: [SharedEntry], series: Series, day: Day, candidate: Candidate) -> Bool {
  (any entry in entries {
    covers(entry.value, series, day) and proposes(entry.value, candidate)
  })
    and every entry in entries {
      not (covers(entry.value, series, day) and entry.seen.has(candidate.id))
    }
}

pub type Figures { timelines: Map<Series, Timeline> }

pub spec fn Figures.reflects(self, entries: [SharedEntry]) -> Bool {
  every series: Series, day: Day, candidate: Candidate {
    @on(series, day).has(candidate) == stands(entries, series, day, candidate)
  }
}

pub fn Figures.new() -> Figures {
  claim result.reflects([])

  Figures { timelines: Map() }
}

pub fn Figures.of(entries: [SharedEntry]) -> Figures {
  proved require in_causal_order(entries)
  claim result.reflects(entries)

  var figures = Figures()
  for at, entry in entries { figures.apply(entry, proof_only(entries[..at])) }

  figures
}

// Returns the revisions that stand on a day, which are none if it has never been given a value.
pub fn Figures.on(self, series: Series, day: Day) -> [Candidate] {
  timeline = @timelines.get(series) else return []
  timeline.on(day)
}

// Returns a day up to which the same revisions stand as on `day`.
pub fn Figures.piece_end(self, series: Series, day: Day) -> Day {
  claim result >= day
  claim every other: Day {
    if day <= other <= result { @on(series, other) == @on(series, day) }
  }

  timeline = @timelines.get(series) else return latest_day
  timeline.piece_end(day)
}

// The sources are in alphabetical order, and include each one that has any figure.
pub spec fn Figures.are_listed_in(self, sources: [Text]) -> Bool {
  (every series: Series, day: Day { @on(series, day).is_empty() or sources.has(series.source) })
    and every j in 0..sources.size, i in 0..j { sources[i] < sources[j] }
}

// Returns each source that has any figure, once, in alphabetical order.
pub fn Figures.sources(self) -> List<Text> {
  claim @are_listed_in(result)

  var sources = @timelines.keys().map(series => series.source).sorted()
  sources.dedup()
  sources
}

// Takes in an entry that none of the `earlier` ones had seen.
pub fn Figures.apply(edit self, entry: SharedEntry, earlier: ProofOnly<List<SharedEntry>>) {
  proved require @reflects(earlier), every other in earlier { not other.seen.has(entry.id()) }
  claim @reflects(earlier + [entry])

  // A revision changes only the days that it covers, and only in its own series.
  claim every series: Series, day: Day {
    covers(entry.value, series, day) or @on(series, day) == (old self).on(series, day)
  }

  claim entry.body is :revision(_) or identical(self, old self)

  :revision(revision) = entry.body else return
  edit timeline = @timelines.get_or_insert_by(revision.series, () => Timeline())
  timeline.revise(revision.span, Candidate { id: entry.id(), value: revision.value }, entry.seen)
}

// The lowest and highest values that stand on a day.
pub data Bounds { low: Amount, high: Amount } where low <= high

pub type End = low | high

pub fn Bounds.at(self, end: End) -> Amount {
  match end {
    :low => @low
    :high => @high
  }
}

pub fn Bounds.is_disputed(self) -> Bool { @low < @high }

pub fn bounds_of(candidates: [Candidate]) -> Bounds? {
  claim (result is none) == candidates.is_empty()
  claim if result is some(bounds) {
    (every candidate in candidates { bounds.low <= candidate.value <= bounds.high })
      and (any candidate in candidates { candidate.value == bounds.low })
      and (any candidate in candidates { candidate.value == bounds.high })
  }

  lowest = try candidates.min_by(candidate => candidate.value)
  highest = try candidates.max_by(candidate => candidate.value)
  Bounds { low: lowest.value, high: highest.value }
}

pub fn Figures.bounds(self, series: Series, day: Day) -> Bounds? { bounds_of(@on(series, day)) }

// A day is disputed exactly when two revisions stand on it with different values.
pub proof fn disputes_are_real(figures: Figures, entries: [SharedEntry], series: Series, day: Day) {
  require figures.reflects(entries)
  claim (figures.bounds(series, day) is some(bounds) and bounds.is_disputed())
    == any one: Candidate, other: Candidate {
      stands(entries, series, day, one)
        and stands(entries, series, day, other)
        and one.value != other.value
    }
}
