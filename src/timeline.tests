fn first_of(office: Size, value: Amount) -> Candidate {
  Candidate { id: EntryId { office, number: 1 }, value }
}

fn Timeline.values(self, days: Span) -> List<List<Amount>> {
  List.filled_by(days.day_count(), i => @on(days.first + i).map(candidate => candidate.value))
}

test "concurrent revisions stand together only on the days that they share" {
  var timeline = Timeline()
  timeline.revise(Span { first: 1, last: 3 }, first_of(0, 10), Knowledge())
  timeline.revise(Span { first: 3, last: 4 }, first_of(1, 20), Knowledge())
  expect timeline.values(Span { first: 0, last: 5 }) == [[], [10], [10], [10, 20], [20], []]
  expect [0, 1, 3, 4, 5].map(day => timeline.piece_end(day)) == [0, 2, 3, 4, latest_day]
}

test "a revision replaces what it had seen, and only inside its range" {
  var timeline = Timeline(), seen = Knowledge()
  timeline.revise(Span { first: 0, last: 3 }, first_of(0, 10), Knowledge())
  timeline.revise(Span { first: 0, last: 3 }, first_of(1, 20), Knowledge())
  seen.add_next(0)
  timeline.revise(Span { first: 1, last: 2 }, first_of(2, 30), seen)
  expect timeline.values(Span { first: 0, last: 3 }) == [[10, 20], [20, 30], [20, 30], [10, 20]]
}

test "a revision can cover the whole calendar" {
  var timeline = Timeline()
  timeline.revise(Span { first: earliest_day, last: latest_day }, first_of(0, 7), Knowledge())
  expect timeline.on(each(earliest_day, 0, latest_day)) == [first_of(0, 7)]
  expect timeline.piece_end(earliest_day) == latest_day
}

test "pieces join again when one revision replaces all that set them apart" {
  var timeline = Timeline(), seen = Knowledge()
  for office in 0..3 {
    timeline.revise(Span { first: office, last: office }, first_of(office, 10), Knowledge())
    seen.add_next(office)
  }

  timeline.revise(Span { first: 0, last: 5 }, first_of(3, 20), seen)
  expect timeline.pieces.map(piece => piece.first) == [earliest_day, 0, 6]
}
