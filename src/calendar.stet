// Days, and unbroken ranges of them.
import time

pub type Day = time.DayNumber

// The days that can be written as a date: 0000-01-01 to 9999-12-31.
pub const earliest_day = -719_528
pub const latest_day = 2_932_896

// A range of days that includes both of its ends.
pub data Span { first: Day, last: Day } where first <= last

pub fn Span.has(self, day: Int) -> Bool { @first <= day <= @last }

pub fn Span.day_count(self) -> Size { @last - @first + 1 }

// Reads one date, or a range such as 2026-01-01..2026-03-31.
pub fn Span.parse(text: Str) -> Span? {
  (start, end) = text.cut_text("..")
  first = (try time.Date.parse(start)).day_number()
  last = (try time.Date.parse(end else start)).day_number()
  if first > last { return none }
  Span { first, last }
}

pub Span is Shown {
  fn text(self) -> Text {
    start = time.Date.from_day_number(@first)
    if @first == @last { "{start}" } else { "{start}..{time.Date.from_day_number(@last)}" }
  }
}

expect Span.parse("1970-01-02") == Span { first: 1, last: 1 }
expect Span.parse("2024-02-01..2024-03-01")?.day_count() == 30
expect Span.parse("0000-01-01..9999-12-31") == Span { first: earliest_day, last: latest_day }
expect Span.parse(each("", "2026-02-29", "2026-01-02..2026-01-01", "2026-01-01..")) is none

test "a span reads back as it's printed" (span: Span) { expect Span.parse("{span}") == span }
