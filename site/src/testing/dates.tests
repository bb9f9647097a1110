// Dates, spans and periods, as tests write them.
import time
import ../rules/periods { Period }
import ../rules/spans { Day, Span }

pub fn day(text: Str) -> Day {
  Day.of(time.Date.parse(text) else panic("that isn't a date")) else panic("the year is too far")
}

pub fn span(first: Str, last: Str) -> Span { Span { first: day(first), last: day(last) } }

pub fn month_of(text: Str) -> time.YearMonth {
  time.YearMonth.parse(text) else panic("that isn't a month")
}

pub fn undivided(first: Str, last: Str) -> Period { periods.at(0, span(first, last), []) }

// The grant runs through 2026 and 2027, and is divided between them.
pub fn year(number: Int) -> Period {
  periods.at(number - 2026, span("2026-01-01", "2027-12-31"), [month_of("2026-12")])
}
