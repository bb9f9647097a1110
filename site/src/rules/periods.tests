import ./members { month_of }
import ./spans { span }

pub fn undivided(first: Str, last: Str) -> Period { at(0, span(first, last), []) }

// The grant runs through 2026 and 2027, and is divided between them.
pub fn year(number: Int) -> Period {
  at(number - 2026, span("2026-01-01", "2027-12-31"), [month_of("2026-12")])
}

test "the cent that one period rounds off goes to the next" {
  days = span("2026-12-31", "2027-01-02")
  expect (year(2026).part_of(1000, days), year(2027).part_of(1000, days)) == (333.33, 666.67)
}

test "a part is counted from the grant's start, and not from the cost's" {
  expect year(2026).part_of(1000, span("2025-12-31", "2026-01-02")) == 666.66
}
