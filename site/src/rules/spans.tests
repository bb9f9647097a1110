import ../testing/dates { day, span }
import ./units { Euros }

expect span("2026-03-09", "2026-03-09").days() == 1
expect month(day("2028-02-10").year_month()).days() == 29
expect of_months(day("2026-03-15"), 12) == span("2026-03-15", "2027-03-14")
expect of_months(day("2026-01-31"), 1) == span("2026-01-31", "2026-02-27")

test "a period's first and last days both count" {
  year = span("2026-01-01", "2026-12-31")
  expect span("2025-12-01", "2026-01-01").days_within(year) == 1
  expect span("2026-12-31", "2027-01-30").days_within(year) == 1
  expect span("2025-12-01", "2025-12-31").days_within(year) == 0
  expect span("2027-01-01", "2027-01-30").days_within(year) == 0
  expect span("2020-01-01", "2030-01-01").days_within(year) == 365
}

test "a cost is spread by the day" {
  march = span("2026-03-01", "2026-03-31")
  expect march.part_within(span("2026-03-22", "2026-12-31"), Euros(3100)) == 1000
}
