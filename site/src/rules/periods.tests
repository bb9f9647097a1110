import ../testing/dates { span, year }

test "the cent that one period rounds off goes to the next" {
  days = span("2026-12-31", "2027-01-02")
  expect (year(2026).part_of(1000, days), year(2027).part_of(1000, days)) == (333.33, 666.67)
}

test "a part is counted from the grant's start, and not from the cost's" {
  expect year(2026).part_of(1000, span("2025-12-31", "2026-01-02")) == 666.66
}
