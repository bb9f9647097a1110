test "an amount is read with either decimal mark" {
  text = each("3200.5", "3200,50", "3.200,50", "3,200.50", " €3,200.50", "3.200,50\u{a0}€")
  expect TypedEuros.read(text) == TypedEuros { amount: 3200.50 }
}

test "an amount that could be two numbers, or isn't one, is turned down" {
  text = each(
    "3.200",
    "3,200",
    "416.667",
    "1,234,567",
    "32,00.50",
    "1.2.3",
    "-5",
    "5 0",
    "",
    ",",
    "lots",
  )
  expect TypedEuros.read(text) is none
}

expect TypedHours.read("7,5") == TypedHours { hours: 7.5 }
expect TypedHours.read("744,01") is none

test "what a cell shows reads back the same" (euros: TypedEuros, hours: TypedHours) {
  expect TypedEuros.read("{euros}") == euros and TypedHours.read("{hours}") == hours
}
