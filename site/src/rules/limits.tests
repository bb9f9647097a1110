import ./units { Amount }

expect most_allowed(Limit {}, 1000) is none
expect most_allowed(Limit { budget: 400 }, 1000) == 400
expect most_allowed(Limit { budget: 400, share_of_personnel: 25 }, 1000) == 250
expect most_allowed(Limit { budget: 400, share_of_personnel: 50 }, 1000) == 400
expect most_allowed(Limit { share_of_personnel: 50 }, 0) == 0

expect hold_to([300, 0, 100], 200) == [150, 0, 50]
expect hold_to([300, 100], 400) == [300, 100]
expect hold_to([300, 100], none) == [300, 100]
expect hold_to([1, 1, 1], 1) == [0.33, 0.33, 0.34]

test "a line is within a cent for each line of its exact proportion" (
  given: List<Amount>,
  most: Amount,
) {
  amounts = given.map(amount => Euros(amount))
  total = amounts.sum()
  if total <= most { return }
  for i, kept in hold_to(amounts, most) {
    exact = portion(amounts[i], most.units, total.units)
    expect (kept - exact).units.abs() <= amounts.size
  }
}
