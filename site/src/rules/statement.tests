import ./books { plain_terms, small_books }

test "the statement adds up the members and the purchases" {
  statement = draw_up(small_books())
  expect statement.sections.map(section => section.total.claimed) == [2400, 1095, 0, 0, 0]
  expect statement.total == Outcome(
    entered: 15_150,
    claimed: 3495,
    claimed_twice: 965,
    other_grants: 3390,
    outside_period: 7300,
  )
  expect statement.requested == 1747.50
}

test "a share of personnel is taken after personnel's own limit" {
  var books = small_books()
  books.terms.personnel_budget = 2000
  books.terms.equipment = Limit { share_of_personnel: 25 }
  statement = draw_up(books)
  expect statement.sections.map(section => section.total.claimed) == [2000, 500, 0, 0, 0]
  expect (statement.line(2)?.outcome.over_limit, statement.line(3)?.outcome.over_limit)
    == (400, 595)
}

test "empty books give an empty statement" {
  statement = draw_up(Books { terms: plain_terms() })
  expect statement.total == Outcome() and statement.requested == 0
}
