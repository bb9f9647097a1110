import ./books { plain_terms, small_books, two_years }
import ./members { month_of }
import ./purchases { Expense }
import ./spans { day }
import ./statement { ane_for_two_years, draw_up }

pub fn reports_of(books: Books) -> List<Report> { reports(books, draw_up(books)) }

fn claims(books: Books) -> List<Euros> {
  reports_of(books).map(report => report.statement.total.claimed)
}

fn requests(books: Books) -> List<Euros> { reports_of(books).map(report => report.requested) }

expect requests(small_books()) == [1747.50]
expect requests(Books(plain_terms())) == [0]

test "each period claims at its own hourly cost, until the division is removed" {
  var books = ane_for_two_years()
  expect claims(books) == [24_000, 18_000] and requests(books) == [14_400, 10_800]
  books.remove_division(month_of("2026-12"))
  expect claims(books) == [45_000] and requests(books) == [27_000]
}

test "no cent is lost between two periods' claims, or their requests" {
  var books = two_years()
  _ = books.save_purchase(none, :expense(Expense {
    name: "Resin",
    kind: :materials,
    price: 1000,
    first_day: day("2026-12-31"),
    last_day: day("2027-01-02"),
  }))

  expect claims(books) == [333.33, 666.67] and requests(books) == [199.99, 400.01]
}
