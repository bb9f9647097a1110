import ../rules/books { Books }
import ../rules/sample
import ../testing/example_books { plain_terms, small_books }

fn is_near(a: F64, b: F64) -> Bool { (a - b).abs() < 0.001 }

test "a ribbon is as thick as its amount" {
  layout = lay_out(statement.draw_up(small_books())[0])
  expect layout.ribbons.map(ribbon => ribbon.amount) == [2400, 600, 1200, 1095, 365, 2190, 7300]
  expect layout.ribbons.all(ribbon => is_near(ribbon.height, 300 * F64(ribbon.amount) / 15_150))
}

test "the ribbons fill each bar from its top to its bottom" {
  layout = lay_out(statement.draw_up(sample.sample_books())[0])
  for bar in layout.sources {
    expect fills(
      bar.top,
      bar.height,
      layout.ribbons.filter(it => it.category == bar.label).map(it => (it.from, it.height)),
    )
  }

  for bar in layout.ends {
    expect fills(
      bar.top,
      bar.height,
      layout.ribbons.filter(it => it.fate == bar.label).map(it => (it.to, it.height)),
    )
    expect bar.top >= 0 and bar.top + bar.height <= layout.height
  }
}

fn fills(top: F64, height: F64, ribbons: [(F64, F64)]) -> Bool {
  var reached = top
  for (start, thickness) in ribbons {
    if not is_near(start, reached) { return false }
    reached += thickness
  }

  is_near(reached, top + height)
}

expect lay_out(statement.draw_up(Books(plain_terms()))[0]).ribbons.is_empty()
