// The numbers in a grid's cells. A Basque spreadsheet writes 3.200,50 € where an English one writes
// €3,200.50, and either can be typed or pasted.
import unicode
import ../rules/units { Amount, Euros, Hours, MonthHours }

pub data TypedEuros { amount: Amount }

pub TypedEuros is Shown, FromText {
  misfit = "must be an amount such as 3200.50 or 3.200,50"
  fn text(self) -> Text { "{@amount}" }

  fn read(text: Str) -> TypedEuros? {
    TypedEuros { amount: try Amount.of(try Euros.read(try plain(text.replace("€", "")))) }
  }
}

pub data TypedHours { hours: MonthHours }

pub TypedHours is Shown, FromText {
  misfit = "must be from 0 to 744 hours, with at most two decimals"
  fn text(self) -> Text { "{@hours}" }

  fn read(text: Str) -> TypedHours? {
    TypedHours { hours: try MonthHours.of(try Hours.read(try plain(text))) }
  }
}

// Respells a number with a decimal point and no grouping. The last mark is always taken for the
// decimal one, and can have at most two digits after it. So 3.200, which could be two numbers, is
// none.
fn plain(typed: Str) -> Text? {
  text = unicode.trim(typed)
  (mark, grouping) = if (text.find_last(',') else -1) > (text.find_last('.') else -1) {
    (",", ".")
  } else {
    (".", ",")
  }

  (whole, some(decimals)) = text.cut_text(mark) else return text
  groups = whole.split_text(grouping).list()
  if decimals.size > 2 or groups[1..].any(group => group.size != 3) { return none }
  "{groups.join("")}.{decimals}"
}
