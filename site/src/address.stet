// Each screen's address is a fragment, such as #members/3, so the page works from any folder of any
// host.
import icons
import ./rules/names { Id }
import ./rules/outcome { Fate }
import ./rules/terms { Category }

pub table Screen | label: Str     | icon: icons.Drawing {
  overview       | "Overview"     | icons.layout_dashboard
  terms          | "Terms"        | icons.scale
  members        | "Members"      | icons.users
  machines       | "Machines"     | icons.cog
  expenses       | "Expenses"     | icons.receipt_euro
  other_grants   | "Other grants" | icons.layers
  disallowed     | "Disallowed"   | icons.scissors
  statement      | "Statement"    | icons.file_text
}

pub data Address { screen: Screen, detail: Text = "" }

pub fn read(fragment: Str) -> Address {
  (name, detail) = fragment.cut('/')
  Address { screen: Screen.from_name(name) else :overview, detail: detail else "" }
}

pub fn Address.id(self) -> Id? { Id.of(try @detail.to_int()) }

pub fn of(screen: Screen) -> Href { "#{screen.name}" }
pub fn of_record(screen: Screen, id: Id) -> Href { "#{screen.name}/{id}" }

pub fn of_line(category: Category, id: Id) -> Href { of_record(screen_for(category), id) }

pub table screen_for(category: Category) -> Screen {
  :personnel => :members
  :equipment => :machines
  else       => :expenses
}

pub fn of_fate(fate: Fate) -> Href {
  if fate is :disallowed(cause) { "#disallowed/{cause.name}" } else { "#statement" }
}
