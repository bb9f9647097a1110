// Generated names, with a plain model of which are one name.

// Marks with the same `reads_as` are alike.
table Mark | text: Str | reads_as: Str {
  small    | "e"       | "e"
  capital  | "É"       | "e"
  digit    | "1"       | "1"
  stop     | "."       | "."
}

table Gap   | text: Str {
  nothing   | ""
  space     | " "
  several   | " \t "
  no_break  | "\u{a0}"
  wide      | "\u{3000}"
  invisible | "\u{200b}"
}

// With so few marks, two of these are often one name.
pub data Written { marks: [Mark; 2], gaps: [Gap; 3] }

pub fn Written.text(self) -> Text {
  "{@gaps[0].text}{@marks[0].text}{@gaps[1].text}{@marks[1].text}{@gaps[2].text}"
}

pub fn Written.is_like(self, other: Written) -> Bool {
  @marks.map(mark => Text(mark.reads_as)) == other.marks.map(mark => Text(mark.reads_as))
}
