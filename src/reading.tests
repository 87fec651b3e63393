// Picks text out of a report or a screen, for the tests.

// Puts one space between the words, however they were laid out.
pub fn squeezed(text: Str) -> Text { text.words().list().join(" ") }

pub type Table = required | overdredge

// Returns the words that follow this area's name in one of the report's tables.
pub fn row_of(report: Str, name: Str, which: Table = :required) -> Text {
  table_on = match which {
    :required => report
    :overdredge => report.cut_text("\nOverdredge\n").1 else panic("there's no second table")
  }

  row = table_on.lines().first_where(line => line.starts_with("{name} ")) else panic("no {name}")
  squeezed(row.trim_prefix(name))
}

// Returns the numbers in that row. If it has a slope, they're those that follow it.
pub fn figures_of(report: Str, name: Str, which: Table = :required) -> List<F64> {
  row = row_of(report, name, which)
  words = row.words().list()
  first = words.find_where(word => word.starts_with("1:")).map(slope => slope + 1) else 0
  words[first..].map(word => word.replace(",", "").to_float() else panic("{word}"))
}

// Returns the report's lines under this heading.
pub fn lines_under(report: Str, heading: Str) -> List<Text> {
  rest = report.cut_text("\n{heading}").1 else panic("there's no {heading}")
  rest.cut_text("\n\n").0.lines()[1..].map(line => "{line.trim()}")
}
