// Reads figures back from what the command printed.
pub fn number_in(text: Str) -> F64 { text.to_float() else panic("it's a number") }

// Returns the cells that follow this label in its row of the report.
pub fn cells(printed: Str, label: Str) -> List<Text> {
  row = printed.lines().first_where(line => line.starts_with("{label} ")) else panic("it has a row")
  row[label.size..].words().map(word => "{word}")
}

// Returns the headings and the rows of the table whose title ends like this, with single spaces.
pub fn table_lines(printed: Str, title: Str) -> List<Text> {
  section = printed.cut_text("{title}\n").1 else panic("it has that table")
  section.cut_text("\n\n").0.lines().map(line => line.words().map(word => "{word}").join(" "))
}

pub fn table_rows(printed: Str, title: Str) -> List<Text> { table_lines(printed, title)[1..] }

// Returns the numbers in each line after the headings.
pub fn csv_rows(printed: Str) -> List<List<F64>> {
  printed.lines()[1..].map(line => line.split(',').map(cell => number_in(cell)))
}
