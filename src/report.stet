// What a command prints: a table for people, or CSV.
import csv
import unicode

pub data Report {
  columns: List<Text>,
  rows: List<List<Text>> = [],
  if_empty: Text,                 // what to tell a person in place of a table with no rows
  needs_attention: Bool = false,  // The command exits with 1.
}

pub fn Report.to_table(self) -> Text {
  if @rows.is_empty() { "{@if_empty}\n" } else { unicode.format_table([@columns] + @rows, []) }
}

pub fn Report.to_csv(self) -> Text {
  var writer = csv.Writer.for_people(',', line_ending: :lf)
  writer.write_row(@columns)
  for row in @rows { writer.write_row(row) }
  writer.take_text()
}
