// What the input files have in common.
import csv
import unicode

// A mistake in an input file.
pub data BadLine { line: Int, message: Text }

pub data Row { line: Int, cells: List<Text> }

// Reads CSV, and returns each row's cells in these columns, trimmed. Other columns are ignored, and
// so are rows in which every cell is blank.
pub fn read_rows(text: Str, columns: [Str]) -> List<Row> {
  read_whole_rows(text, columns, line => {
    fail BadLine { line, message: "{csv.ErrorKind.wrong_cell_count.message()}" }
  })
}

// Like `read_rows`, for a file that reports are appended to. It may be empty, and may repeat its
// header.
pub fn read_appended_rows(text: Str, columns: [Str]) -> List<Row> {
  if has_no_rows(text) { return [] }

  var rows = read_rows(text, columns)
  rows.retain(row => not repeats_header(row, columns))
  rows
}

fn repeats_header(row: Row, columns: [Str]) -> Bool {
  for at, column in columns {
    if row.cells[at].lower_ascii() != column { return false }
  }

  true
}

fn has_no_rows(text: Str) -> Bool {
  var reader = csv.reader(text, ',')
  has_row = next_filled_row(edit reader) catch _ { true }  // It's a broken one.
  not has_row
}

// Like `read_rows`, but a row with too many or too few cells has its line passed to `on_broken`.
pub fn read_whole_rows(text: Str, columns: [Str], on_broken: fn(Int) fails BadLine) -> List<Row> {
  read_csv(text, columns, on_broken) catch csv.ParseError(e) {
    fail BadLine { line: e.line, message: "{e.kind.message()}" }
  }
}

fn read_csv(text: Str, columns: [Str], on_broken: fn(Int) fails BadLine) -> List<Row> {
  var reader = csv.reader(text, ',')
  names: List<Text> = if next_filled_row(edit reader) {
    reader.row.map(name => unicode.trim(name).lower_ascii())
  } else {
    []
  }

  var positions = List<Int>()
  for column in columns {
    if names.count(name => name == column) > 1 {
      fail csv.ParseError { line: reader.line, kind: :duplicate_column }
    }

    positions.push(names.find_where(name => name == column) else fail BadLine {
      line: 1,
      message: "the header needs these columns: {columns.join(", ")}",
    })
  }

  var rows = List<Row>()
  while next_filled_row(edit reader) {
    if reader.row.size != names.size {
      on_broken(reader.line)
      continue
    }

    // Our own CSV marks cells that a spreadsheet would run as formulas, and it may be read back.
    cells = positions.map(at => csv.unescape_formula(unicode.trim(reader.row[at])))
    rows.push(Row { line: reader.line, cells })
  }

  rows
}

fn next_filled_row(edit reader: csv.Reader) -> Bool {
  while reader.next() {
    if not reader.row.all(cell => cell.is_blank()) { return true }
  }

  false
}
