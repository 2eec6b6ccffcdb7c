// Reads the CSV files that the railway keeps in its spreadsheets.
import csv

// A fault that stops the whole file from being used.
pub data BadSheet { line: Size, message: Text }

pub type Row { pub readonly line: Size, cells: Map<Text, Text> }

// For a column that `rows` was asked for.
pub fn Row.cell(self, column: Str) -> Str {
  @cells.get(column) else panic("only the columns that were asked for are read")
}

// Headings may be in any order and in either case, and other columns are ignored. If an optional
// column is missing, its cells are empty. Cells are trimmed, and rows of blank cells are skipped.
pub fn rows(text: Str, required: [Str], optional: [Str] = []) -> List<Row> {
  var reader = csv.reader(text, ',')
  headings = if next_filled(edit reader) {
    reader.row.map(heading => heading.trim().lower_ascii())
  } else {
    []
  }

  columns = required + optional
  for column in columns {
    count = headings.count(heading => heading == column)
    if count > 1 { fail malformed(reader.line, :duplicate_column) }
    if count == 0 and required.has(column) {
      fail BadSheet { line: reader.line, message: "there's no \"{column}\" column" }
    }
  }

  var found = List<Row>()
  while next_filled(edit reader) {
    if reader.row.size != headings.size { fail malformed(reader.line, :wrong_cell_count) }
    found.push(Row { line: reader.line, cells: pick_cells(reader.row, headings, columns) })
  }

  found
}

// Moves to the next row that isn't blank, and returns false if there's none.
fn next_filled(edit reader: csv.Reader) -> Bool {
  while reader.next() catch problem { fail malformed(problem.line, problem.kind) } {
    if not reader.row.all(cell => cell.is_blank()) { return true }
  }

  false
}

fn pick_cells(row: [Text], headings: [Text], columns: [Str]) -> Map<Text, Text> {
  require row.size == headings.size

  var cells = Map<Text, Text>()
  for column in columns {
    cells[column] = match headings.find_where(heading => heading == column) {
      some(at) => row[at].trim()
      none => ""
    }
  }

  cells
}

fn malformed(line: Size, kind: csv.ErrorKind) -> BadSheet {
  BadSheet { line, message: "{kind.message()}" }
}
