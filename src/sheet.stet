// Reads the CSV files that the railway keeps in its spreadsheets.
import csv

// A fault that stops the whole file from being used.
pub data BadSheet { line: Size, message: Text }

pub type Row { pub readonly line: Size, cells: Map<Text, Text> }

// For a column that `rows` was asked for.
pub fn Row.cell(self, column: Str) -> Str {
  @cells.get(column) else panic("only the columns that were asked for are read")
}

// Headings may be in any order and in either case, and other columns are ignored. If an optional
// column is missing, its cells are empty. Cells are trimmed, and rows of blank cells are skipped.
pub fn rows(text: Str, required: [Str], optional: [Str] = []) -> List<Row> {
  {
    var reader = csv.named_reader(text, ',')
    reader.rename_columns(heading => heading.trim().lower_ascii())
    for column in required {
      if not reader.names.any(heading => heading == column) {
        fail BadSheet { line: reader.line, message: "there's no \"{column}\" column" }
      }
    }

    columns = required + optional
    var found = List<Row>()
    while reader.next() {
      if reader.row.all(cell => cell.is_blank()) { continue }
      var cells = Map<Text, Text>()
      for column in columns { cells[column] = (reader.get(column) else "").trim() }
      found.push(Row { line: reader.line, cells })
    }

    found
  } catch csv.ParseError(problem) {
    fail BadSheet { line: problem.line, message: "{problem.kind.message()}" }
  }
}
