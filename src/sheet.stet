// Reads the CSV files that the railway keeps in its spreadsheets.
part sheet_spec

import csv

const blanks = ascii_set(" \t")

// A fault that stops the whole file from being used.
pub data BadSheet { line: Size, message: Text }

pub type Row { pub readonly line: Size, cells: Map<Text, Text> }

// For a column that `rows` was asked for.
pub fn Row.cell(self, column: Str) -> Str {
  @cells.get(column) else panic("only the columns that were asked for are read")
}

// Headings may be in any order and in either case, and other columns are ignored. If an optional
// column is missing, its cells are empty. Cells are trimmed, and rows of blank cells are skipped.
pub fn rows(text: Str, required: [Str], optional: [Str] = []) -> List<Row> {
  // No row is lost, repeated or moved, and each cell comes from under its own heading.
  claim if succeeds {
    result.size == row_count(text) and every at, row in result { row.is_at(text, at) }
  }

  // Nor is a row hidden between two ditto marks, even in the headings or an ignored column.
  claim if succeeds {
    every cells in grid(text) { has_no_dittos(cells) }
  }

  // A file that seems to give its rows' sections is never read as if it gave none.
  claim if succeeds and has_section_in_a_heading(text) {
    any name in column_names(text) { name == "section" }
  }

  var reader = csv.reader(text, ',')
  headings = if next_filled(edit reader) {
    refuse_dittos(reader.row, reader.line)
    reader.row.map(heading => trim_heading(heading).lower_ascii())
  } else {
    []
  }

  columns = required + optional
  for column in columns {
    count = headings.count(heading => heading == column)
    if count > 1 { fail malformed(reader.line, :duplicate_column) }
    if count == 0 and required.has(column) {
      fail BadSheet { line: reader.line, message: "there's no \"{column}\" column" }
    }
  }

  if not headings.has("section") { refuse_section_lookalike(reader.row, reader.line) }

  prove as_bytes(headings) == column_names(text)

  var found = List<Row>()
  while next_filled(edit reader) {
    invariant reader.separator_byte() == ',' and not reader.is_exact()
    invariant found.size <= row_count(text)
    invariant filled_rows(reader.remaining()) == grid(text)[min(found.size + 1, grid(text).size)..]
    invariant every at, row in found { row.is_at(text, at) }
    invariant every at in 0..min(found.size + 1, grid(text).size) { has_no_dittos(grid(text)[at]) }

    refuse_dittos(reader.row, reader.line)
    if reader.row.size != headings.size { fail malformed(reader.line, :wrong_cell_count) }
    prove as_bytes(reader.row) == grid(text)[found.size + 1]
    found.push(Row { line: reader.line, cells: pick_cells(reader.row, headings, columns) })
  }

  found
}

// If such a column were ignored, its rows could be placed outside the sections that it names.
fn refuse_section_lookalike(headings: [Text], line: Size) {
  lookalike = headings.first_where(heading => heading.lower_ascii().contains("section")) else return
  fail BadSheet {
    line,
    message: "\"{trim_heading(lookalike)}\" might be the section column: "
      + `rename it, or add a "section" column`,
  }
}

// Text that's pasted into a heading can bring characters that nobody can see.
fn trim_heading(heading: Str) -> Str {
  claim result == unpadded(heading)

  var rest = heading
  loop {
    invariant unpadded(rest) == unpadded(heading)

    inner = rest.trim()
    rest = inner.strip_prefix("\u{a0}")
      else inner.strip_prefix("\u{200b}")
      else inner.strip_prefix("\u{feff}")
      else inner.strip_suffix("\u{a0}")
      else inner.strip_suffix("\u{200b}")
      else inner.strip_suffix("\u{feff}")
      else return inner
  }
}

// Moves to the next row that isn't blank, and returns false if there's none.
fn next_filled(edit reader: csv.Reader) -> Bool {
  proved require reader.separator_byte() == ',' and not reader.is_exact()

  claim reader.separator_byte() == ',' and not reader.is_exact()
  claim if succeeds {
    filled_rows((old reader).remaining())
      == if result { [as_bytes(reader.row)] + filled_rows(reader.remaining()) } else { [] }
  }

  claim if succeeds and not result { filled_rows(reader.remaining()).is_empty() }

  while reader.next() catch problem { fail malformed(problem.line, problem.kind) } {
    invariant reader.separator_byte() == ',' and not reader.is_exact()
    invariant filled_rows(reader.remaining()) == filled_rows((old reader).remaining())

    if not reader.row.all(cell => cell.is_blank()) { return true }
  }

  false
}

fn refuse_dittos(cells: [Text], line: Size) {
  claim succeeds == has_no_dittos(as_bytes(cells))

  if cells.any(cell => looks_like_dittos(cell)) {
    fail BadSheet { line, message: "a lone \" can't be used as a ditto mark" }
  }
}

// CSV reads two ditto marks as the quotes around one cell, which swallows the rows between them.
// That cell begins with the comma or the line break that should have ended the first mark's.
fn looks_like_dittos(cell: Str) -> Bool {
  claim result == is_between_dittos(cell)

  cell.trim_start_chars(blanks).get(0) is some(',' | '\n' | '\r')
    and cell.has(',')
    and (cell.has('\n') or cell.has('\r'))
}

fn pick_cells(row: [Text], headings: [Text], columns: [Str]) -> Map<Text, Text> {
  require row.size == headings.size

  claim every column, cell in result {
    cell == cell_under(as_bytes(headings), as_bytes(row), column)
  }

  var cells = Map<Text, Text>()
  for column in columns {
    cells[column] = match headings.find_where(heading => heading == column) {
      some(at) => row[at].trim()
      none => ""
    }
  }

  cells
}

fn malformed(line: Size, kind: csv.ErrorKind) -> BadSheet {
  BadSheet { line, message: "{kind.message()}" }
}
