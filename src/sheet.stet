// Reads the CSV files that the railway keeps in its spreadsheets.
part sheet_spec

import csv

const blanks = ascii_set(" \t")

// A fault that stops the whole file from being used.
pub data BadSheet { line: Size, message: Text }

pub type Row { pub readonly line: Size, cells: Map<Text, Text> }

// For a column that `rows` was asked for.
pub fn Row.cell(self, column: Str) -> Str {
  @cells.get(column) else panic("only the columns that were asked for are read")
}

// Reads some columns of a file, whose headings may be in any order and in any capitals. Cells are
// trimmed, and rows of blank cells are skipped.
//
// An `optional` or `watched` column may be missing, and then its cells are empty. But a file that
// lacks a `watched` one is refused if some heading contains its name. Other columns aren't read,
// though ditto marks are refused in them too.
pub fn rows(text: Str, required: [Str], optional: [Str] = [], watched: [Str] = []) -> List<Row> {
  // No row is lost, repeated or moved, and each cell comes from under its own heading.
  claim if succeeds {
    result.size == row_count(text) and every at, row in result { row.is_at(text, at) }
  }

  // Nor does a cell look like ditto marks, even in the headings or a column that isn't read.
  claim if succeeds {
    every cells in grid(text) { has_no_dittos(cells) }
  }

  // A file that seems to have a column that matters is never read as if it had none.
  claim if succeeds {
    (every column in required { has_column(text, column) })
      and every column in watched { not hides_column(text, column) }
  }

  var reader = csv.reader(text, ',')
  headings = read_headings(edit reader, required, optional, watched)
  prove as_bytes(headings) == column_names(text)

  columns = required + optional + watched
  var found = List<Row>()
  while next_filled(edit reader) {
    invariant reader.separator_byte() == ',' and not reader.is_exact()
    invariant found.size <= row_count(text)
    invariant filled_rows(reader.remaining()) == grid(text)[min(found.size + 1, grid(text).size)..]
    invariant every at, row in found { row.is_at(text, at) }
    invariant every at in 0..min(found.size + 1, grid(text).size) { has_no_dittos(grid(text)[at]) }

    refuse_dittos(reader.row, reader.line)
    if reader.row.size != headings.size { fail malformed(reader.line, :wrong_cell_count) }
    prove as_bytes(reader.row) == grid(text)[found.size + 1]
    found.push(Row { line: reader.line, cells: pick_cells(reader.row, headings, columns) })
  }

  found
}

// Vets the first row that isn't blank, and returns its headings trimmed and in small letters.
fn read_headings(
  edit reader: csv.Reader,
  required: [Str],
  optional: [Str],
  watched: [Str],
) -> List<Text> {
  proved require reader.separator_byte() == ',' and not reader.is_exact()

  written: [Text] = if next_filled(edit reader) { reader.row } else { [] }
  refuse_dittos(written, reader.line)
  headings = written.map(heading => trim_heading(heading).lower_ascii())
  for column in required + optional + watched {
    count = headings.count(heading => heading == column)
    if count > 1 { fail malformed(reader.line, :duplicate_column) }
    if count == 0 and required.has(column) {
      fail BadSheet { line: reader.line, message: "there's no \"{column}\" column" }
    }
  }

  for column in watched {
    if not headings.has(column) { refuse_lookalike(written, column, reader.line) }
  }

  headings
}

fn refuse_lookalike(headings: [Text], column: Str, line: Size) {
  claim fails == any heading in as_bytes(headings) { heading.lower_ascii().contains(column) }

  lookalike = headings.first_where(heading => heading.lower_ascii().contains(column)) else return
  fail BadSheet {
    line,
    message: "\"{trim_heading(lookalike)}\" might be the {column} column: "
      + "rename it, or add a \"{column}\" column",
  }
}

// Text that's pasted into a heading can bring characters that nobody can see.
fn trim_heading(heading: Str) -> Str {
  claim result == unpadded(heading)

  var rest = heading
  loop {
    invariant unpadded(rest) == unpadded(heading)

    inner = rest.trim()
    rest = inner.strip_prefix("\u{a0}")
      else inner.strip_prefix("\u{200b}")
      else inner.strip_prefix("\u{feff}")
      else inner.strip_suffix("\u{a0}")
      else inner.strip_suffix("\u{200b}")
      else inner.strip_suffix("\u{feff}")
      else return inner
  }
}

// Moves to the next row that isn't blank, and returns false if there's none.
fn next_filled(edit reader: csv.Reader) -> Bool {
  proved require reader.separator_byte() == ',' and not reader.is_exact()

  claim reader.separator_byte() == ',' and not reader.is_exact()
  claim if succeeds {
    filled_rows((old reader).remaining())
      == if result { [as_bytes(reader.row)] + filled_rows(reader.remaining()) } else { [] }
  }

  claim if succeeds and not result { filled_rows(reader.remaining()).is_empty() }

  while reader.next() catch problem { fail malformed(problem.line, problem.kind) } {
    invariant reader.separator_byte() == ',' and not reader.is_exact()
    invariant filled_rows(reader.remaining()) == filled_rows((old reader).remaining())

    if not reader.row.all(cell => cell.is_blank()) { return true }
  }

  false
}

fn refuse_dittos(cells: [Text], line: Size) {
  claim succeeds == has_no_dittos(as_bytes(cells))

  if cells.any(cell => looks_like_dittos(cell)) {
    fail BadSheet { line, message: "a lone \" can't be used as a ditto mark" }
  }
}

// CSV reads two ditto marks as the quotes around one cell, which swallows the rows between them.
// That cell begins with the comma or the line break that should have ended the first mark's.
fn looks_like_dittos(cell: Str) -> Bool {
  claim result == is_between_dittos(cell)

  cell.trim_start_chars(blanks).get(0) is some(',' | '\n' | '\r')
    and cell.has(',')
    and (cell.has('\n') or cell.has('\r'))
}

fn pick_cells(row: [Text], headings: [Text], columns: [Str]) -> Map<Text, Text> {
  require row.size == headings.size

  claim every column, cell in result {
    cell == cell_under(as_bytes(headings), as_bytes(row), column)
  }

  var cells = Map<Text, Text>()
  for column in columns {
    cells[column] = match headings.find_where(heading => heading == column) {
      some(at) => row[at].trim()
      none => ""
    }
  }

  cells
}

fn malformed(line: Size, kind: csv.ErrorKind) -> BadSheet {
  BadSheet { line, message: "{kind.message()}" }
}
