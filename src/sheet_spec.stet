// What a file's rows and cells are, for the claims in sheet.stet. None of this is built.
part of sheet

spec fn as_bytes(row: [Text]) -> [List<u8>] { row.map(cell => cell.bytes) }

spec fn is_filled(cells: [List<u8>]) -> Bool {
  any cell in cells {
    any code in utf8_chars(cell) { not is_blank_char(code) }
  }
}

// The rows of some CSV that aren't blank, as the csv package defines them.
spec fn filled_rows(body: [u8]) -> [List<List<u8>>] {
  csv.table_of(body, ',').filter(cells => is_filled(cells))
}

// A file's headings, and then its rows.
spec fn grid(text: Str) -> [List<List<u8>>] { filled_rows(csv.without_bom(text, true)) }

pub spec fn row_count(text: Str) -> Int { max(grid(text).size - 1, 0) }

// Takes whitespace, no-break spaces, zero-width spaces and byte-order marks off both ends.
spec fn unpadded(heading: [u8]) -> [u8] {
  decreases heading.size

  inner = heading.trim()
  if inner.starts_with("\u{a0}") { return unpadded(inner[2..]) }
  if inner.starts_with("\u{200b}") or inner.starts_with("\u{feff}") { return unpadded(inner[3..]) }
  if inner.ends_with("\u{a0}") { return unpadded(inner[..inner.size - 2]) }
  if inner.ends_with("\u{200b}") or inner.ends_with("\u{feff}") {
    return unpadded(inner[..inner.size - 3])
  }

  inner
}

spec fn column_names(text: Str) -> [List<u8>] {
  headings = grid(text).first() else return []
  headings.map(heading => unpadded(heading).lower_ascii())
}

spec fn has_column(text: Str, column: [u8]) -> Bool {
  any name in column_names(text) { name == column }
}

// The file has no such column, though a heading contains its name.
pub spec fn hides_column(text: Str, column: [u8]) -> Bool {
  headings = grid(text).first() else return false
  not has_column(text, column)
    and any heading in headings { heading.lower_ascii().contains(column) }
}

// What a file says in one row, counting from 0, under a heading. It's empty if there's no such
// cell.
pub spec fn cell_at(text: Str, row: Int, column: [u8]) -> [u8] {
  cells = grid(text).get(row + 1) else return []
  cell_under(column_names(text), cells, column)
}

spec fn cell_under(headings: [List<u8>], cells: [List<u8>], column: [u8]) -> [u8] {
  at = headings.find_where(heading => heading == column) else return []
  cell = cells.get(at) else return []
  cell.trim()
}

// The cell holds both a comma and a line break, and only spaces and tabs come before one of them.
spec fn is_between_dittos(cell: [u8]) -> Bool {
  cell.has(',') and (cell.has('\n') or cell.has('\r')) and any at, byte in cell {
    byte is ',' | '\n' | '\r' and every earlier in 0..at { cell[earlier] is ' ' | '\t' }
  }
}

spec fn has_no_dittos(cells: [List<u8>]) -> Bool {
  every cell in cells { not is_between_dittos(cell) }
}

// Whether this is that row of the file.
pub spec fn Row.is_at(self, text: Str, row: Int) -> Bool {
  every column, cell in @cells { cell == cell_at(text, row, column) }
}
