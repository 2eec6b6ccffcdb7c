// Writes CSV files for the tests, in the various ways that a spreadsheet or a person might.
import ./railway { Railway }

type Turn = Int where 0 <= it <= 7

// None of this should change what a file means, though a job's `to` may need its zero miles.
pub data Style {
  columns_rotated: Turn,
  has_capitals: Bool,
  drops_zero_miles: Bool,
  has_padding: Bool,
  has_pasted_headings: Bool,
  has_blank_rows: Bool,
  is_from_windows: Bool,
}

// The line that a row is written on, counting the rows below the headings from 0.
pub fn Style.line_of(self, row: Int) -> Int {
  if @has_blank_rows { 2 * row + 3 } else { row + 2 }
}

fn Style.line(self, cells: [Text]) -> Text {
  turn = @columns_rotated % cells.size
  written = (cells[turn..] + cells[..turn]).map(cell => {
    padded: Text = if @has_padding { " {cell}\t" } else { cell }
    if cell.has(',') or cell.has('"') { "\"{padded.replace("\"", "\"\"")}\"" } else { padded }
  })

  ending = if @is_from_windows { "\r\n" } else { "\n" }
  "{written.join(",")}{ending}{if @has_blank_rows { ", {ending}" } else { "" }}"
}

// Adds a column of mileages that should be ignored.
pub fn Style.sheet(self, headings: [Text], rows: [List<Text>]) -> Text {
  names = headings.map(heading => {
    name = if @has_capitals { heading.upper_ascii() } else { heading }
    if @has_pasted_headings { "\u{feff}{name}\u{200b}\u{a0}" } else { name }
  })

  var text = if @is_from_windows { "\u{feff}" } else { "" }
  text.add(@line(names + ["from (old)"]))
  for row in rows { text.add(@line(row + ["1m"])) }
  text
}

pub fn Style.drops_miles_of(self, mileage: Int) -> Bool { @drops_zero_miles and mileage < 1760 }

pub fn Style.number(self, mileage: Int) -> Text {
  (miles, chains, yards) = (mileage / 1760, mileage / 22 % 80, mileage % 22)
  text = "{if @drops_miles_of(mileage) { "" } else { "{miles}m " }}{chains}ch {yards}yd"
  if @has_capitals { text.upper_ascii().replace(" ", "") } else { text }
}

pub fn Style.position(self, mileage: Int, section: Str) -> Text {
  "{@number(mileage)} {if @has_capitals { "IN" } else { "in" }} {section}"
}

fn Style.earlier_name(self, railway: Railway, section: Size) -> Text {
  name = railway.sections[section].name
  if @has_capitals { name.upper_ascii() } else { name }
}

pub fn Style.map(self, railway: Railway) -> Text {
  rows = railway.sections.map(section => {
    var follows = "", leaves = ""
    if section.join is some(join) {
      earlier = @earlier_name(railway, join.at.section)
      match join.kind {
        :numbering_break => follows = earlier
        :junction => leaves = @position(join.at.mileage, earlier)
      }
    }

    row: List<Text> = [
      section.name,
      @number(section.start),
      @number(section.end),
      follows,
      leaves,
      section.note,
    ]
    row
  })

  @sheet(["section", "from", "to", "follows", "leaves", "note"], rows)
}

// Changes one byte of a file, or if there's no new byte, cuts the file short there.
pub fn damaged(text: Str, at: u16, new_byte: u8?) -> Text {
  var bytes = copy text.bytes
  index = Int(at) % bytes.size
  if new_byte is some(byte) { bytes[index] = byte } else { bytes.truncate(index) }
  bytes.utf8_lossy()
}
