// Reads a railway from a sheet that has a row for each section.
import ./position { Refusal }
import ./railway { BadSection, Join, Place, Railway, Section, is_same_but_for_capitals }
import ./sheet { BadSheet, Row }

// A name in this row means that earlier section.
spec fn names_earlier(text: Str, row: Int, name: [u8], section: Int) -> Bool {
  section < row and is_same_but_for_capitals(sheet.cell_at(text, section, "section"), name)
}

// Whether a join is what a row's `follows` and `leaves` cells say.
spec fn is_written_as(join: Join?, sections: [Section], text: Str, row: Int) -> Bool {
  (follows, leaves) = (sheet.cell_at(text, row, "follows"), sheet.cell_at(text, row, "leaves"))
  match join {
    none => follows == "" and leaves == ""
    some(Join { kind, at }) => sections.get(at.section) is some(earlier) and match kind {
      :numbering_break =>
        leaves == "" and names_earlier(text, row, follows, at.section) and at.mileage == earlier.end
      :junction => follows == ""
        and position.section_part(leaves) is some(name)
        and names_earlier(text, row, name, at.section)
        and position.was_read_as(position.number_part(leaves), at.mileage)
    }
  }
}

spec fn is_described(text: Str, sections: [Section], row: Int) -> Bool {
  sections.get(row) is some(section)
    and section.name == sheet.cell_at(text, row, "section")
    and position.was_read_as(sheet.cell_at(text, row, "from"), section.start)
    and position.was_read_as(sheet.cell_at(text, row, "to"), section.end)
    and section.note == sheet.cell_at(text, row, "note")
    and is_written_as(section.join, sections, text, row)
}

// The railway has a section for each row of the file, which is just what that row says.
pub spec fn describes(text: Str, railway: Railway) -> Bool {
  railway.sections.size == sheet.row_count(text)
    and every row in 0..railway.sections.size { is_described(text, railway.sections, row) }
}

pub fn read(text: Str) -> Railway {
  claim if succeeds { describes(text, result) }

  rows = sheet.rows(text, ["section", "from", "to", "follows", "leaves"], optional: ["note"])
  [first, ..] = rows else fail BadSheet { line: 1, message: "the map has no sections" }

  var line = first.line
  {
    if first.cell("follows") != "" or first.cell("leaves") != "" { fail BadSection.first_is_joined }
    var railway = Railway(read_section(first, none))
    for done, row in rows[1..] {
      invariant railway.sections.size == done + 1
      invariant every at in 0..=done { is_described(text, railway.sections, at) }

      line = row.line
      join = read_join(railway, row)
      prove is_written_as(join, railway.sections, text, done + 1)
      railway.add(read_section(row, join))
    }

    railway
  } catch problem {
    message: Text = match problem {
      Refusal(refusal) => refusal.message
      BadSection(bad) => bad.message
    }

    fail BadSheet { line, message }
  }
}

fn read_section(row: Row, join: Join?) -> Section {
  Section {
    name: row.cell("section"),
    start: position.read_mileage(row.cell("from")),
    end: position.read_mileage(row.cell("to")),
    join,
    note: row.cell("note"),
  }
}

fn read_join(railway: Railway, row: Row) -> Join? {
  match (row.cell("follows"), row.cell("leaves")) {
    ("", "") => none
    (name, "") => Join {
      kind: :numbering_break,
      at: railway.end_of(earlier_section(railway, name)),
    }
    ("", junction) => Join { kind: :junction, at: read_junction(railway, junction) }
    else => fail Refusal { message: "a section can't both follow one and leave one" }
  }
}

// A junction always names its section, since a later row might repeat its number.
fn read_junction(railway: Railway, text: Str) -> Place {
  (number, some(name)) = position.split(text)
    else fail Refusal { message: "a junction needs its section, as in 4m 10ch in Cutting" }

  Place { section: earlier_section(railway, name), mileage: position.read_mileage(number) }
}

fn earlier_section(railway: Railway, name: Str) -> Size {
  railway.find_section(name) else fail Refusal { message: "no earlier section is named \"{name}\"" }
}
