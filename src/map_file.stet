// Reads a railway from a sheet that has a row for each section.
import ./position { Refusal }
import ./railway { BadSection, Join, Place, Railway, Section }
import ./sheet { BadSheet, Row }

pub fn read(text: Str) -> Railway {
  rows = sheet.rows(text, ["section", "from", "to", "follows", "leaves"], optional: ["note"])
  [first, ..] = rows else fail BadSheet { line: 1, message: "the map has no sections" }

  var line = first.line
  {
    if first.cell("follows") != "" or first.cell("leaves") != "" { fail BadSection.first_is_joined }
    var railway = Railway(read_section(first, none))
    for row in rows[1..] {
      line = row.line
      railway.add(read_section(row, read_join(railway, row)))
    }

    railway
  } catch problem {
    message: Text = match problem {
      Refusal(refusal) => refusal.message
      BadSection(bad) => bad.message
    }

    fail BadSheet { line, message }
  }
}

fn read_section(row: Row, join: Join?) -> Section {
  Section {
    name: row.cell("section"),
    start: position.read_mileage(row.cell("from")),
    end: position.read_mileage(row.cell("to")),
    join,
    note: row.cell("note"),
  }
}

fn read_join(railway: Railway, row: Row) -> Join? {
  match (row.cell("follows"), row.cell("leaves")) {
    ("", "") => none
    (name, "") => Join {
      kind: :numbering_break,
      at: railway.end_of(earlier_section(railway, name)),
    }
    ("", junction) => Join { kind: :junction, at: read_junction(railway, junction) }
    else => fail Refusal { message: "a section can't both follow one and leave one" }
  }
}

// A junction always names its section, since a later row might repeat its number.
fn read_junction(railway: Railway, text: Str) -> Place {
  (number, some(name)) = position.split(text)
    else fail Refusal { message: "a junction needs its section, as in 4m 10ch in Cutting" }

  Place { section: earlier_section(railway, name), mileage: position.read_mileage(number) }
}

fn earlier_section(railway: Railway, name: Str) -> Size {
  railway.find_section(name) else fail Refusal { message: "no earlier section is named \"{name}\"" }
}
