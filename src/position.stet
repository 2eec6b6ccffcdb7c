// Positions as people write them: `5m 10ch`, or with its section, `5m 10ch in Cutting`.
import ./locate { Unplaced }
import ./notation
import ./old_module { Mileage, OldModule }
import ./railway { Place, Railway }

// A sentence that says what's wrong with a position.
pub data Refusal { message: Text }

// Where the first " in " is, in any capitals.
spec fn separator_at(text: [u8]) -> Int? {
  at = first_split_index(text.lower_ascii(), " in ", 0)
  if at < 0 { none } else { at }
}

pub spec fn number_part(text: [u8]) -> [u8] { text[..separator_at(text) else text.size] }

pub spec fn section_part(text: [u8]) -> [u8]? {
  at = separator_at(text) else return none
  text[at + " in ".size..].trim()
}

// The old module has been given just this text, and has answered with this mileage.
pub spec fn was_read_as(number: [u8], mileage: Mileage) -> Bool {
  any OldModule.read(given) returned answer { given == number and answer == mileage }
}

pub spec fn was_unreadable(number: [u8]) -> Bool {
  any OldModule.read(given) failed _ { given == number }
}

// The section that's named for a position, by its own words or else by its row's `section` cell.
spec fn named_section(text: [u8], row_section: [u8]) -> [u8]? {
  section_part(text) else if row_section == "" { none } else { row_section }
}

// The place is in the section that's named. If none is, its number isn't in a gap, and no other
// spot has it.
spec fn singles_out(railway: Railway, named: [u8]?, place: Place) -> Bool {
  railway.has(place) and match named {
    some(name) => railway.fits(name, place.section)
    none => not locate.is_in_gap(railway, place.mileage) and locate.is_only_spot(railway, place)
  }
}

// Once its number is read, the capitals of a position and of its row's cell make no difference.
pub proof fn capitals_never_move_a_position(
  railway: Railway,
  text: [u8],
  cell: [u8],
  place: Place,
) {
  claim singles_out(railway, named_section(text, cell), place)
    == singles_out(railway, named_section(text.lower_ascii(), cell.lower_ascii()), place)
}

pub spec fn means(railway: Railway, text: [u8], row_section: [u8], place: Place) -> Bool {
  was_read_as(number_part(text), place.mileage)
    and singles_out(railway, named_section(text, row_section), place)
}

// The old module can't read its number, or no place that has that number is singled out.
pub spec fn means_no_place(railway: Railway, text: [u8], row_section: [u8]) -> Bool {
  was_unreadable(number_part(text))
    or any OldModule.read(given) returned mileage {
      given == number_part(text) and every section in 0..railway.sections.size {
        not singles_out(railway, named_section(text, row_section), Place { section, mileage })
      }
    }
}

pub fn read_mileage(text: Str) -> Mileage {
  claim if succeeds { was_read_as(text, result) } else { was_unreadable(text) }

  OldModule.read(text) catch problem { fail Refusal { message: "\"{text}\" {problem.message}" } }
}

// The old module knows nothing of sections, so it's given only the first part.
pub fn split(text: Str) -> (Str, Str?) {
  claim result.0 == number_part(text)
  claim match result.1 {
    some(name) => section_part(text) == name.bytes
    none => section_part(text) is none
  }

  at = text.lower_ascii().find_bytes(" in ") else return (text, none)
  (text[..at], text[at + " in ".size..].trim())
}

// A position that names no section is in `row_section`, unless that's empty.
pub fn read(railway: Railway, text: Str, row_section: Str = "") -> Place {
  claim if succeeds {
    means(railway, text, row_section, result)
  } else {
    means_no_place(railway, text, row_section)
  }

  // The old module is asked once, so nothing is retried or guessed.
  claim OldModule.read.calls.size == 1

  (number, own_section) = split(text)
  mileage = read_mileage(number)
  takes_row_section = own_section is none and row_section != ""
  {
    match own_section {
      some(name) => locate.in_section(railway, name, mileage)
      none if takes_row_section => locate.in_section(railway, row_section, mileage)
      none => locate.anywhere(railway, mileage)
    }
  } catch why {
    added = if takes_row_section { " in {row_section}" } else { "" }
    fail Refusal { message: "{text.trim()}{added} {explain(railway, why)}" }
  }
}

pub spec fn place_text(railway: Railway, place: Place) -> [u8] {
  section = railway.sections.get(place.section) else return []
  notation.position_text(place.mileage) + " in " + section.name
}

// Always names the section, so that it reads back as the same place.
pub fn write(railway: Railway, place: Place) -> Text {
  claim result == place_text(railway, place)

  "{notation.position(place.mileage)} in {railway.sections[place.section].name}"
}

fn explain(railway: Railway, why: Unplaced) -> Text {
  match why {
    :ambiguous(sections) => "is ambiguous: add {choices(railway, sections)}"
    :gap(section, also_in) => {
      before = write(railway, railway.joined_at(section))
      reason = "is in the gap between {before} and {write(railway, railway.start_of(section))}"
      if also_in.is_empty() { return reason }
      "{reason}: if it's on other track, add {choices(railway, also_in)}"
    }
    :beyond_map => "isn't in any section of the map"
    :outside(index) => {
      section = railway.sections[index]
      (start, end) = (notation.position(section.start), notation.position(section.end))
      "is outside that section, which runs from {start} to {end}"
    }
    :unknown_section => "names a section that isn't on the map"
  }
}

fn choices(railway: Railway, sections: [Size]) -> Text {
  sections.map(section => "\"in {railway.sections[section].name}\"").join(" or ")
}
