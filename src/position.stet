// Positions as people write them: `5m 10ch`, or with its section, `5m 10ch in Cutting`.
import ./locate { Unplaced }
import ./notation
import ./old_module { Mileage, OldModule }
import ./railway { Place, Railway }

// A sentence that says what's wrong with a position.
pub data Refusal { message: Text }

pub fn read_mileage(text: Str) -> Mileage {
  OldModule.read(text) catch problem { fail Refusal { message: "\"{text}\" {problem.message}" } }
}

// The old module knows nothing of sections, so it's given only the first part.
pub fn split(text: Str) -> (Str, Str?) {
  (number, section) = text.cut_text(" in ")
  name = section else return (number, none)
  (number, name.trim())
}

pub fn read(railway: Railway, text: Str) -> Place {
  claim if succeeds {
    railway.has(result) and OldModule.read returned result.mileage
  }

  claim if succeeds {
    match split(text).1 {
      some(name) => railway.sections[result.section].name == name
      none => locate.is_only_spot(railway, result)
    }
  }

  (number, section) = split(text)
  mileage = read_mileage(number)
  {
    match section {
      some(name) => locate.in_section(railway, name, mileage)
      none => locate.anywhere(railway, mileage)
    }
  } catch why {
    fail Refusal { message: "{text.trim()} {explain(railway, why)}" }
  }
}

// Always names the section, so that it reads back as the same place.
pub fn write(railway: Railway, place: Place) -> Text {
  "{notation.position(place.mileage)} in {railway.sections[place.section].name}"
}

fn explain(railway: Railway, why: Unplaced) -> Text {
  match why {
    :ambiguous(sections) => {
      choices = sections.map(section => "\"in {railway.sections[section].name}\"")
      "is ambiguous: add {choices.join(" or ")}"
    }
    :gap(section) => {
      before = write(railway, railway.joined_at(section))
      "is in the gap between {before} and {write(railway, railway.start_of(section))}"
    }
    :beyond_map => "isn't in any section of the map"
    :outside(index) => {
      section = railway.sections[index]
      (start, end) = (notation.position(section.start), notation.position(section.end))
      "is outside that section, which runs from {start} to {end}"
    }
    :unknown_section => "names a section that isn't on the map"
  }
}
