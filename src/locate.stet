// Finds the one spot on the track that a position means, or says why there isn't one.
import ./old_module { Mileage }
import ./railway { Join, Place, Railway, is_same_but_for_capitals }
import ./route
import ./track

// The numbers in a `gap` were skipped by the break at the start of that section. Other track may
// still have them.
pub type Unplaced =
  | ambiguous(sections: List<Size>)
  | gap(section: Size, also_in: List<Size>)
  | beyond_map
  | outside(section: Size)
  | unknown_section

spec fn covers(railway: Railway, section: Int, mileage: Mileage) -> Bool {
  railway.sections[section].start <= mileage <= railway.sections[section].end
}

// The number is strictly between the end of a section and the start of the one that follows it.
pub spec fn is_in_gap(railway: Railway, mileage: Mileage) -> Bool {
  any section in railway.sections {
    section.join is some(Join { kind: :numbering_break, at })
      and railway.sections[at.section].end < mileage < section.start
  }
}

// No other spot on the railway has this place's number.
pub spec fn is_only_spot(railway: Railway, place: Place) -> Bool {
  require railway.has(place)

  every section in 0..railway.sections.size {
    if covers(railway, section, place.mileage) {
      track.yards(railway, place, Place { ..place, section }) == 0
    }
  }
}

// If a number is at two spots, then no place is the only one that has it.
proof fn two_spots_leave_no_only_spot(railway: Railway, one: Place, other: Place) {
  require railway.has(one) and railway.has(other) and one.mileage == other.mileage
  require track.yards(railway, one, other) > 0

  claim every section in 0..railway.sections.size {
    if covers(railway, section, one.mileage) { not is_only_spot(railway, Place { ..one, section }) }
  } by {
    track.has_no_short_cut(railway, one, other, Place { ..one, section })
    track.is_symmetric(railway, one, Place { ..one, section })
  }
}

// For a position whose section is named.
pub fn in_section(railway: Railway, name: Str, mileage: Mileage) -> Place {
  claim succeeds == any section in 0..railway.sections.size {
    covers(railway, section, mileage) and railway.fits(name, section)
  }

  claim if succeeds {
    railway.has(result) and railway.fits(name, result.section) and result.mileage == mileage
  }

  section = railway.find_section(name) else fail Unplaced.unknown_section
  place = Place { section, mileage }
  if not railway.has(place) { fail Unplaced.outside(section) }
  place
}

// For a position with no section. Several sections may have the number where they meet, as when a
// branch carries on the main line's numbers. That's still one spot, so it isn't ambiguous.
pub fn anywhere(railway: Railway, mileage: Mileage) -> Place {
  claim if succeeds { railway.has(result) and result.mileage == mileage }
  claim if succeeds { is_only_spot(railway, result) }

  // The track that had this number may be gone, so no other track is taken for it.
  claim if is_in_gap(railway, mileage) { fails }

  // Any other number is refused only if no spot has it, or two do.
  claim if fails and not is_in_gap(railway, mileage) {
    every section in 0..railway.sections.size {
      if covers(railway, section, mileage) { not is_only_spot(railway, Place { section, mileage }) }
    }
  }

  sections = sections_with(railway, mileage)
  if first_gap_with(railway, mileage) is some(after) { fail Unplaced.gap(after, sections) }
  [first, ..] = sections else fail Unplaced.beyond_map
  place = Place { section: first, mileage }
  for section in sections[1..] {
    if route.distance(railway, place, Place { section, mileage }) > 0 {
      proof two_spots_leave_no_only_spot(railway, place, Place { section, mileage })
      fail Unplaced.ambiguous(sections)
    }
  }

  place
}

fn sections_with(railway: Railway, mileage: Mileage) -> List<Size> {
  claim every section in result { railway.has(Place { section, mileage }) }
  claim every section in 0..railway.sections.size {
    if covers(railway, section, mileage) { result.has(section) }
  }

  var found = List<Size>()
  for index, section in railway.sections {
    if section.covers(mileage) { found.push(index) }
  }

  found
}

// Returns the section that starts after that gap.
fn first_gap_with(railway: Railway, mileage: Mileage) -> Size? {
  claim (result is not none) == is_in_gap(railway, mileage)

  railway.sections.find_where(section => {
    section.join is some(Join { kind: :numbering_break, at })
      and at.mileage < mileage < section.start
  })
}
