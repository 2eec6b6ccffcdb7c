// Works out which yards of track some legs cover.
part coverage_spec

import ./railway { Railway }
import ./route { Leg }

// The stretches that none of the legs covers, in the map's order and then by rising number.
pub fn uncovered(railway: Railway, legs: [Leg]) -> List<Leg> {
  proved require are_on_track(railway, legs)

  claim are_on_track(railway, result) and are_in_order(result)
  claim every index, section in railway.sections {
    every mileage in section.start..section.end {
      covers(result, index, mileage) != covers(legs, index, mileage)
    }
  }

  claim result.sum(stretch => stretch.yards()) + yards_covered(railway, legs, railway.sections.size)
    == railway.sections.sum(section => section.end - section.start)

  var stretches = List<Leg>()
  for done in 0..railway.sections.size {
    invariant every stretch in stretches { stretch.section < done }

    // The sections so far are settled, yard by yard.
    invariant every index in 0..done {
      every mileage in railway.sections[index].start..railway.sections[index].end {
        covers(stretches, index, mileage) != covers(legs, index, mileage)
      }
    }

    invariant stretches.sum(stretch => stretch.yards()) + yards_covered(railway, legs, done)
      == railway.sections[..done].sum(section => section.end - section.start)

    stretches += uncovered_in(railway, done, legs)
  }

  stretches
}

fn uncovered_in(railway: Railway, section: Size, legs: [Leg]) -> List<Leg> {
  proved require section < railway.sections.size and are_on_track(railway, legs)

  claim is_left_by(
    result,
    legs,
    section,
    railway.sections[section].start,
    railway.sections[section].end,
  )

  // A leg that only touches the section would split a stretch in two.
  var here = legs.filter(leg => leg.section == section and leg.from != leg.to)
  here.sort_by_int(leg => leg.low())

  (start, end) = (railway.sections[section].start, railway.sections[section].end)
  prove every leg in here {
    leg.section == section and start <= leg.low() < leg.high() <= end
  }

  prove every mileage in start..end {
    covers(here, section, mileage) == covers(legs, section, mileage)
  }

  var stretches = List<Leg>(), reached = start
  for at, leg in here {
    invariant start <= reached <= end and is_left_by(stretches, legs, section, start, reached)
    invariant every stretch in stretches { stretch.to < reached }
    invariant every done in 0..at { here[done].high() <= reached }

    if reached < leg.low() {
      proof counts_a_run(legs, section, start, reached, leg.low(), false)
      stretches.push(Leg { section, from: reached, to: leg.low() })
    }

    proof counts_a_run(
      legs,
      section,
      start,
      max(reached, leg.low()),
      max(reached, leg.high()),
      true,
    )
    reached = max(reached, leg.high())
  }

  proof counts_a_run(legs, section, start, reached, end, false)
  if reached < end { stretches.push(Leg { section, from: reached, to: end }) }
  stretches
}

// The parts of `mine` that `theirs` covers too, in the order and direction of `mine`. Each is a
// route's legs, so it's never in a section twice.
pub fn in_common(mine: [Leg], theirs: [Leg]) -> List<Leg> {
  proved require are_in_different_sections(theirs)

  claim result.is_empty() != overlap(mine, theirs)
  claim every section: Size {
    every mileage: Int {
      covers(result, section, mileage)
        == (covers(mine, section, mileage) and covers(theirs, section, mileage))
    }
  }

  var parts = List<Leg>()
  for at, leg in mine {
    invariant every section: Size {
      every mileage: Int {
        covers(parts, section, mileage)
          == (covers(mine[..at], section, mileage) and covers(theirs, section, mileage))
      }
    }

    other = theirs.first_where(other => other.section == leg.section) else continue
    (low, high) = (max(leg.low(), other.low()), min(leg.high(), other.high()))
    if low >= high { continue }
    (from, to) = if leg.from < leg.to { (low, high) } else { (high, low) }
    parts.push(Leg { section: leg.section, from, to })
  }

  prove if parts.first() is some(piece) { covers(parts, piece.section, piece.low()) }
  parts
}
