// Works out which yards of track some legs cover.
import ./railway { Railway }
import ./route { Leg }

// The stretches that none of the legs covers, in the map's order and then by rising number.
pub fn uncovered(railway: Railway, legs: [Leg]) -> List<Leg> {
  var stretches = List<Leg>()
  for section in 0..railway.sections.size { stretches += uncovered_in(railway, section, legs) }
  stretches
}

fn uncovered_in(railway: Railway, section: Size, legs: [Leg]) -> List<Leg> {
  // A leg that only touches the section would split a stretch in two.
  var here = legs.filter(leg => leg.section == section and leg.from != leg.to)
  here.sort_by_int(leg => leg.low())

  var stretches = List<Leg>(), reached = railway.sections[section].start
  for leg in here {
    if reached < leg.low() {
      stretches.push(Leg { section, from: reached, to: leg.low() })
    }

    reached = max(reached, leg.high())
  }

  end = railway.sections[section].end
  if reached < end { stretches.push(Leg { section, from: reached, to: end }) }
  stretches
}

// The parts of `mine` that `theirs` covers too, in the order and direction of `mine`. Each is a
// route's legs, so it's never in a section twice.
pub fn in_common(mine: [Leg], theirs: [Leg]) -> List<Leg> {
  var parts = List<Leg>()
  for leg in mine {
    other = theirs.first_where(other => other.section == leg.section) else continue
    (low, high) = (max(leg.low(), other.low()), min(leg.high(), other.high()))
    if low >= high { continue }
    (from, to) = if leg.from < leg.to { (low, high) } else { (high, low) }
    parts.push(Leg { section: leg.section, from, to })
  }

  parts
}
