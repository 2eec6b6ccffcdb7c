// What a distance along the track is, and the laws that it obeys. None of this is built:
// route.stet does the measuring, and claims that its answers are these.
import ./railway { Place, Railway }

// The track from a place back to the start of its section.
spec fn into_section(railway: Railway, place: Place) -> Int {
  require railway.has(place)

  place.mileage - railway.sections[place.section].start
}

pub spec fn yards(railway: Railway, a: Place, b: Place) -> Int {
  require railway.has(a) and railway.has(b)
  decreases a.section + b.section

  claim result >= 0

  if a.section > b.section {
    into_section(railway, a) + yards(railway, railway.joined_at(a.section), b)
  } else if b.section > a.section {
    into_section(railway, b) + yards(railway, a, railway.joined_at(b.section))
  } else {
    (b.mileage - a.mileage).abs()
  }
}

// Whether the track from `a` to `b` goes through `via`.
pub spec fn passes(railway: Railway, a: Place, b: Place, via: Place) -> Bool {
  require railway.has(a) and railway.has(b) and railway.has(via)
  decreases a.section + b.section

  claim if result { via.section <= max(a.section, b.section) }

  if a.section > b.section {
    if via.section == a.section { return via.mileage <= a.mileage }
    passes(railway, railway.joined_at(a.section), b, via)
  } else if b.section > a.section {
    if via.section == b.section { return via.mileage <= b.mileage }
    passes(railway, a, railway.joined_at(b.section), via)
  } else {
    via.section == a.section
      and min(a.mileage, b.mileage) <= via.mileage <= max(a.mileage, b.mileage)
  }
}

// Whether `via` is on the track from `a` to `b`, whichever section it's written in: going by way of
// it is no farther.
pub spec fn is_on_the_way(railway: Railway, a: Place, b: Place, via: Place) -> Bool {
  require railway.has(a) and railway.has(b) and railway.has(via)

  yards(railway, a, via) + yards(railway, via, b) == yards(railway, a, b)
}

pub proof fn is_symmetric(railway: Railway, a: Place, b: Place) {
  require railway.has(a) and railway.has(b)
  decreases a.section + b.section

  claim yards(railway, a, b) == yards(railway, b, a)

  if a.section > b.section { is_symmetric(railway, railway.joined_at(a.section), b) }
  if b.section > a.section { is_symmetric(railway, a, railway.joined_at(b.section)) }
}

pub proof fn adds_up(railway: Railway, a: Place, b: Place, via: Place) {
  require railway.has(a) and railway.has(b) and railway.has(via)
  require passes(railway, a, b, via)
  decreases a.section + b.section

  claim yards(railway, a, via) + yards(railway, via, b) == yards(railway, a, b)

  if via.section == max(a.section, b.section) { return }
  if a.section > b.section { adds_up(railway, railway.joined_at(a.section), b, via) }
  if b.section > a.section { adds_up(railway, a, railway.joined_at(b.section), via) }
}

pub proof fn has_no_short_cut(railway: Railway, a: Place, b: Place, via: Place) {
  require railway.has(a) and railway.has(b) and railway.has(via)
  decreases a.section + b.section + via.section

  claim yards(railway, a, via) + yards(railway, via, b) >= yards(railway, a, b)

  // Whichever of the three places are in the latest section move back to where it's joined.
  latest = max(max(a.section, b.section), via.section)
  if a.section == b.section == via.section { return }
  join = railway.joined_at(latest)
  has_no_short_cut(
    railway,
    if a.section == latest { join } else { a },
    if b.section == latest { join } else { b },
    if via.section == latest { join } else { via },
  )
}
