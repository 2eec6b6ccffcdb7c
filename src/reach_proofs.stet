// Why a Reach has just the places that are on the way. None of this is built.
part of reach

spec fn is_earliest(railway: Railway, place: Place) -> Bool {
  railway.has(place)
    and (place.section == 0 or place.mileage > railway.sections[place.section].start)
}

spec fn spot_of(railway: Railway, place: Place) -> Place {
  require railway.has(place)
  decreases place.section

  claim is_earliest(railway, result) and result.section <= place.section
  claim result == place or result.section < place.section

  if is_earliest(railway, place) { return place }
  spot_of(railway, railway.joined_at(place.section))
}

// The place on the route that's nearest the start of the line.
spec fn innermost_of(railway: Railway, a: Place, b: Place) -> Place {
  require railway.has(a) and railway.has(b)
  decreases a.section + b.section

  claim railway.has(result) and result.section <= min(a.section, b.section)

  if a.section > b.section {
    return innermost_of(railway, railway.joined_at(a.section), b)
  }

  if b.section > a.section {
    return innermost_of(railway, a, railway.joined_at(b.section))
  }

  if a.mileage < b.mileage { a } else { b }
}

proof fn innermost_is_on_earliest_leg(railway: Railway, a: Place, b: Place) {
  require railway.has(a) and railway.has(b)
  decreases a.section + b.section

  claim any leg in route.legs_between(railway, a, b) {
    leg.section == innermost_of(railway, a, b).section
  }

  claim every leg in route.legs_between(railway, a, b) {
    innermost = innermost_of(railway, a, b)
    leg.section > innermost.section
      or (leg.section == innermost.section and leg.low() == innermost.mileage)
  }

  if a.section > b.section {
    innermost_is_on_earliest_leg(railway, railway.joined_at(a.section), b)
  }

  if b.section > a.section {
    innermost_is_on_earliest_leg(railway, a, railway.joined_at(b.section))
  }
}

proof fn spot_is_as_far(railway: Railway, place: Place, other: Place) {
  require railway.has(place) and railway.has(other)
  decreases place.section + other.section

  claim track.yards(railway, spot_of(railway, place), other) == track.yards(railway, place, other)

  if is_earliest(railway, place) { return }
  if other.section > place.section {
    spot_is_as_far(railway, place, railway.joined_at(other.section))
  } else {
    spot_is_as_far(railway, railway.joined_at(place.section), other)
  }
}

proof fn no_yards_is_same_spot(railway: Railway, place: Place, spot: Place) {
  require railway.has(place) and is_earliest(railway, spot)
  decreases place.section

  claim (track.yards(railway, place, spot) == 0) == (spot_of(railway, place) == spot)

  if place.section > spot.section {
    no_yards_is_same_spot(railway, railway.joined_at(place.section), spot)
  }
}

proof fn spot_is_passed_or_innermost(railway: Railway, a: Place, b: Place, spot: Place) {
  require railway.has(a) and railway.has(b) and is_earliest(railway, spot)
  decreases a.section + b.section

  claim track.is_on_the_way(railway, a, b, spot)
    == (track.passes(railway, a, b, spot) or spot == spot_of(railway, innermost_of(railway, a, b)))

  if spot.section > max(a.section, b.section) {
    track.has_no_short_cut(railway, a, b, railway.joined_at(spot.section))
  } else if a.section > b.section {
    spot_is_passed_or_innermost(railway, railway.joined_at(a.section), b, spot)
  } else if b.section > a.section {
    spot_is_passed_or_innermost(railway, a, railway.joined_at(b.section), spot)
  } else if spot.section < a.section {
    no_yards_is_same_spot(railway, railway.joined_at(a.section), spot)
  }
}

proof fn legs_pass_what_track_does(railway: Railway, a: Place, b: Place, via: Place) {
  require railway.has(a) and railway.has(b) and railway.has(via)
  decreases a.section + b.section

  claim route.legs_between(railway, a, b).any(leg => leg.passes(via))
    == track.passes(railway, a, b, via)

  if a.section > b.section {
    legs_pass_what_track_does(railway, railway.joined_at(a.section), b, via)
  }

  if b.section > a.section {
    legs_pass_what_track_does(railway, a, railway.joined_at(b.section), via)
  }
}

proof fn reaches_what_is_on_the_way(railway: Railway, a: Place, b: Place, via: Place) {
  require railway.has(a) and railway.has(b) and railway.has(via)

  claim track.is_on_the_way(railway, a, b, via)
    == (spot_of(railway, via) == spot_of(railway, innermost_of(railway, a, b))
      or route.legs_between(railway, a, b).any(leg => leg.passes(spot_of(railway, via))))

  spot = spot_of(railway, via)

  // The place and its spot are the same distance from each end.
  spot_is_as_far(railway, via, a)
  spot_is_as_far(railway, via, b)
  track.is_symmetric(railway, a, via)
  track.is_symmetric(railway, a, spot)
  spot_is_passed_or_innermost(railway, a, b, spot)
  legs_pass_what_track_does(railway, a, b, spot)
}
