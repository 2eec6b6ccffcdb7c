// Says whether a route reaches a spot. One at a break or a junction has a place in each section
// that meets there, and the route needn't be in the one that it's written in.
part reach_proofs

import ./railway { Place, Railway }
import ./route { Route }
import ./track

// A route passes the earliest place of every spot on it, except perhaps the spot that's nearest the
// start of the line. That may be the start of a section, with the route never going behind it.
pub type Reach { route: Route, innermost: Place }

pub spec fn Reach.is_between(self, railway: Railway, from: Place, to: Place) -> Bool {
  railway.has(from)
    and railway.has(to)
    and @route.legs == route.legs_between(railway, from, to)
    and @innermost == spot_of(railway, innermost_of(railway, from, to))
}

pub fn between(railway: Railway, from: Place, to: Place) -> Reach {
  require railway.has(from) and railway.has(to)

  claim result.is_between(railway, from, to)

  found = route.find(railway, from, to)
  leg = found.legs.min_by(leg => leg.section) else panic("a route has at least one leg")
  proof innermost_is_on_earliest_leg(railway, from, to)
  innermost = earliest(railway, Place { section: leg.section, mileage: leg.low() })
  Reach { route: found, innermost }
}

pub fn Reach.has(self, railway: Railway, place: Place) -> Bool {
  require railway.has(place)

  claim every from: Place {
    every to: Place {
      if @is_between(railway, from, to) { result == track.is_on_the_way(railway, from, to, place) }
    }
  } by {
    reaches_what_is_on_the_way(railway, from, to, place)
  }

  spot = earliest(railway, place)
  spot == @innermost
    or @route.legs.any(
      leg => leg.section == spot.section and leg.low() <= spot.mileage <= leg.high()
    )
}

// The same spot, in the earliest section that has it.
fn earliest(railway: Railway, place: Place) -> Place {
  require railway.has(place)

  claim result == spot_of(railway, place)

  var here = place
  while here.section > 0 and here == railway.start_of(here.section) {
    invariant railway.has(here) and spot_of(railway, here) == spot_of(railway, place)

    here = railway.joined_at(here.section)
  }

  here
}
