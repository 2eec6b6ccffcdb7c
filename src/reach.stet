// Says whether a route reaches a spot. One at a break or a junction has a place in each section
// that meets there, and the route needn't be in the one that it's written in.
import ./railway { Place, Railway }
import ./route { Route }

// A route passes the earliest place of every spot on it, except perhaps the spot that's nearest the
// start of the line. That may be the start of a section, with the route never going behind it.
pub type Reach { route: Route, innermost: Place }

pub fn between(railway: Railway, from: Place, to: Place) -> Reach {
  require railway.has(from) and railway.has(to)

  found = route.find(railway, from, to)
  leg = found.legs.min_by(leg => leg.section) else panic("a route has at least one leg")
  innermost = earliest(railway, Place { section: leg.section, mileage: leg.low() })
  Reach { route: found, innermost }
}

pub fn Reach.has(self, railway: Railway, place: Place) -> Bool {
  spot = earliest(railway, place)
  spot == @innermost or @route.passes(spot)
}

// The same spot, in the earliest section that has it.
fn earliest(railway: Railway, place: Place) -> Place {
  var here = place
  while here.section > 0 and here == railway.start_of(here.section) {
    here = railway.joined_at(here.section)
  }

  here
}
