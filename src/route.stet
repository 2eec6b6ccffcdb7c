// Finds the track between two places, and measures it.
import ./old_module { Mileage }
import ./railway { Place, Railway }

// The part of a route that lies in one section. It counts down if it heads for the start of the
// line.
pub data Leg { section: Size, from: Mileage, to: Mileage }

pub fn Leg.first(self) -> Place { Place { section: @section, mileage: @from } }
pub fn Leg.last(self) -> Place { Place { section: @section, mileage: @to } }
pub fn Leg.yards(self) -> Int { (@to - @from).abs() }

// Legs in the order that they're walked, with a break or a junction between each and the next.
pub data Route { legs: List<Leg> } where legs.size > 0

pub fn Route.yards(self) -> Int { @legs.sum(leg => leg.yards()) }

pub fn find(railway: Railway, from: Place, to: Place) -> Route {
  require railway.has(from) and railway.has(to)

  // Both ends walk toward the start of the line until they're in one section. A section is joined
  // to an earlier one, so the end in the later section can't be where they meet, and it moves next.
  var near = from, far = to, inward = List<Leg>(), outward = List<Leg>()
  while near.section != far.section {
    if near.section > far.section {
      start = railway.sections[near.section].start
      inward.push(Leg { section: near.section, from: near.mileage, to: start })
      near = railway.joined_at(near.section)
    } else {
      start = railway.sections[far.section].start
      outward.push(Leg { section: far.section, from: start, to: far.mileage })
      far = railway.joined_at(far.section)
    }
  }

  middle = Leg { section: near.section, from: near.mileage, to: far.mileage }
  Route { legs: inward + [middle] + outward.reversed() }
}

pub fn distance(railway: Railway, from: Place, to: Place) -> Int {
  require railway.has(from) and railway.has(to)

  find(railway, from, to).yards()
}
