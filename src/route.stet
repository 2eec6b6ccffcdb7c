// Finds the track between two places, and measures it.
import ./old_module { Mileage }
import ./railway { Place, Railway }
import ./track

// The part of a route that lies in one section. It counts down if it heads for the start of the
// line.
pub data Leg { section: Size, from: Mileage, to: Mileage }

pub fn Leg.first(self) -> Place { Place { section: @section, mileage: @from } }
pub fn Leg.last(self) -> Place { Place { section: @section, mileage: @to } }
pub fn Leg.low(self) -> Mileage { min(@from, @to) }
pub fn Leg.high(self) -> Mileage { max(@from, @to) }
pub fn Leg.yards(self) -> Int { (@to - @from).abs() }

pub spec fn Leg.passes(self, place: Place) -> Bool {
  place.section == @section and min(@from, @to) <= place.mileage <= max(@from, @to)
}

// Legs in the order that they're walked, with a break or a junction between each and the next.
pub data Route { legs: List<Leg> } where legs.size > 0

pub fn Route.yards(self) -> Int { @legs.sum(leg => leg.yards()) }

pub spec fn Route.passes(self, place: Place) -> Bool {
  any leg in @legs { leg.passes(place) }
}

// Whether two places are the two sides of one break or junction.
pub spec fn are_joined(railway: Railway, a: Place, b: Place) -> Bool {
  if not railway.has(a) or not railway.has(b) { return false }
  (later, earlier) = if a.section > b.section { (a, b) } else { (b, a) }
  section = railway.sections[later.section]
  later.mileage == section.start and section.join is some(join) and join.at == earlier
}

// The legs of the track from `a` to `b`, for claims about what a route crosses.
pub spec fn legs_between(railway: Railway, a: Place, b: Place) -> [Leg] {
  require railway.has(a) and railway.has(b)
  decreases a.section + b.section

  claim result.size > 0
  claim every leg in result { leg.section <= max(a.section, b.section) }
  claim every leg in result { railway.has(leg.first()) and railway.has(leg.last()) }

  // It's never in a section twice, so it can't cross a break or a junction and then come back.
  claim every later in 0..result.size {
    every earlier in 0..later { result[earlier].section != result[later].section }
  }

  if a.section > b.section {
    [Leg { section: a.section, from: a.mileage, to: railway.sections[a.section].start }]
      + legs_between(railway, railway.joined_at(a.section), b)
  } else if b.section > a.section {
    legs_between(railway, a, railway.joined_at(b.section))
      + [Leg { section: b.section, from: railway.sections[b.section].start, to: b.mileage }]
  } else {
    [Leg { section: a.section, from: a.mileage, to: b.mileage }]
  }
}

pub fn find(railway: Railway, from: Place, to: Place) -> Route {
  require railway.has(from) and railway.has(to)

  claim result.legs == legs_between(railway, from, to)

  // It can be walked: it goes from one place to the other, and changes section only at a join.
  claim result.legs[0].first() == from and result.legs[result.legs.size - 1].last() == to
  claim every at in 1..result.legs.size {
    are_joined(railway, result.legs[at - 1].last(), result.legs[at].first())
  }

  claim (result.legs.size == 1) == (from.section == to.section)
  claim result.yards() == track.yards(railway, from, to)
  claim every via: Place {
    if railway.has(via) and result.passes(via) { track.passes(railway, from, to, via) }
  }

  // Both ends walk toward the start of the line until they're in one section. A section is joined
  // to an earlier one, so the end in the later section can't be where they meet, and it moves next.
  var near = from, far = to, inward = List<Leg>(), outward = List<Leg>()
  while near.section != far.section {
    invariant railway.has(near) and railway.has(far)
    invariant legs_between(railway, from, to)
      == inward + legs_between(railway, near, far) + outward.reversed()
    invariant if inward.size == 0 {
      near == from
    } else {
      inward[0].first() == from and are_joined(railway, inward[inward.size - 1].last(), near)
    }

    invariant if outward.size == 0 {
      far == to
    } else {
      outward[0].last() == to and are_joined(railway, far, outward[outward.size - 1].first())
    }

    invariant every at in 1..inward.size {
      are_joined(railway, inward[at - 1].last(), inward[at].first())
    }

    invariant every at in 1..outward.size {
      are_joined(railway, outward[at].last(), outward[at - 1].first())
    }

    invariant from.section != to.section or inward.size + outward.size == 0
    invariant track.yards(railway, from, to)
      == track.yards(railway, near, far)
        + inward.sum(leg => leg.yards())
        + outward.sum(leg => leg.yards())
    invariant every via: Place {
      if railway.has(via)
          and (track.passes(railway, near, far, via)
            or inward.any(leg => leg.passes(via))
            or outward.any(leg => leg.passes(via))) {
        track.passes(railway, from, to, via)
      }
    }

    if near.section > far.section {
      start = railway.sections[near.section].start
      inward.push(Leg { section: near.section, from: near.mileage, to: start })
      near = railway.joined_at(near.section)
    } else {
      start = railway.sections[far.section].start
      outward.push(Leg { section: far.section, from: start, to: far.mileage })
      far = railway.joined_at(far.section)
    }
  }

  middle = Leg { section: near.section, from: near.mileage, to: far.mileage }
  Route { legs: inward + [middle] + outward.reversed() }
}

pub fn distance(railway: Railway, from: Place, to: Place) -> Int {
  require railway.has(from) and railway.has(to)

  claim result == track.yards(railway, from, to)

  find(railway, from, to).yards()
}

pub proof fn adjoining_distances_add_up(railway: Railway, from: Place, via: Place, to: Place) {
  require railway.has(from) and railway.has(via) and railway.has(to)

  claim if find(railway, from, to).passes(via) {
    distance(railway, from, via) + distance(railway, via, to) == distance(railway, from, to)
  }

  if track.passes(railway, from, to, via) { track.adds_up(railway, from, to, via) }
}

pub proof fn distances_are_walkable(railway: Railway, from: Place, via: Place, to: Place) {
  require railway.has(from) and railway.has(via) and railway.has(to)

  claim distance(railway, from, to) >= 0
  claim distance(railway, from, to) == distance(railway, to, from)
  claim distance(railway, from, to) <= distance(railway, from, via) + distance(railway, via, to)

  track.is_symmetric(railway, from, to)
  track.has_no_short_cut(railway, from, to, via)
}
