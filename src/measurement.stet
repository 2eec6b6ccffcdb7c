// Sets a true distance beside the old subtraction, and accounts for every yard between the two.
import ./old_module { Mileage, OldModule }
import ./railway { Place, Railway }
import ./route { Leg, Route }
import ./track

pub type Cause =
  // The numbers jump at a break or a junction, though no track is covered.
  | crossing(from: Place, to: Place)
  // The route doubles back, so subtraction took this leg off when it should have added it.
  | doubled_back(Leg)
  // The numbers jump so far that the ends are in the wrong order. The subtraction should have come
  // out negative, but the old module drops the sign.
  | ends_reversed

// Yards to add to the old figure, or if they're negative, to take off it.
pub data Adjustment { cause: Cause, yards: Int }

pub data Measurement { yards: Int, old_yards: Int, adjustments: List<Adjustment> }

pub fn Measurement.is_changed(self) -> Bool { @yards != @old_yards }

// Which way an explanation counts: 1 if forward is up the numbers, and -1 if it's down them. That's
// the way that the route runs. If it runs both ways or neither, it's the way that its ends lie.
spec fn direction(legs: [Leg], from: Place, to: Place) -> Int {
  rises = any leg in legs { leg.from < leg.to }
  falls = any leg in legs { leg.from > leg.to }
  if rises and not falls { return 1 }
  if falls and not rises { return -1 }
  if from.mileage <= to.mileage { 1 } else { -1 }
}

// What a walk along these legs meets, in order: each join that it crosses, and each leg that runs
// against the direction.
spec fn causes_along(legs: [Leg], forward: Int) -> [Cause] {
  leg = legs.last() else return []
  earlier = legs[..legs.size - 1]
  var causes = causes_along(earlier, forward)
  if earlier.last() is some(before) { causes += [Cause.crossing(before.last(), leg.first())] }
  if forward * (leg.to - leg.from) < 0 { causes += [Cause.doubled_back(leg)] }
  causes
}

// An adjustment is never a balancing figure. Its size and its sign follow from its cause.
spec fn Cause.worth(self, forward: Int, old_yards: Int) -> Int {
  match self {
    :crossing(from, to) => forward * (from.mileage - to.mileage)
    :doubled_back(leg) => 2 * (leg.to - leg.from).abs()
    :ends_reversed => -2 * old_yards
  }
}

// Whether these are the figures and the explanation for two places. Only one measurement is.
pub spec fn Measurement.is_between(self, railway: Railway, from: Place, to: Place) -> Bool {
  if not railway.has(from) or not railway.has(to) { return false }
  legs = route.legs_between(railway, from, to)
  forward = direction(legs, from, to)
  ending = if forward * (to.mileage - from.mileage) < 0 { [Cause.ends_reversed] } else { [] }
  @yards == track.yards(railway, from, to)
    and @old_yards == (to.mileage - from.mileage).abs()
    and @adjustments.map(each => each.cause) == causes_along(legs, forward) + ending
    and every each in @adjustments { each.yards == each.cause.worth(forward, @old_yards) }
}

// Whether a route covers some track, and only ever heads away from the start of the line, or only
// toward it.
spec fn is_one_way(legs: [Leg]) -> Bool {
  heads_out = (every leg in legs { leg.from <= leg.to })
    and every at in 1..legs.size { legs[at - 1].section < legs[at].section }
  heads_in = (every leg in legs { leg.from >= leg.to })
    and every at in 1..legs.size { legs[at - 1].section > legs[at].section }
  (heads_out or heads_in) and any leg in legs { leg.from != leg.to }
}

// The numbers that are repeated where two sections join. It's negative if some are skipped.
spec fn overlap(a: Place, b: Place) -> Int {
  if a.section < b.section { a.mileage - b.mileage } else { b.mileage - a.mileage }
}

pub fn measure(railway: Railway, from: Place, to: Place) -> Measurement {
  require railway.has(from) and railway.has(to)

  claim result.is_between(railway, from, to)
  claim result.yards == track.yards(railway, from, to)
  claim OldModule.subtract(from.mileage, to.mileage) returned result.old_yards
  claim if from.section == to.section {
    result.yards == result.old_yards and result.adjustments.is_empty()
  }

  claim result.old_yards + result.adjustments.sum(each => each.yards) == result.yards
  claim every each in result.adjustments {
    if each.cause is :crossing(before, after) { route.are_joined(railway, before, after) }
  }

  // Going straight up or down the line, a gap never adds yards, a repeat never takes them off, and
  // nothing is put down to doubling back.
  claim if is_one_way(route.legs_between(railway, from, to)) {
    every each in result.adjustments {
      match each.cause {
        :crossing(before, after) => each.yards == overlap(before, after)
        :doubled_back(_) => false
        :ends_reversed => true
      }
    }
  }

  found = route.find(railway, from, to)
  legs = found.legs
  old_yards = OldModule.subtract(from.mileage, to.mileage)
  is_rising = counts_up(found, from, to)

  spec forward = if is_rising { 1 } else { -1 }
  prove forward == direction(legs, from, to)

  var adjustments = List<Adjustment>()
  for at, leg in legs {
    invariant adjustments.map(each => each.cause) == causes_along(legs[..at], forward)
    invariant adjustments.sum(each => each.yards)
      == legs[..at].sum(done => done.yards())
        - if at == 0 { 0 } else { advance(is_rising, from.mileage, legs[at - 1].to) }

    if at > 0 {
      before = legs[at - 1].last()
      jump = advance(is_rising, before.mileage, leg.from)
      adjustments.push(Adjustment { cause: :crossing(before, leg.first()), yards: -jump })
    }

    if advance(is_rising, leg.from, leg.to) < 0 {
      adjustments.push(Adjustment { cause: :doubled_back(leg), yards: 2 * leg.yards() })
    }
  }

  if advance(is_rising, from.mileage, to.mileage) < 0 {
    adjustments.push(Adjustment { cause: :ends_reversed, yards: -2 * old_yards })
  }

  Measurement { yards: found.yards(), old_yards, adjustments }
}

// Which way is forward. Either choice would balance, but with this one, a gap always takes yards
// off and a repeat always adds them, on any route that `is_one_way` describes.
fn counts_up(found: Route, from: Place, to: Place) -> Bool {
  rises = found.legs.any(leg => leg.to > leg.from)
  falls = found.legs.any(leg => leg.to < leg.from)
  if rises != falls { rises } else { to.mileage >= from.mileage }
}

fn advance(is_rising: Bool, from: Mileage, to: Mileage) -> Int {
  if is_rising { to - from } else { from - to }
}
