// Sets a true distance beside the old subtraction, and accounts for every yard between the two.
import ./old_module { Mileage, OldModule }
import ./railway { Place, Railway }
import ./route { Leg, Route }
import ./track

pub type Reason =
  // The numbers jump at a break or a junction, though no track is covered.
  | crossing(from: Place, to: Place)
  // The route doubles back, so subtraction took this leg off when it should have added it.
  | doubled_back(Leg)
  // The numbers jump so far that the ends are in the wrong order. The subtraction should have come
  // out negative, but the old module drops the sign.
  | ends_reversed

// Yards to add to the old figure, or if they're negative, to take off it.
pub data Adjustment { reason: Reason, yards: Int }

pub data Measurement { yards: Int, old_yards: Int, adjustments: List<Adjustment> }

pub fn Measurement.is_changed(self) -> Bool { @yards != @old_yards }

// An adjustment is never a balancing figure. Its size follows from its reason.
spec fn Adjustment.is_justified(self, railway: Railway, old_yards: Int) -> Bool {
  match @reason {
    :crossing(from, to) =>
      route.are_joined(railway, from, to) and @yards.abs() == (to.mileage - from.mileage).abs()
    :doubled_back(leg) => @yards == 2 * leg.yards()
    :ends_reversed => @yards == -2 * old_yards
  }
}

pub fn measure(railway: Railway, from: Place, to: Place) -> Measurement {
  require railway.has(from) and railway.has(to)

  claim result.yards == track.yards(railway, from, to)
  claim OldModule.subtract(from.mileage, to.mileage) returned result.old_yards
  claim if from.section == to.section {
    result.yards == result.old_yards and result.adjustments.is_empty()
  }

  claim result.old_yards + result.adjustments.sum(each => each.yards) == result.yards
  claim every each in result.adjustments { each.is_justified(railway, result.old_yards) }

  found = route.find(railway, from, to)
  legs = found.legs
  old_yards = OldModule.subtract(from.mileage, to.mileage)
  is_rising = counts_up(found, from, to)

  var adjustments = List<Adjustment>()
  for at, leg in legs {
    invariant adjustments.sum(each => each.yards)
      == legs[..at].sum(done => done.yards())
        - if at == 0 { 0 } else { advance(is_rising, from.mileage, legs[at - 1].to) }

    if at > 0 {
      before = legs[at - 1].last()
      jump = advance(is_rising, before.mileage, leg.from)
      adjustments.push(Adjustment { reason: :crossing(before, leg.first()), yards: -jump })
    }

    if advance(is_rising, leg.from, leg.to) < 0 {
      adjustments.push(Adjustment { reason: :doubled_back(leg), yards: 2 * leg.yards() })
    }
  }

  if advance(is_rising, from.mileage, to.mileage) < 0 {
    adjustments.push(Adjustment { reason: :ends_reversed, yards: -2 * old_yards })
  }

  Measurement { yards: found.yards(), old_yards, adjustments }
}

// Which way is forward. Either choice would balance, but with this one, a gap always takes yards
// off and a repeat always adds them, on any route that covers some track and doesn't double back.
fn counts_up(found: Route, from: Place, to: Place) -> Bool {
  rises = found.legs.any(leg => leg.to > leg.from)
  falls = found.legs.any(leg => leg.to < leg.from)
  if rises != falls { rises } else { to.mileage >= from.mileage }
}

fn advance(is_rising: Bool, from: Mileage, to: Mileage) -> Int {
  if is_rising { to - from } else { from - to }
}
