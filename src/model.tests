// What the program should say, worked out slowly from a walk along the track. It calls none of the
// code that it's compared with.
import ./measurement { Adjustment, Measurement }
import ./railway { Place, Railway }
import ./route { Leg }
import ./samples

pub fn measure(railway: Railway, from: Place, to: Place) -> Measurement {
  legs = samples.walk(railway, from, to).chunks_by(step => step.section).map(steps => {
    Leg { section: steps[0].section, from: steps[0].mileage, to: steps[steps.size - 1].mileage }
  })

  yards_up = legs.sum(leg => max(leg.to - leg.from, 0))
  yards_down = legs.sum(leg => max(leg.from - leg.to, 0))
  forward = match (yards_up > 0, yards_down > 0) {
    (true, false) => 1
    (false, true) => -1
    else => if to.mileage < from.mileage { -1 } else { 1 }
  }

  var adjustments = List<Adjustment>()
  for at, leg in legs {
    counted = forward * (leg.to - leg.from)
    if counted < 0 {
      adjustments.push(Adjustment { reason: :doubled_back(leg), yards: -2 * counted })
    }

    next = legs.get(at + 1) else break
    before = Place { section: leg.section, mileage: leg.to }
    after = Place { section: next.section, mileage: next.from }
    jump = forward * (next.from - leg.to)
    adjustments.push(Adjustment { reason: :crossing(before, after), yards: -jump })
  }

  subtracted = forward * (to.mileage - from.mileage)
  if subtracted < 0 {
    adjustments.push(Adjustment { reason: :ends_reversed, yards: 2 * subtracted })
  }

  Measurement { yards: yards_up + yards_down, old_yards: subtracted.abs(), adjustments }
}
