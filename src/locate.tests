import ./model
import ./railway { Join, Section }
import ./samples { SectionSketch, cutting, deviation, mileage, place, quarry, riverside, valley }

test "a position that occurs once needs no section" {
  expect anywhere(valley(), mileage(4, 79)) == place(cutting, 4, 79)
  expect anywhere(valley(), mileage(5, 21)) == place(deviation, 5, 21)
}

test "a repeated position is refused, right up to each end of the repeat" {
  chains = each(0, 10, 20)
  expect anywhere(valley(), mileage(5, chains)) fails :ambiguous([cutting, deviation])
  expect in_section(valley(), "Cutting", mileage(5, chains)) == place(cutting, 5, chains)
  expect in_section(valley(), "Deviation", mileage(5, chains)) == place(deviation, 5, chains)
}

test "a number that a branch shares with the main line is refused" {
  expect anywhere(valley(), mileage(1, 0)) fails :ambiguous([riverside, quarry])
}

test "a branch that carries on the numbers shares one spot with the main line" {
  var map = valley()
  join = Join { kind: :junction, at: place(deviation, 7, 0) }
  map.add(Section { name: "Wharf", start: mileage(7, 0), end: mileage(7, 30), join })
  expect anywhere(map, mileage(7, 0)) == place(deviation, 7, 0)
  expect anywhere(map, mileage(7, 0) + 1) fails :ambiguous([deviation, 4])
}

test "a position that isn't on the track is refused" {
  expect anywhere(valley(), each(mileage(3, 40) + 1, mileage(3, 46) - 1)) fails :gap(cutting, [])
  expect anywhere(valley(), mileage(8, 0) + 1) fails :beyond_map
}

test "a number in a gap is placed on a branch only if the branch is named" {
  map = samples.valley_with_wharf()
  in_gap = each(mileage(3, 40) + 1, mileage(3, 43), mileage(3, 46) - 1)
  expect anywhere(map, in_gap) fails :gap(cutting, [samples.wharf])
  expect in_section(map, "Wharf", mileage(3, 43)) == place(samples.wharf, 3, 43)
  expect in_section(map, each("Riverside", "Cutting"), mileage(3, 43)) fails :outside(_)
}

test "a named section is never swapped for one that has the number" {
  expect in_section(valley(), each("Quarry", "quarry"), mileage(2, 0)) fails :outside(quarry)
  expect in_section(valley(), each("Quary", "QUARR", ""), mileage(2, 0)) fails :unknown_section
}

test "a number is accepted just when it marks one spot and isn't in a gap" (
  sketches: List<SectionSketch>,
) {
  // At twice the size, even the shortest gap has a number in it.
  map = samples.stretched(samples.sketched(sketches), 2)
  for number in 0..=32 {
    spots = samples.every_place(map).filter(spot => spot.mileage == number)
    if model.gaps_with(map, number) is [(_, after), ..] {
      also_in = spots.map(spot => spot.section)
      expect anywhere(map, number) fails :gap(after.section, also_in)
    } else if spots.is_empty() {
      expect anywhere(map, number) fails :beyond_map
    } else if spots.all(spot => samples.paced_from(map, spots[0]).get(spot) == 0) {
      expect spots.has(anywhere(map, number))
    } else {
      expect anywhere(map, number) fails :ambiguous(_)
    }
  }
}
