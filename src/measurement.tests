import ./model
import ./samples { SectionSketch, cutting, deviation, mileage, place, quarry, riverside, valley }

// The old figure, each adjustment and the new figure, in chains.
fn account(from: Place, to: Place) -> (Int, List<Int>, Int) {
  measured = measure(valley(), from, to)
  (measured.old_yards / 22, measured.adjustments.map(each => each.yards / 22), measured.yards / 22)
}

test "passing a junction without taking it changes nothing" {
  expect account(place(cutting, 4, 0), place(cutting, 5, 0)) == (80, [], 80)
}

test "a gap takes its length off, and a repeat adds its own, going either way" {
  expect account(place(riverside, 3, 0), place(deviation, 6, 0)) == (240, [-6, 20], 254)
  expect account(place(deviation, 6, 0), place(riverside, 3, 0)) == (240, [20, -6], 254)
}

test "within a repeat, the farther end may have the lower number" {
  (from, to) = (place(cutting, 5, 10), place(deviation, 5, 5))
  expect account(from, to) == (5, [20, -10], 15)
  expect measure(valley(), from, to).adjustments.map(each => each.cause)
    == [:crossing(place(cutting, 5, 20), place(deviation, 5, 0)), :ends_reversed]
}

test "a leg that doubles back is put right twice over" {
  (from, to) = (place(cutting, 5, 0), place(quarry, 0, 30))
  expect account(from, to) == (370, [-330, 60], 100)
  expect measure(valley(), from, to).adjustments[1].cause
    == :doubled_back(Leg { section: quarry, from: 0, to: mileage(0, 30) })
}

test "a route that covers no track takes off all of the old figure" {
  expect account(place(riverside, 3, 40), place(cutting, 3, 46)) == (6, [-6], 0)
  expect account(place(cutting, 5, 20), place(deviation, 5, 0)) == (20, [-20], 0)
}

test "a gap adds yards if it's crossed backward to reach a branch" {
  map = samples.valley_with_wharf()
  measured = measure(map, place(cutting, 3, 46), place(samples.wharf, 4, 0))
  expect measured.adjustments.map(each => each.yards / 22) == [6, 0]
}

test "every account is what walking the route finds" (sketches: List<SectionSketch>, pick: u8) {
  map = samples.sketched(sketches)
  places = samples.every_place(map)
  from = places[Int(pick) % places.size]
  for to in places {
    expect measure(map, from, to) == model.measure(map, from, to)
  }
}

test "every account balances, and lists each crossing once" (
  sketches: List<SectionSketch>,
  pick: u8,
) {
  map = samples.sketched(sketches)
  places = samples.every_place(map)
  from = places[Int(pick) % places.size]
  paces = samples.paced_from(map, from)
  for to in places {
    measured = measure(map, from, to)
    expect paces.get(to) == measured.old_yards + measured.adjustments.sum(each => each.yards)

    var section = from.section
    for each in measured.adjustments {
      :crossing(before, after) = each.cause else continue
      expect before.section == section
      section = after.section
    }

    expect section == to.section
  }
}
