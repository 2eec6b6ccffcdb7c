import ./railway { Join, Section }
import ./samples { SectionSketch, cutting, place, quarry, valley }

test "a route that turns back at the start of a branch reaches the main line there" {
  var map = valley()
  join = Join { kind: :junction, at: place(quarry, 0, 0) }
  map.add(Section { name: "Siding", start: 0, end: 220, join })
  turning = between(map, place(4, 0, 5), place(quarry, 0, 20))
  expect turning.has(map, each(place(cutting, 4, 10), place(quarry, 0, 0), place(4, 0, 0)))
  expect not turning.has(map, Place { section: cutting, mileage: samples.mileage(4, 10) + 1 })
}

test "a route reaches just the places that are no yards from a step of its walk" (
  sketches: List<SectionSketch>,
  picks: (u8, u8),
) {
  map = samples.sketched(sketches)
  places = samples.every_place(map)
  (from, to) = (places[Int(picks.0) % places.size], places[Int(picks.1) % places.size])
  steps = samples.walk(map, from, to)
  for via in places {
    paces = samples.paced_from(map, via)
    expect between(map, from, to).has(map, via) == steps.any(step => paces.get(step) == 0)
  }
}
