import ./old_module { OldModule }
import ./samples { SectionSketch, cutting, deviation, mileage, place, quarry, riverside, valley }

fn chains(from: Place, to: Place) -> Int { distance(valley(), from, to) / 22 }

test "a gap shortens a distance, and a repeat lengthens it" {
  expect chains(place(riverside, 3, 0), place(cutting, 4, 0)) == 74
  expect chains(place(cutting, 4, 0), place(deviation, 6, 0)) == 180
  expect chains(place(cutting, 5, 10), place(deviation, 5, 10)) == 20
}

test "the two sides of a break or a junction are one spot" {
  expect chains(place(riverside, 3, 40), place(cutting, 3, 46)) == 0
  expect chains(place(quarry, 0, 0), place(cutting, 4, 10)) == 0
}

test "a route onto a branch may double back at the junction" {
  expect find(valley(), place(deviation, 6, 0), place(quarry, 0, 30)).legs == [
    Leg { section: deviation, from: mileage(6, 0), to: mileage(5, 0) },
    Leg { section: cutting, from: mileage(5, 20), to: mileage(4, 10) },
    Leg { section: quarry, from: 0, to: mileage(0, 30) },
  ]
}

test "within a section, a distance is the old module's" (from: Mileage, to: Mileage) {
  whole = Railway(railway.Section { name: "All", start: 0, end: 1_759_999_999, join: none })
  yards = distance(whole, Place { section: 0, mileage: from }, Place { section: 0, mileage: to })
  expect yards == OldModule.subtract(from, to)
}

test "every distance is what pacing it out gives" (sketches: List<SectionSketch>) {
  map = samples.sketched(sketches)
  places = samples.every_place(map)
  for from in places {
    paces = samples.paced_from(map, from)
    for to in places { expect paces.get(to) == distance(map, from, to) }
  }
}
