// Railways and texts for the tests to share.
import ./old_module { Mileage }
import ./railway { Join, Place, Railway, Section }

pub const riverside = 0
pub const cutting = 1
pub const deviation = 2
pub const quarry = 3
pub const wharf = 4

// The files in sample/. The map describes `valley`.
pub const valley_map: Str = embed "../sample/map.csv"
pub const sample_works: Str = embed "../sample/works.csv"
pub const sample_assets: Str = embed "../sample/assets.csv"

pub const no_dittos = `a lone " can't be used as a ditto mark`

pub fn mileage(miles: Int, chains: Int) -> Mileage { miles * 1760 + chains * 22 }

pub fn place(section: Size, miles: Int, chains: Int) -> Place {
  Place { section, mileage: mileage(miles, chains) }
}

// A main line with a gap of 6 chains and a repeat of 20, and a branch that counts from zero.
pub fn valley() -> Railway {
  var railway = Railway(Section { name: "Riverside", start: 0, end: mileage(3, 40), join: none })
  railway.add(Section {
    name: "Cutting",
    start: mileage(3, 46),
    end: mileage(5, 20),
    join: Join { kind: :numbering_break, at: place(riverside, 3, 40) },
    note: "curve eased",
  })

  railway.add(Section {
    name: "Deviation",
    start: mileage(5, 0),
    end: mileage(8, 0),
    join: Join { kind: :numbering_break, at: place(cutting, 5, 20) },
  })

  railway.add(Section {
    name: "Quarry",
    start: 0,
    end: mileage(1, 30),
    join: Join { kind: :junction, at: place(cutting, 4, 10) },
  })

  railway
}

// The valley, with a branch that leaves at the start of the gap and carries on its numbers.
pub fn valley_with_wharf() -> Railway {
  var railway = valley()
  join = Join { kind: :junction, at: place(riverside, 3, 40) }
  railway.add(Section { name: "Wharf", start: mileage(3, 40), end: mileage(4, 0), join })
  railway
}

// Tiny sections with much the same numbers, so that gaps, repeats and shared ends are common.
type Small = Int where 0 <= it <= 7
pub data SectionSketch { start: Small, extra_yards: Small, parent: Small, branch_at: Small? }

// Names that are easy to confuse, or awkward in a position or a CSV file.
const names: List<Text> = [
  "Main", "Cwm, \"TŶ\"", "Main line", "Halt in Main", "Cwm, \"Tŷ\"", "in", "1m",
]

pub fn sketched(sketches: [SectionSketch]) -> Railway {
  var railway = Railway(Section { name: names[0], start: 2, end: 6, join: none })
  for sketch in sketches.first_items(6) {
    index = sketch.parent % railway.sections.size
    parent = railway.sections[index]
    at = Place {
      section: index,
      mileage: min(parent.start + (sketch.branch_at else 8), parent.end),
    }

    as_break = Join { kind: :numbering_break, at }
    is_break =
      sketch.branch_at is none and not railway.sections.any(other => other.join == as_break)
    railway.add(Section {
      name: names[railway.sections.size],
      start: sketch.start,
      end: sketch.start + 1 + sketch.extra_yards,
      join: if is_break { as_break } else { Join { kind: :junction, at } },
      note: if sketch.start % 2 == 0 { "" } else { "rebuilt, 196{sketch.start}" },
    })
  }

  railway
}

// How far to stretch a sketched railway, so that its figures run to chains and miles.
pub table Scale | times: Int {
  yard          | 1
  half_chain    | 11
  half_mile     | 880
  odd           | 1777
  vast          | 100_000_007
}

pub fn stretched(railway: Railway, times: Int) -> Railway {
  sections = railway.sections.map(section => Section {
    ..section,
    start: section.start * times,
    end: section.end * times,
    join: section.join.map(join => Join {
      ..join,
      at: Place { ..join.at, mileage: join.at.mileage * times },
    }),
  })

  var longer = Railway(sections[0])
  for section in sections[1..] { longer.add(section) }
  longer
}

pub fn every_place(railway: Railway) -> List<Place> {
  var places = List<Place>()
  for index, section in railway.sections {
    for at in section.start..=section.end { places.push(Place { section: index, mileage: at }) }
  }

  places
}

// The places that are a yard along the track from this one, or just over a break or a junction.
fn neighbors(railway: Railway, here: Place) -> List<Place> {
  var found = List<Place>()
  for index, section in railway.sections {
    if index == here.section {
      if here.mileage > section.start { found.push(Place { ..here, mileage: here.mileage - 1 }) }
      if here.mileage < section.end { found.push(Place { ..here, mileage: here.mileage + 1 }) }
    }

    join = section.join else continue
    start = Place { section: index, mileage: section.start }
    if here == start { found.push(join.at) }
    if here == join.at { found.push(start) }
  }

  found
}

// A model of distance: walks out from a place a yard at a time, in every direction. It costs
// nothing to step over a break or a junction.
pub fn paced_from(railway: Railway, origin: Place) -> Map<Place, Int> {
  var paces = Map<Place, Int>(), waiting: List<(Place, Int)> = [(origin, 0)]
  while waiting.pop() is some((here, yards)) {
    if paces.has(here) { continue }
    paces[here] = yards
    for next in neighbors(railway, here) {
      waiting.push((next, if next.section == here.section { yards + 1 } else { yards }))
    }
  }

  paces
}

// A model of a route: every place on the way, found by trying each walk that never turns back.
pub fn walk(railway: Railway, from: Place, to: Place) -> List<Place> {
  var walks: List<List<Place>> = [[from]]
  while walks.pop() is some(steps) {
    here = steps[steps.size - 1]
    if here == to { return steps }
    for next in neighbors(railway, here) {
      if not steps.has(next) { walks.push(steps + [next]) }
    }
  }

  panic("all of the track is joined up")
}
