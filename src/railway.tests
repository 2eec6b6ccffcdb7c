import ./samples { cutting, deviation, mileage, place, quarry, riverside, valley }

fn siding(kind: JoinKind, at: Place) -> Section {
  Section { name: "Siding", start: 0, end: 100, join: Join { kind, at } }
}

test "a section has both of its ends, and nothing beyond them" {
  railway = valley()
  expect railway.has(place(cutting, 3, 46)) and railway.has(place(cutting, 5, 20))
  expect not railway.has(Place { section: cutting, mileage: mileage(3, 46) - 1 })
  expect not railway.has(Place { section: cutting, mileage: mileage(5, 20) + 1 })
}

test "a branch may leave from anywhere on the track, even at a break" {
  var railway = valley()
  at = each(place(riverside, 0, 0), place(riverside, 3, 40), place(quarry, 1, 0))
  railway.add(siding(:junction, at))
  expect railway.find_section("Siding") == 4
}

test "a section needs a name of its own, and numbers that rise" {
  var railway = valley()
  good = siding(:junction, place(deviation, 6, 0))
  expect railway.add(Section { ..good, name: "" }) fails :unnamed
  expect railway.add(Section {
    ..good,
    name: each("Quarry", "QUARRY", "riverside"),
  }) fails :name_taken

  expect railway.add(Section { ..good, start: each(100, 101) }) fails :not_rising
  expect Railway(Section { ..good, end: 0, join: none }) fails :not_rising
}

test "a name fits in any capitals from A to Z" {
  var railway = valley()
  railway.add(Section { ..siding(:junction, place(deviation, 6, 0)), name: "Tŷ [1]" })
  expect railway.find_section(each("Cutting", "cutting", "cUTTINg")) == cutting
  expect railway.find_section("tŷ [1]") == 4
  expect railway.find_section(each("TŶ [1]", "Tŷ \{1}", "Tŷ  [1]", "CUT", "")) is none
}

test "every section but the first is joined to the track" {
  var railway = valley()
  good = siding(:junction, place(deviation, 6, 0))
  expect Railway(good) fails :first_is_joined
  expect railway.add(Section { ..good, join: none }) fails :not_joined
  expect railway.add(siding(:junction, place(riverside, 3, 41))) fails :joined_off_track
  expect railway.add(siding(:junction, place(4, 0, 0))) fails :joined_off_track
}

test "a line carries on from its end, and only once" {
  var railway = valley()
  expect railway.add(siding(:numbering_break, place(deviation, 7, 0))) fails :break_before_end
  expect railway.add(siding(:numbering_break, place(riverside, 3, 40))) fails :already_followed
}
