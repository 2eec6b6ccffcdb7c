import ./railway { Join, Section }
import ./samples { cutting, deviation, mileage, place, quarry, riverside, valley }

test "a distance within a section is unchanged" {
  expect distance(valley(), place(cutting, 4, 0), place(cutting, 4, 30)) == """
    4m 00ch in Cutting to 4m 30ch in Cutting
      30ch (660 yd), unchanged

    """
}

test "a gap is still a gap, and a repeat a repeat, when they're crossed backward" {
  expect distance(valley(), place(deviation, 6, 0), place(riverside, 3, 0)) == """
    6m 00ch in Deviation to 3m 00ch in Riverside
      3m 14ch (5,588 yd), was 3m 00ch (5,280 yd)
        +20ch  repeat: 5m 00ch in Deviation is 5m 20ch in Cutting
         -6ch  gap: 3m 46ch in Cutting is 3m 40ch in Riverside (curve eased)

    """
}

test "a route that doubles back at a junction is explained" {
  expect distance(valley(), place(cutting, 5, 0), place(quarry, 0, 30)) == """
    5m 00ch in Cutting to 0m 30ch in Quarry
      1m 20ch (2,200 yd), was 4m 50ch (8,140 yd)
        -4m 10ch  junction: 4m 10ch in Cutting is 0m 00ch in Quarry
           +60ch  doubling back: 0m 00ch to 0m 30ch in Quarry was taken off instead of added

    """
}

test "ends that are numbered in reverse are explained" {
  expect distance(valley(), place(cutting, 5, 10), place(deviation, 5, 5)) == """
    5m 10ch in Cutting to 5m 05ch in Deviation
      15ch (330 yd), was 5ch (110 yd)
        +20ch  repeat: 5m 20ch in Cutting is 5m 00ch in Deviation
        -10ch  the ends are numbered in reverse, so the old figure should have been negative

    """
}

test "a new section that keeps the numbering is neither a gap nor a repeat" {
  var map = valley()
  join = Join { kind: :numbering_break, at: place(deviation, 8, 0) }
  map.add(Section { name: "Summit", start: mileage(8, 0), end: mileage(9, 0), join })
  expect distance(map, place(deviation, 7, 0), place(4, 9, 0)).ends_with("unchanged\n")
  expect distance(map, place(cutting, 4, 0), place(4, 9, 0))
    .ends_with("+0ch  new section: 8m 00ch in Deviation is 8m 00ch in Summit\n")
}

expect entry("a\nb", ["\x1b[2J"]) == "a\u{fffd}b\n  \u{fffd}[2J\n"
