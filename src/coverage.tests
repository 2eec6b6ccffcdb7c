import ./railway { Section }

fn leg(from: Int, to: Int) -> Leg { Leg { section: 0, from, to } }

fn left_by(legs: [Leg]) -> List<Leg> {
  uncovered(Railway(Section { name: "Main", start: 10, end: 90, join: none }), legs)
}

test "legs may come in any order, run either way, meet and lie inside each other" {
  expect left_by([leg(70, 60), leg(30, 35), leg(50, 20), leg(70, 80), leg(51, 55)])
    == [leg(10, 20), leg(50, 51), leg(55, 60), leg(80, 90)]
}

test "a leg with no length doesn't split a stretch" {
  expect left_by([leg(10, 10), leg(40, 40), leg(90, 90)]) == [leg(10, 90)]
}

expect left_by([]) == [leg(10, 90)]
expect left_by([leg(90, 10)]).is_empty()

test "legs have track in common only if they share a yard" {
  expect in_common([leg(20, 40)], [leg(50, 39)]) == [leg(39, 40)]
  expect in_common([leg(40, 20)], [leg(25, 30)]) == [leg(30, 25)]
  expect in_common(
    [leg(20, 40)],
    [each(leg(40, 50), leg(30, 30), Leg { ..leg(20, 40), section: 1 })],
  ).is_empty()
}
