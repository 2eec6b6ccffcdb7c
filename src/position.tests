import ./railway { Join, Section }
import ./old_module { OldModule }
import ./samples { SectionSketch, cutting, deviation, mileage, place, quarry, valley }

fn refusal(text: Str) -> Text {
  map = valley()
  _ = read(map, text) catch refused { return refused.message }
  "accepted"
}

expect read(valley(), "4m 00ch") == place(cutting, 4, 0)
expect read(valley(), " 5m10ch  in  Deviation ") == place(deviation, 5, 10)

expect split("5m 10ch") == ("5m 10ch", none)
expect split("5m  in  Halt in the Woods ") == ("5m ", "Halt in the Woods")
expect split("5m in ") == ("5m", "")

test "a section that's nearly named isn't guessed at" {
  text = each("4m in", "4m in ", "4min Cutting", "4mIN Cutting", "4m in Cut", "4m Cutting")
  expect read(valley(), text) fails Refusal { .. }
}

test "the word in may have any capitals, and the first one ends the number" {
  word = each("in", "In", "iN", "IN")
  expect read(valley(), "4m {word} Cutting") == place(cutting, 4, 0)
  expect split("5M {word} Tŷ in the WOOD") == ("5M", "Tŷ in the WOOD")
  expect split("5ŷ {word} ŶIN IN A") == ("5ŷ", "ŶIN IN A")
}

test "the number is whatever the old module makes of the text before the section" {
  OldModule.read.answer_next(7040)
  expect read(valley(), "four miles in Cutting") == place(cutting, 4, 0)
  expect OldModule.read.calls.map(call => call.args.text) == ["four miles"]
}

test "a refusal says what's wrong" {
  expect refusal("5m 10ch") == `5m 10ch is ambiguous: add "in Cutting" or "in Deviation"`
  expect refusal("3m 43ch")
    == "3m 43ch is in the gap between 3m 40ch in Riverside and 3m 46ch in Cutting"

  expect refusal("9m") == "9m isn't in any section of the map"
  expect refusal("2m in Quarry")
    == "2m in Quarry is outside that section, which runs from 0m 00ch to 1m 30ch"

  expect refusal("2m in Tunnel") == "2m in Tunnel names a section that isn't on the map"
  expect refusal("2m 80ch in Riverside") == `"2m 80ch" has more than 79 chains`
  expect refusal("") == `"" isn't a position such as 3m 40ch or 3m 40ch 11yd`
}

test "a number in two gaps is refused for the first, and a branch's gap counts on the main line" {
  var map = valley()
  join = Join { kind: :numbering_break, at: place(quarry, 1, 30) }
  map.add(Section { name: "Incline", start: mileage(3, 50), end: mileage(3, 60), join })
  expect read(map, "3m 43ch") fails Refusal {
    message: "3m 43ch is in the gap between 3m 40ch in Riverside and 3m 46ch in Cutting",
  }

  expect read(map, "2m") fails Refusal {
    message: "2m is in the gap between 1m 30ch in Quarry and 3m 50ch in Incline"
      + `: if it's on other track, add "in Riverside"`,
  }
}

test "a section's name may itself have the word in" {
  map = Railway(Section { name: "Halt in the Woods", start: 0, end: 1760, join: none })
  expect read(map, "40ch in Halt in the Woods") == place(0, 0, 40)
}

test "every place reads back as it was written" (sketches: List<SectionSketch>) {
  map = samples.sketched(sketches)
  for spot in samples.every_place(map) { expect read(map, write(map, spot)) == spot }
}

test "every place reads back in any capitals" (sketches: List<SectionSketch>) {
  map = samples.sketched(sketches)
  for spot in samples.every_place(map) {
    text = write(map, spot)
    expect read(map, text.upper_ascii()) == spot and read(map, text.lower_ascii()) == spot
  }
}

test "no new track makes a number that fell in a gap acceptable" (sketches: List<SectionSketch>) {
  // Each map is the one before it with a section added.
  maps =
    List.filled_by(7, size => samples.stretched(samples.sketched(sketches.first_items(size)), 2))
  for number in 0..=32 {
    var fell_in_gap = false
    for map in maps {
      text = notation.position(number)
      if fell_in_gap { expect read(map, text) fails Refusal { .. } }
      _ = read(map, text) catch refused {
        if refused.message.contains(" is in the gap ") { fell_in_gap = true }
      }
    }
  }
}
