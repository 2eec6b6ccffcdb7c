import ./exports { Style }
import ./samples { Scale, SectionSketch, valley_map }

const headings = "section,from,to,follows,leaves\n"

fn fault(rows: Str) -> Text {
  _ = read(headings + rows) catch bad { return "line {bad.line}: {bad.message}" }
  "accepted"
}

expect read(valley_map) == samples.valley()
expect read("\u{feff}\u{feff}" + valley_map.replace("note", "note\u{a0}")) == samples.valley()

test "every map reads back, however it's written" (
  sketches: List<SectionSketch>,
  scale: Scale,
  style: Style,
) {
  map = samples.stretched(samples.sketched(sketches), scale.times)
  expect read(style.map(map)) == map
}

test "a map starts with a section that's joined to nothing" {
  expect fault("A,0m,1m,,\n") == "accepted"
  expect fault("") == "line 1: the map has no sections"
  expect fault(each("A,0m,1m,A,\n", "A,0m,1m,,0m in A\n"))
    == "line 2: the first section starts the line, so it can't follow or leave another"
}

table Mistake    | row: Str            | message: Str {
  unreadable     | "B,1m,2m 80ch,A,"   | `"2m 80ch" has more than 79 chains`
  backward       | "B,2m,1m,A,"        | "the section has to end at a higher number than it starts"
  same_name      | "A,1m,2m,A,"        | "an earlier section has the same name"
  other_capitals | "a,1m,2m,A,"        | "an earlier section has the same name"
  adrift         | "B,1m,2m,,"         | "the section has to follow or leave an earlier one"
  follows_itself | "B,1m,2m,B,"        | `no earlier section is named "B"`
  leaves_itself  | "B,1m,2m,,1m in B"  | `no earlier section is named "B"`
  joined_twice   | "B,1m,2m,A,1m in A" | "a section can't both follow one and leave one"
  bare_junction  | "B,1m,2m,,40ch"     | "a junction needs its section, as in 4m 10ch in Cutting"
  off_track      | "B,1m,2m,,2m in A"  | "the section is joined to a place that isn't on the track"
}

test "a mistake in a row is reported with its line" {
  mistake = each(Mistake.all)
  expect fault("A,0m,1m,,\n{mistake.row}\n") == "line 3: {mistake.message}"
}

fn joined_to(rows: Str) -> List<Size> {
  read(headings + rows).sections.filter_map(section => section.join?.at.section)
}

test "a join names its section in any capitals" {
  expect joined_to("Loop,0m,1m,,\nB,1m,2m,LOOP,\nC,0m,1m,,2M IN b\n") == [0, 1]
}

test "a damaged map is read or refused, and never panics" (at: u16, new_byte: u8?) {
  _ = read(exports.damaged(valley_map, at, new_byte)) catch _ { return }
}
