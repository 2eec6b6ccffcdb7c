// Puts measurements into words.
import printf
import ./measurement { Adjustment, Measurement }
import ./notation
import ./position
import ./railway { Place, Railway }

pub fn distance(railway: Railway, from: Place, to: Place) -> Text {
  entry(span(railway, from, to), figures(railway, measurement.measure(railway, from, to)))
}

// A heading, with details below it. Names come from files, so they may hold control characters.
pub fn entry(heading: Str, details: [Text]) -> Text {
  var text = "{printf.replace_control_chars(heading)}\n"
  for detail in details { text.add("  {printf.replace_control_chars(detail)}\n") }
  text
}

pub fn span(railway: Railway, from: Place, to: Place) -> Text {
  "{position.write(railway, from)} to {position.write(railway, to)}"
}

// The new figure, and if it has changed, the old one and a line for each adjustment.
pub fn figures(railway: Railway, measured: Measurement) -> List<Text> {
  if not measured.is_changed() { return ["{length(measured.yards)}, unchanged"] }

  var lines: List<Text> = ["{length(measured.yards)}, was {length(measured.old_yards)}"]
  var width = 0
  for each in measured.adjustments { width = max(width, signed(each.yards).size) }
  for each in measured.adjustments {
    lines.push("  {signed(each.yards).pad_start(width)}  {reason(railway, each)}")
  }

  lines
}

fn length(yards: Int) -> Text { "{notation.length(yards)} ({yards.with_commas()} yd)" }

fn signed(yards: Int) -> Text {
  "{if yards < 0 { "-" } else { "+" }}{notation.length(yards.abs())}"
}

fn reason(railway: Railway, adjustment: Adjustment) -> Text {
  match adjustment.reason {
    :crossing(from, to) => crossing(railway, from, to)
    :doubled_back(leg) => {
      stretch = "{notation.position(leg.from)} to {position.write(railway, leg.last())}"
      "doubling back: {stretch} was taken off instead of added"
    }
    :ends_reversed =>
      "the ends are numbered in reverse, so the old figure should have been negative"
  }
}

fn crossing(railway: Railway, from: Place, to: Place) -> Text {
  section = railway.sections[max(from.section, to.section)]
  join = section.join else panic("the later of two joined sections holds the join")
  kind = match join.kind {
    :junction => "junction"
    :numbering_break if section.start > join.at.mileage => "gap"
    :numbering_break if section.start < join.at.mileage => "repeat"
    :numbering_break => "new section"
  }

  note = if section.note.is_empty() { "" } else { " ({section.note})" }
  "{kind}: {position.write(railway, from)} is {position.write(railway, to)}{note}"
}
