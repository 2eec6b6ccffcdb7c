// Puts measurements into words.
import printf
import ./measurement { Adjustment, Measurement }
import ./notation
import ./position
import ./railway { Place, Railway }

pub spec fn span_text(railway: Railway, from: Place, to: Place) -> [u8] {
  position.place_text(railway, from) + " to " + position.place_text(railway, to)
}

pub spec fn length_with_yards_text(yards: Int) -> [u8] {
  notation.length_text(yards) + " (" + decimal_with_commas(yards) + " yd)"
}

spec fn signed_text(yards: Int) -> [u8] {
  if yards < 0 {
    "-".bytes + notation.length_text(-yards)
  } else {
    "+".bytes + notation.length_text(yards)
  }
}

// Whether the text is an entry with this heading, and the figures for these two places.
pub spec fn shows(text: Str, heading: [u8], railway: Railway, from: Place, to: Place) -> Bool {
  any title: Text {
    title == heading and any measured: Measurement {
      measured.is_between(railway, from, to)
        and figures(railway, measured) returns _
        and entry(title, figures(railway, measured)) returns _
        and entry(title, figures(railway, measured)) == text
    }
  }
}

pub fn distance(railway: Railway, from: Place, to: Place) -> Text {
  claim shows(result, span_text(railway, from, to), railway, from, to)

  entry(span(railway, from, to), figures(railway, measurement.measure(railway, from, to)))
}

// A heading, with details below it. Names come from files, so they may hold control characters.
pub fn entry(heading: Str, details: [Text]) -> Text {
  // Whatever a name holds, no line is lost, and none is added.
  claim result
    == printf.replace_control_chars(heading).bytes
      + "\n"
      + details.flat_map(detail => "  ".bytes + printf.replace_control_chars(detail) + "\n")

  "{printf.replace_control_chars(heading)}\n{indented(details)}"
}

// The lines below an entry's heading.
pub fn indented(details: [Text]) -> Text {
  claim result
    == details.flat_map(detail => "  ".bytes + printf.replace_control_chars(detail) + "\n")

  var text = ""
  for detail in details { text.add("  {printf.replace_control_chars(detail)}\n") }
  text
}

pub fn span(railway: Railway, from: Place, to: Place) -> Text {
  "{position.write(railway, from)} to {position.write(railway, to)}"
}

// The new figure, and if it has changed, the old one and a line for each adjustment.
pub fn figures(railway: Railway, measured: Measurement) -> List<Text> {
  claim if measured.yards == measured.old_yards {
    result.size == 1 and result[0] == length_with_yards_text(measured.yards) + ", unchanged"
  } else {
    result.size == 1 + measured.adjustments.size
      and result[0]
        == length_with_yards_text(measured.yards)
          + ", was "
          + length_with_yards_text(measured.old_yards)
  }

  // Each line after the first has one adjustment's amount, lined up, and then its cause.
  claim every at in 1..result.size {
    adjustment = measured.adjustments[at - 1]
    words = cause_in_words(railway, adjustment)
    any width: Int {
      result[at] == "  ".bytes + signed_text(adjustment.yards).pad_start(width, ' ') + "  " + words
    }
  }

  if not measured.is_changed() { return ["{length_with_yards(measured.yards)}, unchanged"] }

  var lines: List<Text> = [
    "{length_with_yards(measured.yards)}, was {length_with_yards(measured.old_yards)}",
  ]
  var width = 0
  for each in measured.adjustments { width = max(width, signed(each.yards).size) }
  for each in measured.adjustments {
    lines.push("  {signed(each.yards).pad_start(width)}  {cause_in_words(railway, each)}")
  }

  lines
}

// As in 34ch (748 yd).
pub fn length_with_yards(yards: Int) -> Text {
  "{notation.length(yards)} ({yards.with_commas()} yd)"
}

fn signed(yards: Int) -> Text {
  "{if yards < 0 { "-" } else { "+" }}{notation.length(yards.abs())}"
}

fn cause_in_words(railway: Railway, adjustment: Adjustment) -> Text {
  match adjustment.cause {
    :crossing(from, to) => crossing(railway, from, to)
    :doubled_back(leg) => {
      stretch = "{notation.position(leg.from)} to {position.write(railway, leg.last())}"
      "doubling back: {stretch} was taken off instead of added"
    }
    :ends_reversed =>
      "the ends are numbered in reverse, so the old figure should have been negative"
  }
}

fn crossing(railway: Railway, from: Place, to: Place) -> Text {
  section = railway.sections[max(from.section, to.section)]
  join = section.join else panic("the later of two joined sections holds the join")
  kind = match join.kind {
    :junction => "junction"
    :numbering_break if section.start > join.at.mileage => "gap"
    :numbering_break if section.start < join.at.mileage => "repeat"
    :numbering_break => "new section"
  }

  note = if section.note.is_empty() { "" } else { " ({section.note})" }
  "{kind}: {position.write(railway, from)} is {position.write(railway, to)}{note}"
}
