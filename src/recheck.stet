// Goes through the railway's records, and reports on each. A row that's refused doesn't stop the
// rest.
import ./measurement { Measurement }
import ./position
import ./railway { Place, Railway }
import ./report
import ./sheet { Row }

pub type Findings { entries: Text = "", unchanged: Int = 0, changed: Int = 0, refused: Int = 0 }

pub fn Findings.has_refusals(self) -> Bool { @refused > 0 }

pub fn Findings.text(self) -> Text {
  "{@entries}{@unchanged} unchanged, {@changed} changed, {@refused} refused\n"
}

fn Findings.add_measured(edit self, railway: Railway, heading: Str, measured: Measurement) {
  if measured.is_changed() { @changed += 1 } else { @unchanged += 1 }
  @entries.add("{report.entry(heading, report.figures(railway, measured))}\n")
}

fn Findings.add_refused(edit self, heading: Str, reasons: [Text]) {
  @refused += 1
  @entries.add("{report.entry(heading, reasons.map(reason => "REFUSED: {reason}"))}\n")
}

fn label(row: Row, column: Str) -> Text { "{row.cell(column)} (line {row.line})" }

// Recalculates the length of each job in a sheet of maintenance work.
pub fn works(railway: Railway, text: Str) -> Findings {
  var findings = Findings {}
  for row in sheet.rows(text, ["job", "from", "to"]) {
    // Both ends are tried, so that one run shows everything that needs mending.
    var ends = List<Place>(), reasons = List<Text>()
    for column in ["from", "to"] {
      ends.push(position.read(railway, row.cell(column))) catch refusal {
        reasons.push(refusal.message)
      }
    }

    if ends is [from, to] {
      heading = "{label(row, "job")}: {report.span(railway, from, to)}"
      findings.add_measured(railway, heading, measurement.measure(railway, from, to))
    } else {
      findings.add_refused(label(row, "job"), reasons)
    }
  }

  findings
}

// Places each asset in a register, and measures the track to it from the start of the line.
pub fn assets(railway: Railway, text: Str) -> Findings {
  origin = railway.start_of(0)
  title = "Distances are from the start of the line, {position.write(railway, origin)}."
  var findings = Findings { entries: "{report.entry(title, [])}\n" }
  for row in sheet.rows(text, ["asset", "position"]) {
    place = position.read(railway, row.cell("position")) catch refusal {
      findings.add_refused(label(row, "asset"), [refusal.message])
      continue
    }

    heading = "{label(row, "asset")}: {position.write(railway, place)}"
    findings.add_measured(railway, heading, measurement.measure(railway, origin, place))
  }

  findings
}
