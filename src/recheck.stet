// Goes through the railway's records, and reports on each. A row that's refused doesn't stop the
// rest.
part recheck_spec

import printf
import ./measurement
import ./position
import ./railway { Place, Railway }
import ./report
import ./sheet
import ./track

pub type Verdict = unchanged | changed | refused

// What the report says about one row.
data Entry { verdict: Verdict, text: Text }

pub type Findings { title: Text = "", entries: List<Entry> }

pub fn Findings.has_refusals(self) -> Bool {
  claim result == (@total(:refused) > 0)

  @entries.any(entry => entry.verdict is :refused)
}

pub fn Findings.text(self) -> Text {
  claim result == @report_text()

  var text = copy @title
  for at, entry in @entries {
    invariant text == @title.bytes + @entries[..at].flat_map(done => done.text.bytes + "\n")

    text.add("{entry.text}\n")
  }

  text.add("{@count(:unchanged)} unchanged, {@count(:changed)} changed, ")
  text.add("{@count(:refused)} refused\n")
  text
}

fn Findings.count(self, verdict: Verdict) -> Int {
  @entries.count(entry => entry.verdict == verdict)
}

fn measured(heading: Str, railway: Railway, from: Place, to: Place) -> Entry {
  claim result.measures(heading, railway, from, to)

  found = measurement.measure(railway, from, to)
  Entry {
    verdict: if found.is_changed() { :changed } else { :unchanged },
    text: report.entry(heading, report.figures(railway, found)),
  }
}

fn refused(label: Str, reasons: [Text]) -> Entry {
  proved require reasons.size > 0

  claim result.refuses(label)

  Entry { verdict: :refused, text: report.entry(label, reasons.map(reason => "REFUSED: {reason}")) }
}

// The reason to refuse a row if its `section` cell is filled, and every position names another.
fn contradiction(section: Str, positions: [Str]) -> Text? {
  claim (result is not none)
    == (section != "" and every written in positions { disagrees(written, section) })

  if section == "" { return none }
  for written in positions {
    (_, some(name)) = position.split(written) else return none
    if name == section { return none }
  }

  "the section column says \"{section}\", but no position in the row does"
}

fn check_job(railway: Railway, label: Str, start: Str, end: Str, section: Str) -> Entry {
  claim result.is_for_job(railway, label, start, end, section)

  if contradiction(section, [start, end]) is some(reason) { return refused(label, [reason]) }

  // Both ends are tried, so that one run shows everything that needs mending.
  var ends = List<Place>(), reasons = List<Text>()
  ends.push(position.read(railway, start, section)) catch refusal { reasons.push(refusal.message) }
  ends.push(position.read(railway, end, section)) catch refusal { reasons.push(refusal.message) }
  [from, to] = ends else return refused(label, reasons)
  measured("{label}: {report.span(railway, from, to)}", railway, from, to)
}

fn check_asset(railway: Railway, label: Str, written: Str, section: Str) -> Entry {
  claim result.is_for_asset(railway, label, written, section)

  if contradiction(section, [written]) is some(reason) { return refused(label, [reason]) }
  place = position.read(railway, written, section) catch refusal {
    return refused(label, [refusal.message])
  }

  measured("{label}: {position.write(railway, place)}", railway, railway.start_of(0), place)
}

fn label(row: sheet.Row, column: Str) -> Text { "{row.cell(column)} (line {row.line})" }

// Recalculates the length of each job in a sheet of maintenance work.
pub fn works(railway: Railway, text: Str) -> Findings {
  claim if succeeds { result.are_for_works(railway, text) }

  rows = sheet.rows(text, ["job", "from", "to"], optional: ["section"])
  var entries = List<Entry>()
  for done, row in take rows {
    invariant entries.size == done

    // Each entry so far is for the row at the same index.
    invariant every at, entry in entries { entry.is_for_works_row(railway, text, at) }

    entries.push(
      check_job(railway, label(row, "job"), row.cell("from"), row.cell("to"), row.cell("section"))
    )
  }

  Findings { entries }
}

// Places each asset in a register, and measures the track to it from the start of the line.
pub fn assets(railway: Railway, text: Str) -> Findings {
  claim if succeeds { result.are_for_assets(railway, text) }

  rows = sheet.rows(text, ["asset", "position"], optional: ["section"])
  var entries = List<Entry>()
  for done, row in take rows {
    invariant entries.size == done

    // Each entry so far is for the row at the same index.
    invariant every at, entry in entries { entry.is_for_assets_row(railway, text, at) }

    entries.push(
      check_asset(railway, label(row, "asset"), row.cell("position"), row.cell("section"))
    )
  }

  origin = position.write(railway, railway.start_of(0))
  title = report.entry("Distances are from the start of the line, {origin}.", [])
  Findings { title: "{title}\n", entries }
}
