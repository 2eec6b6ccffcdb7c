// Reads the railway's records, and places each on the map. A row that's refused doesn't stop the
// rest.
part records_spec

import ./notation
import ./position
import ./railway { Place, Railway, is_same_but_for_capitals }
import ./sheet

// Why a row was refused.
pub type Reasons = List<Text> where it.size > 0

// A refused row has no place, so nothing can be measured from it.
pub type Placing<T> = placed(T) | refused(Reasons)

pub data Ends { from: Place, to: Place }

// A label is a row's name and its line, as in "Drains (line 2)".
pub data Job { label: Text, ends: Placing<Ends> }
pub data Asset { label: Text, place: Placing<Place> }

fn refused<T>(take reasons: List<Text>) -> Placing<T> {
  proved require reasons.size > 0

  :refused(reasons)
}

// The reason to refuse a row if its `section` cell is filled, and every position names another.
fn contradiction(section: Str, positions: [Str]) -> Text? {
  claim (result is not none)
    == (section != "" and every written in positions { disagrees(written, section) })

  if section == "" { return none }
  for written in positions {
    (_, some(name)) = position.split(written) else return none
    if name.equals_no_case_ascii(section) { return none }
  }

  "the section column says \"{section}\", but no position in the row does"
}

// For a position that the old module has read, where an m can only stand for miles.
fn has_no_miles_or_section(written: Str) -> Bool {
  not written.has('m') and not written.has('M') and position.split(written).1 is none
}

fn place_job(railway: Railway, start: Str, end: Str, section: Str) -> Placing<Ends> {
  claim places_job(result, railway, start, end, section)

  if contradiction(section, [start, end]) is some(reason) { return refused([reason]) }

  // Both ends are tried, so that one run shows everything that needs mending.
  var ends = List<Place>(), reasons = List<Text>()
  ends.push(position.read(railway, start, section)) catch refusal { reasons.push(refusal.message) }
  ends.push(position.read(railway, end, section)) catch refusal { reasons.push(refusal.message) }
  [from, to] = ends else return refused(reasons)

  // After `3m 10ch`, `30ch` is more likely to be short for `3m 30ch` than for `0m 30ch`.
  if from.mileage >= notation.yards_per_mile and has_no_miles_or_section(end) {
    return refused(["{end} leaves out its miles: write them, even if they're 0m"])
  }

  :placed(Ends { from, to })
}

fn place_asset(railway: Railway, written: Str, section: Str) -> Placing<Place> {
  claim places_asset(result, railway, written, section)

  if contradiction(section, [written]) is some(reason) { return refused([reason]) }
  place = position.read(railway, written, section) catch refusal {
    return refused([refusal.message])
  }

  :placed(place)
}

// Either file may also have a `section` column. If one that's headed `Section name` were ignored,
// its rows could be placed outside the sections that it names.
fn read_rows(text: Str, required: [Str]) -> List<sheet.Row> {
  sheet.rows(text, required, watched: ["section"])
}

fn label(row: sheet.Row, column: Str) -> Text { "{row.cell(column)} (line {row.line})" }

// Reads a sheet of maintenance work.
pub fn jobs(railway: Railway, text: Str) -> List<Job> {
  claim if succeeds { are_jobs_in(result, railway, text) }

  rows = read_rows(text, ["job", "from", "to"])
  var found = List<Job>()
  for done, row in take rows {
    invariant found.size == done

    // Each job so far is for the row at the same index.
    invariant every at, job in found { job.is_for_row(railway, text, at) }

    ends = place_job(railway, row.cell("from"), row.cell("to"), row.cell("section"))
    found.push(Job { label: label(row, "job"), ends })
  }

  found
}

// Reads a register of assets.
pub fn assets(railway: Railway, text: Str) -> List<Asset> {
  claim if succeeds { are_assets_in(result, railway, text) }

  rows = read_rows(text, ["asset", "position"])
  var found = List<Asset>()
  for done, row in take rows {
    invariant found.size == done

    // Each asset so far is for the row at the same index.
    invariant every at, asset in found { asset.is_for_row(railway, text, at) }

    place = place_asset(railway, row.cell("position"), row.cell("section"))
    found.push(Asset { label: label(row, "asset"), place })
  }

  found
}
