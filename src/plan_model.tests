// What a plan should say, worked out from each job's walk, a yard at a time. It calls none of the
// code that it's compared with.
import ./model { Asset, Job, Line, Report }
import ./railway { Place }
import ./samples

// A yard of track, in the direction that it's walked.
data Yard { from: Place, to: Place }

fn is_on(yards: [Yard], yard: Yard) -> Bool {
  yards.has(yard) or yards.has(Yard { from: yard.to, to: yard.from })
}

// A step over a break or a junction isn't a yard.
fn yards_of(steps: [Place]) -> List<Yard> {
  var yards = List<Yard>()
  for at in 1..steps.size {
    (from, to) = (steps[at - 1], steps[at])
    if from.section == to.section { yards.push(Yard { from, to }) }
  }

  yards
}

fn span(line: Line, yards: [Yard]) -> Text {
  "{line.place(yards[0].from)} to {line.place(yards[yards.size - 1].to)}"
}

fn asset_lines(line: Line, steps: [Place], assets: [Asset]) -> Text {
  var found = List<(Int, Int, Text)>()
  for row, asset in assets {
    place = asset.place() else continue
    paces = samples.paced_from(line.map, place)
    at = steps.find_where(step => paces.get(step) == 0) else continue
    yards = yards_of(steps[..at + 1]).size
    text = "  at {line.length_with_yards(yards)}: {asset.label}, {line.place(place)}\n"
    found.push((yards, row, text))
  }

  found.sorted().map(each => each.2).join("")
}

// Each stretch is the yards of one section that follow on from each other.
fn stretch_lines(line: Line, yards: [Yard]) -> Text {
  var text = "", start = 0
  for at, yard in yards {
    if yards.get(at + 1)?.from == yard.to { continue }
    text.add("  {span(line, yards[start..at + 1])}: {line.length_with_yards(at + 1 - start)}\n")
    start = at + 1
  }

  text
}

pub fn report(line: Line, jobs: [Job], assets: [Asset]) -> Report {
  walks = jobs.map(job => match job.ends() {
    some((from, to)) => samples.walk(line.map, from, to)
    none => List<Place>()
  })

  tracks = walks.map(steps => yards_of(steps))
  var text = "", refusals = walks.count(steps => steps.is_empty())
  for row, job in jobs {
    text.add(line.job_entry(job).text + asset_lines(line, walks[row], assets))
    for other, theirs in tracks {
      both = tracks[row].filter(yard => is_on(theirs, yard))
      if other == row or both.is_empty() { continue }
      text.add("  shares {line.length_with_yards(both.size)} with {jobs[other].label}: ")
      text.add("{span(line, both)}\n")
    }

    text.add("\n")
  }

  for asset in assets {
    if asset.place() is not none { continue }
    text.add("Asset {line.asset_entry(asset).text}\n")
    refusals += 1
  }

  whole = yards_of(samples.every_place(line.map))
  covered = whole.filter(yard => tracks.any(yards => is_on(yards, yard)))
  left = whole.filter(yard => not covered.has(yard))
  if not left.is_empty() { text.add("No job covers:\n{stretch_lines(line, left)}\n") }
  text.add("Jobs added up: {line.length_with_yards(tracks.sum(yards => yards.size))}\n")
  text.add("Track covered: {line.length_with_yards(covered.size)}\n")
  text.add("Track not covered: {line.length_with_yards(left.size)}\n")
  text.add("Rows refused and left out: {refusals}\n")
  Report { text, has_refusal: refusals > 0 }
}
