// Goes through the railway's records, and reports on each.
part recheck_spec

import printf
import ./measurement
import ./position
import ./railway { Place, Railway }
import ./records { Asset, Ends, Job, Reasons }
import ./report
import ./track

pub type Verdict = unchanged | changed | refused

// What the report says about one row.
pub data Entry { verdict: Verdict, text: Text }

pub type Findings { title: Text = "", entries: List<Entry> }

pub fn Findings.has_refusals(self) -> Bool {
  claim result == (@total(:refused) > 0)

  @entries.any(entry => entry.verdict is :refused)
}

pub fn Findings.text(self) -> Text {
  claim result == @report_text()

  var text = copy @title
  for at, entry in @entries {
    invariant text == @title.bytes + @entries[..at].flat_map(done => done.text.bytes + "\n")

    text.add("{entry.text}\n")
  }

  text.add("{@count(:unchanged)} unchanged, {@count(:changed)} changed, ")
  text.add("{@count(:refused)} refused\n")
  text
}

fn Findings.count(self, verdict: Verdict) -> Int {
  @entries.count(entry => entry.verdict == verdict)
}

fn measured(heading: Str, railway: Railway, from: Place, to: Place) -> Entry {
  claim result.measures(heading, railway, from, to)

  found = measurement.measure(railway, from, to)
  Entry {
    verdict: if found.is_changed() { :changed } else { :unchanged },
    text: report.entry(heading, report.figures(railway, found)),
  }
}

fn refused(label: Str, reasons: Reasons) -> Entry {
  claim result.refuses(label)

  Entry { verdict: :refused, text: report.entry(label, reasons.map(reason => "REFUSED: {reason}")) }
}

pub fn check_job(railway: Railway, job: Job) -> Entry {
  claim result.is_for_job(railway, job)

  match job.ends {
    :refused(reasons) => refused(job.label, reasons)
    :placed(Ends { from, to }) =>
      measured("{job.label}: {report.span(railway, from, to)}", railway, from, to)
  }
}

pub fn check_asset(railway: Railway, asset: Asset) -> Entry {
  claim result.is_for_asset(railway, asset)

  match asset.place {
    :refused(reasons) => refused(asset.label, reasons)
    :placed(place) => {
      heading = "{asset.label}: {position.write(railway, place)}"
      measured(heading, railway, railway.start_of(0), place)
    }
  }
}

// Recalculates the length of each job.
pub fn works(railway: Railway, jobs: [Job]) -> Findings {
  claim result.are_for_jobs(railway, jobs)

  Findings { entries: jobs.map(job => check_job(railway, job)) }
}

// Measures the track to each asset from the start of the line.
pub fn assets(railway: Railway, register: [Asset]) -> Findings {
  claim result.are_for_assets(railway, register)

  entries = register.map(asset => check_asset(railway, asset))
  origin = position.write(railway, railway.start_of(0))
  title = report.entry("Distances are from the start of the line, {origin}.", [])
  Findings { title: "{title}\n", entries }
}
