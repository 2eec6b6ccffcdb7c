// What a report has to say, for the claims in recheck.stet. None of this is built.
part of recheck

pub spec fn Findings.total(self, verdict: Verdict) -> Int {
  @entries.count(entry => entry.verdict == verdict)
}

pub spec fn Findings.report_text(self) -> [u8] {
  @title.bytes
    + @entries.flat_map(entry => entry.text.bytes + "\n")
    + signed_decimal(@total(:unchanged))
    + " unchanged, "
    + signed_decimal(@total(:changed))
    + " changed, "
    + signed_decimal(@total(:refused))
    + " refused\n"
}

// The entry has the figures for these two places, and counts as changed only if the two differ.
spec fn Entry.measures(self, heading: [u8], railway: Railway, from: Place, to: Place) -> Bool {
  if not railway.has(from) or not railway.has(to) { return false }
  is_same = track.yards(railway, from, to) == (to.mileage - from.mileage).abs()
  report.shows(@text, heading, railway, from, to)
    and if is_same { @verdict is :unchanged } else { @verdict is :changed }
}

// The entry has no figures, but only reasons.
spec fn Entry.refuses(self, label: [u8]) -> Bool {
  @verdict is :refused and any heading: Text {
    heading == label and any lines: List<Text> {
      lines.size > 0
        and lines.all(line => line.starts_with("REFUSED: "))
        and report.entry(heading, lines) returns _
        and report.entry(heading, lines) == @text
    }
  }
}

pub spec fn Entry.is_for_job(self, railway: Railway, job: Job) -> Bool {
  match job.ends {
    :refused(_) => @refuses(job.label)
    :placed(Ends { from, to }) =>
      @measures(job.label.bytes + ": " + report.span_text(railway, from, to), railway, from, to)
  }
}

spec fn start_of_line(railway: Railway) -> Place {
  Place { section: 0, mileage: railway.sections[0].start }
}

pub spec fn Entry.is_for_asset(self, railway: Railway, asset: Asset) -> Bool {
  match asset.place {
    :refused(_) => @refuses(asset.label)
    :placed(place) => {
      heading = asset.label.bytes + ": " + position.place_text(railway, place)
      @measures(heading, railway, start_of_line(railway), place)
    }
  }
}

// There's an entry for each job, in order.
pub spec fn Findings.are_for_jobs(self, railway: Railway, jobs: [Job]) -> Bool {
  @title == ""
    and @entries.size == jobs.size
    and every row, entry in @entries { entry.is_for_job(railway, jobs[row]) }
}

// The title names the place that every asset is measured from, and says nothing else.
spec fn is_assets_title(title: Str, railway: Railway) -> Bool {
  origin = position.place_text(railway, start_of_line(railway))
  any heading: Text {
    heading == "Distances are from the start of the line, ".bytes + origin + "."
      and title == printf.replace_control_chars(heading).bytes + "\n\n"
  }
}

pub spec fn Findings.are_for_assets(self, railway: Railway, register: [Asset]) -> Bool {
  is_assets_title(@title, railway)
    and @entries.size == register.size
    and every row, entry in @entries { entry.is_for_asset(railway, register[row]) }
}
