// What a plan's report has to say, for the claims in plan_report.stet. None of this is built.
part of plan_report

spec fn stop_text(railway: Railway, plan: Plan, stop: Stop) -> [u8] {
  asset = plan.assets.get(stop.asset) else return []
  "at ".bytes
    + report.length_with_yards_text(stop.yards)
    + ": "
    + asset.label
    + ", "
    + position.place_text(railway, stop.place)
}

spec fn share_text(railway: Railway, plan: Plan, share: Share) -> [u8] {
  job = plan.jobs.get(share.job) else return []
  "shares ".bytes
    + report.length_with_yards_text(share.yards)
    + " with "
    + job.label
    + ": "
    + report.span_text(railway, share.from, share.to)
}

spec fn stretch_text(railway: Railway, stretch: Leg) -> [u8] {
  report.span_text(railway, stretch.first(), stretch.last())
    + ": "
    + report.length_with_yards_text((stretch.to - stretch.from).abs())
}

// The entry that `works` gives the job, and then a line for each of its stops and its shares.
spec fn is_job_entry(text: [u8], railway: Railway, plan: Plan, at: Int) -> Bool {
  job = plan.jobs.get(at) else return false
  Briefing { stops, shares } = plan.briefings.get(at) else return false
  any entry: recheck.Entry {
    entry.is_for_job(railway, job) and any lines: List<Text> {
      lines.size == stops.size + shares.size
        and (every index, stop in stops { lines[index] == stop_text(railway, plan, stop) })
        and (every index, share in shares {
          lines[stops.size + index] == share_text(railway, plan, share)
        })
        and report.indented(lines) returns _
        and text == entry.text.bytes + report.indented(lines) + "\n"
    }
  }
}

// An asset that's placed has no entry of its own.
spec fn is_asset_entry(text: [u8], railway: Railway, asset: Asset) -> Bool {
  if asset.place is :placed(_) { return text == "" }
  any entry: recheck.Entry {
    entry.is_for_asset(railway, asset) and text == "Asset ".bytes + entry.text + "\n"
  }
}

spec fn is_uncovered_part(text: [u8], railway: Railway, stretches: [Leg]) -> Bool {
  if stretches.is_empty() { return text == "" }
  any lines: List<Text> {
    lines.size == stretches.size
      and (every at, stretch in stretches { lines[at] == stretch_text(railway, stretch) })
      and report.indented(lines) returns _
      and text == "No job covers:\n".bytes + report.indented(lines) + "\n"
  }
}

spec fn totals_text(totals: Totals) -> [u8] {
  "Jobs added up: ".bytes
    + report.length_with_yards_text(totals.added_up)
    + "\nTrack covered: "
    + report.length_with_yards_text(totals.covered)
    + "\nTrack not covered: "
    + report.length_with_yards_text(totals.not_covered)
    + "\nRows refused and left out: "
    + signed_decimal(totals.refused_rows)
    + "\n"
}

// The text is the plan's four parts, in order, and nothing else.
pub spec fn shows(text: Str, railway: Railway, plan: Plan) -> Bool {
  any jobs: List<Text> {
    jobs.size == plan.jobs.size
      and (every at, entry in jobs { is_job_entry(entry, railway, plan, at) })
      and any assets: List<Text> {
        assets.size == plan.assets.size
          and (every at, entry in assets { is_asset_entry(entry, railway, plan.assets[at]) })
          and any uncovered: Text {
            is_uncovered_part(uncovered, railway, plan.uncovered)
              and text
                == jobs.flat_map(entry => entry.bytes)
                  + assets.flat_map(entry => entry.bytes)
                  + uncovered
                  + totals_text(plan.totals)
          }
      }
  }
}
