// Puts a plan into words.
part plan_report_spec

import ./plan { Briefing, Plan, Share, Stop, Totals }
import ./position
import ./railway { Railway }
import ./recheck
import ./records { Asset }
import ./report
import ./route { Leg }

pub fn text(railway: Railway, plan: Plan) -> Text {
  claim shows(result, railway, plan)

  jobs = List.filled_by(plan.jobs.size, at => job_entry(railway, plan, at))
  assets = plan.assets.map(asset => asset_entry(railway, asset))
  uncovered = uncovered_part(railway, plan.uncovered)
  prove jobs.join("") == jobs.flat_map(entry => entry.bytes)
  prove assets.join("") == assets.flat_map(entry => entry.bytes)
  jobs.join("") + assets.join("") + uncovered + totals_part(plan.totals)
}

fn job_entry(railway: Railway, plan: Plan, at: Size) -> Text {
  claim is_job_entry(result, railway, plan, at)

  briefing = plan.briefings[at]
  lines = briefing.stops.map(stop => stop_line(railway, plan, stop))
    + briefing.shares.map(share => share_line(railway, plan, share))
  "{recheck.check_job(railway, plan.jobs[at]).text}{report.indented(lines)}\n"
}

fn stop_line(railway: Railway, plan: Plan, stop: Stop) -> Text {
  claim result == stop_text(railway, plan, stop)

  label = plan.assets[stop.asset].label
  "at {report.length_with_yards(stop.yards)}: {label}, {position.write(railway, stop.place)}"
}

fn share_line(railway: Railway, plan: Plan, share: Share) -> Text {
  claim result == share_text(railway, plan, share)

  label = plan.jobs[share.job].label
  span = report.span(railway, share.from, share.to)
  "shares {report.length_with_yards(share.yards)} with {label}: {span}"
}

fn asset_entry(railway: Railway, asset: Asset) -> Text {
  claim is_asset_entry(result, railway, asset)

  match asset.place {
    :placed(_) => ""
    :refused(_) => "Asset {recheck.check_asset(railway, asset).text}\n"
  }
}

fn uncovered_part(railway: Railway, stretches: [Leg]) -> Text {
  claim is_uncovered_part(result, railway, stretches)

  if stretches.is_empty() { return "" }
  "No job covers:\n{report.indented(stretches.map(stretch => stretch_line(railway, stretch)))}\n"
}

fn stretch_line(railway: Railway, stretch: Leg) -> Text {
  claim result == stretch_text(railway, stretch)

  span = report.span(railway, stretch.first(), stretch.last())
  "{span}: {report.length_with_yards(stretch.yards())}"
}

fn totals_part(totals: Totals) -> Text {
  claim result == totals_text(totals)

  """
    Jobs added up: {report.length_with_yards(totals.added_up)}
    Track covered: {report.length_with_yards(totals.covered)}
    Track not covered: {report.length_with_yards(totals.not_covered)}
    Rows refused and left out: {totals.refused_rows}

    """
}
