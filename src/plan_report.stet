// Puts a plan into words.
import ./plan { Plan, Share, Stop, Totals }
import ./position
import ./railway { Railway }
import ./recheck
import ./report
import ./route { Leg }

pub fn text(railway: Railway, plan: Plan) -> Text {
  var out = ""
  for at, job in plan.jobs {
    briefing = plan.briefings[at]
    lines = briefing.stops.map(stop => stop_line(railway, plan, stop))
      + briefing.shares.map(share => share_line(railway, plan, share))
    out.add("{recheck.check_job(railway, job).text}{report.indented(lines)}\n")
  }

  for asset in plan.assets {
    if asset.place is :refused(_) {
      out.add("Asset {recheck.check_asset(railway, asset).text}\n")
    }
  }

  if not plan.uncovered.is_empty() {
    lines = plan.uncovered.map(stretch => stretch_line(railway, stretch))
    out.add("{report.entry("No job covers:", lines)}\n")
  }

  out.add(totals_lines(plan.totals))
  out
}

fn stop_line(railway: Railway, plan: Plan, stop: Stop) -> Text {
  label = plan.assets[stop.asset].label
  "at {report.length(stop.yards)}: {label}, {position.write(railway, stop.place)}"
}

fn share_line(railway: Railway, plan: Plan, share: Share) -> Text {
  label = plan.jobs[share.job].label
  "shares {report.length(share.yards)} with {label}: {report.span(railway, share.from, share.to)}"
}

fn stretch_line(railway: Railway, stretch: Leg) -> Text {
  "{report.span(railway, stretch.first(), stretch.last())}: {report.length(stretch.yards())}"
}

fn totals_lines(totals: Totals) -> Text {
  """
    Jobs added up: {report.length(totals.added_up)}
    Track covered: {report.length(totals.covered)}
    Track not covered: {report.length(totals.not_covered)}
    Rows refused and left out: {totals.refused_rows}

    """
}
