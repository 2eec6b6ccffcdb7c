// Puts a plan into words.
import ./plan { Plan }
import ./railway { Railway }
import ./recheck
import ./report

pub fn text(railway: Railway, plan: Plan) -> Text {
  var out = ""
  for job in plan.jobs { out.add("{recheck.check_job(railway, job).text}\n") }
  for asset in plan.assets {
    if asset.place is :refused(_) {
      out.add("Asset {recheck.check_asset(railway, asset).text}\n")
    }
  }

  out.add(totals(plan))
  out
}

fn totals(plan: Plan) -> Text {
  """
    Jobs added up: {report.length(plan.yards_added_up)}
    Rows refused and left out: {plan.refused_rows}

    """
}
