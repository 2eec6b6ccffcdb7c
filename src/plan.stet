// Sets the season's jobs against the map, the assets and each other.
import ./coverage
import ./railway { Railway }
import ./records { Asset, Ends, Job }
import ./route { Leg }

pub data Totals { added_up: Int, covered: Int, not_covered: Int, refused_rows: Int }

pub data Plan { jobs: List<Job>, assets: List<Asset>, uncovered: List<Leg>, totals: Totals }

pub fn make(railway: Railway, take jobs: List<Job>, take assets: List<Asset>) -> Plan {
  tracks = jobs.map(job => track_of(railway, job))
  uncovered = coverage.uncovered(railway, tracks.flat_map(legs => legs))
  not_covered = yards_in(uncovered)
  totals = Totals {
    added_up: tracks.sum(legs => yards_in(legs)),
    covered: railway.sections.sum(section => section.end - section.start) - not_covered,
    not_covered,
    refused_rows: jobs.count(job => job.ends is :refused(_))
      + assets.count(asset => asset.place is :refused(_)),
  }

  Plan { jobs, assets, uncovered, totals }
}

fn yards_in(legs: [Leg]) -> Int { legs.sum(leg => leg.yards()) }

// A refused job has no track, so it adds nothing to the plan.
fn track_of(railway: Railway, job: Job) -> List<Leg> {
  match job.ends {
    :refused(_) => []
    :placed(Ends { from, to }) => route.find(railway, from, to).legs
  }
}
