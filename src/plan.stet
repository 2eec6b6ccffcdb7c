// Sets the season's jobs against the map, the assets and each other.
import ./railway { Railway }
import ./records { Asset, Ends, Job }
import ./route { Leg }

pub data Plan { jobs: List<Job>, assets: List<Asset>, yards_added_up: Int, refused_rows: Int }

pub fn make(railway: Railway, take jobs: List<Job>, take assets: List<Asset>) -> Plan {
  tracks = jobs.map(job => track_of(railway, job))
  yards_added_up = tracks.sum(legs => legs.sum(leg => leg.yards()))
  refused_rows =
    jobs.count(job => job.ends is :refused(_)) + assets.count(asset => asset.place is :refused(_))

  Plan { jobs, assets, yards_added_up, refused_rows }
}

// A refused job has no track, so it adds nothing to the plan.
fn track_of(railway: Railway, job: Job) -> List<Leg> {
  match job.ends {
    :refused(_) => []
    :placed(Ends { from, to }) => route.find(railway, from, to).legs
  }
}
