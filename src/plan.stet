// Sets the season's jobs against the map, the assets and each other.
import ./coverage
import ./railway { Place, Railway }
import ./reach
import ./records { Asset, Ends, Job }
import ./route { Leg }

// An asset that's on a job, `yards` from the job's start. `asset` is an index into Plan.assets.
pub data Stop { asset: Size, place: Place, yards: Int }

// The track that a job has in common with another. `job` is an index into Plan.jobs.
pub data Share { job: Size, from: Place, to: Place, yards: Int }

// What's listed under a job.
pub data Briefing { stops: List<Stop>, shares: List<Share> }

pub data Totals { added_up: Int, covered: Int, not_covered: Int, refused_rows: Int }

// Each job's briefing is at the same index.
pub data Plan {
  jobs: List<Job>,
  assets: List<Asset>,
  briefings: List<Briefing>,
  uncovered: List<Leg>,
  totals: Totals,
}

pub fn make(railway: Railway, take jobs: List<Job>, take assets: List<Asset>) -> Plan {
  tracks = jobs.map(job => track_of(railway, job))
  briefings = List.filled_by(jobs.size, at => {
    Briefing { stops: stops_on(railway, jobs[at], assets), shares: shares_of(tracks, at) }
  })

  uncovered = coverage.uncovered(railway, tracks.flat_map(legs => legs))
  not_covered = yards_in(uncovered)
  totals = Totals {
    added_up: tracks.sum(legs => yards_in(legs)),
    covered: railway.sections.sum(section => section.end - section.start) - not_covered,
    not_covered,
    refused_rows: jobs.count(job => job.ends is :refused(_))
      + assets.count(asset => asset.place is :refused(_)),
  }

  Plan { jobs, assets, briefings, uncovered, totals }
}

fn yards_in(legs: [Leg]) -> Int { legs.sum(leg => leg.yards()) }

// A refused job has no track, so it adds nothing to the plan.
fn track_of(railway: Railway, job: Job) -> List<Leg> {
  match job.ends {
    :refused(_) => []
    :placed(Ends { from, to }) => route.find(railway, from, to).legs
  }
}

// Nearest first, and then in the file's order.
fn stops_on(railway: Railway, job: Job, assets: [Asset]) -> List<Stop> {
  :placed(Ends { from, to }) = job.ends else return []
  reached = reach.between(railway, from, to)
  var stops = List<Stop>()
  for index, asset in assets {
    if asset.place is :placed(place) and reached.has(railway, place) {
      stops.push(Stop { asset: index, place, yards: route.distance(railway, from, place) })
    }
  }

  stops.sort_by_int(stop => stop.yards)
  stops
}

fn shares_of(tracks: [List<Leg>], job: Size) -> List<Share> {
  var shares = List<Share>()
  for other, legs in tracks {
    if other == job { continue }
    parts = coverage.in_common(tracks[job], legs)
    if parts.is_empty() { continue }
    (from, to) = (parts[0].first(), parts[parts.size - 1].last())
    shares.push(Share { job: other, from, to, yards: yards_in(parts) })
  }

  shares
}
