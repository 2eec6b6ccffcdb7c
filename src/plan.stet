// Sets the season's jobs against the map, the assets and each other.
part plan_spec

import ./coverage
import ./railway { Place, Railway }
import ./reach
import ./records { Asset, Ends, Job }
import ./route { Leg }
import ./track

// An asset that's on a job, `yards` from the job's start. `asset` is an index into Plan.assets.
pub data Stop { asset: Size, place: Place, yards: Int }

// The track that a job has in common with another. `job` is an index into Plan.jobs.
pub data Share { job: Size, from: Place, to: Place, yards: Int }

// What's listed under a job.
pub data Briefing { stops: List<Stop>, shares: List<Share> }

pub data Totals { added_up: Int, covered: Int, not_covered: Int, refused_rows: Int }

// Each job's briefing is at the same index.
pub data Plan {
  jobs: List<Job>,
  assets: List<Asset>,
  briefings: List<Briefing>,
  uncovered: List<Leg>,
  totals: Totals,
}

pub fn make(railway: Railway, take jobs: List<Job>, take assets: List<Asset>) -> Plan {
  claim result.jobs == old jobs and result.assets == old assets
  claim result.is_sound(railway)

  tracks = jobs.map(job => track_of(railway, job))
  briefings = List.filled_by(jobs.size, at => {
    Briefing { stops: stops_on(railway, jobs[at], assets), shares: shares_of(tracks, at) }
  })

  all_legs = tracks.flat_map(legs => legs)
  prove all_legs == jobs.flat_map(job => legs_of(railway, job)) by {
    flat_map_same(tracks, legs => legs, jobs, job => legs_of(railway, job))
  }

  uncovered = coverage.uncovered(railway, all_legs)
  prove every index, section in railway.sections {
    every mileage in section.start..section.end {
      coverage.covers(uncovered, index, mileage)
        != any job in jobs { has_yard(railway, job, index, mileage) }
    }
  } by {
    a_covered_yard_is_on_some_job(railway, jobs, index, mileage)
  }

  prove are_left_by(uncovered, railway, jobs)
  not_covered = yards_in(uncovered)
  totals = Totals {
    added_up: tracks.sum(legs => yards_in(legs)),
    covered: railway.sections.sum(section => section.end - section.start) - not_covered,
    not_covered,
    refused_rows: jobs.count(job => job.ends is :refused(_))
      + assets.count(asset => asset.place is :refused(_)),
  }

  prove totals.added_up == jobs.sum(job => length_of(railway, job))
  prove totals.covered == coverage.yards_covered(railway, all_legs, railway.sections.size)
  Plan { jobs, assets, briefings, uncovered, totals }
}

fn yards_in(legs: [Leg]) -> Int { legs.sum(leg => leg.yards()) }

// A refused job has no track, so it adds nothing to the plan.
fn track_of(railway: Railway, job: Job) -> List<Leg> {
  claim result == legs_of(railway, job)
  claim coverage.are_on_track(railway, result) and coverage.are_in_different_sections(result)
  claim result.sum(leg => leg.yards()) == length_of(railway, job)

  match job.ends {
    :refused(_) => []
    :placed(Ends { from, to }) => route.find(railway, from, to).legs
  }
}

// Nearest first, and then in the file's order.
fn stops_on(railway: Railway, job: Job, assets: [Asset]) -> List<Stop> {
  claim are_stops_on(result, railway, job, assets)

  :placed(Ends { from, to }) = job.ends else return []
  reached = reach.between(railway, from, to)
  var stops = List<Stop>()
  for index, asset in assets {
    invariant every stop in stops { stop.asset < index and stop.is_on(railway, job, assets) }
    invariant every done in 0..index {
      if has_asset(railway, job, assets[done]) {
        any stop in stops { stop.asset == done }
      }
    }

    invariant every later in 0..stops.size {
      every earlier in 0..later { stops[earlier].asset < stops[later].asset }
    }

    if asset.place is :placed(place) and reached.has(railway, place) {
      stops.push(Stop { asset: index, place, yards: route.distance(railway, from, place) })
    }
  }

  stops.sort_by_int(stop => stop.yards)
  stops
}

fn shares_of(tracks: [List<Leg>], job: Size) -> List<Share> {
  proved require job < tracks.size
  proved require every legs in tracks { coverage.are_in_different_sections(legs) }

  claim are_shares_of(result, tracks, job)

  var shares = List<Share>()
  for other, legs in tracks {
    if other == job { continue }
    parts = coverage.in_common(tracks[job], legs)
    if parts.is_empty() { continue }
    (from, to) = (parts[0].first(), parts[parts.size - 1].last())
    shares.push(Share { job: other, from, to, yards: yards_in(parts) })
  }

  shares
}
