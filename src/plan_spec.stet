// What a plan has to hold, for the claims in plan.stet. None of this is built.
part of plan

// A job's track is the route between its ends, and a refused job has none.
spec fn legs_of(railway: Railway, job: Job) -> [Leg] {
  :placed(Ends { from, to }) = job.ends else return []
  if not railway.has(from) or not railway.has(to) { return [] }
  route.legs_between(railway, from, to)
}

spec fn length_of(railway: Railway, job: Job) -> Int {
  :placed(Ends { from, to }) = job.ends else return 0
  if not railway.has(from) or not railway.has(to) { return 0 }
  track.yards(railway, from, to)
}

spec fn has_yard(railway: Railway, job: Job, section: Int, mileage: Int) -> Bool {
  coverage.covers(legs_of(railway, job), section, mileage)
}

spec fn has_asset(railway: Railway, job: Job, asset: Asset) -> Bool {
  :placed(Ends { from, to }) = job.ends else return false
  :placed(place) = asset.place else return false
  railway.has(from)
    and railway.has(to)
    and railway.has(place)
    and track.is_on_the_way(railway, from, to, place)
}

// The stop has its asset's own place, and the distance to it from the job's start.
spec fn Stop.is_on(self, railway: Railway, job: Job, assets: [Asset]) -> Bool {
  assets.get(@asset) is some(asset)
    and has_asset(railway, job, asset)
    and asset.place == :placed(@place)
    and job.ends is :placed(ends)
    and @yards == track.yards(railway, ends.from, @place)
}

// Each asset on the job is listed once, nearest first and then in the file's order. No other is.
spec fn are_stops_on(stops: [Stop], railway: Railway, job: Job, assets: [Asset]) -> Bool {
  (every stop in stops { stop.is_on(railway, job, assets) })
    and (every index, asset in assets {
      if has_asset(railway, job, asset) {
        any stop in stops { stop.asset == index }
      }
    })
    and every later in 0..stops.size {
      every earlier in 0..later {
        (a, b) = (stops[earlier], stops[later])
        a.yards < b.yards or (a.yards == b.yards and a.asset < b.asset)
      }
    }
}

// Each other job that has a yard in common with this one is listed once, in the file's order. No
// other is. A share's length and ends are left open, so they're only tested.
spec fn are_shares_of(shares: [Share], tracks: [List<Leg>], job: Int) -> Bool {
  require 0 <= job < tracks.size

  (every share in shares { share.job < tracks.size })
    and (every other in 0..tracks.size {
      (any share in shares { share.job == other })
        == (other != job and coverage.overlap(tracks[job], tracks[other]))
    })
    and every at in 1..shares.size { shares[at - 1].job < shares[at].job }
}

spec fn Briefing.is_for(self, railway: Railway, jobs: [Job], assets: [Asset], job: Int) -> Bool {
  require 0 <= job < jobs.size

  are_stops_on(@stops, railway, jobs[job], assets)
    and are_shares_of(@shares, jobs.map(each => legs_of(railway, each)), job)
}

// Every yard is on some job or in just one stretch, and never both.
spec fn are_left_by(stretches: [Leg], railway: Railway, jobs: [Job]) -> Bool {
  coverage.are_on_track(railway, stretches)
    and coverage.are_in_order(stretches)
    and every index, section in railway.sections {
      every mileage in section.start..section.end {
        coverage.covers(stretches, index, mileage)
          != any job in jobs { has_yard(railway, job, index, mileage) }
      }
    }
}

spec fn Plan.has_its_totals(self, railway: Railway) -> Bool {
  legs = @jobs.flat_map(job => legs_of(railway, job))
  @totals.added_up == @jobs.sum(job => length_of(railway, job))
    and @totals.covered == coverage.yards_covered(railway, legs, railway.sections.size)
    and @totals.not_covered == @uncovered.sum(stretch => stretch.yards())
    and @totals.covered + @totals.not_covered
      == railway.sections.sum(section => section.end - section.start)
    and @totals.refused_rows
      == @jobs.count(job => job.ends is :refused(_))
        + @assets.count(asset => asset.place is :refused(_))
}

// All that the plan says follows from its jobs and assets.
pub spec fn Plan.is_sound(self, railway: Railway) -> Bool {
  @briefings.size == @jobs.size
    and (every job, briefing in @briefings { briefing.is_for(railway, @jobs, @assets, job) })
    and are_left_by(@uncovered, railway, @jobs)
    and @has_its_totals(railway)
}

proof fn a_covered_yard_is_on_some_job(railway: Railway, jobs: [Job], section: Int, mileage: Int) {
  claim coverage.covers(jobs.flat_map(job => legs_of(railway, job)), section, mileage)
    == any job in jobs { has_yard(railway, job, section, mileage) }

  if jobs.size > 0 {
    a_covered_yard_is_on_some_job(railway, jobs[..jobs.size - 1], section, mileage)
  }
}
