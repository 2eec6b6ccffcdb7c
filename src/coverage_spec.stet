// What it is to cover a yard of track, for the claims in coverage.stet. None of this is built.
part of coverage

// One of the legs runs over the yard from this number to the next.
pub spec fn covers(legs: [Leg], section: Int, mileage: Int) -> Bool {
  any leg in legs {
    leg.section == section and (leg.from <= mileage < leg.to or leg.to <= mileage < leg.from)
  }
}

// They have at least one yard in common.
pub spec fn overlap(mine: [Leg], theirs: [Leg]) -> Bool {
  any section: Size {
    any mileage: Int {
      covers(mine, section, mileage) and covers(theirs, section, mileage)
    }
  }
}

pub spec fn are_on_track(railway: Railway, legs: [Leg]) -> Bool {
  every leg in legs { railway.has(leg.first()) and railway.has(leg.last()) }
}

spec fn yards_covered_between(legs: [Leg], section: Int, start: Int, end: Int) -> Int {
  range_list(start, end).count(mileage => covers(legs, section, mileage))
}

// Counts the yards of the first few sections one by one, so that none is counted twice.
pub spec fn yards_covered(railway: Railway, legs: [Leg], sections: Int) -> Int {
  require 0 <= sections <= railway.sections.size

  if sections == 0 { return 0 }
  last = railway.sections[sections - 1]
  yards_covered(railway, legs, sections - 1)
    + yards_covered_between(legs, sections - 1, last.start, last.end)
}

// Each stretch rises, and they're in order. Two in one section never overlap or even meet, so none
// could be longer.
pub spec fn are_in_order(stretches: [Leg]) -> Bool {
  (every stretch in stretches { stretch.from < stretch.to }) and every later in 0..stretches.size {
    every earlier in 0..later {
      (a, b) = (stretches[earlier], stretches[later])
      a.section < b.section or (a.section == b.section and a.to < b.from)
    }
  }
}

// The stretches are just what the legs leave of one section, from `start` to `end`.
spec fn is_left_by(stretches: [Leg], legs: [Leg], section: Int, start: Int, end: Int) -> Bool {
  are_in_order(stretches)
    and (every stretch in stretches {
      stretch.section == section and start <= stretch.from and stretch.to <= end
    })
    and (every mileage in start..end {
      covers(stretches, section, mileage) != covers(legs, section, mileage)
    })
    and stretches.sum(stretch => stretch.yards()) + yards_covered_between(legs, section, start, end)
      == end - start
}

pub spec fn are_in_different_sections(legs: [Leg]) -> Bool {
  every later in 0..legs.size {
    every earlier in 0..later { legs[earlier].section != legs[later].section }
  }
}

proof fn counts_a_run(legs: [Leg], section: Int, start: Int, from: Int, to: Int, is_covered: Bool) {
  require start <= from <= to
  require every mileage in from..to { covers(legs, section, mileage) == is_covered }
  decreases to - from

  claim yards_covered_between(legs, section, start, to)
    == yards_covered_between(legs, section, start, from) + if is_covered { to - from } else { 0 }

  if from < to { counts_a_run(legs, section, start, from, to - 1, is_covered) }
}
