// The map: sections of track, and the breaks and junctions that join them.
import ./old_module { Mileage }

// One spot on the track. `section` is an index into Railway.sections.
pub data Place { section: Size, mileage: Mileage }

// A section either carries the line on after a break in its numbering, or leaves it at a junction.
pub type JoinKind = numbering_break | junction

// Where a section begins: its own start is the same spot as `at`, on an earlier section.
pub data Join { kind: JoinKind, at: Place }

// A stretch of track whose numbers rise without a break, away from the start of the line.
pub data Section { name: Text, start: Mileage, end: Mileage, join: Join?, note: Text = "" }

pub fn Section.covers(self, mileage: Mileage) -> Bool { @start <= mileage <= @end }

// The first section starts the line, and each of the others joins an earlier one. So the track is
// a tree, with exactly one route between any two places.
pub type Railway { pub readonly sections: List<Section> }
  claim @sections.size > 0
  claim every section in @sections { section.start < section.end and section.name != "" }
  // A name can mean only one section, whatever capitals it's typed in.
  claim every later in 0..@sections.size {
    every earlier in 0..later {
      not is_same_but_for_capitals(@sections[earlier].name, @sections[later].name)
    }
  }
  claim every index, section in @sections {
    match section.join {
      none => index == 0
      some(join) => join.at.section < index and @sections[join.at.section].covers(join.at.mileage)
    }
  }
  // A break is at the end of a section, and only one section carries on from it.
  claim every index, section in @sections {
    if section.join is some(join) and join.kind is :numbering_break {
      @sections.get(join.at.section) is some(before)
        and join.at.mileage == before.end
        and every other in 0..index { @sections[other].join != join }
    }
  }

pub table BadSection | message: Str {
  unnamed            | "the section has no name"
  name_taken         | "an earlier section has the same name"
  not_rising         | "the section has to end at a higher number than it starts"
  first_is_joined    | "the first section starts the line, so it can't follow or leave another"
  not_joined         | "the section has to follow or leave an earlier one"
  joined_off_track   | "the section is joined to a place that isn't on the track"
  break_before_end   | "a break has to be at the end of the section before it"
  already_followed   | "another section already follows that one, so one of the two is a branch"
}

fn Section.check(self) {
  if @name.is_empty() { fail BadSection.unnamed }
  if @start >= @end { fail BadSection.not_rising }
}

pub fn Railway.new(take first: Section) -> Railway {
  claim succeeds == (first.name != "" and first.start < first.end and first.join is none)
  claim if succeeds { result.sections == [first] }

  first.check()
  if first.join is not none { fail BadSection.first_is_joined }
  Railway { sections: [first] }
}

spec fn Railway.has_room_for(self, section: Section) -> Bool {
  join = section.join else return false
  before = @sections.get(join.at.section) else return false
  section.name != ""
    and section.start < section.end
    and (every other in @sections { not is_same_but_for_capitals(other.name, section.name) })
    and match join.kind {
      :junction => before.start <= join.at.mileage <= before.end
      :numbering_break => join.at.mileage == before.end
        and every other in @sections { other.join != join }
    }
}

pub fn Railway.add(edit self, take section: Section) {
  claim succeeds == (old self).has_room_for(old section)
  claim @sections == if succeeds { old @sections + [old section] } else { old @sections }

  section.check()
  if @find_section(section.name) is not none { fail BadSection.name_taken }
  join = section.join else fail BadSection.not_joined
  if not @has(join.at) { fail BadSection.joined_off_track }
  if join.kind is :numbering_break {
    if join.at != @end_of(join.at.section) { fail BadSection.break_before_end }
    if @sections.any(other => other.join == join) { fail BadSection.already_followed }
  }

  @sections.push(section)
}

pub spec fn is_same_but_for_capitals(one: [u8], other: [u8]) -> Bool {
  one.size == other.size
    and every at in 0..one.size { one[at].lower_ascii() == other[at].lower_ascii() }
}

// A name fits a section in any capitals.
pub spec fn Railway.fits(self, name: [u8], section: Int) -> Bool {
  @sections.get(section) is some(found) and is_same_but_for_capitals(found.name, name)
}

pub fn Railway.find_section(self, name: Str) -> Size? {
  claim every section in 0..@sections.size { @fits(name, section) == (result == section) }

  // Most names are typed as the map has them, and that search is quicker.
  @sections.find_where(section => section.name == name)
    else @sections.find_where(section => section.name.equals_no_case_ascii(name))
}

pub fn Railway.has(self, place: Place) -> Bool {
  // Most claims use this, so it has one of its own: a section has both ends, and nothing past them.
  claim result
    == (@sections.get(place.section) is some(section)
      and section.start <= place.mileage <= section.end)

  place.section < @sections.size and @sections[place.section].covers(place.mileage)
}

pub fn Railway.start_of(self, section: Size) -> Place {
  Place { section, mileage: @sections[section].start }
}

pub fn Railway.end_of(self, section: Size) -> Place {
  Place { section, mileage: @sections[section].end }
}

// The place on an earlier section that is the same spot as this section's start.
pub fn Railway.joined_at(self, section: Size) -> Place {
  require 0 < section < @sections.size

  claim result.section < section and @has(result)

  join = @sections[section].join else panic("only the first section has no join")
  join.at
}
