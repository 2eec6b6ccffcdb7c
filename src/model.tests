// What the program should say, worked out slowly from a walk along the track. It calls none of the
// code that it's compared with.
import ./exports { Style }
import ./measurement { Adjustment, Cause, Measurement }
import ./railway { Place, Railway }
import ./route { Leg }
import ./samples

pub fn measure(railway: Railway, from: Place, to: Place) -> Measurement {
  legs = samples.walk(railway, from, to).chunks_by(step => step.section).map(steps => {
    Leg { section: steps[0].section, from: steps[0].mileage, to: steps[steps.size - 1].mileage }
  })

  yards_up = legs.sum(leg => max(leg.to - leg.from, 0))
  yards_down = legs.sum(leg => max(leg.from - leg.to, 0))
  forward = match (yards_up > 0, yards_down > 0) {
    (true, false) => 1
    (false, true) => -1
    else => if to.mileage < from.mileage { -1 } else { 1 }
  }

  var adjustments = List<Adjustment>()
  for at, leg in legs {
    counted = forward * (leg.to - leg.from)
    if counted < 0 {
      adjustments.push(Adjustment { cause: :doubled_back(leg), yards: -2 * counted })
    }

    next = legs.get(at + 1) else break
    before = Place { section: leg.section, mileage: leg.to }
    after = Place { section: next.section, mileage: next.from }
    jump = forward * (next.from - leg.to)
    adjustments.push(Adjustment { cause: :crossing(before, after), yards: -jump })
  }

  subtracted = forward * (to.mileage - from.mileage)
  if subtracted < 0 {
    adjustments.push(Adjustment { cause: :ends_reversed, yards: 2 * subtracted })
  }

  Measurement { yards: yards_up + yards_down, old_yards: subtracted.abs(), adjustments }
}

// A sketched railway, which the program is given with every number multiplied by `times`. The model
// walks the small one, and multiplies the figures as it writes them.
pub data Line { map: Railway, times: Int, style: Style }

type Number = Int where 0 <= it <= 16

// How a section's name is typed.
pub type Capitals = as_mapped | upper | lower

// A position in a record. A `pick` is wrapped around to choose a place or a section.
pub type Written =
  | on_track(pick: u8, Capitals)
  | bare(Number)
  | in_section(Number, pick: u8, Capitals)
  | in_unknown_section(Number)
  | garbled

// A row's `section` cell.
pub type Beside = empty | section(pick: u8, Capitals) | unknown_section

const unknown_name = "CWM, \"TY\""

fn Line.name(self, pick: Int, capitals: Capitals) -> Text {
  name = @map.sections[pick % @map.sections.size].name
  match capitals {
    :as_mapped => name
    :upper => name.upper_ascii()
    :lower => name.lower_ascii()
  }
}

pub fn Line.cell(self, beside: Beside) -> Text {
  match beside {
    :empty => ""
    :section(pick, capitals) => @name(pick, capitals)
    :unknown_section => unknown_name
  }
}

// A position's text, with the place that it means or the reason that it's refused.
pub data Reading {
  text: Text,
  differs_from_cell: Bool = false,
  place: Place? = none,
  refusal: Text? = none,
}

pub fn Line.read(self, written: Written, cell: Str = "") -> Reading {
  places = samples.every_place(@map)
  match written {
    :on_track(pick, capitals) => {
      place = places[Int(pick) % places.size]
      @read_named(place.mileage, @name(place.section, capitals), cell)
    }
    :bare(number) if cell != "" => {
      text = @style.number(number * @times)
      Reading { ..@read_in(number, cell, "{text} in {cell}"), text }
    }
    :bare(number) => @read_bare(number, places.filter(place => place.mileage == number))
    :in_section(number, pick, capitals) => @read_named(number, @name(pick, capitals), cell)
    :in_unknown_section(number) => @read_named(number, unknown_name, cell)
    :garbled => Reading { text: "1m 80ch", refusal: `"1m 80ch" has more than 79 chains` }
  }
}

// A job's `to`, which can depend on its `from`.
pub fn Line.read_to(self, from: Reading, written: Written, cell: Str) -> Reading {
  to = @read(written, cell)
  (some(start), some(_), :bare(number)) = (from.place, to.place, written) else return to
  if start.mileage * @times < 1760 or not @style.drops_miles_of(number * @times) { return to }
  refused(to.text, "leaves out its miles: write them, even if they're 0m")
}

fn refused(text: Str, why: Str) -> Reading { Reading { text, refusal: "{text} {why}" } }

fn Line.read_named(self, number: Int, name: Str, cell: Str) -> Reading {
  text = @style.position(number * @times, name)
  Reading {
    ..@read_in(number, name, text),
    differs_from_cell: cell != "" and name.upper_ascii() != cell.upper_ascii(),
  }
}

// `text` is what a refusal quotes.
fn Line.read_in(self, number: Int, name: Str, text: Str) -> Reading {
  index = @map.sections.find_where(section => section.name.upper_ascii() == name.upper_ascii())
    else return refused(text, "names a section that isn't on the map")

  section = @map.sections[index]
  place = Place { section: index, mileage: number }
  if samples.every_place(@map).has(place) { return Reading { text, place } }
  extent = "{@milepost(section.start)} to {@milepost(section.end)}"
  refused(text, "is outside that section, which runs from {extent}")
}

fn Line.are_one_spot(self, places: [Place]) -> Bool {
  places.all(place => measure(@map, places[0], place).yards == 0)
}

fn Line.choices(self, sections: [Size]) -> Text {
  sections.map(section => "\"in {@map.sections[section].name}\"").join(" or ")
}

fn Line.read_bare(self, number: Int, spots: [Place]) -> Reading {
  text = @style.number(number * @times)
  choices = @choices(spots.map(spot => spot.section))
  if gaps_with(@map, number) is [(before, after), ..] {
    offer = if spots.is_empty() { "" } else { ": if it's on other track, add {choices}" }
    return refused(text, "is in the gap between {@place(before)} and {@place(after)}{offer}")
  }

  [place, ..] = spots else return refused(text, "isn't in any section of the map")
  if @are_one_spot(spots) { return Reading { text, place } }
  refused(text, "is ambiguous: add {choices}")
}

// The two sides of each gap that holds a number, in the map's order.
pub fn gaps_with(railway: Railway, number: Int) -> List<(Place, Place)> {
  var gaps = List<(Place, Place)>()
  for index, section in railway.sections {
    join = section.join else continue
    if join.kind is :numbering_break and join.at.mileage < number < section.start {
      gaps.push((join.at, Place { section: index, mileage: section.start }))
    }
  }

  gaps
}

fn Line.amount(self, small_yards: Int, shows_zero_miles: Bool = false) -> Text {
  yards = small_yards * @times
  (miles, chains) = (yards / 22 / 80, yards / 22 % 80)
  odd = if yards % 22 == 0 { "" } else { " {yards % 22}yd" }
  if miles == 0 and not shows_zero_miles { return "{chains}ch{odd}" }
  "{miles}m {chains / 10}{chains % 10}ch{odd}"
}

fn Line.milepost(self, number: Int) -> Text { @amount(number, shows_zero_miles: true) }

pub fn Line.length_with_yards(self, yards: Int) -> Text {
  "{@amount(yards)} ({(yards * @times).with_commas()} yd)"
}

pub fn Line.place(self, place: Place) -> Text {
  "{@milepost(place.mileage)} in {@map.sections[place.section].name}"
}

fn Line.cause_in_words(self, cause: Cause) -> Text {
  match cause {
    :crossing(from, to) => {
      (inner, outer) = if from.section < to.section { (from, to) } else { (to, from) }
      section = @map.sections[outer.section]
      kind = match (section.join?.kind, (outer.mileage - inner.mileage).sign()) {
        (some(:junction), _) => "junction"
        (_, 1) => "gap"
        (_, 0) => "new section"
        else => "repeat"
      }

      note = if section.note == "" { "" } else { " ({section.note})" }
      "{kind}: {@place(from)} is {@place(to)}{note}"
    }
    :doubled_back(leg) => {
      end = @place(Place { section: leg.section, mileage: leg.to })
      "doubling back: {@milepost(leg.from)} to {end} was taken off instead of added"
    }
    :ends_reversed =>
      "the ends are numbered in reverse, so the old figure should have been negative"
  }
}

// The lines below an entry's heading.
pub fn Line.figures(self, from: Place, to: Place) -> Text {
  Measurement { yards, old_yards, adjustments } = measure(@map, from, to)
  if yards == old_yards { return "  {@length_with_yards(yards)}, unchanged\n" }

  amounts =
    adjustments.map(each => "{if each.yards < 0 { "-" } else { "+" }}{@amount(each.yards.abs())}")
  width = amounts.map(amount => amount.size).max() else 0
  var text = "  {@length_with_yards(yards)}, was {@length_with_yards(old_yards)}\n"
  for at, each in adjustments {
    text.add("    {amounts[at].pad_start(width)}  {@cause_in_words(each.cause)}\n")
  }

  text
}

// A row of each kind of file. `section` is its cell in that column.
pub data Job { label: Text, from: Reading, to: Reading, section: Text }
pub data Asset { label: Text, position: Reading, section: Text }

pub fn Line.label(self, name: Str, row: Int) -> Text { "{name} (line {@style.line_of(row)})" }

fn contradict_their_cell(positions: [Reading]) -> Bool {
  positions.all(position => position.differs_from_cell)
}

// This is none if the job is refused.
pub fn Job.ends(self) -> (Place, Place)? {
  if contradict_their_cell([@from, @to]) { return none }
  (try @from.place, try @to.place)
}

// This is none if the asset is refused.
pub fn Asset.place(self) -> Place? {
  if contradict_their_cell([@position]) { none } else { @position.place }
}

pub type Verdict = unchanged | changed | refused
pub data Entry { verdict: Verdict, text: Text }

fn Line.measured_entry(self, heading: Str, from: Place, to: Place) -> Entry {
  is_same = measure(@map, from, to).yards == (to.mileage - from.mileage).abs()
  Entry {
    verdict: if is_same { :unchanged } else { :changed },
    text: "{heading}\n{@figures(from, to)}",
  }
}

fn refused_entry(label: Str, positions: [Reading], section: Str) -> Entry {
  reasons: List<Text> = if contradict_their_cell(positions) {
    ["the section column says \"{section}\", but no position in the row does"]
  } else {
    positions.filter_map(position => position.refusal)
  }

  lines = reasons.map(reason => "  REFUSED: {reason}\n").join("")
  Entry { verdict: :refused, text: "{label}\n{lines}" }
}

pub fn Line.job_entry(self, job: Job) -> Entry {
  (from, to) = job.ends() else return refused_entry(job.label, [job.from, job.to], job.section)
  @measured_entry("{job.label}: {@place(from)} to {@place(to)}", from, to)
}

fn Line.start(self) -> Place { samples.every_place(@map)[0] }

pub fn Line.asset_entry(self, asset: Asset) -> Entry {
  place = asset.place() else return refused_entry(asset.label, [asset.position], asset.section)
  @measured_entry("{asset.label}: {@place(place)}", @start(), place)
}

// All that a command prints.
pub data Report { text: Text, has_refusal: Bool }

fn report(title: Str, entries: [Entry]) -> Report {
  body = entries.map(entry => "{entry.text}\n").join("")
  unchanged = entries.count(entry => entry.verdict is :unchanged)
  changed = entries.count(entry => entry.verdict is :changed)
  refusals = entries.count(entry => entry.verdict is :refused)
  Report {
    text: "{title}{body}{unchanged} unchanged, {changed} changed, {refusals} refused\n",
    has_refusal: refusals > 0,
  }
}

pub fn Line.works_report(self, jobs: [Job]) -> Report {
  report("", jobs.map(job => @job_entry(job)))
}

pub fn Line.assets_report(self, assets: [Asset]) -> Report {
  title = "Distances are from the start of the line, {@place(@start())}.\n\n"
  report(title, assets.map(asset => @asset_entry(asset)))
}
