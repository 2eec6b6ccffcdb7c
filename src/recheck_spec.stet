// What a report has to say, for the claims in recheck.stet. None of this is built.
part of recheck

pub spec fn Findings.total(self, verdict: Verdict) -> Int {
  @entries.count(entry => entry.verdict == verdict)
}

pub spec fn Findings.report_text(self) -> [u8] {
  @title.bytes
    + @entries.flat_map(entry => entry.text.bytes + "\n")
    + signed_decimal(@total(:unchanged))
    + " unchanged, "
    + signed_decimal(@total(:changed))
    + " changed, "
    + signed_decimal(@total(:refused))
    + " refused\n"
}

// The entry has the figures for these two places, and counts as changed only if the two differ.
spec fn Entry.measures(self, heading: [u8], railway: Railway, from: Place, to: Place) -> Bool {
  if not railway.has(from) or not railway.has(to) { return false }
  is_same = track.yards(railway, from, to) == (to.mileage - from.mileage).abs()
  report.shows(@text, heading, railway, from, to)
    and if is_same { @verdict is :unchanged } else { @verdict is :changed }
}

// The entry has no figures, but only reasons.
spec fn Entry.refuses(self, label: [u8]) -> Bool {
  @verdict is :refused and any heading: Text {
    heading == label and any lines: List<Text> {
      lines.size > 0
        and lines.all(line => line.starts_with("REFUSED: "))
        and report.entry(heading, lines) returns _
        and report.entry(heading, lines) == @text
    }
  }
}

// The row's `section` cell is filled, and this position names some other section.
spec fn disagrees(written: [u8], section: [u8]) -> Bool {
  section != "" and position.section_part(written) is some(name) and name != section
}

// A job is refused if both ends disagree with its `section` cell, or either has no place. Otherwise
// it's measured between their places.
spec fn Entry.is_for_job(
  self,
  railway: Railway,
  label: [u8],
  start: [u8],
  end: [u8],
  section: [u8],
) -> Bool {
  if disagrees(start, section) and disagrees(end, section) {
    @refuses(label)
  } else if @verdict is :refused {
    @refuses(label)
      and (position.means_no_place(railway, start, section)
        or position.means_no_place(railway, end, section))
  } else {
    any from: Place {
      any to: Place {
        position.means(railway, start, section, from)
          and position.means(railway, end, section, to)
          and @measures(label + ": " + report.span_text(railway, from, to), railway, from, to)
      }
    }
  }
}

spec fn start_of_line(railway: Railway) -> Place {
  Place { section: 0, mileage: railway.sections[0].start }
}

spec fn Entry.is_for_asset(
  self,
  railway: Railway,
  label: [u8],
  written: [u8],
  section: [u8],
) -> Bool {
  if disagrees(written, section) {
    @refuses(label)
  } else if @verdict is :refused {
    @refuses(label) and position.means_no_place(railway, written, section)
  } else {
    origin = start_of_line(railway)
    any place: Place {
      position.means(railway, written, section, place)
        and @measures(label + ": " + position.place_text(railway, place), railway, origin, place)
    }
  }
}

spec fn label_text(name: [u8], line: Int) -> [u8] { name + " (line " + signed_decimal(line) + ")" }

// The line's number is left open, so it's only tested.
spec fn Entry.is_for_works_row(self, railway: Railway, text: Str, row: Int) -> Bool {
  any line: Size {
    @is_for_job(
      railway,
      label_text(sheet.cell_at(text, row, "job"), line),
      sheet.cell_at(text, row, "from"),
      sheet.cell_at(text, row, "to"),
      sheet.cell_at(text, row, "section"),
    )
  }
}

// There's an entry for each row of the file, in order, and it's about that row's own positions.
pub spec fn Findings.are_for_works(self, railway: Railway, text: Str) -> Bool {
  @title == ""
    and @entries.size == sheet.row_count(text)
    and every row, entry in @entries { entry.is_for_works_row(railway, text, row) }
}

spec fn Entry.is_for_assets_row(self, railway: Railway, text: Str, row: Int) -> Bool {
  any line: Size {
    @is_for_asset(
      railway,
      label_text(sheet.cell_at(text, row, "asset"), line),
      sheet.cell_at(text, row, "position"),
      sheet.cell_at(text, row, "section"),
    )
  }
}

// The title names the place that every asset is measured from, and says nothing else.
spec fn is_assets_title(title: Str, railway: Railway) -> Bool {
  origin = position.place_text(railway, start_of_line(railway))
  any heading: Text {
    heading == "Distances are from the start of the line, ".bytes + origin + "."
      and title == printf.replace_control_chars(heading).bytes + "\n\n"
  }
}

pub spec fn Findings.are_for_assets(self, railway: Railway, text: Str) -> Bool {
  is_assets_title(@title, railway)
    and @entries.size == sheet.row_count(text)
    and every row, entry in @entries { entry.is_for_assets_row(railway, text, row) }
}
