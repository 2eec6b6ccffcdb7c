// What a file's rows have to be read as, for the claims in records.stet. None of this is built.
part of records

// The row's `section` cell is filled, and this position names some other section.
spec fn disagrees(written: [u8], section: [u8]) -> Bool {
  name = position.section_part(written) else return false
  section != "" and not is_same_but_for_capitals(name, section)
}

// The job starts at 1m or more, and its end is written with neither miles nor a section.
spec fn is_shortened(from: Place, end: [u8]) -> Bool {
  from.mileage >= 1760 and not (end.has('m') or end.has('M')) and position.section_part(end) is none
}

// A job is refused if both ends disagree with its `section` cell, either has no place, or its end
// is shortened.
spec fn places_job(
  placing: Placing<Ends>,
  railway: Railway,
  start: [u8],
  end: [u8],
  section: [u8],
) -> Bool {
  is_contradicted = disagrees(start, section) and disagrees(end, section)
  match placing {
    :refused(_) => is_contradicted
      or position.means_no_place(railway, start, section)
      or position.means_no_place(railway, end, section)
      or any from: Place {
        position.means(railway, start, section, from) and is_shortened(from, end)
      }
    :placed(ends) => not is_contradicted
      and position.means(railway, start, section, ends.from)
      and position.means(railway, end, section, ends.to)
      and not is_shortened(ends.from, end)
  }
}

spec fn places_asset(
  placing: Placing<Place>,
  railway: Railway,
  written: [u8],
  section: [u8],
) -> Bool {
  is_contradicted = disagrees(written, section)
  match placing {
    :refused(_) => is_contradicted or position.means_no_place(railway, written, section)
    :placed(place) => not is_contradicted and position.means(railway, written, section, place)
  }
}

// The line's number is left open, so it's only tested.
spec fn is_label_for(label: [u8], name: [u8]) -> Bool {
  any line: Size { label == name + " (line " + signed_decimal(line) + ")" }
}

spec fn Job.is_for_row(self, railway: Railway, text: Str, row: Int) -> Bool {
  is_label_for(@label, sheet.cell_at(text, row, "job"))
    and places_job(
      @ends,
      railway,
      sheet.cell_at(text, row, "from"),
      sheet.cell_at(text, row, "to"),
      sheet.cell_at(text, row, "section"),
    )
}

// There's a job for each row of the file, in order, and it's about that row's own positions. A file
// that seems to give its rows' sections is never read as if it gave none.
pub spec fn are_jobs_in(jobs: [Job], railway: Railway, text: Str) -> Bool {
  jobs.size == sheet.row_count(text)
    and not sheet.hides_column(text, "section")
    and every row, job in jobs { job.is_for_row(railway, text, row) }
}

spec fn Asset.is_for_row(self, railway: Railway, text: Str, row: Int) -> Bool {
  is_label_for(@label, sheet.cell_at(text, row, "asset"))
    and places_asset(
      @place,
      railway,
      sheet.cell_at(text, row, "position"),
      sheet.cell_at(text, row, "section"),
    )
}

pub spec fn are_assets_in(assets: [Asset], railway: Railway, text: Str) -> Bool {
  assets.size == sheet.row_count(text)
    and not sheet.hides_column(text, "section")
    and every row, asset in assets { asset.is_for_row(railway, text, row) }
}
