// Each command's whole output and exit code, on drawn maps and records, against the slow model's.
import server/scenarios { CommandResult, run_command, write_file }
import ../exports { Style }
import ../main { failed, with_map }
import ../model { Asset, Beside, Job, Line, Report, Written }
import ../plan_model
import ../samples { Scale, SectionSketch }

data Drawn { sketches: List<SectionSketch>, scale: Scale, style: Style }

fn with_drawn_map(drawn: Drawn, scene: fn(Line)) {
  line = Line {
    map: samples.sketched(drawn.sketches),
    times: drawn.scale.times,
    style: drawn.style,
  }

  with_map(line.style.map(samples.stretched(line.map, line.times)), () => scene(line))
}

test "distance says what the model does" (drawn: Drawn, pairs: [(Written, Written); 4])
    with scenarios {
  with_drawn_map(
    drawn,
    line => for (first, second) in pairs {
      (from, to) = (line.read(first), line.read(second))
      ran = run_command("distance map.csv '{from.text}' '{to.text}'")
      if (from.place, to.place) is (some(start), some(end)) {
        stdout = "{line.place(start)} to {line.place(end)}\n{line.figures(start, end)}"
        expect ran == CommandResult { stdout }
      } else {
        expect ran == failed(1, from.refusal else to.refusal else "")
      }
    },
  )
}

// The heading of the column that holds each row's section. One that's headed `district` is ignored.
type LastColumn = section | district

// Names are reused, since nothing says that they can't be.
fn row_name(kind: Str, at: Int) -> Text { "{kind} {at % 3}" }

fn write_works(line: Line, last: LastColumn, jobs: [(Written, Written, Beside)]) -> List<Job> {
  var written = List<Job>(), rows = List<List<Text>>()
  for at, (start, end, beside) in jobs {
    name = row_name("Job", at)
    section = if last is :section { line.cell(beside) } else { "" }
    from = line.read(start, section)
    to = line.read_to(from, end, section)
    rows.push([name, from.text, to.text, line.cell(beside)])
    written.push(Job { label: line.label(name, at), from, to, section })
  }

  write_file("works.csv", line.style.sheet(["job", "from", "to", last.name], rows))
  written
}

fn write_assets(line: Line, last: LastColumn, assets: [(Written, Beside)]) -> List<Asset> {
  var written = List<Asset>(), rows = List<List<Text>>()
  for at, (place, beside) in assets {
    name = row_name("Asset", at)
    section = if last is :section { line.cell(beside) } else { "" }
    position = line.read(place, section)
    rows.push([name, position.text, line.cell(beside)])
    written.push(Asset { label: line.label(name, at), position, section })
  }

  write_file("assets.csv", line.style.sheet(["asset", "position", last.name], rows))
  written
}

fn printing(report: Report) -> CommandResult {
  CommandResult { stdout: report.text, exit_code: if report.has_refusal { 1 } else { 0 } }
}

test "works says what the model does" (
  drawn: Drawn,
  last: LastColumn,
  jobs: List<(Written, Written, Beside)>,
) with scenarios {
  with_drawn_map(drawn, line => {
    written = write_works(line, last, jobs)
    expect run_command("works map.csv works.csv") == printing(line.works_report(written))
  })
}

test "assets says what the model does" (
  drawn: Drawn,
  last: LastColumn,
  assets: List<(Written, Beside)>,
) with scenarios {
  with_drawn_map(drawn, line => {
    written = write_assets(line, last, assets)
    expect run_command("assets map.csv assets.csv") == printing(line.assets_report(written))
  })
}

fn on_track(pick: u8) -> Written { :on_track(pick, :as_mapped) }

// Most drawn rows are refused, so each file also gets some that are on the track.
test "plan says what the model does" (
  drawn: Drawn,
  last: LastColumn,
  jobs: List<(Written, Written, Beside)>,
  good_jobs: List<(u8, u8)>,
  assets: List<(Written, Beside)>,
  good_assets: List<u8>,
) with scenarios {
  with_drawn_map(drawn, line => {
    all_jobs = jobs + good_jobs.map(((from, to)) => (on_track(from), on_track(to), Beside.empty))
    all_assets = assets + good_assets.map(pick => (on_track(pick), Beside.empty))
    (works, register) = (write_works(line, last, all_jobs), write_assets(line, last, all_assets))
    expect run_command("plan map.csv works.csv assets.csv")
      == printing(plan_model.report(line, works, register))
  })
}
