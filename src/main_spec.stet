// What a whole run has to print, and its exit code, for main's claim. None of this is built.
part of main

spec fn printed_distance(railway: Railway, start: Str, end: Str, exit_code: u8) -> Bool {
  if exit_code == 1 {
    io.printed() == "".bytes
      and (position.means_no_place(railway, start, "") or position.means_no_place(railway, end, ""))
  } else {
    any report.distance(_, from, to) returned text {
      position.means(railway, start, "", from)
        and position.means(railway, end, "", to)
        and report.shows(text, report.span_text(railway, from, to), railway, from, to)
        and io.printed() == text.bytes
    }
  }
}

spec fn printed_findings(findings: Findings, exit_code: u8) -> Bool {
  io.printed() == findings.report_text() and (exit_code == 1) == (findings.total(:refused) > 0)
}

spec fn were_jobs_read(railway: Railway, works: cli.File, jobs: [Job]) -> Bool {
  any read_jobs(used, file) returned found { used == railway and file == works and found == jobs }
}

spec fn were_assets_read(railway: Railway, assets: cli.File, register: [Asset]) -> Bool {
  any read_assets(used, file) returned found {
    used == railway and file == assets and found == register
  }
}

spec fn printed_works(railway: Railway, works: cli.File, exit_code: u8) -> Bool {
  any recheck.works(_, jobs) returned findings {
    were_jobs_read(railway, works, jobs)
      and findings.are_for_jobs(railway, jobs)
      and printed_findings(findings, exit_code)
  }
}

spec fn printed_assets(railway: Railway, assets: cli.File, exit_code: u8) -> Bool {
  any recheck.assets(_, register) returned findings {
    were_assets_read(railway, assets, register)
      and findings.are_for_assets(railway, register)
      and printed_findings(findings, exit_code)
  }
}

spec fn printed_plan(railway: Railway, works: cli.File, assets: cli.File, exit_code: u8) -> Bool {
  any plan_report.text(_, season) returned text {
    season.is_sound(railway)
      and plan_report.shows(text, railway, season)
      and were_jobs_read(railway, works, season.jobs)
      and were_assets_read(railway, assets, season.assets)
      and io.printed() == text.bytes
      and (exit_code == 1) == (season.totals.refused_rows > 0)
  }
}

// The files that the command names were read, and the answer for them is all that was printed. The
// claims of the functions that read them say what each returns.
spec fn is_answered(command: Command, exit_code: u8) -> Bool {
  any read_map(file) returned railway {
    match command {
      :distance(map, from, to) => file == map and printed_distance(railway, from, to, exit_code)
      :works(map, works) => file == map and printed_works(railway, works, exit_code)
      :assets(map, assets) => file == map and printed_assets(railway, assets, exit_code)
      :plan(map, works, assets) => file == map and printed_plan(railway, works, assets, exit_code)
    }
  }
}
