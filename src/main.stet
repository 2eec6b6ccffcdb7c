// chainage distance MAP FROM TO
// chainage works MAP WORKS
// chainage assets MAP ASSETS
// chainage plan MAP WORKS ASSETS
part main_spec

import cli
import io
import system
import ./map_file
import ./plan { Plan }
import ./plan_report
import ./position
import ./railway { Place, Railway }
import ./recheck { Findings }
import ./records { Asset, Job }
import ./report
import ./sheet

// Measures a railway in miles and chains, allowing for gaps, repeats and branches. Write a position
// as "5m 10ch", or with its section, as "5m 10ch in Cutting".
type Command =
  | distance(map: cli.File, from: Text, to: Text)  // measure the track between two positions
  | works(map: cli.File, works: cli.File)  // recalculate the length of each job
  | assets(map: cli.File, assets: cli.File)  // check the position of each asset
  | plan(map: cli.File, works: cli.File, assets: cli.File)  // plan the season's work by the map

Command is cli.Cli

table Outcome | exit_code: u8 {
  all_placed  | 0
  refused     | 1
  bad_file    | 2
  output_lost | 3
}

type Failure { outcome: Outcome, message: Text }

// Passes a file's text to `use`, and puts the file's name on any fault that it finds.
fn with_sheet<T: Owned>(file: cli.File, use: fn(Str) -> T fails sheet.BadSheet) -> T {
  text = io.read_text(file.path()) catch e { fail Failure { outcome: :bad_file, message: "{e}" } }
  use(text) catch bad {
    fail Failure { outcome: :bad_file, message: "{file.text()}: line {bad.line}: {bad.message}" }
  }
}

fn read_map(file: cli.File) -> Railway {
  claim if succeeds {
    any io.read_text(path, _) returned text {
      path == file.path() and map_file.describes(text, result)
    }
  }

  claim if fails Failure(failure) { failure.outcome is :bad_file }

  with_sheet(file, map_file.read)
}

fn read_jobs(railway: Railway, file: cli.File) -> List<Job> {
  claim if succeeds {
    any io.read_text(path, _) returned text {
      path == file.path() and records.are_jobs_in(result, railway, text)
    }
  }

  claim if fails Failure(failure) { failure.outcome is :bad_file }

  with_sheet(file, text => records.jobs(railway, text))
}

fn read_assets(railway: Railway, file: cli.File) -> List<Asset> {
  claim if succeeds {
    any io.read_text(path, _) returned text {
      path == file.path() and records.are_assets_in(result, railway, text)
    }
  }

  claim if fails Failure(failure) { failure.outcome is :bad_file }

  with_sheet(file, text => records.assets(railway, text))
}

fn print(text: Str) {
  claim if succeeds { io.printed() == text.bytes }
  claim if fails Failure(failure) { failure.outcome is :output_lost }

  io.with_stdout(add => add(text)) catch e {
    fail Failure { outcome: :output_lost, message: "the output is incomplete: {e}" }
  }
}

fn measure_one(railway: Railway, from: Str, to: Str) -> Outcome {
  claim if succeeds {
    result is :all_placed and printed_distance(railway, from, to, 0)
  }

  claim if fails Failure(failure) {
    failure.outcome is :output_lost
      or (failure.outcome is :refused and printed_distance(railway, from, to, 1))
  }

  (start, end) = (position.read(railway, from), position.read(railway, to)) catch refusal {
    fail Failure { outcome: :refused, message: refusal.message }
  }

  print(report.distance(railway, start, end))
  :all_placed
}

fn print_findings(findings: Findings) -> Outcome {
  claim if succeeds {
    result.exit_code <= 1 and printed_findings(findings, result.exit_code)
  }

  claim if fails Failure(failure) { failure.outcome is :output_lost }

  print(findings.text())
  if findings.has_refusals() { :refused } else { :all_placed }
}

fn print_works(railway: Railway, works: cli.File) -> Outcome {
  print_findings(recheck.works(railway, read_jobs(railway, works)))
}

fn print_assets(railway: Railway, assets: cli.File) -> Outcome {
  print_findings(recheck.assets(railway, read_assets(railway, assets)))
}

fn print_plan(railway: Railway, works: cli.File, assets: cli.File) -> Outcome {
  claim if succeeds {
    result.exit_code <= 1 and printed_plan(railway, works, assets, result.exit_code)
  }

  claim if fails Failure(failure) { failure.outcome.exit_code > 1 }

  season = plan.make(railway, read_jobs(railway, works), read_assets(railway, assets))
  print(plan_report.text(railway, season))
  if season.totals.refused_rows > 0 { :refused } else { :all_placed }
}

fn run(command: Command) -> Outcome {
  claim if succeeds { is_answered(command, result.exit_code) }
  claim if fails Failure(failure) {
    failure.outcome.exit_code > 1 or is_answered(command, failure.outcome.exit_code)
  }

  match command {
    :distance(map, from, to) => measure_one(read_map(map), from, to)
    :works(map, works) => print_works(read_map(map), works)
    :assets(map, assets) => print_assets(read_map(map), assets)
    :plan(map, works, assets) => print_plan(read_map(map), works, assets)
  }
}

fn main() -> u8 {
  // The command line is run once, and its outcome is the exit code.
  claim before run(given) {
    any cli.read<Command>(_, _, _, _, _) returned asked { asked == given }
  }

  claim run.calls.size <= 1
  claim never uses Stdout except [run, cli.read, cli.report]
  claim cli.read<Command> failed _
    or (any run(_) returned outcome { result == outcome.exit_code })
    or any run(_) failed Failure(failure) { result == failure.outcome.exit_code }

  command = cli.read<Command>("chainage") catch e { return cli.report(e) }
  outcome = run(command) catch failure {
    return io.report(failure.outcome.exit_code, "chainage: {system.unquoted_line(failure.message)}")
  }

  outcome.exit_code
}
