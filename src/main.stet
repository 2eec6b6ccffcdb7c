// chainage distance MAP FROM TO
// chainage works MAP WORKS
// chainage assets MAP ASSETS
import cli
import io
import system
import ./map_file
import ./position
import ./railway { Railway }
import ./recheck { Findings }
import ./report
import ./sheet

// Measures a railway in miles and chains, allowing for gaps, repeats and branches. Write a position
// as "5m 10ch", or with its section, as "5m 10ch in Cutting".
type Command =
  | distance(map: cli.File, from: Text, to: Text)  // measure the track between two positions
  | works(map: cli.File, works: cli.File)          // recalculate the length of each job
  | assets(map: cli.File, assets: cli.File)        // check the position of each asset

Command is cli.Cli

table Outcome | exit_code: u8 {
  all_placed  | 0
  refused     | 1
  bad_file    | 2
  output_lost | 3
}

type Failure { outcome: Outcome, message: Text }

// Passes a file's text to `use`, and puts the file's name on any fault that it finds.
fn with_sheet<T: Owned>(file: cli.File, use: fn(Str) -> T fails sheet.BadSheet) -> T {
  text = io.read_text(file.path()) catch e { fail Failure { outcome: :bad_file, message: "{e}" } }
  use(text) catch bad {
    fail Failure { outcome: :bad_file, message: "{file.text()}: line {bad.line}: {bad.message}" }
  }
}

fn print(text: Str) {
  io.with_stdout(add => add(text)) catch e {
    fail Failure { outcome: :output_lost, message: "the output is incomplete: {e}" }
  }
}

fn measure_one(railway: Railway, from: Str, to: Str) -> Outcome {
  (start, end) = (position.read(railway, from), position.read(railway, to)) catch refusal {
    fail Failure { outcome: :refused, message: refusal.message }
  }

  print(report.distance(railway, start, end))
  :all_placed
}

fn print_findings(findings: Findings) -> Outcome {
  print(findings.text())
  if findings.has_refusals() { :refused } else { :all_placed }
}

fn run(command: Command) -> Outcome {
  match command {
    :distance(map, from, to) => measure_one(with_sheet(map, map_file.read), from, to)
    :works(map, works) => {
      railway = with_sheet(map, map_file.read)
      print_findings(with_sheet(works, text => recheck.works(railway, text)))
    }
    :assets(map, assets) => {
      railway = with_sheet(map, map_file.read)
      print_findings(with_sheet(assets, text => recheck.assets(railway, text)))
    }
  }
}

fn main() -> u8 {
  command = cli.read<Command>("chainage") catch e { return cli.report(e) }
  outcome = run(command) catch failure {
    return io.report(failure.outcome.exit_code, "chainage: {system.unquoted_line(failure.message)}")
  }

  outcome.exit_code
}
