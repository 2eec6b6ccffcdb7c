// These tests run the real main, and the real C module, on a simulated machine. This file has a
// group for each command. end_to_end/ has the comparisons with the model, and a file for each rule
// that several commands share.
import server/scenarios { CommandResult, run_command, write_file }
import ./samples { sample_works, valley_map }

// The machine starts with one file, map.csv.
pub fn with_map(map: [u8], scene: fn()) {
  scenarios.run(main, autostart: false, files: [("map.csv", map)], scene)
}

pub fn with_samples(scene: fn()) { with_map(valley_map, scene) }

pub fn failed(exit_code: u8, message: Str) -> CommandResult {
  CommandResult { exit_code, stderr: "chainage: {message}\n" }
}

pub fn run_plan(works: Str, assets: Str) -> CommandResult {
  write_file("works.csv", works)
  write_file("assets.csv", assets)
  run_command("plan map.csv works.csv assets.csv")
}

// It starts at milepost 12, and has a gap, a repeat of the same length, and a break with neither.
const moor_map = """
  section,from,to,follows,leaves,note
  Harbour,12m 00ch,13m 00ch,,,
  Moor,13m 10ch,14m 00ch,Harbour,,bridge moved
  Forest,13m 70ch,15m 00ch,Moor,,
  Summit,15m 00ch,16m 00ch,Forest,,new ganger

  """

// ---- The command line

test "a wrong command line exits with 2" with scenarios {
  with_samples(() => {
    expect run_command(each("", "distance map.csv 1m", "plan map.csv map.csv", "measure")).exit_code
      == 2
  })
}

test "help lists plan" with scenarios {
  with_samples(() => {
    expect run_command("--help").stdout.contains("  plan MAP WORKS ASSETS  ")
  })
}

// ---- works

const readme: Str = embed "../README.md"

fn as_code_block(text: Str) -> Text {
  text.lines().map(line => if line == "" { "\n" } else { "    {line}\n" }).join("")
}

test "the example in README.md runs as shown" with scenarios {
  with_samples(() => {
    write_file("works.csv", sample_works)
    ran = run_command("works map.csv works.csv")
    expect ran.exit_code == 1 and ran.stdout.ends_with(" 1 refused\n")
    expect readme.contains(as_code_block(each(valley_map, sample_works, ran.stdout)))
  })
}

test "works exits with 1 only if a job was refused" with scenarios {
  with_samples(() => {
    write_file("works.csv", "job,from,to\nDrains,3m,4m\n")
    changed = run_command("works map.csv works.csv")
    expect changed.exit_code == 0 and changed.stdout.ends_with("1 changed, 0 refused\n")

    write_file("works.csv", "job,from,to\nTrees,5m,6m\nDrains,3m,4m\n")
    refused = run_command("works map.csv works.csv")
    expect refused.exit_code == 1 and refused.stdout.ends_with("1 changed, 1 refused\n")
  })
}

test "works gives each reason to refuse a job, unless the row contradicts itself" with scenarios {
  with_samples(() => {
    jobs = """
      job,from,to,section
      Chains,2m 80ch,2m 10ch 22yd,
      Miles,1000000m,2.40,Riverside
      Beyond,8m 00ch,8m 00ch 1yd,
      Empty,2m 00ch,,
      Torn,2m 80ch in Cutting,9m in Tunnel,Quarry
      Slip,9m 10ch,30ch,Riverside

      """

    write_file("works.csv", jobs)
    expect run_command("works map.csv works.csv") == CommandResult {
      exit_code: 1,
      stdout: """
        Chains (line 2)
          REFUSED: "2m 80ch" has more than 79 chains
          REFUSED: "2m 10ch 22yd" has more than 21 yards

        Miles (line 3)
          REFUSED: "1000000m" has more than 999999 miles
          REFUSED: "2.40" isn't a position such as 3m 40ch or 3m 40ch 11yd

        Beyond (line 4)
          REFUSED: 8m 00ch 1yd isn't in any section of the map

        Empty (line 5)
          REFUSED: "" isn't a position such as 3m 40ch or 3m 40ch 11yd

        Torn (line 6)
          REFUSED: the section column says "Quarry", but no position in the row does

        Slip (line 7)
          REFUSED: 9m 10ch in Riverside is outside that section, which runs from 0m 00ch to 3m 40ch

        0 unchanged, 0 changed, 6 refused

        """,
    }
  })
}

// ---- assets

test "assets flags a position that occurs twice, until its section is named" with scenarios {
  with_samples(() => {
    write_file("assets.csv", "asset,position\nSignal,5m 10ch\n")
    flagged = run_command("assets map.csv assets.csv")
    expect flagged.exit_code == 1 and flagged.stdout.contains("5m 10ch is ambiguous")

    write_file("assets.csv", "asset,position\nSignal,5m 10ch in Cutting\n")
    placed = run_command("assets map.csv assets.csv")
    expect placed.exit_code == 0 and placed.stdout.contains("5m 04ch (8,888 yd), was 5m 10ch")
  })
}

test "an asset is unchanged if the gaps and repeats before it cancel out" with scenarios {
  with_samples(() => {
    register = """
      asset,position
      Buffer stop,12m 00ch
      Bridge,13m 20ch
      Tank,15m 00ch
      Trig point,15m 40ch

      """

    write_file("map.csv", moor_map)
    write_file("assets.csv", register)
    expect run_command("assets map.csv assets.csv") == CommandResult {
      stdout: """
        Distances are from the start of the line, 12m 00ch in Harbour.

        Buffer stop (line 2): 12m 00ch in Harbour
          0ch (0 yd), unchanged

        Bridge (line 3): 13m 20ch in Moor
          1m 10ch (1,980 yd), was 1m 20ch (2,200 yd)
            -10ch  gap: 13m 00ch in Harbour is 13m 10ch in Moor (bridge moved)

        Tank (line 4): 15m 00ch in Forest
          3m 00ch (5,280 yd), unchanged

        Trig point (line 5): 15m 40ch in Summit
          3m 40ch (6,160 yd), unchanged

        3 unchanged, 1 changed, 0 refused

        """,
    }
  })
}

// ---- plan

test "plan exits with 1 only if a row in either file was refused" with scenarios {
  with_samples(() => {
    (end, bad_jobs) = each(("4m", 0), ("5m", 1))
    (place, bad_assets) = each(("2m", 0), ("9m", 1))
    ran = run_plan("job,from,to\nDrains,3m,{end}\n", "asset,position\nHut,{place}\n")
    expect ran.exit_code == max(bad_jobs, bad_assets)
    expect ran.stdout.ends_with("Rows refused and left out: {bad_jobs + bad_assets}\n")
  })
}

test "plan gives no report if any file is bad, and names the first" with scenarios {
  with_samples(() => {
    (jobs, bad_assets) = ("job,from,to\nDrains,3m 20ch,3m 60ch\n", "asset,place\nCulvert,3m 30ch\n")
    expect run_plan(jobs, bad_assets)
      == failed(2, `assets.csv: line 1: there's no "position" column`)
    expect run_plan("job,from\n", each(bad_assets, "asset,position\n"))
      == failed(2, `works.csv: line 1: there's no "to" column`)
    expect run_command("plan none.csv works.csv assets.csv")
      == failed(2, `"none.csv": no such file or folder`)
  })
}

// ---- distance

test "a changed distance is explained" with scenarios {
  with_samples(() => {
    expect run_command(`distance map.csv 3m "5m 10ch in Deviation"`) == CommandResult {
      stdout: """
        3m 00ch in Riverside to 5m 10ch in Deviation
          2m 24ch (4,048 yd), was 2m 10ch (3,740 yd)
             -6ch  gap: 3m 40ch in Riverside is 3m 46ch in Cutting (curve eased)
            +20ch  repeat: 5m 20ch in Cutting is 5m 00ch in Deviation

        """,
    }
  })
}

test "a changed distance lists even a break that keeps the numbering" with scenarios {
  with_samples(() => {
    write_file("map.csv", moor_map)
    expect run_command(`distance map.csv "15m 40ch" "13m 20ch"`) == CommandResult {
      stdout: """
        15m 40ch in Summit to 13m 20ch in Moor
          2m 30ch (4,180 yd), was 2m 20ch (3,960 yd)
             +0ch  new section: 15m 00ch in Summit is 15m 00ch in Forest (new ganger)
            +10ch  repeat: 13m 70ch in Forest is 14m 00ch in Moor

        """,
    }
  })
}

test "a distance is refused if either end can't be placed" with scenarios {
  with_samples(() => {
    ambiguous = failed(1, `5m10ch is ambiguous: add "in Cutting" or "in Deviation"`)
    expect run_command("distance map.csv 3m 5m10ch") == ambiguous
    expect run_command("distance map.csv 5m10ch 3m") == ambiguous
    expect run_command("distance map.csv 5m10ch 5m10ch") == ambiguous
    expect run_command("distance map.csv 3m 3m80ch")
      == failed(1, `"3m80ch" has more than 79 chains`)
  })
}
