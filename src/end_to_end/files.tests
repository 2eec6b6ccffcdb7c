// How files are read, and which fault is reported for one that's refused.
import server/scenarios { CommandResult, run_command, write_file }
import ../main { failed, run_plan, with_samples }
import ../samples { no_dittos, valley_map }

// ---- Rows

test "a map that can't be used stops the run" with scenarios {
  with_samples(() => {
    expect run_command("distance none.csv 1m 2m") == failed(2, `"none.csv": no such file or folder`)
    write_file("bad.csv", "section,from,to,follows,leaves\nA,0m,3m,,\nB,4m,5m,C,\n")
    expect run_command("distance bad.csv 1m 2m")
      == failed(2, `bad.csv: line 3: no earlier section is named "C"`)
  })
}

test "a map is refused if two sections follow the same one" with scenarios {
  with_samples(() => {
    write_file("map.csv", valley_map + "Spur,3m 40ch,4m 00ch,Riverside,,\n")
    why = "another section already follows that one, so one of the two is a branch"
    expect run_command("distance map.csv 2m 3m") == failed(2, "map.csv: line 6: {why}")
  })
}

test "a damaged works file gives no report, not even a partial one" with scenarios {
  with_samples(() => {
    write_file("works.csv", "job,from,to\nDrains,3m,4m\n\"Trees,5m,6m\n")
    expect run_command("works map.csv works.csv")
      == failed(2, "works.csv: line 3: a quote isn't closed")
  })
}

test "a row's line counts blank rows and cells of several lines" with scenarios {
  with_samples(() => {
    jobs = """

      To,Cost,JOB,from
      2m 10ch,40,"Fence
      north side",2m 00ch
      ,,,
      2m 00ch 5yd,15,"Gate, 6"" post",2m 00ch

      """

    write_file("works.csv", jobs)
    expect run_command("works map.csv works.csv") == CommandResult {
      stdout: """
        Fence\u{fffd}north side (line 3): 2m 00ch in Riverside to 2m 10ch in Riverside
          10ch (220 yd), unchanged

        Gate, 6" post (line 6): 2m 00ch in Riverside to 2m 00ch 5yd in Riverside
          0ch 5yd (5 yd), unchanged

        2 unchanged, 0 changed, 0 refused

        """,
    }
  })
}

// ---- Headings

test "an unseen character doesn't hide a column" with scenarios {
  with_samples(() => {
    register = """
      \u{feff}\u{feff}asset,\u{a0} Position\u{200b},section\u{a0},Rail section,remarks
      Crane,1m 35ch,Quarry,bullhead,"Rusty, seized.
      Inspect, then paint."
      Hut,0m 30ch,Quarry,flat bottom,"
      Locked"

      """

    write_file("assets.csv", register)
    expect run_command("assets map.csv assets.csv") == CommandResult {
      exit_code: 1,
      stdout: """
        Distances are from the start of the line, 0m 00ch in Riverside.

        Crane (line 2)
          REFUSED: 1m 35ch in Quarry is outside that section, which runs from 0m 00ch to 1m 30ch

        Hut (line 4): 0m 30ch in Quarry
          4m 34ch (7,788 yd), was 30ch (660 yd)
                -6ch  gap: 3m 40ch in Riverside is 3m 46ch in Cutting (curve eased)
            +4m 10ch  junction: 4m 10ch in Cutting is 0m 00ch in Quarry

        0 unchanged, 1 changed, 1 refused

        """,
    }
  })
}

test "records with two section columns give no report" with scenarios {
  with_samples(() => {
    write_file("assets.csv", "asset,position,section,Section\nCrane,0m 30ch,Quarry,Riverside\n")
    expect run_command("assets map.csv assets.csv")
      == failed(2, "assets.csv: line 1: two columns have the same name")
  })
}

test "records give no report if a heading might be the section column's" with scenarios {
  with_samples(() => {
    advice = `might be the section column: rename it, or add a "section" column`
    register = "asset,position, Section name ,TRACK SECTION\nCrane,1m 35ch,Quarry,Quarry\n"
    write_file("assets.csv", register)
    expect run_command("assets map.csv assets.csv")
      == failed(2, "assets.csv: line 1: \"Section name\" {advice}")

    write_file("works.csv", "\njob,from,to,\u{a0} SubSECTIONs\u{200b}\n")
    expect run_command(each("works map.csv works.csv", "plan map.csv works.csv assets.csv"))
      == failed(2, "works.csv: line 2: \"SubSECTIONs\" {advice}")
  })
}

test "a missing column is reported before a heading that might be the section column's"
    with scenarios {
  with_samples(() => {
    write_file("assets.csv", "asset,Section name,place\nCrane,Quarry,0m 30ch\n")
    expect run_command("assets map.csv assets.csv")
      == failed(2, `assets.csv: line 1: there's no "position" column`)
  })
}

// ---- Ditto marks

test "a map with ditto marks for notes is refused" with scenarios {
  with_samples(() => {
    sections = """
      section,from,to,follows,leaves,note
      Riverside,0m 00ch,3m 40ch,,,
      Cutting,3m 46ch,5m 20ch,Riverside,,curve eased
      Deviation,5m 00ch,8m 00ch,Cutting,,"
      Quarry,0m 00ch,1m 30ch,,4m 10ch in Cutting,"

      """

    write_file("map.csv", sections)
    expect run_command(`distance map.csv "0m 10ch" "2m 00ch"`)
      == failed(2, "map.csv: line 4: {no_dittos}")
  })
}

test "jobs with ditto marks in an ignored column give no report" with scenarios {
  with_samples(() => {
    jobs = """
      job,gang,from,to
      Fence,North,2m 00ch,2m 10ch
      Drains,",2m 20ch,2m 30ch
      Ballast,South,2m 40ch,2m 50ch
      Trees,",3m 00ch,3m 10ch

      """

    write_file("works.csv", jobs.replace("\n", "\r\n"))
    expect run_command("works map.csv works.csv") == failed(2, "works.csv: line 3: {no_dittos}")
  })
}

test "a short row is reported before the ditto marks below it, or a later file" with scenarios {
  with_samples(() => {
    jobs = """
      job,from,to
      Fence,2m 00ch
      ",2m 20ch,2m 30ch
      ",3m 00ch,3m 10ch

      """

    expect run_plan(jobs, "asset\nHut\n")
      == failed(2, "works.csv: line 2: a row has a different number of cells than the header")
  })
}
