// The capitals of A to Z are ignored wherever a section is named.
import server/scenarios { CommandResult, run_command, write_file }
import ../main { failed, run_plan, with_samples }

test "distance reads a position in any capitals" with scenarios {
  with_samples(() => {
    expect run_command(`distance map.csv "3m 00ch in riverside" "5M 10CH IN DEVIATION"`)
      == CommandResult {
        stdout: """
          3m 00ch in Riverside to 5m 10ch in Deviation
            2m 24ch (4,048 yd), was 2m 10ch (3,740 yd)
               -6ch  gap: 3m 40ch in Riverside is 3m 46ch in Cutting (curve eased)
              +20ch  repeat: 5m 20ch in Cutting is 5m 00ch in Deviation

          """,
      }
  })
}

test "works reads positions and section cells in any capitals" with scenarios {
  with_samples(() => {
    jobs = """
      job,from,to,section
      FENCING,5M 00CH,5M 10CH,CUTTING
      ballast,0m 10ch,0m 50ch,quarry
      Drains,3m 20ch In riverSIDE,3m 60ch,cutting
      Rails,5m 05ch in deviation,6m 00ch IN Deviation,DEVIATION
      Trees,1m 00ch in riverside,2m 00ch IN RIVERSIDE,quarry
      """

    write_file("works.csv", jobs)
    expect run_command("works map.csv works.csv") == CommandResult {
      exit_code: 1,
      stdout: """
        FENCING (line 2): 5m 00ch in Cutting to 5m 10ch in Cutting
          10ch (220 yd), unchanged

        ballast (line 3): 0m 10ch in Quarry to 0m 50ch in Quarry
          40ch (880 yd), unchanged

        Drains (line 4): 3m 20ch in Riverside to 3m 60ch in Cutting
          34ch (748 yd), was 40ch (880 yd)
            -6ch  gap: 3m 40ch in Riverside is 3m 46ch in Cutting (curve eased)

        Rails (line 5): 5m 05ch in Deviation to 6m 00ch in Deviation
          75ch (1,650 yd), unchanged

        Trees (line 6)
          REFUSED: the section column says "quarry", but no position in the row does

        3 unchanged, 1 changed, 1 refused

        """,
    }
  })
}

test "assets quotes a refused position as it was typed" with scenarios {
  with_samples(() => {
    register = """
      asset,position,section
      TANK,2M 15CH IN RIVERSIDE,
      HUT,9M IN QUARRY,
      Post,9m,quarry
      Signal,5M 10CH,
      Gate,5m 10ch in Cut,
      Lamp,3M 43CH IN CUTTING,
      """

    write_file("assets.csv", register)
    expect run_command("assets map.csv assets.csv") == CommandResult {
      exit_code: 1,
      stdout: """
        Distances are from the start of the line, 0m 00ch in Riverside.

        TANK (line 2): 2m 15ch in Riverside
          2m 15ch (3,850 yd), unchanged

        HUT (line 3)
          REFUSED: 9M IN QUARRY is outside that section, which runs from 0m 00ch to 1m 30ch

        Post (line 4)
          REFUSED: 9m in quarry is outside that section, which runs from 0m 00ch to 1m 30ch

        Signal (line 5)
          REFUSED: 5M 10CH is ambiguous: add "in Cutting" or "in Deviation"

        Gate (line 6)
          REFUSED: 5m 10ch in Cut names a section that isn't on the map

        Lamp (line 7)
          REFUSED: 3M 43CH IN CUTTING is outside that section, which runs from 3m 46ch to 5m 20ch

        1 unchanged, 0 changed, 5 refused

        """,
    }
  })
}

test "plan counts rows that are typed in any capitals" with scenarios {
  with_samples(() => {
    jobs = """
      job,from,to
      DRAINS,3M 20CH IN RIVERSIDE,3M 60CH IN CUTTING
      fence,3m 46ch in cutting,3m 70ch in cutting
      """

    register = """
      asset,position,section
      Culvert,3m 30ch,RIVERSIDE
      Gate,3m 65ch IN CUTTING,cutting
      """

    expect run_plan(jobs, register) == CommandResult {
      stdout: """
        DRAINS (line 2): 3m 20ch in Riverside to 3m 60ch in Cutting
          34ch (748 yd), was 40ch (880 yd)
            -6ch  gap: 3m 40ch in Riverside is 3m 46ch in Cutting (curve eased)
          at 10ch (220 yd): Culvert (line 2), 3m 30ch in Riverside
          shares 14ch (308 yd) with fence (line 3): 3m 46ch in Cutting to 3m 60ch in Cutting

        fence (line 3): 3m 46ch in Cutting to 3m 70ch in Cutting
          24ch (528 yd), unchanged
          at 19ch (418 yd): Gate (line 3), 3m 65ch in Cutting
          shares 14ch (308 yd) with DRAINS (line 2): 3m 46ch in Cutting to 3m 60ch in Cutting

        No job covers:
          0m 00ch in Riverside to 3m 20ch in Riverside: 3m 20ch (5,720 yd)
          3m 70ch in Cutting to 5m 20ch in Cutting: 1m 30ch (2,420 yd)
          5m 00ch in Deviation to 8m 00ch in Deviation: 3m 00ch (5,280 yd)
          0m 00ch in Quarry to 1m 30ch in Quarry: 1m 30ch (2,420 yd)

        Jobs added up: 58ch (1,276 yd)
        Track covered: 44ch (968 yd)
        Track not covered: 9m 00ch (15,840 yd)
        Rows refused and left out: 0

        """,
    }
  })
}

test "a map's joins may be in any capitals" with scenarios {
  with_samples(() => {
    sections = """
      section,from,to,follows,leaves,note
      Riverside,0m 00ch,3m 40ch,,,
      Cutting,3m 46ch,5m 20ch,RIVERSIDE,,curve eased
      Quarry,0m 00ch,1m 30ch,,4M 10CH IN cutting,
      """

    write_file("map.csv", sections)
    expect run_command(`distance map.csv "3m 00ch" "0m 30ch in Quarry"`) == CommandResult {
      stdout: """
        3m 00ch in Riverside to 0m 30ch in Quarry
          1m 34ch (2,508 yd), was 2m 50ch (4,620 yd)
                -6ch  gap: 3m 40ch in Riverside is 3m 46ch in Cutting (curve eased)
            +4m 10ch  junction: 4m 10ch in Cutting is 0m 00ch in Quarry
            -5m 20ch  the ends are numbered in reverse, so the old figure should have been negative

        """,
    }
  })
}

test "a map is refused if two names differ only in the capitals of A to Z" with scenarios {
  with_samples(() => {
    sections = """
      section,from,to,follows,leaves
      Main,0m,5m,,
      Loop,0m,2m,,1m in Main
      LOOP,0m,1m,,3m in Main
      """

    write_file("map.csv", sections)
    write_file("assets.csv", "asset,position\nHUT,40CH IN LOOP\n")
    expect run_command("assets map.csv assets.csv")
      == failed(2, "map.csv: line 4: an earlier section has the same name")
  })
}

test "only the capitals of A to Z are ignored" with scenarios {
  with_samples(() => {
    sections = """
      section,from,to,follows,leaves,note
      Tŷ Mawr,0m 00ch,2m 00ch,,,
      Halt in the Wood,2m 00ch,3m 00ch,Tŷ Mawr,,
      """

    register = """
      asset,position
      Tank,1m 00ch in Tŷ MAWR
      Hut,1m 00ch in TŶ MAWR
      Shelter,2M 40CH IN HALT IN THE WOOD
      Lamp,2M 50CH IN HALT in THE WOOD
      """

    write_file("map.csv", sections)
    write_file("assets.csv", register)
    expect run_command("assets map.csv assets.csv") == CommandResult {
      exit_code: 1,
      stdout: """
        Distances are from the start of the line, 0m 00ch in Tŷ Mawr.

        Tank (line 2): 1m 00ch in Tŷ Mawr
          1m 00ch (1,760 yd), unchanged

        Hut (line 3)
          REFUSED: 1m 00ch in TŶ MAWR names a section that isn't on the map

        Shelter (line 4): 2m 40ch in Halt in the Wood
          2m 40ch (4,400 yd), unchanged

        Lamp (line 5): 2m 50ch in Halt in the Wood
          2m 50ch (4,620 yd), unchanged

        3 unchanged, 0 changed, 1 refused

        """,
    }
  })
}

test "two names differ if any other letter's capitals do" with scenarios {
  with_samples(() => {
    sections = """
      section,from,to,follows,leaves
      Tŷ Mawr,0m,5m,,
      TŶ Mawr,0m,2m,,1m in Tŷ MAWR
      """

    write_file("map.csv", sections)
    expect run_command(`distance map.csv "1M 10CH IN TŶ MAWR" "30ch in tŶ mawr"`) == CommandResult {
      stdout: "1m 10ch in TŶ Mawr to 0m 30ch in TŶ Mawr\n  60ch (1,320 yd), unchanged\n",
    }
  })
}
