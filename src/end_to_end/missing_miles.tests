// A job from 1m or more is refused if its `to` may have been shortened.
import server/scenarios { CommandResult, run_command, write_file }
import ../main { run_plan, with_samples }

const no_miles = "leaves out its miles: write them, even if they're 0m"

test "works refuses a job past mile zero whose to leaves out its miles" with scenarios {
  with_samples(() => {
    jobs = """
      job,from,to,section
      Fence,3m 10ch,30ch,Riverside
      Gate,1m 00ch in Riverside,5CH 11YD,Riverside
      Ballast,0m 79ch 21yd,30ch,Riverside
      Weeds,3m 10ch,0m 30ch,Riverside
      Rails,1m 10ch,30ch in Quarry,Quarry
      Drains,4m 10ch,30ch,Cutting
      Trees,3m 10ch,30ch,

      """

    write_file("works.csv", jobs)
    expect run_command("works map.csv works.csv") == CommandResult {
      exit_code: 1,
      stdout: """
        Fence (line 2)
          REFUSED: 30ch {no_miles}

        Gate (line 3)
          REFUSED: 5CH 11YD {no_miles}

        Ballast (line 4): 0m 79ch 21yd in Riverside to 0m 30ch in Riverside
          49ch 21yd (1,099 yd), unchanged

        Weeds (line 5): 3m 10ch in Riverside to 0m 30ch in Riverside
          2m 60ch (4,840 yd), unchanged

        Rails (line 6): 1m 10ch in Quarry to 0m 30ch in Quarry
          60ch (1,320 yd), unchanged

        Drains (line 7)
          REFUSED: 30ch in Cutting is outside that section, which runs from 3m 46ch to 5m 20ch

        Trees (line 8)
          REFUSED: 30ch is ambiguous: add "in Riverside" or "in Quarry"

        3 unchanged, 0 changed, 4 refused

        """,
    }
  })
}

test "plan counts no track for a job whose to leaves out its miles" with scenarios {
  with_samples(() => {
    sections = """
      section,from,to,follows,leaves
      Riverside,0m 00ch,3m 40ch,,
      Cutting,3m 46ch,5m 20ch,Riverside,

      """

    write_file("map.csv", sections)
    jobs = "job,from,to\nFence,4m 10ch,30ch\nDrains,3m 10ch,3m 30ch"
    register = "asset,position\nWater tower,2m 15ch\nCulvert,3m 20ch\nGate,30ch\n"
    expect run_plan(jobs, register) == CommandResult {
      exit_code: 1,
      stdout: """
        Fence (line 2)
          REFUSED: 30ch {no_miles}

        Drains (line 3): 3m 10ch in Riverside to 3m 30ch in Riverside
          20ch (440 yd), unchanged
          at 10ch (220 yd): Culvert (line 3), 3m 20ch in Riverside

        No job covers:
          0m 00ch in Riverside to 3m 10ch in Riverside: 3m 10ch (5,500 yd)
          3m 30ch in Riverside to 3m 40ch in Riverside: 10ch (220 yd)
          3m 46ch in Cutting to 5m 20ch in Cutting: 1m 54ch (2,948 yd)

        Jobs added up: 20ch (440 yd)
        Track covered: 20ch (440 yd)
        Track not covered: 4m 74ch (8,668 yd)
        Rows refused and left out: 1

        """,
    }
  })
}
