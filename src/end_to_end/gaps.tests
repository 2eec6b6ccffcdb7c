// A number in a gap is refused unless its section is named.
import server/scenarios { CommandResult, run_command, write_file }
import ../main { failed, with_samples }
import ../samples { valley_map }

const wharf = "Wharf,3m 40ch,4m 00ch,,3m 40ch in Riverside,\n"
const old_curve = "is in the gap between 3m 40ch in Riverside and 3m 46ch in Cutting"

test "distance refuses a number in a gap, even if a branch has it" with scenarios {
  with_samples(() => {
    write_file("map.csv", valley_map + wharf)
    expect run_command(`distance map.csv "3m 00ch" "3m 43ch"`)
      == failed(1, "3m 43ch {old_curve}: if it's on other track, add \"in Wharf\"")
  })
}

test "works offers each section that has a gap's number, and a junction makes no gap"
    with scenarios {
  with_samples(() => {
    branches = """
      Wharf,3m 42ch,3m 44ch,,3m 00ch in Riverside,
      Shed,3m 43ch,3m 45ch,,2m 00ch in Riverside,
      Colliery,20m 00ch,21m 00ch,,6m 00ch in Deviation,
      Dock,10m 00ch,11m 00ch,,7m 00ch in Deviation,
      """

    write_file("map.csv", valley_map + branches)
    write_file(
      "works.csv",
      "job,from,to\nOld curve,3m 41ch,3m 43ch\nDock fence,10m 10ch,10m 30ch\n",
    )
    expect run_command("works map.csv works.csv") == CommandResult {
      exit_code: 1,
      stdout: """
        Old curve (line 2)
          REFUSED: 3m 41ch {old_curve}
          REFUSED: 3m 43ch {old_curve}: if it's on other track, add "in Wharf" or "in Shed"

        Dock fence (line 3): 10m 10ch in Dock to 10m 30ch in Dock
          20ch (440 yd), unchanged

        1 unchanged, 0 changed, 1 refused

        """,
    }
  })
}

test "assets flags a number in a gap, even if a branch has it" with scenarios {
  with_samples(() => {
    write_file("map.csv", valley_map + wharf)
    register = """
      asset,position
      Old hut,3m 43ch
      Crane,3m 43ch in Wharf
      Points,3m 40ch
      Lamp,3m 40ch 1yd
      Gate,3m 46ch
      """

    write_file("assets.csv", register)
    expect run_command("assets map.csv assets.csv") == CommandResult {
      exit_code: 1,
      stdout: """
        Distances are from the start of the line, 0m 00ch in Riverside.

        Old hut (line 2)
          REFUSED: 3m 43ch {old_curve}: if it's on other track, add "in Wharf"

        Crane (line 3): 3m 43ch in Wharf
          3m 43ch (6,226 yd), unchanged

        Points (line 4): 3m 40ch in Riverside
          3m 40ch (6,160 yd), unchanged

        Lamp (line 5)
          REFUSED: 3m 40ch 1yd {old_curve}: if it's on other track, add "in Wharf"

        Gate (line 6)
          REFUSED: 3m 46ch is ambiguous: add "in Cutting" or "in Wharf"

        2 unchanged, 0 changed, 3 refused

        """,
    }
  })
}
