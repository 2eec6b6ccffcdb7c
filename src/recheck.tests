import ./exports
import ./railway { Section }
import ./samples { mileage, sample_assets, sample_works, valley }
import ./sheet

fn works_in(map: Railway, text: Str) -> Findings { works(map, records.jobs(map, text)) }

fn assets_in(map: Railway, text: Str) -> Findings { assets(map, records.assets(map, text)) }

test "each job is recalculated, and a refused one doesn't stop the rest" {
  jobs = """
    job,from,to
    Trees,4m 60ch,5m 10ch
    Drains,3m 20ch,3m 60ch 11yd
    Sleepers,4m 30ch,4m 00ch
    """

  expect works_in(valley(), jobs).text() == """
    Trees (line 2)
      REFUSED: 5m 10ch is ambiguous: add "in Cutting" or "in Deviation"

    Drains (line 3): 3m 20ch in Riverside to 3m 60ch 11yd in Cutting
      34ch 11yd (759 yd), was 40ch 11yd (891 yd)
        -6ch  gap: 3m 40ch in Riverside is 3m 46ch in Cutting (curve eased)

    Sleepers (line 4): 4m 30ch in Cutting to 4m 00ch in Cutting
      30ch (660 yd), unchanged

    1 unchanged, 1 changed, 1 refused

    """
}

test "a job with two bad ends has both reported, and is counted once" {
  expect works_in(valley(), "job,from,to\nFence,9m,\n").text() == """
    Fence (line 2)
      REFUSED: 9m isn't in any section of the map
      REFUSED: "" isn't a position such as 3m 40ch or 3m 40ch 11yd

    0 unchanged, 0 changed, 1 refused

    """
}

test "a job whose name runs over two lines keeps its figures, and the next has its own line" {
  expect works_in(valley(), "job,from,to\n\"Drains\nnorth\",3m,4m\nFence,2m,3m\n").text() == """
    Drains\u{fffd}north (line 2): 3m 00ch in Riverside to 4m 00ch in Cutting
      74ch (1,628 yd), was 1m 00ch (1,760 yd)
        -6ch  gap: 3m 40ch in Riverside is 3m 46ch in Cutting (curve eased)

    Fence (line 4): 2m 00ch in Riverside to 3m 00ch in Riverside
      1m 00ch (1,760 yd), unchanged

    1 unchanged, 1 changed, 0 refused

    """
}

expect works_in(valley(), "job,from,to\n").text() == "0 unchanged, 0 changed, 0 refused\n"

test "each asset is placed or flagged" {
  register = """
    asset,position
    Tower,2m 15ch
    Hut,3m 43ch
    Signal,1m
    Crane,1m in Quarry
    """

  expect assets_in(valley(), register).text() == """
    Distances are from the start of the line, 0m 00ch in Riverside.

    Tower (line 2): 2m 15ch in Riverside
      2m 15ch (3,850 yd), unchanged

    Hut (line 3)
      REFUSED: 3m 43ch is in the gap between 3m 40ch in Riverside and 3m 46ch in Cutting

    Signal (line 4)
      REFUSED: 1m is ambiguous: add "in Riverside" or "in Quarry"

    Crane (line 5): 1m 00ch in Quarry
      5m 04ch (8,888 yd), was 1m 00ch (1,760 yd)
            -6ch  gap: 3m 40ch in Riverside is 3m 46ch in Cutting (curve eased)
        +4m 10ch  junction: 4m 10ch in Cutting is 0m 00ch in Quarry

    1 unchanged, 1 changed, 2 refused

    """
}

test "an asset is placed in the section that its row names, or refused" {
  map = samples.valley_with_wharf()
  register = """
    asset,position,section
    Crane,1m 35ch,Quarry
    Signal 4,5m 10ch,Cutting
    Bollard,3m 43ch,Wharf
    Water tower,2m 15ch,
    Signal 5,5m 10ch,
    Trolley,2m 15ch,North
    """

  expect assets_in(map, register).text() == """
    Distances are from the start of the line, 0m 00ch in Riverside.

    Crane (line 2)
      REFUSED: 1m 35ch in Quarry is outside that section, which runs from 0m 00ch to 1m 30ch

    Signal 4 (line 3): 5m 10ch in Cutting
      5m 04ch (8,888 yd), was 5m 10ch (9,020 yd)
        -6ch  gap: 3m 40ch in Riverside is 3m 46ch in Cutting (curve eased)

    Bollard (line 4): 3m 43ch in Wharf
      3m 43ch (6,226 yd), unchanged

    Water tower (line 5): 2m 15ch in Riverside
      2m 15ch (3,850 yd), unchanged

    Signal 5 (line 6)
      REFUSED: 5m 10ch is ambiguous: add "in Cutting" or "in Deviation"

    Trolley (line 7)
      REFUSED: 2m 15ch in North names a section that isn't on the map

    2 unchanged, 1 changed, 3 refused

    """
}

test "a job's section cell applies to each end that names no section" {
  jobs = """
    Section,job,from,to
     Quarry ,Weed the quarry line,0m 10ch,0m 50ch
    Cutting,Cut back the trees,5m 10ch,5m 10ch in Deviation
    Riverside,Renew the drains,3m 20ch,3m 60ch
    Quarry,Pack the joints,4m,4m 10ch
    """

  expect works_in(valley(), jobs).text() == """
    Weed the quarry line (line 2): 0m 10ch in Quarry to 0m 50ch in Quarry
      40ch (880 yd), unchanged

    Cut back the trees (line 3): 5m 10ch in Cutting to 5m 10ch in Deviation
      20ch (440 yd), was 0ch (0 yd)
        +20ch  repeat: 5m 20ch in Cutting is 5m 00ch in Deviation

    Renew the drains (line 4)
      REFUSED: 3m 60ch in Riverside is outside that section, which runs from 0m 00ch to 3m 40ch

    Pack the joints (line 5)
      REFUSED: 4m in Quarry is outside that section, which runs from 0m 00ch to 1m 30ch
      REFUSED: 4m 10ch in Quarry is outside that section, which runs from 0m 00ch to 1m 30ch

    1 unchanged, 1 changed, 2 refused

    """
}

test "a job is refused if neither end is in the section that its row names" {
  jobs = """
    job,from,to,section
    Fence,0m 10ch in Riverside,0m 50ch in Riverside,Quarry
    Drains,3m 20ch in Riverside,3m 60ch in Cutting,Cutting
    """

  expect works_in(valley(), jobs).text() == """
    Fence (line 2)
      REFUSED: the section column says "Quarry", but no position in the row does

    Drains (line 3): 3m 20ch in Riverside to 3m 60ch in Cutting
      34ch (748 yd), was 40ch (880 yd)
        -6ch  gap: 3m 40ch in Riverside is 3m 46ch in Cutting (curve eased)

    0 unchanged, 1 changed, 1 refused

    """
}

test "an asset is refused if its position and its row name different sections" {
  register = """
    asset,position,section
    Lamp,0m 30ch in Riverside,Quarry
    Hut,0m 30ch in Riverside,Riverside
    """

  expect assets_in(valley(), register).text() == """
    Distances are from the start of the line, 0m 00ch in Riverside.

    Lamp (line 2)
      REFUSED: the section column says "Quarry", but no position in the row does

    Hut (line 3): 0m 30ch in Riverside
      30ch (660 yd), unchanged

    1 unchanged, 0 changed, 1 refused

    """
}

test "a row that contradicts itself has that reason alone, whatever else is wrong with it" {
  start = each("9m in Cutting", "1m 80ch in Cutting", "1m in Tunnel", "1m in quarr")
  expect works_in(valley(), "job,from,to,section\nFence,{start},1m in Riverside,Quarry\n").text()
    == """
      Fence (line 2)
        REFUSED: the section column says "Quarry", but no position in the row does

      0 unchanged, 0 changed, 1 refused

      """
}

test "a section cell agrees with a position that names the same unknown section" {
  expect assets_in(valley(), "asset,position,section\nHut,1m in north,NORTH\n").entries[0].text
    == "Hut (line 2)\n  REFUSED: 1m in north names a section that isn't on the map\n"
}

test "a row is held to its section, though that heading ends with an unseen space" {
  expect assets_in(valley(), "asset,position,section\u{a0}\nCrane,1m 35ch,Quarry\n")
    .text()
    .contains("REFUSED: 1m 35ch in Quarry is outside that section")
}

test "a section cell doesn't change why a number is unreadable" {
  number = each("", "1m 80ch", "1m in", "in Quarry")
  expect assets_in(valley(), "asset,position,section\nCrane,{number},Quarry\n").text()
    == assets_in(valley(), "asset,position\nCrane,{number}\n").text()
}

type Mile = Int where 0 <= it <= 3
type Chain = Int where 0 <= it <= 79

test "a job within one mile is refused or measured in full, if only its from gives that mile" (
  mile: Mile,
  from: Chain,
  to: Chain,
) {
  end = each("{to}ch", "{to} CH 5YD", "{to % 22}yd")
  section = each("", "Riverside")
  start = "job,section,from,to\nFence,{section},{mile}m {from}ch"
  shortened = works_in(valley(), "{start},{end}\n")
  expect shortened.has_refusals()
    or shortened.text() == works_in(valley(), "{start},{mile}m {end}\n").text()
}

test "the line needn't start at milepost zero" {
  map = Railway(Section { name: "Main", start: mileage(12, 40), end: mileage(20, 0), join: none })
  expect assets_in(map, "asset,position\nBridge,13m\n").text().contains("40ch (880 yd), unchanged")
}

test "the samples that README.md runs have the verdicts that they're there to show" {
  expect works_in(valley(), sample_works).entries.map(entry => entry.verdict)
    == [:unchanged, :changed, :refused, :changed]
  expect assets_in(valley(), sample_assets).entries.map(entry => entry.verdict)
    == [:unchanged, :refused, :refused, :changed]
}

// stet doesn't damage the inputs of a test that can run C code, so this one does it for itself.
test "damaged records are reported on or refused, and never panic" (at: u16, new_byte: u8?) {
  map = valley()
  _ = works_in(map, exports.damaged(sample_works, at, new_byte)) catch sheet.BadSheet(_) {}
  _ = assets_in(map, exports.damaged(sample_assets, at, new_byte)) catch sheet.BadSheet(_) {}
}
