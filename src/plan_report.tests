import ./records
import ./samples { valley }

fn planned(works: Str, assets: Str) -> Text {
  map = valley()
  text(map, plan.make(map, records.jobs(map, works), records.assets(map, assets)))
}

test "a refused row has its entry, and adds nothing" {
  works = """
    job,from,to,section
    Trees,4m 60ch,5m 10ch,
    Drains,4m 50ch,4m 70ch,
    Fence,4m 55ch in Cutting,4m 65ch in Cutting,Quarry
    """

  assets = """
    asset,position,section
    Old hut,3m 43ch,
    Gate,4m 60ch,
    Lamp,4m 62ch,Quarry
    """

  expect planned(works, assets) == """
    Trees (line 2)
      REFUSED: 5m 10ch is ambiguous: add "in Cutting" or "in Deviation"

    Drains (line 3): 4m 50ch in Cutting to 4m 70ch in Cutting
      20ch (440 yd), unchanged
      at 10ch (220 yd): Gate (line 3), 4m 60ch in Cutting

    Fence (line 4)
      REFUSED: the section column says "Quarry", but no position in the row does

    Asset Old hut (line 2)
      REFUSED: 3m 43ch is in the gap between 3m 40ch in Riverside and 3m 46ch in Cutting

    Asset Lamp (line 4)
      REFUSED: 4m 62ch in Quarry is outside that section, which runs from 0m 00ch to 1m 30ch

    No job covers:
      0m 00ch in Riverside to 3m 40ch in Riverside: 3m 40ch (6,160 yd)
      3m 46ch in Cutting to 4m 50ch in Cutting: 1m 04ch (1,848 yd)
      4m 70ch in Cutting to 5m 20ch in Cutting: 30ch (660 yd)
      5m 00ch in Deviation to 8m 00ch in Deviation: 3m 00ch (5,280 yd)
      0m 00ch in Quarry to 1m 30ch in Quarry: 1m 30ch (2,420 yd)

    Jobs added up: 20ch (440 yd)
    Track covered: 20ch (440 yd)
    Track not covered: 9m 24ch (16,368 yd)
    Rows refused and left out: 4

    """
}

test "with no jobs, each section is one stretch, whatever junctions it has" {
  works = "job,from,to\n"

  assets = "asset,position\nWater tower,2m 15ch\n"

  expect planned(works, assets) == """
    No job covers:
      0m 00ch in Riverside to 3m 40ch in Riverside: 3m 40ch (6,160 yd)
      3m 46ch in Cutting to 5m 20ch in Cutting: 1m 54ch (2,948 yd)
      5m 00ch in Deviation to 8m 00ch in Deviation: 3m 00ch (5,280 yd)
      0m 00ch in Quarry to 1m 30ch in Quarry: 1m 30ch (2,420 yd)

    Jobs added up: 0ch (0 yd)
    Track covered: 0ch (0 yd)
    Track not covered: 9m 44ch (16,808 yd)
    Rows refused and left out: 0

    """
}

test "a job that ends at a break has the assets on both sides of it, but none beyond" {
  assets = """
    asset,position
    Plate,3m 46ch
    Beyond,3m 46ch 1yd
    Post,3m 40ch
    Behind,3m 29ch 21yd
    Culvert,3m 30ch
    """

  expect planned("job,from,to\nDrains,3m 30ch,3m 40ch\n", assets).starts_with("""
    Drains (line 2): 3m 30ch in Riverside to 3m 40ch in Riverside
      10ch (220 yd), unchanged
      at 0ch (0 yd): Culvert (line 6), 3m 30ch in Riverside
      at 10ch (220 yd): Plate (line 2), 3m 46ch in Cutting
      at 10ch (220 yd): Post (line 4), 3m 40ch in Riverside

    No job covers:
    """)
}
