import ./records
import ./samples { valley }

fn report_on(works: Str, assets: Str) -> Text {
  map = valley()
  text(map, plan.make(map, records.jobs(map, works), records.assets(map, assets)))
}

test "a refused row has its entry, and adds nothing" {
  works = """
    job,from,to,section
    Trees,4m 60ch,5m 10ch,
    Drains,4m 50ch,4m 70ch,
    Fence,4m 55ch in Cutting,4m 65ch in Cutting,Quarry
    """

  assets = """
    asset,position,section
    Old hut,3m 43ch,
    Gate,4m 60ch,
    Lamp,4m 62ch,Quarry
    """

  expect report_on(works, assets) == """
    Trees (line 2)
      REFUSED: 5m 10ch is ambiguous: add "in Cutting" or "in Deviation"

    Drains (line 3): 4m 50ch in Cutting to 4m 70ch in Cutting
      20ch (440 yd), unchanged
      at 10ch (220 yd): Gate (line 3), 4m 60ch in Cutting

    Fence (line 4)
      REFUSED: the section column says "Quarry", but no position in the row does

    Asset Old hut (line 2)
      REFUSED: 3m 43ch is in the gap between 3m 40ch in Riverside and 3m 46ch in Cutting

    Asset Lamp (line 4)
      REFUSED: 4m 62ch in Quarry is outside that section, which runs from 0m 00ch to 1m 30ch

    No job covers:
      0m 00ch in Riverside to 3m 40ch in Riverside: 3m 40ch (6,160 yd)
      3m 46ch in Cutting to 4m 50ch in Cutting: 1m 04ch (1,848 yd)
      4m 70ch in Cutting to 5m 20ch in Cutting: 30ch (660 yd)
      5m 00ch in Deviation to 8m 00ch in Deviation: 3m 00ch (5,280 yd)
      0m 00ch in Quarry to 1m 30ch in Quarry: 1m 30ch (2,420 yd)

    Jobs added up: 20ch (440 yd)
    Track covered: 20ch (440 yd)
    Track not covered: 9m 24ch (16,368 yd)
    Rows refused and left out: 4

    """
}

test "with no jobs, each section is one stretch, whatever junctions it has" {
  works = "job,from,to\n"

  assets = "asset,position\nWater tower,2m 15ch\n"

  expect report_on(works, assets) == """
    No job covers:
      0m 00ch in Riverside to 3m 40ch in Riverside: 3m 40ch (6,160 yd)
      3m 46ch in Cutting to 5m 20ch in Cutting: 1m 54ch (2,948 yd)
      5m 00ch in Deviation to 8m 00ch in Deviation: 3m 00ch (5,280 yd)
      0m 00ch in Quarry to 1m 30ch in Quarry: 1m 30ch (2,420 yd)

    Jobs added up: 0ch (0 yd)
    Track covered: 0ch (0 yd)
    Track not covered: 9m 44ch (16,808 yd)
    Rows refused and left out: 0

    """
}

test "a job that ends at a break has the assets on both sides of it, but none beyond" {
  assets = """
    asset,position
    Plate,3m 46ch
    Beyond,3m 46ch 1yd
    Post,3m 40ch
    Behind,3m 29ch 21yd
    Culvert,3m 30ch
    """

  expect report_on("job,from,to\nDrains,3m 30ch,3m 40ch\n", assets).starts_with("""
    Drains (line 2): 3m 30ch in Riverside to 3m 40ch in Riverside
      10ch (220 yd), unchanged
      at 0ch (0 yd): Culvert (line 6), 3m 30ch in Riverside
      at 10ch (220 yd): Plate (line 2), 3m 46ch in Cutting
      at 10ch (220 yd): Post (line 4), 3m 40ch in Riverside

    No job covers:
    """)
}

test "a job lists its assets, and then the jobs that it shares track with" {
  works = """
    job,from,to
    Drains,3m 20ch,3m 60ch
    Fence,3m 46ch,3m 70ch
    """

  assets = """
    asset,position
    Culvert,3m 30ch
    Water tower,2m 15ch
    """

  expect report_on(works, assets) == """
    Drains (line 2): 3m 20ch in Riverside to 3m 60ch in Cutting
      34ch (748 yd), was 40ch (880 yd)
        -6ch  gap: 3m 40ch in Riverside is 3m 46ch in Cutting (curve eased)
      at 10ch (220 yd): Culvert (line 2), 3m 30ch in Riverside
      shares 14ch (308 yd) with Fence (line 3): 3m 46ch in Cutting to 3m 60ch in Cutting

    Fence (line 3): 3m 46ch in Cutting to 3m 70ch in Cutting
      24ch (528 yd), unchanged
      shares 14ch (308 yd) with Drains (line 2): 3m 46ch in Cutting to 3m 60ch in Cutting

    No job covers:
      0m 00ch in Riverside to 3m 20ch in Riverside: 3m 20ch (5,720 yd)
      3m 70ch in Cutting to 5m 20ch in Cutting: 1m 30ch (2,420 yd)
      5m 00ch in Deviation to 8m 00ch in Deviation: 3m 00ch (5,280 yd)
      0m 00ch in Quarry to 1m 30ch in Quarry: 1m 30ch (2,420 yd)

    Jobs added up: 58ch (1,276 yd)
    Track covered: 44ch (968 yd)
    Track not covered: 9m 00ch (15,840 yd)
    Rows refused and left out: 0

    """
}

test "assets and shared track follow each job's own direction, through a repeat" {
  works = """
    job,from,to
    Trees,5m 15ch in Deviation,5m 12ch in Cutting
    Ballast,5m 05ch in Cutting,5m 05ch in Deviation
    """

  assets = """
    asset,position
    Signal 4,5m 10ch in Cutting
    Signal 5,5m 10ch in Deviation
    Post,5m 00ch in Deviation
    Plate,5m 20ch in Cutting
    Hut,5m 18ch in Deviation
    Sign,5m 12ch in Cutting
    """

  expect report_on(works, assets) == """
    Trees (line 2): 5m 15ch in Deviation to 5m 12ch in Cutting
      23ch (506 yd), was 3ch (66 yd)
        +20ch  repeat: 5m 00ch in Deviation is 5m 20ch in Cutting
      at 5ch (110 yd): Signal 5 (line 3), 5m 10ch in Deviation
      at 15ch (330 yd): Post (line 4), 5m 00ch in Deviation
      at 15ch (330 yd): Plate (line 5), 5m 20ch in Cutting
      at 23ch (506 yd): Sign (line 7), 5m 12ch in Cutting
      shares 13ch (286 yd) with Ballast (line 3): 5m 05ch in Deviation to 5m 12ch in Cutting

    Ballast (line 3): 5m 05ch in Cutting to 5m 05ch in Deviation
      20ch (440 yd), was 0ch (0 yd)
        +20ch  repeat: 5m 20ch in Cutting is 5m 00ch in Deviation
      at 5ch (110 yd): Signal 4 (line 2), 5m 10ch in Cutting
      at 7ch (154 yd): Sign (line 7), 5m 12ch in Cutting
      at 15ch (330 yd): Post (line 4), 5m 00ch in Deviation
      at 15ch (330 yd): Plate (line 5), 5m 20ch in Cutting
      shares 13ch (286 yd) with Trees (line 2): 5m 12ch in Cutting to 5m 05ch in Deviation

    No job covers:
      0m 00ch in Riverside to 3m 40ch in Riverside: 3m 40ch (6,160 yd)
      3m 46ch in Cutting to 5m 05ch in Cutting: 1m 39ch (2,618 yd)
      5m 15ch in Deviation to 8m 00ch in Deviation: 2m 65ch (4,950 yd)
      0m 00ch in Quarry to 1m 30ch in Quarry: 1m 30ch (2,420 yd)

    Jobs added up: 43ch (946 yd)
    Track covered: 30ch (660 yd)
    Track not covered: 9m 14ch (16,148 yd)
    Rows refused and left out: 0

    """
}

test "points are on every job that reaches them, and meeting there isn't sharing" {
  works = """
    job,from,to,section
    Resleeper,4m 00ch,4m 30ch,
    Weed,0m 00ch,0m 20ch,Quarry
    Relay,0m 10ch in Quarry,4m 20ch,
    Oil the points,4m 10ch,4m 10ch,
    Paint the post,2m 00ch,2m 00ch,
    """

  assets = """
    asset,position,section
    Points,0m 00ch,Quarry
    Trap,0m 00ch 1yd,Quarry
    Lever,4m 10ch,
    """

  expect report_on(works, assets) == """
    Resleeper (line 2): 4m 00ch in Cutting to 4m 30ch in Cutting
      30ch (660 yd), unchanged
      at 10ch (220 yd): Points (line 2), 0m 00ch in Quarry
      at 10ch (220 yd): Lever (line 4), 4m 10ch in Cutting
      shares 10ch (220 yd) with Relay (line 4): 4m 10ch in Cutting to 4m 20ch in Cutting

    Weed (line 3): 0m 00ch in Quarry to 0m 20ch in Quarry
      20ch (440 yd), unchanged
      at 0ch (0 yd): Points (line 2), 0m 00ch in Quarry
      at 0ch (0 yd): Lever (line 4), 4m 10ch in Cutting
      at 0ch 1yd (1 yd): Trap (line 3), 0m 00ch 1yd in Quarry
      shares 10ch (220 yd) with Relay (line 4): 0m 00ch in Quarry to 0m 10ch in Quarry

    Relay (line 4): 0m 10ch in Quarry to 4m 20ch in Cutting
      20ch (440 yd), was 4m 10ch (7,260 yd)
           +20ch  doubling back: 0m 10ch to 0m 00ch in Quarry was taken off instead of added
        -4m 10ch  junction: 0m 00ch in Quarry is 4m 10ch in Cutting
      at 9ch 21yd (219 yd): Trap (line 3), 0m 00ch 1yd in Quarry
      at 10ch (220 yd): Points (line 2), 0m 00ch in Quarry
      at 10ch (220 yd): Lever (line 4), 4m 10ch in Cutting
      shares 10ch (220 yd) with Resleeper (line 2): 4m 10ch in Cutting to 4m 20ch in Cutting
      shares 10ch (220 yd) with Weed (line 3): 0m 10ch in Quarry to 0m 00ch in Quarry

    Oil the points (line 5): 4m 10ch in Cutting to 4m 10ch in Cutting
      0ch (0 yd), unchanged
      at 0ch (0 yd): Points (line 2), 0m 00ch in Quarry
      at 0ch (0 yd): Lever (line 4), 4m 10ch in Cutting

    Paint the post (line 6): 2m 00ch in Riverside to 2m 00ch in Riverside
      0ch (0 yd), unchanged

    No job covers:
      0m 00ch in Riverside to 3m 40ch in Riverside: 3m 40ch (6,160 yd)
      3m 46ch in Cutting to 4m 00ch in Cutting: 34ch (748 yd)
      4m 30ch in Cutting to 5m 20ch in Cutting: 70ch (1,540 yd)
      5m 00ch in Deviation to 8m 00ch in Deviation: 3m 00ch (5,280 yd)
      0m 20ch in Quarry to 1m 30ch in Quarry: 1m 10ch (1,980 yd)

    Jobs added up: 70ch (1,540 yd)
    Track covered: 50ch (1,100 yd)
    Track not covered: 8m 74ch (15,708 yd)
    Rows refused and left out: 0

    """
}

test "shared track is written in the sections of its yards, and full cover lists no stretch" {
  works = """
    job,from,to
    Spray,0m 00ch in Riverside,8m 00ch
    Spray,1m 30ch in Quarry,3m 40ch
    Tamp,3m 39ch 21yd,3m 46ch
    """

  assets = "asset,position\n"

  expect report_on(works, assets) == """
    Spray (line 2): 0m 00ch in Riverside to 8m 00ch in Deviation
      8m 14ch (14,388 yd), was 8m 00ch (14,080 yd)
         -6ch  gap: 3m 40ch in Riverside is 3m 46ch in Cutting (curve eased)
        +20ch  repeat: 5m 20ch in Cutting is 5m 00ch in Deviation
      shares 44ch (968 yd) with Spray (line 3): 3m 46ch in Cutting to 4m 10ch in Cutting
      shares 0ch 1yd (1 yd) with Tamp (line 4): 3m 39ch 21yd in Riverside to 3m 40ch in Riverside

    Spray (line 3): 1m 30ch in Quarry to 3m 40ch in Riverside
      1m 74ch (3,388 yd), was 2m 10ch (3,740 yd)
        +4m 10ch  junction: 0m 00ch in Quarry is 4m 10ch in Cutting
            -6ch  gap: 3m 46ch in Cutting is 3m 40ch in Riverside (curve eased)
        -4m 20ch  the ends are numbered in reverse, so the old figure should have been negative
      shares 44ch (968 yd) with Spray (line 2): 4m 10ch in Cutting to 3m 46ch in Cutting

    Tamp (line 4): 3m 39ch 21yd in Riverside to 3m 46ch in Cutting
      0ch 1yd (1 yd), was 6ch 1yd (133 yd)
        -6ch  gap: 3m 40ch in Riverside is 3m 46ch in Cutting (curve eased)
      shares 0ch 1yd (1 yd) with Spray (line 2): 3m 39ch 21yd in Riverside to 3m 40ch in Riverside

    Jobs added up: 10m 08ch 1yd (17,777 yd)
    Track covered: 9m 44ch (16,808 yd)
    Track not covered: 0ch (0 yd)
    Rows refused and left out: 0

    """
}

test "a control character in a name is replaced wherever the name is shown" {
  shown =
    report_on("job,from,to\n\"A\nB\",2m,3m\nC,2m,3m\n", "asset,position\nHut\x1b,2m\nLamp\x07,9m\n")

  expect shown.contains("\n  at 0ch (0 yd): Hut\u{fffd} (line 2), 2m 00ch in Riverside\n")
  expect shown.contains("\n  shares 1m 00ch (1,760 yd) with A\u{fffd}B (line 2): 2m 00ch in ")
  expect shown.contains("\nAsset Lamp\u{fffd} (line 3)\n")
}
