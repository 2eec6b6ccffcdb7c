import ./samples { valley }

test "each job is recalculated, and a refused one doesn't stop the rest" {
  jobs = """
    job,from,to
    Trees,4m 60ch,5m 10ch
    Drains,3m 20ch,3m 60ch 11yd
    Sleepers,4m 30ch,4m 00ch
    """

  expect works(valley(), jobs).text() == """
    Trees (line 2)
      REFUSED: 5m 10ch is ambiguous: add "in Cutting" or "in Deviation"

    Drains (line 3): 3m 20ch in Riverside to 3m 60ch 11yd in Cutting
      34ch 11yd (759 yd), was 40ch 11yd (891 yd)
        -6ch  gap: 3m 40ch in Riverside is 3m 46ch in Cutting (curve eased)

    Sleepers (line 4): 4m 30ch in Cutting to 4m 00ch in Cutting
      30ch (660 yd), unchanged

    1 unchanged, 1 changed, 1 refused

    """
}

test "a job with two bad ends has both reported, and is counted once" {
  expect works(valley(), "job,from,to\nFence,9m,\n").text() == """
    Fence (line 2)
      REFUSED: 9m isn't in any section of the map
      REFUSED: "" isn't a position such as 3m 40ch or 3m 40ch 11yd

    0 unchanged, 0 changed, 1 refused

    """
}

expect works(valley(), "job,from,to\n").text() == "0 unchanged, 0 changed, 0 refused\n"
