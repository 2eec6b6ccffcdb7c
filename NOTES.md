# Notes

## Rules that must always hold
1. A distance that crosses no break or junction is exactly what the old module gives.
2. Along one route, adjoining distances add up to the whole, to the yard.
3. A position that occurs twice, or whose number is in a gap, is refused unless its section is named.
   Nothing is ever guessed.
4. A position that isn't on the track is never given a distance.
5. A distance is the track that you would walk: never negative, the same both ways, and never longer
   than going by way of somewhere else.
6. A changed distance is explained by the breaks and junctions crossed, with no yard left over.
7. A position is never placed outside the section named for it, by its own words or else by its
   row's `section` cell.
8. A file with `section` in a heading is either refused, or has its `section` column read.
9. In a plan, track covered and track not covered add up to the whole railway, to the yard. Every
   yard is on some job or in just one listed stretch, and never both.
10. An asset is listed under a job just when it's on that job's track, which is the route between its
    ends, including both. A break or a junction is one spot, whichever section it's written in.
11. A refused row adds nothing to any length, stretch or job's list in a plan.
12. On a map that's accepted, the capitals of A to Z never change where a position is placed, so
    nobody has to retype one because of them.
13. A placed position is always shown with the section that was used, as the map spells it.
14. A file is refused if any of its cells looks like the rows between two ditto marks. Such a cell
    holds both a comma and a line break, and begins with one of them after any spaces or tabs.

## Other rules
**Positions**
- A section includes both of its ends, so both ends of a repeat are ambiguous, and both sides of a
  gap are on the track.
- A number is ambiguous if any two spots have it, even on different branches, but not if two sections
  share it at the very same spot, as where a branch carries on the main line's numbers. One end of a
  job is never used to guess the other's section.
- Chains over 79 and yards over 21 are refused, and not carried. The old module reads up to 999999
  miles, and no negative mileage.

**Refusals**
- A row that contradicts its `section` cell is given that reason alone, whatever else is wrong with
  it. Otherwise each position that can't be placed gets a reason. A job is told that its `to` leaves
  out its miles only if there's no other reason to refuse it.
- The reason for a number in a gap names the first gap in the map's order that holds it, and then
  offers each section that has the number, in the same order. It's given even if the number is also
  ambiguous.
- When a position takes its row's section, a refusal quotes it with ` in ` and that name after it,
  unless its number is unreadable.

**Explanations**
- An adjustment corrects the old subtraction, so a gap can add yards and a repeat can take them off.
  That happens only on a route that covers no track, or that turns back. A route turns back if it
  heads both toward the start of the line and away from it, even if only by stepping over a break or a
  junction at one end.
- An explanation follows the route. It has an adjustment for each break or junction crossed and for
  each section where the route doubles back, and then one more if the ends are numbered in reverse.
- A distance whose gaps and repeats cancel out is reported as unchanged, with no explanation.

**Plans**
- A shared stretch runs in the direction of the job that lists it. Its start is written in the section
  of its first yard, and its end in that of its last.
- A job whose ends are one spot has the assets at that spot. It covers and shares no track, so it
  doesn't split a stretch that no job covers. Nor does a junction.

**Files**
- Column headings may be in any order or case, and blank rows are skipped. Every other row needs a
  cell for each heading. Files are UTF-8, and one that isn't valid CSV is refused.
- A column that's used can't appear twice, even with different unseen characters at its ends. One
  that's missing or repeated is reported before a heading that might be the section column.
- `plan` reads the map, then the jobs, then the assets, and names only the first file that's bad.
