# Notes

## Open questions about the spec
1. Should more cells count as ditto marks? The ticket says just which cells are refused, and that all
   others stay welcome, so that's what's done. It falls short of rule 14 in two cases, where a row is
   still lost with no warning:
   - The first mark has something other than spaces or tabs after it in its cell, even a no-break
     space that can't be seen.
   - One mark ends a line and the other starts the next, so the cell has no comma. That's refused for
     its number of cells, unless the two lines are short by just enough to make up one row, or hold
     nothing else.

## Rules that must always hold
1. A distance that crosses no break or junction is exactly what the old module gives.
2. Along one route, adjoining distances add up to the whole, to the yard.
3. A position that occurs twice is refused unless its section is named. Nothing is ever guessed.
4. A position that isn't on the track is never given a distance. A number in a gap is never placed
   unless its section is named.
5. A distance is the track that you would walk: never negative, the same both ways, and never longer
   than going by way of somewhere else.
6. A changed distance is explained by the breaks and junctions crossed, with no yard left over.
7. A position is never placed outside the section named for it, by its own words or else by its
   row's `section` cell.
8. A row with no `section` cell filled is read as if there were no such column.
9. In a plan, track covered and track not covered add up to the whole railway, to the yard. Every
   yard is on some job or in just one listed stretch, and never both.
10. An asset is listed under a job just when it's on that job's track, which is the route between its
    ends, including both. A break or a junction is one spot, whichever section it's written in.
11. A refused row adds nothing to any length, stretch or job's list in a plan.
12. Nobody has to retype a position just because of its capitals. On a map that's accepted, the
    capitals of A to Z never change where a position is placed.
13. A placed position is always shown with the map's own spelling of its section.
14. No section, job or asset is lost between two ditto marks. See question 1 for how far that holds.
15. A file with `section` in a heading is either refused, or has its `section` column read.

## Other rules
- A section includes both of its ends, so both ends of a repeat are ambiguous, and both sides of a
  gap are on the track.
- A number is ambiguous if any two spots have it, even on different branches. One end of a job is
  never used to guess the other's section.
- A number that two sections share at the very same spot isn't ambiguous, as where a branch carries
  on the main line's numbers.
- The reason for a number in a gap names the first gap in the map's order that holds it, and then
  offers each section that has the number, in the same order. It's given even if the number is also
  ambiguous.
- When a position takes its row's section, a refusal quotes it with ` in ` and that name after it,
  unless its number is unreadable.
- A row that contradicts its `section` cell is given that reason alone, even if a number in it is
  unreadable or a section that it names isn't on the map.
- A job is told that its `to` leaves out its miles only if there's no other reason to refuse it.
- The report always names the section that was used.
- Column headings may be in any order or case, other columns are ignored as far as rules 14 and 15
  allow, and blank rows are skipped. A column that's used can't appear twice, even with different
  unseen characters at its ends, and every row that isn't blank needs a cell for each heading.
- A column that's missing or repeated is reported before a heading that might be the section column.
- Only one section may follow another. Any more at that spot are branches.
- An adjustment corrects the old subtraction, so a gap can add yards and a repeat can take them off.
  That happens only on a route that turns back, as README.md defines it, or that covers no track.
- A distance whose gaps and repeats cancel out is reported as unchanged, with no explanation.
- A plan lists a job's assets nearest its `from` first, and then in their file's order. The jobs that
  it shares track with come in their file's order.
- A shared stretch runs in the direction of the job that lists it. Its start is written in the section
  of its first yard, and its end in that of its last.
- A job whose ends are one spot has the assets at that spot. It covers and shares no track, so it
  doesn't split a stretch that no job covers. Nor does a junction.
- `plan` reads the map, then the jobs, then the assets, and names only the first file that's bad.
- Chains over 79 and yards over 21 are refused, and not carried. The old module reads up to 999999
  miles, and no negative mileage.
- Files are UTF-8. One that isn't valid CSV gives no report at all.
