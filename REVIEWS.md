# Reviews

## 2027-01-07, at 9ff7f85
No bug found.

### Tried
- `plan` on 3,000 random maps, with 15,000 jobs, against a new model that walks the track a yard at a
  time. The maps had gaps, repeats, junctions at a section's end, numbers near the largest, and names
  such as `Loop` beside `LOOP`, `Tŷ Mawr` and `Barrow in Furness`. They agreed on every place, length,
  shared stretch, total and exit code, and on which rows were refused. Every explanation added up.
- `works` and `assets` on the same files, against the build from before capitals were ignored. Each
  map that it accepted still is, and each of the 3,684 rows that it placed has the same entry.
- The 21 given cases. Odd text: zero bytes, escapes, huge numbers, and cells of several lines.
- Files that are empty, cut short, doubled, linked or piped, a report as input, a full disk and a
  closed output.
- Size, with positions in capitals: `works` took 2 s for 200,000 jobs on 1,000 sections, and `plan`
  5 s for 20,000 short jobs and 100,000 assets on 40 sections.

### For the owner to decide
Each of these follows the rules as they're written, but could hurt a user. The map is sample/map.csv,
except in the first.

1. **Should a map with both `Loop` and `LOOP` be refused, or warned of?** NOTES.md asks this because
   some rows have to be retyped, but a row can also land on the wrong track with no warning. A register
   that's all in capitals writes `40ch in Loop` as `40CH IN LOOP`. On this map, that's measured as
   3m 40ch from the start of the line instead of 1m 40ch, with exit code 0. The ticket requires it,
   since a position that was placed has to keep its place.

       section,from,to,follows,leaves
       Main,0m,5m,,
       Loop,0m,2m,,1m in Main
       LOOP,0m,1m,,3m in Main

   Also, `4m in loop` is told to write `in Loop` or `in LOOP`, though neither has 4m.
2. **Should a cell of several lines be warned of?** In a file that's typed by hand, two ditto marks
   make one quoted cell, which is valid CSV. `works` reports two jobs here, with exit code 0. The one
   at 2m 20ch isn't measured, and shows only as the last one's name.

       job,from,to
       Fence,2m,2m 10ch
       ",2m 20ch,2m 30ch
       ",3m,3m 10ch

3. **Should the columns that were ignored be named?** Under `asset,position,section name`, the row
   `Hut,1m 35ch,Quarry` is placed in Riverside, with exit code 0. If that heading is `section`, the
   row is refused.
4. **Should a file with no final line ending be warned of?** It may have been cut short. A last row
   of `Fence,2m 70ch,3m 10ch` that loses its ` 10ch` is measured as 10ch, with exit code 0. But some
   spreadsheets end a whole file that way, and a cut between rows would still not show.
