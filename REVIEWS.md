# Reviews

Since these were written, the bug has been fixed, and the owner has settled questions 1 to 5.

## 2027-01-07, at 9ff7f85
No bug found.

### Tried
- `plan` on 3,000 random maps, with 15,000 jobs, against a new model that walks the track a yard at a
  time. The maps had gaps, repeats, junctions at a section's end, numbers near the largest, and names
  such as `Loop` beside `LOOP`, `Tŷ Mawr` and `Barrow in Furness`. They agreed on every place, length,
  shared stretch, total and exit code, and on which rows were refused. Every explanation added up.
- `works` and `assets` on the same files, against the build from before capitals were ignored. Each
  map that it accepted still is, and each of the 3,684 rows that it placed has the same entry.
- The 21 given cases. Odd text: zero bytes, escapes, huge numbers, and cells of several lines.
- Files that are empty, cut short, doubled, linked or piped, a report as input, a full disk and a
  closed output.
- Size, with positions in capitals: `works` took 2 s for 200,000 jobs on 1,000 sections, and `plan`
  5 s for 20,000 short jobs and 100,000 assets on 40 sections.

### For the owner to decide
Each of these follows the rules as they're written, but could hurt a user. The map is sample/map.csv,
except in the first.

1. **Should a map with both `Loop` and `LOOP` be refused, or warned of?** NOTES.md asks this because
   some rows have to be retyped, but a row can also land on the wrong track with no warning. A register
   that's all in capitals writes `40ch in Loop` as `40CH IN LOOP`. On this map, that's measured as
   3m 40ch from the start of the line instead of 1m 40ch, with exit code 0. The ticket requires it,
   since a position that was placed has to keep its place.

       section,from,to,follows,leaves
       Main,0m,5m,,
       Loop,0m,2m,,1m in Main
       LOOP,0m,1m,,3m in Main

   Also, `4m in loop` is told to write `in Loop` or `in LOOP`, though neither has 4m.
2. **Should a cell of several lines be warned of?** In a file that's typed by hand, two ditto marks
   make one quoted cell, which is valid CSV. `works` reports two jobs here, with exit code 0. The one
   at 2m 20ch isn't measured, and shows only as the last one's name.

       job,from,to
       Fence,2m,2m 10ch
       ",2m 20ch,2m 30ch
       ",3m,3m 10ch

3. **Should the columns that were ignored be named?** Under `asset,position,section name`, the row
   `Hut,1m 35ch,Quarry` is placed in Riverside, with exit code 0. If that heading is `section`, the
   row is refused.
4. **Should a file with no final line ending be warned of?** It may have been cut short. A last row
   of `Fence,2m 70ch,3m 10ch` that loses its ` 10ch` is measured as 10ch, with exit code 0. But some
   spreadsheets end a whole file that way, and a cut between rows would still not show.

## 2027-01-07, a second review, at c606b45
One bug found. It takes a character that can't be seen, as text pasted from a web page may have.

### Bug: a no-break space beside the `section` heading puts rows on the wrong track
Input, where `\302\240` is a no-break space:

    printf 'asset,position,section\302\240\nCrane,1m 35ch,Quarry\n' > assets.csv
    tmp/main assets sample/map.csv assets.csv

The right answer is to refuse the crane, with exit code 1, as it does if the space is an ordinary one:

    REFUSED: 1m 35ch in Quarry is outside that section, which runs from 0m 00ch to 1m 30ch

Refusing the file would do too. By rule 7 in NOTES.md, a position is never placed outside the section
that its row names, and the ticket at d45d0d2 gives this very row as one that would send a gang to the
wrong place. Other columns are meant to be ignored, as in question 3 above, but this heading reads as
just `section` in a spreadsheet, so nobody who checks the file can see what's wrong.

The program ignored the column with no warning, exited with 0, and printed:

    Crane (line 2): 1m 35ch in Riverside
      1m 35ch (2,530 yd), unchanged

`plan` likewise put a Quarry job in Riverside, and counted that track as covered. The same happens with
a zero-width space after the heading, or with a byte-order mark that's doubled or inside its quotes.

### Tried
- The words that are only tested, against a new model, for 40,000 jobs on 2,000 random maps. They
  agreed on the kind, places and note of each break and junction, the stretches that double back, the
  13,498 refusals word for word, and line numbers after blank rows and cells of several lines.
- The C reader by itself, with address and undefined-behaviour checks on, against a regular expression
  on 500,000 texts. They agreed. Positions of up to 50 MB were also accepted by the program.
- The release build: moved, run through a link, with no environment, on one processor, with its
  standard streams closed, and eight at once.
- Pausing the C process for 12 s, or replacing the files during a run, left the report the same.
  Killing either process left no report, and nothing running.
- Bad command lines, swapped files, UTF-16, Windows-1252, semicolons, bare CR line endings and unquoted
  inch marks. Each was refused with a reason.
- Long jobs, with 10,000 assets. `plan` took 2 s for 52 jobs that each cover all of 1,000 sections. For
  2,000 jobs of any length on 40 sections, it took 5 s and 1.9 GB of memory, and printed 720 MB.

### For the owner to decide
These follow on from the four above. The map is sample/map.csv.

5. **Should a job be refused if only its `to` leaves out the miles?** Under `job,from,to,section`, the
   row `Fence,3m 10ch,30ch,Riverside` may be short for 3m 10ch to 3m 30ch, which is 20ch. As README.md
   says, a missing part is zero, so it's measured back to 0m 30ch as 2m 60ch, with exit code 0.
6. **Should a no-break space in a cell count as a space?** A position with one between `2m` and `10ch`
   is refused, and the reason quotes what looks like a good position. A `section` cell that holds only
   one looks empty, but its row "names a section that isn't on the map".
7. **Should README.md give the exit codes for a fault in the C process?** If it's killed, the code is
   101, which isn't listed. If the chainage.foreign folder is missing, it's 2, as for a bad file. Both
   print a message that says what happened.
