# chainage

A steam railway locates everything in miles and chains, and its old C module finds a length by
subtracting one position from another. That goes wrong wherever a rebuilt curve has left a gap or a
repeat in the numbering. chainage measures along a map of the track instead. It rechecks the lengths of
maintenance jobs and the positions of assets, explains each figure that has changed, and refuses any
position that it would have to guess at. It still reads positions with the old module, in legacy/.

## Rechecking a sheet of jobs
You need two CSV files. The first is the map, which has a row for each section of the railway. A
section is a stretch of track with no break in its numbers. This is sample/map.csv:

    section,from,to,follows,leaves,note
    Riverside,0m 00ch,3m 40ch,,,
    Cutting,3m 46ch,5m 20ch,Riverside,,curve eased
    Deviation,5m 00ch,8m 00ch,Cutting,,
    Quarry,0m 00ch,1m 30ch,,4m 10ch in Cutting,

The numbers skip 6 chains between Riverside and Cutting, which is a gap. Both Cutting and Deviation
have the numbers from 5m 00ch to 5m 20ch, which is a repeat. Quarry is a branch that counts from zero.

The second file lists the jobs, under the headings `job`, `from` and `to`. This is sample/works.csv:

    job,from,to
    Resleeper the cutting,4m 00ch,4m 30ch
    Renew the drains,3m 20ch,3m 60ch 11yd
    Cut back the trees,4m 60ch,5m 10ch
    Relay the quarry line,5m 00ch in Cutting,0m 30ch in Quarry

Build the program, which needs Stet and a C compiler, and then run it on those files:

    stet release -o out/chainage
    out/chainage works sample/map.csv sample/works.csv

It prints each job's true length. If the old module's figure differs, that follows the word `was`, and
the adjustments under it account for the difference.

    Resleeper the cutting (line 2): 4m 00ch in Cutting to 4m 30ch in Cutting
      30ch (660 yd), unchanged

    Renew the drains (line 3): 3m 20ch in Riverside to 3m 60ch 11yd in Cutting
      34ch 11yd (759 yd), was 40ch 11yd (891 yd)
        -6ch  gap: 3m 40ch in Riverside is 3m 46ch in Cutting (curve eased)

    Cut back the trees (line 4)
      REFUSED: 5m 10ch is ambiguous: add "in Cutting" or "in Deviation"

    Relay the quarry line (line 5): 5m 00ch in Cutting to 0m 30ch in Quarry
      1m 20ch (2,200 yd), was 4m 50ch (8,140 yd)
        -4m 10ch  junction: 4m 10ch in Cutting is 0m 00ch in Quarry
           +60ch  doubling back: 0m 00ch to 0m 30ch in Quarry was taken off instead of added

    1 unchanged, 2 changed, 1 refused

The sample jobs and assets have refused rows on purpose, so this run exits with 1. A row is refused if
a position is ambiguous, in a gap, off the track or unreadable, and the other rows are still measured.
To mend this one, change its `to` to `5m 10ch in Cutting`.

If you move the program, keep the folder out/chainage.foreign beside it, since that has the C module.

## The other commands
    out/chainage assets sample/map.csv sample/assets.csv
    out/chainage distance sample/map.csv "3m 00ch" "5m 10ch in Deviation"
    out/chainage plan sample/map.csv sample/works.csv sample/assets.csv

- `assets` reads a file with the headings `asset` and `position`. It places each asset, and measures to
  it from the start of the line.
- `distance` measures between two positions. It prints no report if it refuses either of them.
- `plan` shows which assets are on each job, which jobs share track, and which track no job covers. See
  [Planning the season](#planning-the-season).

## Exit codes
| Code | Meaning |
|-|-|
| 0 | Every position was placed. |
| 1 | A row or a position was refused. |
| 2 | A file or the command line is bad, or the folder with the C module isn't beside the program. |
| 3 | The report couldn't be written. |
| 101 | The program crashed, as it does if the C module's process is killed. |
| 141 | The report went to a pipe that was closed early, as by `head`. |

## Positions
Write `5m 10ch`, or `5m 10ch 11yd`, with 80 chains to the mile and 22 yards to the chain. A part that
is zero may be left out. If a number occurs twice, name its section: `5m 10ch in Deviation`. The
name is whatever follows the first ` in `.

A file of jobs or assets may also have a `section` column. Where its cell is filled, each position in
the row that names no section is in that one. A position that names its own keeps it, so a job can run
from one section to another. But if every position in the row names some other section, the row is
refused.

A job whose `from` is 1m or more is refused if its `to` leaves out the miles and names no section in
its own words, since `3m 10ch` to `30ch` may be short for `3m 30ch`. A `section` cell doesn't settle
that, but `0m 30ch` and `30ch in Quarry` are placed. Anywhere else, missing miles are zero: in a
job's `from`, an asset, the map and `distance`.

A number in a gap needs its section too, even if only one section has it, since it may mean track
that was removed. A gap is the numbers strictly between the end of a section and the higher start of
the one that `follows` it, anywhere on the map. A junction makes no gap.

## Writing a map
A map has the headings `section`, `from`, `to`, `follows` and `leaves`, and may have `note`. The first
section starts the line. Each of the others either `follows` the end of an earlier one, at a break, or
`leaves` an earlier one at a junction. Only one section may follow another, so any more at that spot
are branches. A `note` is shown beside its break or junction in an explanation.

So the map is a tree, with one route between any two places, and each section's numbers have to rise
away from the start of the line. A loop or a triangle can't be mapped, and a section that counts
down is refused.

## How names are matched
Capitals are ignored wherever a section is named: in a position, in a row's `section` cell, and in the
map's `follows` and `leaves`. So are those of the word `in`, and `5M 10CH IN CUTTING` is
`5m 10ch in Cutting`. That's only for A to Z, and the rest of a name has to match exactly: `Tŷ MAWR`
is `Tŷ Mawr`, but `TŶ MAWR` isn't. Reports spell each name as the map's `section` column does, and a
refusal quotes what was typed.

A map is refused if two of its names differ only in those capitals, as `Loop` and `LOOP` do. But
`Tŷ Mawr` and `TŶ Mawr` are different names, so on a map with both, `TŶ MAWR` means the second.

## Planning the season
`plan` reads both files, and refuses rows just as `works` and `assets` do. Its report has four parts.

1. Each job has its entry from `works`, with the assets on its track and the jobs that share it:

       Drains (line 2): 3m 20ch in Riverside to 3m 60ch in Cutting
         34ch (748 yd), was 40ch (880 yd)
           -6ch  gap: 3m 40ch in Riverside is 3m 46ch in Cutting (curve eased)
         at 10ch (220 yd): Culvert (line 2), 3m 30ch in Riverside
         shares 14ch (308 yd) with Fence (line 3): 3m 46ch in Cutting to 3m 60ch in Cutting

   A job's track is the route between its ends, including both, and `at` is measured from its `from`.
   An asset at a break or a junction is on every job that reaches that spot. The nearest assets come
   first, and ties are in their file's order. Two jobs share track if they have a yard in common, so
   meeting at one spot isn't sharing. Those jobs come in their file's order too.
2. The assets that were refused come next. One that's placed, but on no job, isn't mentioned.
3. Any track that no job covers is listed in the map's order, and then by rising number. Each stretch
   is as long as it can be within its section.
4. The totals come last. `Jobs added up` counts shared track once for each job, and `Track covered`
   counts it once in all.

Each job is compared with every asset and every other job. A plan of 2,000 short jobs and 10,000
assets takes well under a second, and one with ten times as many of each up to half a minute.

## How files are read
A file that's refused gives no report, and is named with the line that's at fault. Extra columns are
ignored, as far as the rules below allow. A control character in a name or a note, such as a line
break, is shown as `�`.

**Ditto marks.** CSV takes two lone `"` for the quotes around one cell, which would swallow the rows
between them. So a file is refused if any cell, even in an ignored column, holds both a comma and a
line break, and begins with one of them after any spaces or tabs. Other cells of several lines are
welcome, and `""` is just an empty cell. That rule has two limits, where a row is lost with no warning:
- The first mark has something other than spaces or tabs after it in its cell, even a no-break space
  that can't be seen.
- One mark ends a line and the other starts the next, so the cell has no comma. That's refused for its
  number of cells, unless the two lines are short by just enough to make up one row, or hold nothing
  else.

**Headings.** No-break spaces, zero-width spaces and byte-order marks are ignored at either end of a
heading, in any mix with ordinary spaces. They still count in the middle of a heading, and anywhere in
a cell, and so does any other character that can't be seen. If a heading is quoted, they have to be
inside its quotes, apart from the one byte-order mark that may start a file.

**The `section` column.** If a file of jobs or assets has none, but a heading contains `section` in
any capitals, as `Section name` does, the file is refused. Rename that column, or add a `section`
column, beside which such headings are ignored. A column headed `Branch` or `Sect.` is always ignored,
with no warning.

## What's proved
Stet proves the following for every input, in any run that ends without a crash. The proofs take the C
module's reading of a number as given, and rely on Stet's libraries, such as the one that splits CSV.

- **A distance is the track that you would walk.** Within one section, it's the old module's figure.
  Along one route, adjoining distances add up to the whole, to the yard.
- **An explanation adds up.** The old figure and its adjustments make the new figure. There's an
  adjustment for each break or junction crossed, and none is there just to make the sum balance.
- **A position is never guessed.** If a section is named for it, it's placed just when that section has
  its number. Otherwise it's placed just when exactly one spot has its number, and that isn't in a gap.
  The capitals of A to Z in a section's name make no difference.
- **A file that's accepted is read as it's written.** Each CSV row that isn't blank is read in order,
  and each cell comes from under its own heading. The file meets the rules above for ditto marks and
  for the `section` column.
- **A report is about what the command was given.** `works` and `assets` give each of those rows an
  entry, with the right places and figures, and count the entries correctly. A row is refused just when
  the rules above say so. The exit code is 1 rather than 0 just when something was refused.
- **A plan accounts for every yard.** Each is on some job or in just one listed stretch, and never both.
  A job lists just the assets on its track, at the right distances, and just the jobs that share a yard
  with it. The totals are right, and a refused row adds nothing to any length or list.

Two things are checked on every call instead: that the C module subtracts correctly, and that any
mileage it reads is in range. If either is false, the run stops.

`stet prove --list-claims` prints the exact claims, some of which say more than this.

## What's only tested
- The C module reads a number correctly, in any capitals. It's compared with a plain model, on some
  50,000 short texts and on random longer ones.
- A good file or command line is accepted, and a bad one gets the right message and exit code 2. Lost
  output gets exit code 3, and nothing crashes.
- The words that explain an adjustment or a refusal are right, including the positions, sections and
  notes in them, and whether they call a break a gap or a repeat.
- The length and the ends of the track that two jobs share are right, and so are line numbers.
- Outside its two limits, the rule for ditto marks keeps a row from being lost between two of them.

The tests also write out random maps and records as CSV, in several styles and capitals. They compare
each command's whole output and exit code with a model that walks the track a yard at a time. No test
covers exit codes 101 and 141, or a missing C module.

To run the proofs and the tests, use `stet prove` and then `stet test --scripts`.
