# chainage

A steam railway locates everything in miles and chains, and its old C module finds a length by
subtracting one position from another. That goes wrong wherever a rebuilt curve has left a gap or a
repeat in the numbering. chainage measures along a map of the track instead. It rechecks the lengths of
maintenance jobs and the positions of assets, explains each figure that has changed, and refuses any
position that it would have to guess at. It still reads positions with the old module, in legacy/.

## Rechecking a sheet of jobs
You need two CSV files. The first is the map, which has a row for each section of the railway. A
section is a stretch of track with no break in its numbers. This is sample/map.csv:

    section,from,to,follows,leaves,note
    Riverside,0m 00ch,3m 40ch,,,
    Cutting,3m 46ch,5m 20ch,Riverside,,curve eased
    Deviation,5m 00ch,8m 00ch,Cutting,,
    Quarry,0m 00ch,1m 30ch,,4m 10ch in Cutting,

The numbers skip 6 chains between Riverside and Cutting, which is a gap. Both Cutting and Deviation
have the numbers from 5m 00ch to 5m 20ch, which is a repeat. Quarry is a branch that counts from zero.

The second file lists the jobs, under the headings `job`, `from` and `to`. This is sample/works.csv:

    job,from,to
    Resleeper the cutting,4m 00ch,4m 30ch
    Renew the drains,3m 20ch,3m 60ch 11yd
    Cut back the trees,4m 60ch,5m 10ch
    Relay the quarry line,5m 00ch in Cutting,0m 30ch in Quarry

Build the program, which needs Stet and a C compiler, and then run it on those files:

    stet release -o out/chainage
    out/chainage works sample/map.csv sample/works.csv

It prints each job's true length. If the old module's figure differs, that follows the word `was`, and
the adjustments under it account for the difference.

    Resleeper the cutting (line 2): 4m 00ch in Cutting to 4m 30ch in Cutting
      30ch (660 yd), unchanged

    Renew the drains (line 3): 3m 20ch in Riverside to 3m 60ch 11yd in Cutting
      34ch 11yd (759 yd), was 40ch 11yd (891 yd)
        -6ch  gap: 3m 40ch in Riverside is 3m 46ch in Cutting (curve eased)

    Cut back the trees (line 4)
      REFUSED: 5m 10ch is ambiguous: add "in Cutting" or "in Deviation"

    Relay the quarry line (line 5): 5m 00ch in Cutting to 0m 30ch in Quarry
      1m 20ch (2,200 yd), was 4m 50ch (8,140 yd)
        -4m 10ch  junction: 4m 10ch in Cutting is 0m 00ch in Quarry
           +60ch  doubling back: 0m 00ch to 0m 30ch in Quarry was taken off instead of added

    1 unchanged, 2 changed, 1 refused

The sample jobs and assets have refused rows on purpose, so this run exits with 1. A row is refused if
a position is ambiguous, in a gap, off the track or unreadable, and the other rows are still measured.
To mend this one, change its `to` to `5m 10ch in Cutting`.

If you move the program, keep the folder out/chainage.foreign beside it, since that has the C module.

## The other commands
    out/chainage assets sample/map.csv sample/assets.csv
    out/chainage distance sample/map.csv "3m 00ch" "5m 10ch in Deviation"
    out/chainage plan sample/map.csv sample/works.csv sample/assets.csv

- `assets` reads a file with the headings `asset` and `position`. It places each asset, and measures to
  it from the start of the line.
- `distance` measures between two positions. It prints no report if it refuses either of them.
- `plan` shows which assets are on each job, which jobs share track, and which track no job covers. See
  [Planning the season](#planning-the-season).

## Exit codes
| Code | Meaning |
|-|-|
| 0 | Every position was placed. |
| 1 | A row or a position was refused. |
| 2 | A file or the command line is bad, or the folder with the C module isn't beside the program. |
| 3 | The report couldn't be written. |
| 101 | The program crashed, as it does if the C module's process is killed. |
| 141 | The report went to a pipe that was closed early, as by `head`. |

## Positions
Write `5m 10ch`, or `5m 10ch 11yd`, with 80 chains to the mile and 22 yards to the chain. A part that
is zero may be left out. If a number occurs twice, name its section: `5m 10ch in Deviation`. The
name is whatever follows the first ` in `.

A file of jobs or assets may also have a `section` column. Where its cell is filled, each position in
the row that names no section is in that one. A position that names its own keeps it, so a job can run
from one section to another. But if every position in the row names some other section, the row is
refused.

A job whose `from` is 1m or more is refused if its `to` leaves out the miles and names no section in
its own words, since `3m 10ch` to `30ch` may be short for `3m 30ch`. A `section` cell doesn't settle
that, but `0m 30ch` and `30ch in Quarry` are placed. Anywhere else, missing miles are zero: in a
job's `from`, an asset, the map and `distance`.

A number in a gap needs its section too, even if only one section has it, since it may mean track
that was removed. A gap is the numbers strictly between the end of a section and the higher start of
the one that `follows` it, anywhere on the map. A junction makes no gap.

## Writing a map
A map has the headings `section`, `from`, `to`, `follows` and `leaves`, and may have `note`. The first
section starts the line. Each of the others either `follows` the end of an earlier one, at a break, or
`leaves` an earlier one at a junction. Only one section may follow another, so any more at that spot
are branches. A `note` is shown beside its break or junction in an explanation.

So the map is a tree, with one route between any two places, and each section's numbers have to rise
away from the start of the line. A loop or a triangle can't be mapped, and a section that counts
down is refused.

## How names are matched
Capitals are ignored wherever a section is named: in a position, in a row's `section` cell, and in the
map's `follows` and `leaves`. So are those of the word `in`, and `5M 10CH IN CUTTING` is
`5m 10ch in Cutting`. That's only for A to Z, and the rest of a name has to match exactly: `Tŷ MAWR`
is `Tŷ Mawr`, but `TŶ MAWR` isn't. Reports spell each name as the map's `section` column does, and a
refusal quotes what was typed.

A map is refused if two of its names differ only in those capitals, as `Loop` and `LOOP` do. But
`Tŷ Mawr` and `TŶ Mawr` are different names, so on a map with both, `TŶ MAWR` means the second.

## Planning the season
`plan` reads both files, and refuses rows just as `works` and `assets` do. Its report has four parts.

1. Each job has its entry from `works`, with the assets on its track and the jobs that share it:

       Drains (line 2): 3m 20ch in Riverside to 3m 60ch in Cutting
         34ch (748 yd), was 40ch (880 yd)
           -6ch  gap: 3m 40ch in Riverside is 3m 46ch in Cutting (curve eased)
         at 10ch (220 yd): Culvert (line 2), 3m 30ch in Riverside
         shares 14ch (308 yd) with Fence (line 3): 3m 46ch in Cutting to 3m 60ch in Cutting

   A job's track is the route between its ends, including both, and `at` is measured from its `from`.
   An asset at a break or a junction is on every job that reaches that spot. The nearest assets come
   first, and ties are in their file's order. Two jobs share track if they have a yard in common, so
   meeting at one spot isn't sharing. Those jobs come in their file's order too.
2. The assets that were refused come next. One that's placed, but on no job, isn't mentioned.
3. Any track that no job covers is listed in the map's order, and then by rising number. Each stretch
   is as long as it can be within its section.
4. The totals come last. `Jobs added up` counts shared track once for each job, and `Track covered`
   counts it once in all.

Each job is compared with every asset and every other job. A plan of 2,000 short jobs and 10,000
assets takes well under a second, and one with ten times as many of each up to half a minute.

## How files are read
A file that's refused gives no report, and is named with the line that's at fault. A control
character in a name or a note, such as a line break, is shown as `�`.

**Ditto marks.** CSV takes two lone `"` for the quotes around one cell, which would swallow the rows
between them. So a file is refused if any cell, even in an ignored column, holds both a comma and a
line break, and begins with one of them after any spaces or tabs. Other cells of several lines are
welcome, and `""` is just an empty cell. That rule has two limits, where a row is lost with no warning:
- The first mark has something other than spaces or tabs after it in its cell, even a no-break space
  that can't be seen.
- One mark ends a line and the other starts the next, so the cell has no comma. That's refused for its
  number of cells, unless the two lines are short by just enough to make up one row, or hold nothing
  else.

**Headings.** No-break spaces, zero-width spaces and byte-order marks are ignored at either end of a
heading, in any mix with ordinary spaces. They still count in the middle of a heading, and anywhere in
a cell, and so does any other character that can't be seen. If a heading is quoted, they have to be
inside its quotes, apart from the one byte-order mark that may start a file.

**The `section` column.** If a file of jobs or assets has none, but a heading contains `section` in
any capitals, as `Section name` does, the file is refused. Rename that column, or add a `section`
column, beside which such headings are ignored. A column headed `Branch` or `Sect.` is always ignored,
with no warning.

## What's proved
These hold for every map and every record, in any run that ends without a crash. None of them
covers the words that give the reason for an adjustment or a refusal, which are only tested.

**Distances**
- Along one route, adjoining distances add up to the whole, to the yard.
- A distance is the length of a route that changes section only at the map's breaks and junctions,
  and is never in a section twice. It's never negative, is the same both ways, and is never longer
  than going by way of a third place.
- A distance within one section is the old module's figure.

**Explanations**
- The old figure and the adjustments listed under it, such as `-6ch`, add up to the new figure.
- There's one adjustment for each break or junction crossed, and one for each section where the route
  doubles back, in the route's order. One more follows if the ends are numbered in reverse. There are
  no others, and the size and sign of each follow from its reason.
- On a route that covers some track and never turns back, a gap takes its length off, a repeat adds
  its own, and nothing is put down to doubling back. A route turns back if it heads both toward the
  start of the line and away from it, even if only by stepping over a break or a junction at one end.

**Positions**
- A position's number is the old module's answer for the text before the first ` in `, in any
  capitals, and its section's name is the text after that. With no ` in `, the name is its row's
  `section` cell, if that's filled.
- A position with no name is placed if exactly one spot has its number, and the number isn't in a gap.
- A position that names a section, in any capitals of A to Z, is placed there if that section has its
  number.
- Every other position is refused, as is one that the old module can't read.
- The capitals of A to Z in a name, a `section` cell or the word `in` never change where a position is
  placed. That the C code ignores them in a number is only tested.

**Files**
- No file that's accepted has a cell that looks like ditto marks, by the rule above.
- Each cell comes from under its own heading, whatever spaces, no-break spaces, zero-width spaces or
  byte-order marks are at that heading's ends.
- A file with `section` in a heading, in any capitals, is refused or has its `section` column read.
- A map that's accepted has a section for each row that isn't blank, in order, with that row's name,
  ends, join and note.
- Its sections' names differ in more than the capitals of A to Z. Their numbers rise, and each but the
  first joins the track of an earlier one. A break is at the end of a section, and only one section
  follows it.
- A name in `follows` or `leaves` means the earlier section of that name, in any capitals of A to Z.

**Reports**
- If a command is run and exits with 0 or 1, its standard output is the report for the files and
  positions that it was given, and nothing else. `distance` prints none if it refuses a position.
- `works` and `assets` have an entry for each row that isn't blank, in order. A row is refused just
  when one of its own positions is, or its `section` cell is filled and they all name other sections,
  or it's a job from 1m or more whose `to` has no `m` or `M` and names no section.
- Any other row's entry has its own places, its new figure and, if the old one differs, that and each
  adjustment's amount, in the right miles, chains and yards.
- A placed position is shown with the map's own spelling of its section, after a small `in`.
- `assets` measures from the start of the line, and its first line names that place.
- A control character in a name or a note is shown as `�`, and the rest of its entry is kept.
- The last line of `works` or `assets` counts the entries that are unchanged, changed and refused.
- The exit code is 1 rather than 0 just when something was refused.

**Plans**
- `plan` reads and refuses rows as `works` and `assets` do, and gives each job and each refused asset
  the entry that they would. It prints its four parts in order, and nothing else.
- An asset is listed under a job just when it's on that job's track, which is to say that going from
  end to end by way of it is no farther. It's listed once, with its own position and its distance
  from the job's `from`. The nearest come first, and ties are in the file's order.
- A job lists another just when they have a yard in common, once and in the file's order. The length
  and the ends of what they share are only tested.
- Every yard is on some job or in just one listed stretch, and never both. The stretches are in the
  map's order and then by rising number, and each is as long as it can be within its section.
- `Jobs added up` is the sum of the jobs' lengths, `Track covered` is the number of yards that are on
  some job, and `Track not covered` is the sum of the stretches. Those last two add up to the whole
  railway.
- A refused row adds nothing to any length, stretch or list. The last total counts such rows in both
  files, and the exit code is 1 rather than 0 just when there are any.

The proofs stop at the C code, whose reading of a number they take as given. They also rely on the
claims of Stet's own libraries, such as how CSV is split into cells.

## What's checked on every call
That the C code subtracts correctly, and that any mileage it reads is in range. If not, the run stops.

## What's only tested
- That the C code reads a position correctly. It's compared with a plain model, on some 50,000 short
  texts and on random longer ones.
- That a good file or command line is accepted, what's done with a bad one, exit codes 2 and 3, and
  that nothing crashes.
- That the rule for ditto marks is enough to keep a row from being lost between two of them, in a
  sheet whose lines each have a cell for every heading.
- The words that give the reason for an adjustment or a refusal, including the positions and notes in
  them, how they spell a section, whether they call a break a gap or a repeat, which gap they name and
  which sections they offer.
- The length and the ends of the track that two jobs share.
- Line numbers.

Random maps and records are also written out as CSV, in several styles and capitals. Each command's
whole output and exit code are then compared with a model that walks the track a yard at a time.
