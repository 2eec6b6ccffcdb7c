# chainage

Measures a railway in miles and chains, allowing for the gaps and repeats that rebuilt curves have
left in its numbering. It still reads positions with the railway's old C module, in legacy/, and
shows that module's subtraction beside each distance that has changed.

Build it with `stet release -o out/chainage`, which needs a C compiler. Keep the out/ folder together.

    out/chainage works sample/map.csv sample/works.csv
    out/chainage assets sample/map.csv sample/assets.csv
    out/chainage distance sample/map.csv "3m 00ch" "5m 10ch in Deviation"

The last of those prints:

    3m 00ch in Riverside to 5m 10ch in Deviation
      2m 24ch (4,048 yd), was 2m 10ch (3,740 yd)
         -6ch  gap: 3m 40ch in Riverside is 3m 46ch in Cutting (curve eased)
        +20ch  repeat: 5m 20ch in Cutting is 5m 00ch in Deviation

`works` recalculates each job in a CSV file with the columns `job`, `from` and `to`. `assets` places
each row of one with `asset` and `position`, and measures to it from the start of the line. Both
mark a row REFUSED if a position is ambiguous, off the track or unreadable, and go on to the next.

The exit code is 0 if every position was placed, 1 if any was refused, 2 for a bad file or command
line, and 3 if the report couldn't be written.

## Positions
Write `5m 10ch`, or `5m 10ch 11yd`, with 80 chains to the mile and 22 yards to the chain. A part that
is zero may be left out. If a number occurs twice, name its section: `5m 10ch in Deviation`.

## The map
A CSV file has a row for each section, which is a stretch of track with no break in its numbers.

    section,from,to,follows,leaves,note
    Riverside,0m 00ch,3m 40ch,,,
    Cutting,3m 46ch,5m 20ch,Riverside,,curve eased
    Deviation,5m 00ch,8m 00ch,Cutting,,
    Quarry,0m 00ch,1m 30ch,,4m 10ch in Cutting,

The first section starts the line. Each of the others either `follows` the end of an earlier one,
at a break, or `leaves` an earlier one at a junction. The optional `note` is shown beside that
break or junction in an explanation.

## What's proved
For every map, and any places on it:
- Along one route, adjoining distances add up to the whole, to the yard.
- A distance is the length of a route that changes section only at the map's breaks and junctions.
  It's never negative, is the same both ways, and is never longer than going by way of a third place.
- A distance within one section is the old module's figure. This rests on the C code subtracting
  correctly, which is checked on every call.
- A position with no section is placed if exactly one spot has its number, and is otherwise refused.
  One with a section is placed if that section has the number, and nowhere else.
- The old figure and the adjustments add up to the new figure. Each adjustment is the size of the
  jump at a real break or junction, or is twice a leg or twice the old figure, where subtraction had
  the sign wrong.

## What's only tested
Reading positions in C, splitting off a section's name, reading the CSV files, that an explanation
lists each crossing once and with the right sign, and the reports' wording and counts. Distances and
ambiguity are also compared with a model that paces out random maps a yard at a time.
