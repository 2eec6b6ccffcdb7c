#!/bin/sh
# Runs the built program, $PROGRAM, on a plan of 2,000 short jobs and 10,000 assets on 40 sections.
set -eu
. "$(dirname "$0")/expect_exit.sh"

# Every section is 1,760 yards, with a gap of 6 chains after it. A job of 50 yards starts every 35
# yards, so each shares 15 with the next. There's an asset every 7 yards, which makes 8 on a job.
awk 'function post(yards) { return int(yards / 1760) "m " int(yards % 1760 / 22) "ch " (yards % 22) "yd" }
function along(yards) { return post(yards + 132 * int(yards / 1760)) }
BEGIN {
  print "section,from,to,follows,leaves" > "map.csv"
  for (i = 0; i < 40; i++) {
    print "S" i "," post(1892 * i) "," post(1892 * i + 1760) "," (i ? "S" (i - 1) : "") "," > "map.csv"
  }

  print "job,from,to" > "works.csv"
  for (n = 0; n < 2000; n++) print "J" n "," along(35 * n) "," along(35 * n + 50) > "works.csv"
  print "asset,position" > "assets.csv"
  for (n = 0; n < 10000; n++) print "A" n "," along(7 * n) > "assets.csv"
}'

started=$(date +%s)
expect_exit 0 plan map.csv works.csv assets.csv > out
test $(($(date +%s) - started)) -le 5

# The assets stop 22 yards before the last job does, so it has only 5.
test "$(grep -c '^  at ' out)" = 15997
test "$(grep -c '^  shares ' out) $(grep -c '^  shares 0ch 15yd (15 yd) ' out)" = '3998 3998'
test "$(tail -n 7 out)" = 'No job covers:
  42m 56ch 11yd in S39 to 42m 74ch in S39: 17ch 11yd (385 yd)

Jobs added up: 56m 65ch 10yd (100,000 yd)
Track covered: 39m 62ch 11yd (70,015 yd)
Track not covered: 17ch 11yd (385 yd)
Rows refused and left out: 0'

# A plan that couldn't be written mustn't look like a success.
if [ -w /dev/full ]; then expect_exit 3 plan map.csv works.csv assets.csv > /dev/full; fi
