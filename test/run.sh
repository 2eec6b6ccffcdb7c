#!/bin/sh
# Runs the built program, $PROGRAM, on a map of 1,000 sections and on 20,000 jobs and assets.
set -eu
. "$(dirname "$0")/expect_exit.sh"

# Every section is a mile of track. The breaks alternate between a gap of 6 chains and a repeat of
# 2, so each section starts 86 or 78 chains after the last.
awk 'function post(chains) { return int(chains / 80) "m " (chains % 80) "ch" }
BEGIN {
  print "section,from,to,follows,leaves" > "map.csv"
  for (i = 0; i < 1000; i++) {
    start[i] = i ? start[i - 1] + (i % 2 ? 86 : 78) : 0
    print "S" i "," post(start[i]) "," post(start[i] + 80) "," (i ? "S" (i - 1) : "") "," > "map.csv"
  }

  print "job,from,to" > "works.csv"
  print "asset,position" > "assets.csv"
  print "asset,position,section" > "named.csv"
  for (n = 0; n < 20000; n++) {
    i = n % 997
    print "J" n "," post(start[i] + 40) "," post(start[i + 3] + 40) > "works.csv"
    print "A" n "," post(start[n % 10] + 40) > "assets.csv"
    print "N" n "," post(start[n % 10] + 1) ",S" (n % 10) > "named.csv"
  }
  print "Repeated," post(start[2] + 1) > "assets.csv"
  print "Removed," post(start[999] - 1) "," > "named.csv"
}'

expect_exit 0 distance map.csv 0m '1025m 02ch' > out
test "$(sed -n 2p out)" = '  1000m 00ch (1,760,000 yd), was 1025m 02ch (1,804,044 yd)'
test "$(grep -c ' gap: ' out) $(grep -c ' repeat: ' out)" = '500 499'

expect_exit 0 works map.csv works.csv > out
test "$(grep -c '^  3m 00ch (5,280 yd), was ' out)" = 20000

expect_exit 1 assets map.csv assets.csv > out
test "$(tail -n 1 out)" = '2000 unchanged, 18000 changed, 1 refused'

# Many of these are in repeats, and so need their section column. The last is in the last gap.
expect_exit 1 assets map.csv named.csv > out
test "$(tail -n 1 out)" = '2000 unchanged, 18000 changed, 1 refused'
grep -q ' is in the gap between 1023m 76ch in S998 and 1024m 02ch in S999$' out

# With no capitals in the map's joins or the register's section cells, the report is the same.
mv out expected
sed 's/,S/,s/' map.csv > small_map.csv
sed 's/,S/,s/' named.csv > small_named.csv
expect_exit 1 assets small_map.csv small_named.csv > out
cmp expected out

# A report that couldn't be written mustn't look like a success.
if [ -w /dev/full ]; then expect_exit 3 distance map.csv 0m 1m > /dev/full; fi
