#!/bin/sh
# Editing files that hold only a rating can all have the same bytes. Looking through all of them for
# each edit would take minutes here, and the run should take about a second.
set -eu
. "$(dirname "$0")/helpers.sh"

listing() {
  awk -v prefix="$1" -v count="$2" 'BEGIN {
    print "path,size,checksum"
    for (i = 1; i <= count; i++) printf "%s%d.CR3,30,%x\n%s%d.xmp,5,ee\n", prefix, i, i, prefix, i
    for (i = 1; i <= count; i++) printf "loose/%s%d.xmp,5,ee\n", prefix, i
  }'
}

listing IMG_ 20000 > card.csv
listing smith- 200000 > backup.csv
expect_exit 0 timeout 45 "$PROGRAM" card.csv --backup backup.csv
grep -qxF 'card.csv: SAFE TO WIPE' out

# Every edit but one is rejected alone, so each has to be found by its name.
listing IMG_ 100000 | grep -v '^loose/' > card.csv
grep -v '\.xmp,' card.csv > backup.csv
grep -v -e '\.CR3,' -e '^IMG_7\.xmp,' card.csv > rejects.csv
expect_exit 1 timeout 45 "$PROGRAM" card.csv --backup backup.csv --rejects rejects.csv
test "$(grep '\.xmp' out)" = '    IMG_7.xmp (no backup)'

# A second card's edits have overwritten all of the first's, and all have the same bytes.
edited() {
  awk -v first_id="$1" -v checksum="$2" -v day="$3" 'BEGIN {
    print "path,size,checksum,modified"
    for (i = 1; i <= 100000; i++) {
      printf "%d.CR3,30,%x,\n%d.xmp,5,%s,2026-06-%d 10:00:00\n", i, first_id + i, i, checksum, day
    }
  }'
}

edited 0 e1 21 > card.csv
edited 100000 e2 22 > second.csv
edited 0 e2 22 > backup.csv
cp second.csv rejects.csv
expect_exit 1 timeout 45 "$PROGRAM" card.csv second.csv --backup backup.csv --rejects rejects.csv
test "$(grep -c '\.xmp (no backup)$' out)" = 100000
grep -qxF 'Can be reused: second.csv' out
