#!/bin/sh
# Tests the output and exit codes of the built program.
set -eu
. "$(dirname "$0")/helpers.sh"

printf 'path,size,checksum\nIMG_1.CR3,30,a1\n' > card.csv
printf 'path,size,checksum\nsmith-1.CR3,30,a1\n' > whole.csv
printf 'path,size,checksum\nIMG_1.CR3,30,b2\n' > other.csv

expect_exit 0 "$PROGRAM" card.csv --backup whole.csv
expect_text out 'card.csv: SAFE TO WIPE'

expect_exit 1 "$PROGRAM" card.csv --backup other.csv
expect_text out 'card.csv: DO NOT WIPE'

# Two checksums that differ only in the last of 128 digits.
printf 'path,size,checksum\nIMG_1.RAF,30,f%0127d\n' 1 > long.csv
printf 'path,size,checksum\nIMG_1.RAF,30,f%0127d\n' 2 > near.csv
expect_exit 1 "$PROGRAM" long.csv --backup near.csv

# A script mustn't wipe a card on a report that nobody could read.
if [ -w /dev/full ]; then
  expect_exit 3 sh -c '"$0" card.csv --backup whole.csv > /dev/full' "$PROGRAM"
  expect_text err 'the report is incomplete'
fi

ln -s card.csv link.csv
expect_exit 2 "$PROGRAM" card.csv --backup link.csv
expect_text err "can't be both"

expect_exit 0 "$PROGRAM" --help
expect_text out usage
