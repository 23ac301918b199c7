#!/bin/sh
# Tests the built program on real folders, and compares its listings with the system's own tools.
set -eu
. "$(dirname "$0")/helpers.sh"

expect_refusal() {
  cause=$1
  shift
  expect_exit 2 "$PROGRAM" "$@"
  test ! -s out
  expect_text err "$cause"
}

mkdir -p card/DCIM drive/smith links
seq 500000 > card/DCIM/1.CR3
TZ=UTC touch -t 202606201430.05 card/DCIM/1.CR3
cp card/DCIM/1.CR3 drive/smith/x.CR3
mkfifo card/pipe
ln -s /dev/zero card/endless

for algorithm in md5 sha1 sha256; do
  expect_exit 0 env TZ=Asia/Tokyo "$PROGRAM" --list card --checksum $algorithm
  checksum=$(${algorithm}sum < card/DCIM/1.CR3 | cut -d ' ' -f 1)
  printf '%s\n' path,size,checksum,camera,captured,shot,modified \
    "DCIM/1.CR3,3388895,$checksum,,,,2026-06-20 14:30:05Z" | diff - out
done

expect_exit 0 "$PROGRAM" card --backup drive

# A listing may come through a pipe, or be kept in a folder that's being read.
expect_exit 0 sh -c '"$0" --list drive | "$0" card --backup /dev/stdin' "$PROGRAM"
"$PROGRAM" --list card > drive/card.csv
expect_exit 0 "$PROGRAM" drive/card.csv --backup drive

if [ -w /dev/full ]; then
  expect_exit 3 sh -c '"$0" --list card > /dev/full' "$PROGRAM"
fi

# A link is followed only if it's on the command line.
ln -s ../card links/card
ln -s ../card/DCIM links/dcim
ln -s ../card/DCIM/1.CR3 links/1.CR3
ln -s drive to-drive
expect_exit 1 "$PROGRAM" card --backup links --rejects links
expect_exit 0 "$PROGRAM" card --backup to-drive
expect_exit 0 "$PROGRAM" links/card --backup drive
expect_refusal "can't be both" card --backup links/card
expect_refusal overlap card --backup drive --rejects links/dcim
expect_refusal overlap links/card --backup "$PWD"

# Some disks can't hold a name that isn't UTF-8.
mkdir odd
if touch "odd/$(printf 'a\377')" 2> /dev/null; then expect_refusal "(its name)" --list odd; fi

# A video that's still being copied, for as long as the run lasts.
mkdir video shoot
truncate -s 512M video/1.MP4
(expect_refusal changed --list video) &
reader=$!
while kill -0 $reader 2> /dev/null; do echo >> video/1.MP4; sleep 0.01; done
wait $reader

# A large shoot.
seq 20000 | (cd shoot && split -l 1 -a 4)
cp -R shoot drive/shoot
expect_exit 0 "$PROGRAM" shoot --backup drive
grep -qF '20,000 backed up' out
