#!/bin/sh
# Checks two large cards against a backup of many weddings. Both cameras use the same file numbers
# in the same seconds. Set FRAMES for a larger backup, which has three files for each frame.
set -eu
. "$(dirname "$0")/helpers.sh"

awk -v frames="${FRAMES:-100000}" '
function row(file, path, size, id, camera, frame, day) {
  printf "%s,%d,%064x,%s,2026-06-20 %02d:%02d:%02d.%d5,2026-07-%02d 12:00:00\n", path, size, id,
    camera, int(frame / 36000) % 24, int(frame / 600) % 60, int(frame / 10) % 60, frame % 10, day > file
}
function exposure(file, name, raw_size, raw_id, edit_id, day) {
  if (raw_size) row(file, name ".CR3", raw_size, raw_id, camera, frame, 1)
  row(file, name ".JPG", 9000000, id + 1, camera, frame, 1)
  row(file, name ".xmp", 4000, edit_id, camera, frame, day)
}
BEGIN {
  split("A.csv B.csv backup.csv rejects.csv", names)
  for (n in names) print "path,size,checksum,camera,captured,modified" > names[n]
  for (i = 0; i < frames; i++) {
    camera = i % 2 ? "B" : "A"; frame = int(i / 2); id = 10 * (i + 1)
    on_card = sprintf("DCIM/%dCANON/IMG_%04d", 100 + int(frame / 9999), frame % 9999 + 1)
    if (frame < 12000) exposure(camera ".csv", on_card, 30000000, id, id + 2, 2)
    renamed = "weddings/" i
    if (i % 10 == 0) exposure("rejects.csv", renamed, 30000000, id, id + 2, 2)
    else if (i == 1) exposure("backup.csv", renamed, 0, 0, id + 2, 2)
    else if (i == 3) exposure("backup.csv", renamed, 1048576, id + 3, id + 2, 2)
    else if (i == 5) exposure("backup.csv", renamed, 30000000, id, id + 3, 1)
    else exposure("backup.csv", renamed, 30000000, id, id + 2, 2)
  }
}'

cat > expected <<'END'
A.csv: SAFE TO WIPE
  12,000 exposures, 12,000 originals: 9,600 backed up, 2,400 rejected, 0 at risk

B.csv: DO NOT WIPE
  12,000 exposures, 12,000 originals: 11,998 backed up, 0 rejected, 2 at risk
  Missing originals:
    DCIM/100CANON/IMG_0001.CR3 (its preview is backed up as weddings/1.JPG)
  Truncated uploads:
    DCIM/100CANON/IMG_0002.CR3 -> weddings/3.CR3 (1,048,576 of 30,000,000 bytes)
  Edits newer than their backups:
    DCIM/100CANON/IMG_0003.xmp -> weddings/5.xmp

Can be reused: A.csv
Keep for now:  B.csv
END

expect_exit 1 "$PROGRAM" A.csv B.csv --backup backup.csv --rejects rejects.csv
diff expected out
