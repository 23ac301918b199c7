#!/bin/sh
# Lists a video of over 4 GiB. Run it in an empty folder, with PROGRAM set to the built program.
set -eu

mkdir video
truncate -s 4294967297 video/1.MP4
"$PROGRAM" --list video > out
grep -qF "1.MP4,4294967297,fbb82f7b353676bb562eb82157fcf0ea42c36492ca13ee56dbf82c08b6802c5c," out
