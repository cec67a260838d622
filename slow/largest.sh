#!/bin/sh
# Runs the largest grid that's allowed until it settles, and then for a timed exposure.
# That takes 3 to 10 minutes and 1.4 GB.
# Usage: PROGRAM=tmp/main slow/largest.sh
set -eu

folder=$(mktemp -d)
trap 'rm -r "$folder"' EXIT

printf 'tank 396 by 396\ndripper 194,198\ndripper 202,198\nline 0,300 396,300\n' > "$folder/in"
echo 'exposure 1' >> "$folder/in"
"$PROGRAM" "$folder/in" --out "$folder/out"
grep -q '^Grid  *3960 by 3960' "$folder/out/report.txt"
grep -q '^Settled' "$folder/out/report.txt"
grep -q '^8 calm spots' "$folder/out/report.txt"
grep -q '^Average  *10 drip periods' "$folder/out/report.txt"
