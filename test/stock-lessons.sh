#!/bin/sh
# Runs the examples that would ring for ever if their waves didn't die away.
set -eu

project=$(dirname "$0")/..

# The default frequency is 10 Hz, so the run's length in periods is ten times its last second.
expect_settled_within() {
  "$PROGRAM" "$project/examples/$1.tank" --out "$1" > out
  grep -q '^Settled' out || { echo "$1 didn't settle"; exit 1; }
  awk -v most="$2" '/^Average/ { periods = 10 * $(NF - 1) } END { exit !(0 < periods && periods <= most) }' out ||
    { echo "$1 took over $2 periods: $(cat out)"; exit 1; }
}

expect_settled_within glass-block 250
expect_settled_within young 100

# Paths from the two slits differ by a half and one and a half wavelengths at these heights.
heights=$(tail -n +2 young/calm-spots.csv | awk -F, '{ printf "%.0f ", $4 }')
[ "$heights" = '1 14 26 39 ' ] || { echo "young: got calm spots at y = $heights"; exit 1; }
