#!/bin/sh
# Runs each example at its real size, and checks that it settles and that its pictures can be read.
set -eu
. "$(dirname "$0")/helpers.sh"

examples=$(dirname "$0")/../examples

# The results are saved in a folder that's named for the example.
expect_settled() {
  expect_exit 0 "$PROGRAM" "$examples/$1.tank" --out "$1"
  grep -q '^Settled' printed || fail "$1 didn't settle"
}

expect_spots() {
  expect_settled "$1"
  found=$(tail -n +2 "$1/calm-spots.csv" | wc -l)
  [ "$found" -eq "$2" ] || fail "$1: expected $2 calm spots, but got $found"
}

# The default frequency is 10 Hz, so the run's length in periods is ten times its last second.
expect_settled_within() {
  expect_settled "$1"
  awk -v most="$2" '/^Average/ { periods = 10 * $(NF - 1) }
    END { exit !(0 < periods && periods <= most) }' printed ||
    fail "$1 took over $2 periods: $(cat printed)"
}

expect_spots two-slits 4
expect_spots one-slit 2
expect_spots two-drippers 7
expect_spots lens 8
expect_spots mirror 4
expect_spots refraction 0

# These two would ring for ever if their waves didn't die away.
expect_settled_within glass-block 250
expect_settled_within young 100

# Paths from the two slits differ by a half and one and a half wavelengths at these heights.
heights=$(tail -n +2 young/calm-spots.csv | awk -F, '{ printf "%.0f ", $4 }')
[ "$heights" = '1 14 26 39 ' ] || fail "young: got calm spots at y = $heights"

# Other programs' XML parser and zlib have to accept each picture.
python3 - ./*/*.svg <<'PYTHON'
import base64, struct, sys, zlib
from xml.dom import minidom

for name in sys.argv[1:]:
    images = minidom.parse(name).getElementsByTagName("image")
    assert len(images) == 2, name
    for image in images:
        png = base64.b64decode(image.getAttribute("href").split(",")[1], validate=True)
        chunks, at = {}, 8
        while at < len(png):
            end = at + 8 + struct.unpack_from(">I", png, at)[0]
            assert zlib.crc32(png[at + 4:end]) == struct.unpack_from(">I", png, end)[0], name
            chunks[png[at + 4:at + 8]] = png[at + 8:end]
            at = end + 4
        width, height = struct.unpack_from(">II", chunks[b"IHDR"])
        assert len(zlib.decompress(chunks[b"IDAT"])) == (width + 1) * height, name
PYTHON
