#!/bin/sh
# Runs each example at its real size, and checks that it settles and that its pictures can be read.
set -eu

project=$(dirname "$0")/..

expect_spots() {
  "$PROGRAM" "$project/examples/$1.tank" --out "$1" > out
  grep -q '^Settled' out || { echo "$1 didn't settle"; exit 1; }
  found=$(tail -n +2 "$1/calm-spots.csv" | wc -l)
  [ "$found" -eq "$2" ] || { echo "$1: expected $2 calm spots, but got $found"; exit 1; }
}

expect_spots two-slits 4
expect_spots one-slit 2
expect_spots two-drippers 7
expect_spots lens 8
expect_spots mirror 4
expect_spots refraction 0

# Other programs' XML parser and zlib have to accept each picture.
python3 - ./*/*.svg <<'PYTHON'
import base64, struct, sys, zlib
from xml.dom import minidom

for name in sys.argv[1:]:
    images = minidom.parse(name).getElementsByTagName("image")
    assert len(images) == 2, name
    for image in images:
        png = base64.b64decode(image.getAttribute("href").split(",")[1], validate=True)
        chunks, at = {}, 8
        while at < len(png):
            end = at + 8 + struct.unpack_from(">I", png, at)[0]
            assert zlib.crc32(png[at + 4:end]) == struct.unpack_from(">I", png, end)[0], name
            chunks[png[at + 4:at + 8]] = png[at + 8:end]
            at = end + 4
        width, height = struct.unpack_from(">II", chunks[b"IHDR"])
        assert len(zlib.decompress(chunks[b"IDAT"])) == (width + 1) * height, name
PYTHON
