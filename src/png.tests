import codec

const palette: List<Color> =
  List.filled_by(256, i => Color { red: u8(i), green: 0, blue: u8(255 - i) })

// The expected bytes were made with another program's zlib.
test "a small picture matches a known file" {
  file = encode([[1, 2, 3], [4, 5, 255]], palette)
  expect file.size == 856
  expect codec.hex(file.first_items(33))
    == "89504e470d0a1a0a0000000d4948445200000003000000020803000000aaaa9628"
  expect codec.hex(file.last_items(47))
    == "dd2e65fd00000013494441547801010800f7ff00010203000405ff013f010f5d2f86d70000000049454e44ae426082"
}

test "only the last block is marked as the last" {
  expect zlib_stored(List.filled(65_535, u8(7)))[2..7] == [1, 255, 255, 0, 0]
  stream = zlib_stored(List.filled(65_536, u8(7)))
  expect stream[2..7] == [0, 255, 255, 0, 0]
  expect stream[65_542..65_548] == [1, 1, 0, 254, 255, 7]
}

expect adler32("Wikipedia") == 0x11e60398
expect adler32(List.filled(70_000, u8(255))) == 0x2a286e81
