// Writes a PNG with a palette, for an SVG picture to hold. The pixels aren't compressed.
import crc

pub data Color { red: u8, green: u8, blue: u8 }

const max_block_bytes = 65_535

// Each pixel is an index into the palette. The first row is the top one.
pub fn encode(rows: [List<u8>], palette: [Color]) -> List<u8> {
  require not rows.is_empty(), rows.all(row => row.size == rows[0].size), palette.size == 256

  var header = List<u8>()
  header.put_be32(u32(rows[0].size))
  header.put_be32(u32(rows.size))
  header.extend([8, 3, 0, 0, 0])  // This means 8 bits a pixel, with a palette, and not interlaced.

  var scanlines = List<u8>()
  for row in rows {
    scanlines.push(0)  // The row isn't filtered.
    scanlines.extend(row)
  }

  var colors = List<u8>()
  for color in palette { colors.extend([color.red, color.green, color.blue]) }

  var file: List<u8> = [0x89, 'P', 'N', 'G', '\r', '\n', 0x1a, '\n']
  add_chunk(edit file, "IHDR", header)
  add_chunk(edit file, "PLTE", colors)
  add_chunk(edit file, "IDAT", zlib_stored(scanlines))
  add_chunk(edit file, "IEND", [])
  file
}

fn add_chunk(edit file: List<u8>, kind: Str, body: [u8]) {
  file.put_be32(u32(body.size))
  file.extend(kind)
  file.extend(body)
  file.put_be32(crc.crc32(crc.crc32(0, kind), body))
}

fn zlib_stored(bytes: [u8]) -> List<u8> {
  var stream: List<u8> = [0x78, 0x01]
  for start in 0..bytes.size by max_block_bytes {
    block = bytes[start..].first_items(max_block_bytes)
    stream.push(if start + block.size == bytes.size { 1 } else { 0 })
    stream.put_le16(u16(block.size))
    stream.put_le16(~u16(block.size))
    stream.extend(block)
  }

  stream.put_be32(adler32(bytes))
  stream
}

fn adler32(bytes: [u8]) -> u32 {
  var low: u32 = 1, high: u32 = 0
  for byte in bytes {
    low = (low + byte) % 65_521
    high = (high + low) % 65_521
  }

  (high << 16) | low
}
