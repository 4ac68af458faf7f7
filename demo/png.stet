// Writes a picture as a PNG file, without compressing it.

import crc
import heatmap { Picture }

pub fn encode(picture: Picture) -> List<u8> {
  var header = List<u8>()
  header.put_be32(u32(picture.width))
  header.put_be32(u32(picture.height))
  header.extend([8, 6, 0, 0, 0])  // RGBA, with 8 bits for each.

  var rows = List<u8>()
  for row in picture.rgba.chunks(picture.width * 4) {
    rows.push(0)  // The row isn't filtered.
    rows.extend(row)
  }

  var file: List<u8> = [0x89, 'P', 'N', 'G', '\r', '\n', 0x1a, '\n']
  add_chunk(edit file, "IHDR", header)
  add_chunk(edit file, "IDAT", as_zlib(rows))
  add_chunk(edit file, "IEND", [])
  file
}

fn add_chunk(edit file: List<u8>, name: Str, body: [u8]) {
  file.put_be32(u32(body.size))
  file.extend(name)
  file.extend(body)
  file.put_be32(crc.crc32(crc.crc32(0, name), body))
}

// Wraps bytes in zlib's stored blocks, followed by an empty last block and their Adler-32 checksum.
fn as_zlib(bytes: [u8]) -> List<u8> {
  var out: List<u8> = [0x78, 0x01]
  for block in bytes.chunks(0xffff) {
    out.push(0)
    out.put_le16(u16(block.size))
    out.put_le16(~u16(block.size))
    out.extend(block)
  }

  out.extend([1, 0, 0, 0xff, 0xff])

  var low = 1, high = 0
  for byte in bytes {
    low = (low + byte) % 65_521
    high = (high + low) % 65_521
  }

  out.put_be32(u32(high * 65_536 + low))
  out
}
