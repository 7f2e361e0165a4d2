// Writes just enough PNG to look at a picture. It doesn't compress.
import crc { crc32 }
import sharpcorners { Image }

pub fn encode(image: Image) -> List<u8> {
  var header = List<u8>()
  header.put_be32(u32(image.width))
  header.put_be32(u32(image.height))
  header.extend([8, 6, 0, 0, 0])  // 8 bits each of red, green, blue and alpha

  var rows = List<u8>()
  for row in image.rgba().chunks(4 * image.width) {
    rows.push(0)  // no filter
    rows.extend(row)
  }

  var file: List<u8> = [0x89, 'P', 'N', 'G', '\r', '\n', 0x1a, '\n']
  add_chunk(edit file, "IHDR", header)
  add_chunk(edit file, "IDAT", zlib_stored(rows))
  add_chunk(edit file, "IEND", [])
  file
}

fn add_chunk(edit file: List<u8>, name: Str, contents: [u8]) {
  file.put_be32(u32(contents.size))
  file.extend(name)
  file.extend(contents)
  file.put_be32(crc32(crc32(0, name), contents))
}

fn zlib_stored(bytes: [u8]) -> List<u8> {
  var stream: List<u8> = [0x78, 0x01]
  for start in 0..bytes.size by 0xffff {
    size = min(bytes.size - start, 0xffff)
    stream.push(u8(start + size == bytes.size))
    stream.put_le16(u16(size))
    stream.put_le16(~u16(size))
    stream.extend(bytes[start..start + size])
  }

  var sum: u32 = 1, sum_of_sums: u32 = 0
  for byte in bytes {
    sum = (sum + byte) % 65_521
    sum_of_sums = (sum_of_sums + sum) % 65_521
  }

  stream.put_be32((sum_of_sums << 16) | sum)
  stream
}
