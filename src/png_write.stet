// Writes PNG files with 8 bits a channel.
part of png

// Without `has_alpha`, the picture has to be opaque.
pub fn encode(source: Picture, has_alpha: Bool, color_chunks: [u8] = []) -> List<u8> {
  color: ColorType = if has_alpha { :rgb_alpha } else { :rgb }
  var header = List<u8>()
  header.put_be32(u32(source.width))
  header.put_be32(u32(source.height))
  header.extend([8, color.code, 0, 0, 0])

  var file = signature.list()
  add_chunk(edit file, "IHDR", header)
  file.extend(color_chunks)
  add_chunk(edit file, "IDAT", gzip.compress(filtered_rows(source, color.channels), :zlib, :fast))
  add_chunk(edit file, "IEND", [])
  file
}

fn add_chunk(edit file: List<u8>, name: Str, body: [u8]) {
  file.put_be32(u32(body.size))
  start = file.size
  file.extend(name)
  file.extend(body)
  file.put_be32(crc.crc32(0, file[start..]))
}

// Stores each row as its difference from the one above, which is quick and suits flat drawings.
simd fn filtered_rows(source: Picture, channels: Int) -> List<u8> {
  size = source.width * channels
  var stored = List<u8>()
  stored.reserve(source.height * (1 + size))

  // Each pixel is stored as four bytes, so with three channels the last needs one to spare.
  var row = List.filled(size + 1, u8(0)), above = copy row
  for pixels in source.pixels.chunks(source.width) {
    swap(edit row, edit above)
    for x, pixel in pixels { row.store_le32(x * channels, pixel) }
    stored.push(u8(Int(Filter.up)))
    for i in 0..size { stored.push(row[i] -% above[i]) }
  }

  stored
}
