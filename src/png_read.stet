// Reads any PNG with up to 8 bits a channel. A deeper one is refused, since the first and last
// frames couldn't equal it.
part of png

import crc
import cursor
import gzip
import ./picture { Extent, rgba }

pub table Error | message: Str {
  not_png       | "it isn't a PNG file"
  truncated     | "the PNG file is cut short"
  damaged       | "the PNG file is damaged"
  too_large     | "it's more than 8192 pixels wide or high"
  too_deep      | "it has 16 bits a channel, and frames have 8, so save it with 8"
  unknown_chunk | "the PNG file needs an extension that this program doesn't have"
}

Error is Shown {
  fn text(self) -> Text { @message }
}

table ColorType | code: u8 | channels: Int | min_depth: Int {
  gray          | 0        | 1             | 1
  rgb           | 2        | 3             | 8
  indexed       | 3        | 1             | 1
  gray_alpha    | 4        | 2             | 8
  rgb_alpha     | 6        | 4             | 8
}

type Depth = Int where it is 1 | 2 | 4 | 8

data Header { width: Extent, height: Extent, depth: Depth, color: ColorType, is_interlaced: Bool }

// `whole` has the chunk's length and checksum too.
data Chunk { name: [u8], body: [u8], whole: [u8] }

// What's needed from a file, so that the file can be dropped before its pixels take up memory.
pub type Packed { header: Header, colors: Colors, compressed: List<u8>, color_chunks: List<u8> }

pub fn Packed.read(file: [u8]) -> Packed fails Error {
  chunks = read_chunks(file)
  header = read_header(chunks[0])
  var compressed = List<u8>(), color_chunks = List<u8>()
  compressed.reserve_exact(file.size)
  for chunk in chunks[1..] {
    match chunk.name.utf8() else fail :damaged {
      "IDAT" => compressed.extend(chunk.body)
      "PLTE" | "IEND" => {}
      "gAMA" | "cHRM" | "sRGB" | "cICP" => color_chunks.extend(chunk.whole)

      // Frames are in color, and a profile for gray isn't valid there.
      "iCCP" => if header.color is not :gray | :gray_alpha { color_chunks.extend(chunk.whole) }

      // A small first letter says that the chunk can be skipped.
      else => if chunk.name[0] is not 'a'..='z' { fail :unknown_chunk }
    }
  }

  colors = Colors(header, body_of(chunks, "PLTE"), body_of(chunks, "tRNS"))
  Packed { header, colors, compressed, color_chunks }
}

// Returns the chunks up to and including IEND.
fn read_chunks(file: [u8]) -> List<Chunk> fails Error {
  var input = cursor.new(file.strip_prefix(signature) else fail :not_png), chunks = List<Chunk>()
  loop {
    size = input.rest.be32(0) else fail :truncated
    whole = input.bytes(Int(size) + 12) catch _ { fail :truncated }
    checked = whole[4..whole.size - 4]
    if crc.crc32(0, checked) != whole.load_be32(whole.size - 4) { fail :damaged }
    chunks.push(Chunk { name: checked[..4], body: checked[4..], whole })
    if checked.starts_with("IEND") { return chunks }
  }
}

fn body_of(chunks: [Chunk], name: Str) -> [u8] {
  chunks.first_where(chunk => chunk.name == name.bytes)?.body else []
}

fn read_header(chunk: Chunk) -> Header fails Error {
  if chunk.name != "IHDR".bytes or chunk.body.size != 13 { fail :damaged }
  (width, height) = (chunk.body.load_be32(0), chunk.body.load_be32(4))
  [depth, color_code, 0, 0, interlacing] = chunk.body[8..] else fail :damaged
  color = ColorType.all.first_where(color => color.code == color_code) else fail :damaged
  if width == 0 or height == 0 or depth < color.min_depth or interlacing > 1 { fail :damaged }
  if depth == 16 { fail :too_deep }
  Header {
    width: Extent.of(width) else fail :too_large,
    height: Extent.of(height) else fail :too_large,
    depth: Depth.of(depth) else fail :damaged,
    color,
    is_interlaced: interlacing == 1,
  }
}

// What turns samples into pixels. Gray is read through a palette too. `clear` is the one color of
// an RGB picture that's to be seen through.
data Colors { palette: List<u32> = [], clear: u32? = none }

// A clear color has 16 bits for each sample, of which only as many count as the picture has.
fn Colors.new(header: Header, palette: [u8], alphas: [u8]) -> Colors fails Error {
  match header.color {
    :indexed => {
      if palette.size % 3 != 0 { fail :damaged }
      Colors {
        palette: List.filled_by(palette.size / 3, i => {
          rgba(palette[3 * i], palette[3 * i + 1], palette[3 * i + 2], alphas.get(i) else 255)
        }),
      }
    }
    :gray => {
      white = (1 << header.depth) - 1
      clear = alphas.be16(0).map(sample => Int(sample) & white)
      Colors {
        palette: List.filled_by(white + 1, i => {
          level = u8(i * 255 / white)
          rgba(level, level, level, if clear == i { 0 } else { 255 })
        }),
      }
    }
    :rgb if alphas is [_, red, _, green, _, blue] => Colors { clear: rgba(red, green, blue, 255) }
    :rgb | :gray_alpha | :rgb_alpha => Colors {}
  }
}

// A file stores its pixels in passes. Each has every `dx`th pixel of every `dy`th row, from (x, y).
data Pass { x: Int, y: Int, dx: Int, dy: Int }

const interlaced_passes = [
  Pass { x: 0, y: 0, dx: 8, dy: 8 },
  Pass { x: 4, y: 0, dx: 8, dy: 8 },
  Pass { x: 0, y: 4, dx: 4, dy: 8 },
  Pass { x: 2, y: 0, dx: 4, dy: 4 },
  Pass { x: 0, y: 2, dx: 2, dy: 4 },
  Pass { x: 1, y: 0, dx: 2, dy: 2 },
  Pass { x: 0, y: 1, dx: 1, dy: 2 },
]

// Returns the passes that have any pixels.
fn Header.passes(self) -> List<Pass> {
  if not @is_interlaced { return [Pass { x: 0, y: 0, dx: 1, dy: 1 }] }
  interlaced_passes.filter(pass => pass.x < @width and pass.y < @height)
}

fn Header.columns(self, pass: Pass) -> Int { (@width - pass.x).ceil_div(pass.dx) }
fn Header.rows(self, pass: Pass) -> Int { (@height - pass.y).ceil_div(pass.dy) }

// This leaves out the filter's byte, which comes before each row.
fn Header.row_bytes(self, pass: Pass) -> Int {
  (@columns(pass) * @color.channels * @depth).ceil_div(8)
}

// The picture has an alpha channel only if it needs one.
pub fn Packed.unpack(take self) -> Png fails Error {
  Packed { header, colors, compressed, color_chunks } = take self
  size = header.passes().sum(pass => header.rows(pass) * (1 + header.row_bytes(pass)))
  var stored = inflate(compressed, size)
  unfilter_rows(header, edit stored)

  Header { width, height, color, .. } = header
  is_ready = color is :rgb | :rgb_alpha and colors.clear is none and not header.is_interlaced
  picture = if is_ready {
    Picture { width, height, channels: color.channels, bytes: stored }
  } else {
    Picture { width, height, channels: 4, bytes: read_pixels(header, colors, stored) }
  }

  Png { picture: picture.without_idle_alpha(), color_chunks }
}

fn inflate(take compressed: List<u8>, size: Int) -> List<u8> fails Error {
  stored = gzip.decompress(compressed, size, :zlib, allow_trailing_data: true) catch _ {
    fail :damaged
  }

  if stored.size != size { fail :damaged }
  stored
}

// Undoes the filters in place, and closes the gaps that their bytes leave.
fn unfilter_rows(header: Header, edit stored: List<u8>) fails Error {
  var from = 0, to = 0
  for pass in header.passes() {
    size = header.row_bytes(pass)
    var row = List.filled(size + unfilter.spare_bytes, u8(0)), above = copy row, packed = copy row
    for _ in 0..header.rows(pass) {
      swap(edit row, edit above)
      filter = Filter.all.get(Int(stored[from])) else fail :damaged
      packed[..size].copy_from(stored[from + 1..from + 1 + size])
      unfilter.row(filter, header.color.channels, packed, above, edit row)
      stored[to..to + size].copy_from(row[..size])
      (from, to) = (from + 1 + size, to + size)
    }
  }

  stored.truncate(to)
}

// Returns 4 bytes for each pixel, from the unfiltered rows of any kind of file.
fn read_pixels(header: Header, colors: Colors, rows: [u8]) -> List<u8> fails Error {
  var bytes = List.filled(4 * header.width * header.height, u8(0)), at = 0
  for pass in header.passes() {
    for y in pass.y..header.height by pass.dy {
      row = rows[at..at + header.row_bytes(pass)]
      at += row.size
      for i in 0..header.columns(pass) {
        bytes.store_le32(
          4 * (y * header.width + pass.x + i * pass.dx),
          pixel_at(header, colors, row, i),
        )
      }
    }
  }

  bytes
}

inline fn pixel_at(header: Header, colors: Colors, row: [u8], i: Int) -> u32 fails Error {
  match header.color {
    :gray | :indexed => {
      bit = i * header.depth
      sample = (Int(row[bit / 8]) >> (8 - header.depth - bit % 8)) & ((1 << header.depth) - 1)
      colors.palette.get(sample) else fail :damaged
    }
    :gray_alpha => rgba(row[2 * i], row[2 * i], row[2 * i], row[2 * i + 1])
    :rgb => {
      pixel = rgba(row[3 * i], row[3 * i + 1], row[3 * i + 2], 255)
      if colors.clear == pixel { pixel & 0x00ff_ffff } else { pixel }
    }
    :rgb_alpha => row.load_le32(4 * i)
  }
}
