import random
import ./plain { Image, Style, decode }

// Builds a file from its chunks' names and bodies, without the program's own writer.
fn file_of(chunks: [(Str, List<u8>)]) -> List<u8> {
  var file = signature.list()
  for (name, body) in chunks {
    file.put_be32(u32(body.size))
    file.extend(concat([name, body]))
    file.put_be32(crc.crc32(0, concat([name, body])))
  }

  file
}

fn header_of(width: u32, height: u32, depth: u8, color: u8, interlacing: u8 = 0) -> List<u8> {
  concat([width.be_bytes(), height.be_bytes(), [depth, color, 0, 0, interlacing]])
}

fn png_of(header: [u8], rows: [u8], extra: [(Str, List<u8>)] = []) -> List<u8> {
  var chunks: List<(Str, List<u8>)> = [("IHDR", header.list())]
  chunks.extend(extra)
  data = gzip.compress(rows, :zlib)
  chunks.extend([("IDAT", data[..3].list()), ("IDAT", data[3..].list()), ("IEND", [])])
  file_of(chunks)
}

fn pixels_of(file: [u8]) -> List<u32> { Image.of(decode(file).picture).pixels }
fn grays(levels: [u8]) -> List<u32> { levels.map(level => rgba(level, level, level, 255)) }

test "each filter, worked by hand" {
  rows: List<u8> = [0, 10, 20, 30, 1, 5, 5, 250, 2, 1, 1, 1, 3, 10, 10, 10, 4, 7, 1, 1]
  expect pixels_of(png_of(header_of(3, 5, 8, 0), rows))
    == grays([10, 20, 30, 5, 10, 4, 6, 11, 5, 13, 22, 23, 20, 23, 24])
}

test "gray at each depth, with a clear level" {
  expect pixels_of(png_of(header_of(3, 1, 1, 0), [0, 0b1010_0000])) == grays([255, 0, 255])
  expect pixels_of(png_of(header_of(3, 1, 2, 0), [0, 0b0110_1100])) == grays([85, 170, 255])
  expect pixels_of(png_of(header_of(3, 1, 4, 0), [0, 0x1f, 0x20], [("tRNS", [0, 2])]))
    == grays([17, 255]) + [rgba(34, 34, 34, 0)]
  expect pixels_of(png_of(header_of(2, 1, 8, 4), [1, 9, 8, 1, 1]))
    == [rgba(9, 9, 9, 8), rgba(10, 10, 10, 9)]
}

test "a palette, whose alphas may stop short" {
  extra: List<(Str, List<u8>)> = [("PLTE", [1, 2, 3, 4, 5, 6]), ("tRNS", [7])]
  expect pixels_of(png_of(header_of(2, 1, 2, 3), [0, 0b0100_0000], extra))
    == [rgba(4, 5, 6, 255), rgba(1, 2, 3, 7)]
  expect decode(png_of(header_of(1, 1, 8, 3), [0, 2], extra)) fails :damaged
}

test "color, with a clear color or with alpha" {
  expect pixels_of(
    png_of(header_of(2, 1, 8, 2), [1, 1, 2, 3, 1, 1, 1], [("tRNS", [0, 2, 0, 3, 0, 4])])
  ) == [rgba(1, 2, 3, 255), rgba(2, 3, 4, 0)]
  expect pixels_of(png_of(header_of(1, 1, 8, 6), [0, 1, 2, 3, 4])) == [rgba(1, 2, 3, 4)]
}

test "white is clear if it's given as 0xffff" {
  file =
    png_of(header_of(2, 1, 8, 2), [0, 255, 255, 255, 1, 2, 3], [("tRNS", List.filled(6, u8(255)))])
  expect pixels_of(file) == [rgba(255, 255, 255, 0), rgba(1, 2, 3, 255)]
}

test "only the bits that a pixel has count in a clear color" (clear: [u16; 3]) {
  (color, depth) = each((u8(0), 1), (u8(0), 2), (u8(0), 4), (u8(0), 8), (u8(2), 8))
  samples = clear[..if color == 0 { 1 } else { 3 }]
  alphas = samples.flat_map(sample => sample.be_bytes().list())

  // The first row has the clear color, and the second differs in each sample's lowest bit.
  rows = [0, 1].flat_map(flip => {
    [u8(0)] + samples.map(sample => u8.wrap((Int(sample) ^ flip) << (8 - depth)))
  })

  file = png_of(header_of(1, 2, u8(depth), color), rows, [("tRNS", alphas)])
  expect pixels_of(file).map(pixel => pixel >> 24) == [0, 255]
}

// The pass of each pixel, as the specification draws it.
const adam7 = [
  "16462646", "77777777", "56565656", "77777777", "36463646", "77777777", "56565656", "77777777",
]

test "interlaced pictures of every small size" {
  (width, height) = (each(1..12), each(1..12))
  var rows = List<u8>()
  for pass in "1234567".bytes {
    for y in 0..height {
      row = List.filled_by(width, x => x).filter(x => adam7[y % 8][x % 8] == pass)
      if row.size > 0 { rows.extend([u8(0)] + row.map(x => u8(y * width + x))) }
    }
  }

  expect pixels_of(png_of(header_of(u32(width), u32(height), 8, 0, 1), rows))
    == grays(List.filled_by(width * height, i => u8(i)))
}

test "an interlaced picture with alpha" {
  expect pixels_of(png_of(header_of(2, 1, 8, 6, 1), [0, 1, 2, 3, 4, 0, 5, 6, 7, 8]))
    == [rgba(1, 2, 3, 4), rgba(5, 6, 7, 8)]
}

test "chunks about color are kept, and other optional ones are skipped" {
  extra: List<(Str, List<u8>)> = [("tEXt", [1]), ("gAMA", [0, 0, 1, 2]), ("iCCP", [3])]
  expect decode(png_of(header_of(1, 1, 8, 2), [0, 0, 0, 0], extra)).color_chunks
    == file_of(extra[1..])[8..]
  expect decode(png_of(header_of(1, 1, 8, 0), [0, 0], extra)).color_chunks
    == file_of(extra[1..2])[8..]
}

test "unused bytes after the compressed pixels are ignored" (unused: List<u8>) {
  data = gzip.compress([0, 7, 9], :zlib) + unused
  expect pixels_of(file_of([("IHDR", header_of(2, 1, 8, 0)), ("IDAT", data), ("IEND", [])]))
    == grays([7, 9])
}

test "each kind of file that's refused" {
  expect decode("GIF89a") fails :not_png
  expect decode(png_of(header_of(8193, 1, 8, 0), [])) fails :too_large
  expect decode(png_of(header_of(1, 1, 16, 0), [0, 0, 0])) fails :too_deep
  expect decode(png_of(header_of(1, 1, 8, 0), [0, 0], [("NEWS", [])])) fails :unknown_chunk
  for header in [
    header_of(0, 1, 8, 0),
    header_of(1, 1, 3, 0),
    header_of(1, 1, 4, 2),
    header_of(1, 1, 8, 5),
  ] {
    expect decode(png_of(header, [0, 0])) fails :damaged
  }

  // Too few pixels, too many, and an unknown filter.
  rows: List<List<u8>> = [[0], [0, 0, 0], [5, 0]]
  for row in rows {
    expect decode(png_of(header_of(1, 1, 8, 0), row)) fails :damaged
  }
}

test "a file that's cut short or has any byte changed is refused" {
  var file = png_of(header_of(2, 1, 8, 0), [0, 1, 2])
  for size in 8..file.size { expect decode(file[..size]) fails :truncated }
  file[each(0..file.size)] ^= 1
  expect decode(file) fails _
}

// The checksums are right here, so that the damage gets past them.
test "any header and rows are either read or refused" (
  shape: [u8; 5],
  rows: List<u8>,
  palette: List<u8>,
  alphas: List<u8>,
) {
  header =
    header_of(shape[0] % 4, shape[1] % 3, u8(1) << (shape[2] % 5), shape[3] % 7, shape[4] % 2)
  for size in 0..=min(rows.size, 30) {
    _ = decode(png_of(header, rows[..size], [("PLTE", palette), ("tRNS", alphas)])) catch _ {}
  }
}

test "what's written reads back the same" (colors: List<u32>, columns: u8, has_alpha: Bool) {
  all = [u32(0xff00_0000)]
    + colors.map(color => if has_alpha { color } else { color | 0xff00_0000 })
  width = 1 + Int(columns) % all.size
  height = all.size / width
  source = Image { width, height, pixels: all[..width * height].list() }
  color_chunks = file_of([("sRGB", [0])])[8..].list()
  whole = Png { picture: source.picture(), color_chunks }
  expect decode(plain.encode(whole, if has_alpha { 4 } else { 3 })) == whole
}

fn file_for(source: Image, has_alpha: Bool) -> List<u8> {
  plain.encode(Png { picture: source.picture() }, if has_alpha { 4 } else { 3 })
}

test "drawings and scans read back the same" (style: Style, numbers: [u8; 3]) {
  source = plain.drawing(1 + 2 * Int(numbers[0]), 1 + Int(numbers[1]) % 24, style, numbers[2])
  expect decode(file_for(source, style is :clear or numbers[2] % 2 == 0)).picture
    == source.picture()
}

test "so do runs of every length" {
  pixels = List.filled_by(400 * 400, i => rgba(u8(i / 400 % 2), u8(i % 400 > i / 400), 0, 255))
  source = Image { width: 400, height: 400, pixels }
  expect decode(file_for(source, each(false, true))).picture == source.picture()
}

test "so do the widest rows, over several chunks, and with the largest sums" {
  var source = plain.noise(8192, 10, 1)
  source.pixels[..8192].fill(rgba(255, 255, 255, 255))
  expect decode(file_for(source, each(false, true))).picture == source.picture()
}

test "flat colors and fine grain are written compactly" {
  expect file_for(plain.drawing(640, 200, :flat, 3), false).size < 2_000
  expect file_for(plain.drawing(640, 200, :grainy, 3), false).size < 640 * 200 * 3 / 2
}

test "only the spans that changed are read" (seed: u8, width: u8, channels: Channels) {
  var source = Image {
    width: 1 + Int(width),
    height: 9,
    pixels: List.filled(9 + 9 * Int(width), u32(0)),
  }

  var writer = Writer(source.width, source.height, channels, []), file = List<u8>()
  var rng = random.new(seed), row = List.filled(4 * source.width.round_up(32), u8(0))
  for y in 0..source.height {
    var changed = List<Span>()
    for x in 0..source.width by 32 {
      if y > 0 and rng.below(2) == 0 { continue }
      for i in x..x + 32 {
        row.store_le32(4 * i, (row.load_le32(4 * i) +% u32(rng.below(8) / 7 + y % 2)) | 0xff00_0000)
      }

      Span.add_tile(edit changed, x)
    }

    for x in 0..source.width { source.pixels[y * source.width + x] = row.load_le32(4 * x) }
    writer.add_row(row, changed, bytes => file.extend(bytes))
  }

  writer.finish(bytes => file.extend(bytes))
  expect Image.of(decode(file).picture) == source
}
