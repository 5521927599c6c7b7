// Writes PNG files with 8 bits a channel, a row at a time.
part of png

import masks
import ./adler { Adler }
import ./deflate { Stream }
import ./group
import ./picture { Channels }
import ./square { tile_size }
import ./strip { Span }

// About how much goes in each chunk of pixels.
const piece_size = 32 * 1024

pub type Writer {
  width: Extent,
  channels: Channels,
  stream: Stream,
  checksum: Adler = Adler(),
  start: List<u8>,     // what comes before the pixels, until it's written
  above: List<u8>,     // the last row's pixels
  filtered: List<u8>,  // the row as it's stored, and room for 64 zeros after it
  starts: List<u16>,   // the pixels that aren't stored the same as the one to their left
}

// With 3 channels, the picture has to be opaque.
pub fn Writer.new(width: Extent, height: Extent, channels: Channels, color_chunks: [u8]) -> Writer {
  color: ColorType = if channels == 4 { :rgb_alpha } else { :rgb }
  var start = signature.list()
  size = concat([u32(width).be_bytes(), u32(height).be_bytes()])
  write_chunk("IHDR", concat([size, [8, color.code, 0, 0, 0]]), bytes => start.extend(bytes))
  start.extend(color_chunks)

  padded = width.round_up(tile_size)
  Writer {
    width,
    channels,
    stream: Stream(channels, width, piece_size),
    start,
    above: List.filled(4 * padded, u8(0)),
    filtered: List.filled(4 * padded + 64, u8(0)),
    starts: List.filled(padded + 8, u16(0)),
  }
}

fn write_chunk<E>(name: Str, body: [u8], write: fn([u8]) fails E) {
  write(u32(body.size).be_bytes())
  write(name)
  write(body)
  write(crc.crc32(crc.crc32(0, name), body).be_bytes())
}

// Adds a row that has 4 bytes for each pixel, and is a whole number of tiles wide. Outside the
// `changed` spans it has to be the same as the last row, or zeros if it's the first. Some of the
// file may be passed to `write`.
pub fn Writer.add_row<E>(edit self, pixels: [u8], changed: [Span], write: fn([u8]) fails E) {
  @compress(pixels, changed)
  if @stream.piece().size >= piece_size { @write_piece(write) }
}

// Passes on the rest of the file, once all the rows have been added.
pub fn Writer.finish<E>(edit self, write: fn([u8]) fails E) {
  @stream.finish(@checksum.value())
  @write_piece(write)
  write_chunk("IEND", [], write)
}

fn Writer.write_piece<E>(edit self, write: fn([u8]) fails E) {
  write(@start.take())
  write_chunk("IDAT", @stream.piece(), write)
  @stream.take_piece()
}

// A drawing's row is stored as its difference from the one above, which is mostly runs of zeros.
// Grain has no runs, and its differences are smaller from the average of above and left.
fn Writer.compress(edit self, pixels: [u8], changed: [Span]) {
  (size, padded_size) = (@width * @channels, @width.round_up(tile_size) * @channels)
  if @is_grainy(pixels, changed) {
    filter = u8(Int(Filter.average))
    @filter_by_average(pixels)
    @filtered[size..padded_size + 64].fill(0)
    @checksum.add_row(filter, @filtered, size, [Span.whole(@width)], @channels)
    @stream.add_bytes(filter, @filtered[..size])
  } else {
    filter = u8(Int(Filter.up))
    runs = @filter_by_above(pixels, changed)
    @filtered[size..padded_size + 64].fill(0)
    @checksum.add_row(filter, @filtered, size, changed, @channels)
    @stream.add_runs(filter, @filtered, @starts[..runs], @width)
  }
}

// Guesses from a few pixels whether most would start a run. Either answer gives a correct file.
fn Writer.is_grainy(self, pixels: [u8], changed: [Span]) -> Bool {
  if @width < 2 or 2 * changed.sum(span => Int(span.end) - span.start) < @width { return false }
  var starts = 0
  for i in 0..16 {
    at = 4 * ((2 * i + 1) * (@width - 1) / 32)
    (now, before) = (pixels.load_le64(at), @above.load_le64(at))
    starts += Int(u32.wrap(now) -% u32.wrap(before) != u32(now >> 32) -% u32(before >> 32))
  }

  starts >= 10
}

simd fn Writer.filter_by_average(edit self, pixels: [u8]) {
  size = 4 * @width.round_up(tile_size)
  if @channels == 3 {
    by_average(3, pixels[..size], edit @above[..size], edit @filtered)
  } else {
    by_average(4, pixels[..size], edit @above[..size], edit @filtered)
  }
}

inline fn by_average(channels: Channels, pixels: [u8], edit above: [u8], edit filtered: [u8]) {
  require above.size == pixels.size, filtered.size >= pixels.size + 64

  var before = [u8(0); 64]
  for i in 0..pixels.size / 64 {
    (now, up) = (group.load(pixels, 16 * i), group.load(above, 16 * i))
    left = group.left_of(now, before)
    var difference = [u8(0); 64]
    for k in 0..64 {
      difference[k] = now[k] -% u8((u16(left[k]) + u16(up[k])) >> 1)
    }

    group.store(now, 4, 16 * i, edit above)
    group.store(difference, channels, 16 * i, edit filtered)
    before = now
  }
}

// For each mask of 8 pixels, the positions of its bits.
const bit_positions = positions_of_bits()

fn positions_of_bits() -> [[u16; 8]; 256] {
  var positions = [[u16(0); 8]; 256]
  for mask in 0..256 {
    for i, bit in [0, 1, 2, 3, 4, 5, 6, 7].filter(bit => (mask >> bit) & 1 == 1) {
      positions[mask][i] = u16(bit)
    }
  }

  positions
}

// Filters the spans, and notes the pixels that start runs. Returns how many there are.
simd fn Writer.filter_by_above(edit self, pixels: [u8], spans: [Span]) -> Size {
  var count = 1
  @filtered[..4].fill(0)
  for span in spans {
    (from, to, at) = (4 * Int(span.start), 4 * Int(span.end), @channels * span.start)
    edit above = @above[from..to]
    edit filtered = @filtered[at..at + to - from + 64]
    count += if @channels == 3 {
      by_above(3, span, pixels[from..to], edit above, edit filtered, edit @starts[count..])
    } else {
      by_above(4, span, pixels[from..to], edit above, edit filtered, edit @starts[count..])
    }
  }

  while @starts[count - 1] >= @width { count -= 1 }
  count
}

// The slices start at the span.
inline fn by_above(
  channels: Channels,
  span: Span,
  pixels: [u8],
  edit above: [u8],
  edit filtered: [u8],
  edit starts: [u16],
) -> Size {
  require above.size == pixels.size, filtered.size >= pixels.size + 64

  // The row's first pixel is always a start, and has been counted.
  var before = [u8(0); 64], count: Size = 0, xs = [span.start; 8], allowed = ~u16(span.start == 0)
  for i in 0..pixels.size / 64 {
    (now, up) = (group.load(pixels, 16 * i), group.load(above, 16 * i))
    var difference = [u8(0); 64]
    for k in 0..64 { difference[k] = now[k] -% up[k] }
    group.store(now, 4, 16 * i, edit above)
    group.store(difference, channels, 16 * i, edit filtered)

    left = group.left_of(difference, before)
    mask = allowed & masks.bitmask_x16(k => difference.load_le32(4 * k) != left.load_le32(4 * k))
    (low, high) = (u8.wrap(mask), u8(mask >> 8))
    edit found = starts[count..count + 16]
    for k in 0..8 { found[k] = bit_positions[low][k] +% xs[k] }
    for k in 0..8 {
      found[low.count_ones() + k] = bit_positions[high][k] +% xs[k] +% 8
    }

    for k in 0..8 { xs[k] +%= 16 }
    (before, count, allowed) = (difference, count + mask.count_ones(), 0xffff)
  }

  // A run of zeros starts after the span, unless it ended with one.
  group.store([0; 64], 4, 0, edit filtered[pixels.size / 4 * channels..])
  starts[count] = span.end
  count + Int(before.load_le32(60) != 0)
}

// Passes a whole picture's file to `write`, a piece at a time.
pub fn encode<E>(source: Png, channels: Channels, write: fn([u8]) fails E) {
  require channels >= source.picture.channels

  // The writer is given the picture's size and color chunks, and each of its rows in turn.
  claim before Writer.new(width, height, with_channels, colors) {
    width == source.picture.width
      and height == source.picture.height
      and with_channels == channels
      and colors == source.color_chunks
  }

  claim before Writer.add_row(_, pixels, changed, _) {
    source.picture.has_row(Writer.add_row.calls.size, pixels)
      and changed is [span]
      and span.start == 0
      and span.end >= source.picture.width
  }

  claim before Writer.finish(_, _) { Writer.add_row.calls.size == source.picture.height }
  claim if succeeds { Writer.finish returned _ }

  Picture { width, height, .. } = source.picture
  var writer = Writer(width, height, channels, source.color_chunks)
  var row = List.filled(4 * width.round_up(tile_size), u8(0))
  for y in 0..height {
    invariant Writer.add_row.calls.size == y

    source.picture.copy_row(y, edit row)
    writer.add_row(row, [Span.whole(width)], write)
  }

  writer.finish(write)
}
