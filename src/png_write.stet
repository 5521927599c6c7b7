// Writes PNG files with 8 bits a channel, a row at a time.
part of png

import masks
import ./adler { Adler }
import ./deflate { Stream }
import ./group
import ./picture { Channels }
import ./square { tile_size }
import ./strip { Span }

// About how much is written at once. It's small enough to stay in the cache until then.
const piece_size = 128 * 1024

pub type Writer {
  width: Extent,
  channels: Channels,
  stream: Stream,
  checksum: Adler = Adler(),
  output: List<u8>,    // whole chunks that are yet to be passed on
  above: List<u8>,     // the last row's pixels
  filtered: List<u8>,  // the row as it's stored, and room for 64 zeros after it
  starts: List<u16>,   // the pixels that aren't stored the same as the one to their left
}

// With 3 channels, the picture has to be opaque.
pub fn Writer.new(width: Extent, height: Extent, channels: Channels, color_chunks: [u8]) -> Writer {
  color: ColorType = if channels == 4 { :rgb_alpha } else { :rgb }
  var output = signature.list()
  size = concat([u32(width).be_bytes(), u32(height).be_bytes()])
  add_chunk(edit output, "IHDR", concat([size, [8, color.code, 0, 0, 0]]))
  output.extend(color_chunks)

  padded = width.round_up(tile_size)
  Writer {
    width,
    channels,
    stream: Stream(channels, width, min(piece_size, 8 * (width + 32) * height)),
    output,
    above: List.filled(4 * padded, u8(0)),
    filtered: List.filled(4 * padded + 64, u8(0)),
    starts: List.filled(padded + 8, u16(0)),
  }
}

fn add_chunk(edit file: List<u8>, name: Str, body: [u8]) {
  file.put_be32(u32(body.size))
  start = file.size
  file.extend(name)
  file.extend(body)
  file.put_be32(crc.crc32(0, file[start..]))
}

// Adds a row that has 4 bytes for each pixel, and is a whole number of tiles wide. Outside the
// `changed` spans it has to be the same as the last row, or zeros if it's the first. Some of the
// file may be passed to `write`.
pub fn Writer.add_row<E>(edit self, pixels: [u8], changed: [Span], write: fn([u8]) fails E) {
  @compress(pixels, changed)
  if @stream.piece().size >= piece_size {
    @end_chunk()
    write(@output)
    @output.clear()
  }
}

// Passes on the rest of the file, once all the rows have been added.
pub fn Writer.finish<E>(edit self, write: fn([u8]) fails E) {
  @stream.finish(@checksum.value())
  @end_chunk()
  add_chunk(edit @output, "IEND", [])
  write(@output)
}

fn Writer.end_chunk(edit self) {
  add_chunk(edit @output, "IDAT", @stream.piece())
  @stream.take_piece()
}

// A drawing's row is stored as its difference from the one above, which is mostly runs of zeros.
// Grain has no runs, and its differences are smaller from the average of above and left.
fn Writer.compress(edit self, pixels: [u8], changed: [Span]) {
  size = @width * @channels
  if @is_grainy(pixels, changed) {
    filter = u8(Int(Filter.average))
    @filter_by_average(pixels)
    @filtered[size..].fill(0)
    @checksum.add_row(filter, @filtered, size, [Span.whole(@width)], @channels)
    @stream.add_bytes(filter, @filtered[..size])
  } else {
    filter = u8(Int(Filter.up))
    runs = @filter_by_above(pixels, changed)
    @filtered[size..].fill(0)
    @checksum.add_row(filter, @filtered, size, changed, @channels)
    @stream.add_runs(filter, @filtered, @starts[..runs], @width)
  }
}

// Guesses from a few pixels whether most would start a run. Either answer gives a correct file.
fn Writer.is_grainy(self, pixels: [u8], changed: [Span]) -> Bool {
  if @width < 2 or 2 * changed.sum(span => Int(span.end) - span.start) < @width { return false }
  var starts = 0
  for i in 0..16 {
    at = 4 * ((2 * i + 1) * (@width - 1) / 32)
    (now, before) = (pixels.load_le64(at), @above.load_le64(at))
    starts += Int(u32.wrap(now) -% u32.wrap(before) != u32(now >> 32) -% u32(before >> 32))
  }

  starts >= 10
}

simd fn Writer.filter_by_average(edit self, pixels: [u8]) {
  var before = [u8(0); 64]
  for x in 0..@width by 16 {
    (now, above) = (group.load(pixels, x), group.load(@above, x))
    left = group.left_of(now, before)
    var difference = [u8(0); 64]
    for k in 0..64 {
      difference[k] = now[k] -% u8((u16(left[k]) + u16(above[k])) >> 1)
    }

    group.store(now, 4, x, edit @above)
    group.store(difference, @channels, x, edit @filtered)
    before = now
  }
}

// For each mask of 8 pixels, the positions of its bits.
const bit_positions = positions_of_bits()

fn positions_of_bits() -> [[u16; 8]; 256] {
  var positions = [[u16(0); 8]; 256]
  for mask in 0..256 {
    for i, bit in [0, 1, 2, 3, 4, 5, 6, 7].filter(bit => (mask >> bit) & 1 == 1) {
      positions[mask][i] = u16(bit)
    }
  }

  positions
}

// Filters the spans, and notes the pixels that start runs. Returns how many there are.
simd fn Writer.filter_by_above(edit self, pixels: [u8], spans: [Span]) -> Size {
  var count = 1
  @filtered[..4].fill(0)
  for span in spans {
    var before = [u8(0); 64]
    for x in span.start..span.end by 16 {
      (now, above) = (group.load(pixels, x), group.load(@above, x))
      var difference = [u8(0); 64]
      for k in 0..64 { difference[k] = now[k] -% above[k] }
      group.store(now, 4, x, edit @above)
      group.store(difference, @channels, x, edit @filtered)

      // The first pixel is always a start, and has been counted.
      left = group.left_of(difference, before)
      differs = masks.bitmask_x16(k => difference.load_le32(4 * k) != left.load_le32(4 * k))
      mask = differs & ~u16(x == 0)
      edit starts = @starts[count..count + 16]
      (low, high) = (u8.wrap(mask), u8(mask >> 8))
      for k in 0..8 { starts[k] = bit_positions[low][k] +% x }
      for k in 0..8 {
        starts[low.count_ones() + k] = bit_positions[high][k] +% (x +% 8)
      }

      count += mask.count_ones()
      before = difference
    }

    // A run of zeros starts after the span, unless it ended with one.
    group.store([0; 64], 4, 0, edit @filtered[@channels * span.end..])
    @starts[count] = span.end
    count += Int(before.load_le32(60) != 0)
  }

  while @starts[count - 1] >= @width { count -= 1 }
  count
}

// Passes a whole picture's file to `write`, a piece at a time.
pub fn encode<E>(source: Png, channels: Channels, write: fn([u8]) fails E) {
  require channels >= source.picture.channels

  Picture { width, height, .. } = source.picture
  var writer = Writer(width, height, channels, source.color_chunks)
  var row = List.filled(4 * width.round_up(tile_size), u8(0))
  for y in 0..height {
    source.picture.copy_row(y, edit row)
    writer.add_row(row, [Span.whole(width)], write)
  }

  writer.finish(write)
}
