// Pictures in memory.
import ./group

// Enough for an 8K screen. F32 still places a point to 1/256 of a pixel at this size.
pub const max_extent = 8192

pub type Extent = Int where 1 <= it <= max_extent

// Red, green and blue, and then perhaps alpha.
pub type Channels = Int where 3 <= it <= 4

// The pixels are in reading order.
pub data Picture { width: Extent, height: Extent, channels: Channels, bytes: List<u8> }
  where bytes.size == channels * width * height

// A channel of the pixel at (x, y). Without an alpha channel, every pixel is opaque.
pub spec fn Picture.channel(self, x: Int, y: Int, channel: Int) -> u8? {
  if channel < @channels { @bytes.get(@channels * (y * @width + x) + channel) } else { 255 }
}

// Whether `pixels` starts with the picture's row `y`, with 4 bytes for each pixel.
pub spec fn Picture.has_row(self, y: Int, pixels: [u8]) -> Bool {
  pixels.size >= 4 * @width and every i in 0..4 * @width { pixels[i] == @channel(i / 4, y, i % 4) }
}

// Leaves out the alpha channel if every pixel is opaque.
pub fn Picture.without_idle_alpha(take self) -> Picture {
  if @channels == 3 or not are_opaque(@bytes) { return self }
  Picture { width, height, bytes: all, .. } = take self
  var bytes = all
  for i in 1..width * height { bytes.store_le32(3 * i, bytes.load_le32(4 * i)) }
  bytes.truncate(3 * width * height)
  bytes.shrink_to_fit()
  Picture { width, height, channels: 3, bytes }
}

simd fn are_opaque(bytes: [u8]) -> Bool {
  for some_bytes in bytes.chunks(4096) {
    var common = u32.max_value()
    for i in 0..some_bytes.size / 4 { common &= some_bytes.load_le32(4 * i) }
    if common < 0xff00_0000 { return false }
  }

  true
}

// Copies a row into `pixels`, with 4 bytes for each.
pub simd fn Picture.copy_row(self, y: Int, edit pixels: [u8]) {
  claim @has_row(y, pixels)

  row = @bytes.chunk(y, @channels * @width)
  if @channels == 4 {
    pixels[..row.size].copy_from(row)
    return
  }

  grouped = max(row.size - 16, 0) / 48 * 16
  for x in 0..grouped by 16 {
    invariant is_widened(row, x, pixels)

    var widened = [u8(0); 64]
    from = group.load(row[3 * x..], 0)
    for k in 0..64 {
      widened[k] = if k % 4 == 3 { 255 } else { from[k - k / 4] }
    }

    group.store(widened, 4, x, edit pixels)
    prove is_widened(row, x + 16, pixels)
  }

  for x in grouped..@width {
    pixels[4 * x..4 * x + 4].copy_from([row[3 * x], row[3 * x + 1], row[3 * x + 2], 255])
  }
}

// Whether the first `count` pixels of an opaque row have been copied.
spec fn is_widened(row: [u8], count: Int, pixels: [u8]) -> Bool {
  4 * count <= pixels.size and 3 * count <= row.size and every i in 0..4 * count {
    pixels[i] == if i % 4 == 3 { 255 } else { row[i - i / 4] }
  }
}

// From its lowest byte up, a pixel has red, green, blue and alpha.
pub fn rgba(red: u8, green: u8, blue: u8, alpha: u8) -> u32 {
  u32(red) | (u32(green) << 8) | (u32(blue) << 16) | (u32(alpha) << 24)
}

// How far to go from one pixel to another, in 256ths.
pub type Weight = u32 where it <= 256

// Mixes two channels at a time, each in 16 bits of a word. No sum can wrap or carry into the next
// channel, so the wrapping operators only spare vector code its guards.
pub inline fn mix(a: u32, b: u32, weight: Weight) -> u32 {
  rest = 256 - weight
  even = (a & 0x00ff_00ff) *% rest +% (b & 0x00ff_00ff) *% weight +% 0x0080_0080
  odd = ((a >> 8) & 0x00ff_00ff) *% rest +% ((b >> 8) & 0x00ff_00ff) *% weight +% 0x0080_0080
  ((even >> 8) & 0x00ff_00ff) | (odd & 0xff00_ff00)
}

// Undoes `group.premultiply`, for a pixel that it made or any mix of those.
pub fn unpremultiply(pixel: u32) -> u32 {
  [red, green, blue, alpha] = pixel.le_bytes()
  if alpha == 0 or alpha == 255 { return pixel }
  rgba(unscale(red, alpha), unscale(green, alpha), unscale(blue, alpha), alpha)
}

fn unscale(color: u8, alpha: u8) -> u8 {
  require color <= alpha, alpha > 0

  u8((u32(color) * 255 + u32(alpha) / 2) / u32(alpha))
}
