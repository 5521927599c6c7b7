// Pictures that are laid out to be sampled between their pixels.
//
// The arithmetic is `picture.mix` of each channel, in a form that takes two vector instructions.
// Those need signed colors, and weights that fit in a byte. So a channel c is kept as 127 - c, and
// a weight of 256 is given as 255, which `mix_pairs` rounds to the same answer.
import ./field { Offsets }
import ./flats { Flats, cell_bits }
import ./group
import ./picture { Channels, Extent, Picture, Weight, max_extent }

// The texels are premultiplied. A sample loads 8 bytes from a row and from the one below, even at
// an edge, where their weight is 0. So there's a spare row and a few more bytes at the end.
pub type Texture {
  pub readonly width: Extent,
  pub readonly height: Extent,
  pub readonly channels: Channels,
  texels: List<u8>,
  flats: Flats,
}
  claim @texels.size == @channels * @width * (@height + 1) + spare_bytes

const spare_bytes = 64

// Turns a channel into the form that it's kept in, and back.
const flip: u8 = 127

// Makes it in the picture's own memory, unless that lacks an alpha channel that's asked for.
pub fn Texture.new(take source: Picture, channels: Channels) -> Texture {
  require channels >= source.channels
  claim result.width == source.width, result.height == source.height, result.channels == channels

  (width, height) = (source.width, source.height)
  var texels = if channels > source.channels { with_alpha(source) } else { take source.bytes }
  spare = channels * width + spare_bytes
  texels.reserve_exact(spare)
  texels.grow_by(spare, 0)
  convert(channels, edit texels)
  Texture { width, height, channels, flats: Flats(width, height, channels, texels), texels }
}

fn with_alpha(source: Picture) -> List<u8> {
  var bytes = List.filled(4 * source.width * source.height, u8(0))
  for y in 0..source.height { source.copy_row(y, edit bytes.chunk(y, 4 * source.width)) }
  bytes
}

// The last few bytes are left out, but they're spare ones.
simd fn convert(channels: Channels, edit texels: [u8]) {
  for x in 0..texels.size / 64 * 16 by 16 {
    var pixels = group.load(texels, x)
    if channels == 4 { pixels = group.premultiply(pixels) }
    for k in 0..64 { pixels[k] ^= flip }
    group.store(pixels, 4, x, edit texels)
  }
}

pub fn Texture.has_flats(self) -> Bool { not @flats.is_empty() }

// Returns the color of every sample between the least and the greatest offsets from (0, 0), in each
// picture, if each has only one there.
pub inline fn flat_colors(
  first: Texture,
  second: Texture,
  least: Offsets,
  greatest: Offsets,
) -> (u32, u32)? {
  var lows = [i32(0); 4], highs = [i32(0); 4]
  for k in 0..4 {
    // This allows for the rounding in `to_256ths` and in stepping across a patch, which may be one
    // that's four times as wide as the part in question.
    margin = 0.125
      + (least[k].abs() + greatest[k].abs()) * (1.0 / 32768.0)
      + (greatest[k] - least[k]) * (1.0 / 2048.0)
    last = i32(if k % 2 == 0 { first.width - 1 } else { first.height - 1 })
    lows[k] = min(i32((least[k] - margin).to_int_clamped(0, max_extent)), last) >> cell_bits
    highs[k] =
      min(i32((greatest[k] + margin + 1.0).to_int_clamped(0, max_extent)), last) >> cell_bits
  }

  in_first = try first.flats.color_of(lows[0], lows[1], highs[0], highs[1])
  in_second = try second.flats.color_of(lows[2], lows[3], highs[2], highs[3])
  mask: u32 = if first.channels == 3 { 0xff7f_7f7f } else { 0x7f7f_7f7f }
  (in_first ^ mask, in_second ^ mask)
}

// Returns the texels, and the same from a row further down. One bounds check then covers both.
pub inline fn Texture.rows(self) -> Rows {
  stride = @channels * @width
  size = @texels.size - stride
  Rows { above: @texels[..size], below: @texels[stride..][..size] }
}

pub type Rows { above: [u8], below: [u8] }

// Pixels are sampled in blocks of 8 by 8, a row at a time. Each pixel has a sample from the first
// picture and then one from the second.
pub const block_size = 8
pub const row_samples = 2 * block_size
const block_samples = row_samples * block_size

pub type BlockRow = Int where 0 <= it < block_size

// Where a block's samples are: the first byte of each one's top left texel, and the weights of the
// texels to its left, to its right, above it and below it.
pub data Spots {
  starts: [u32; block_samples] = [0; block_samples],
  weights: [Bytes64; block_size] = [[0; 64]; block_size],
}

// For each of a block's samples, 8 bytes from its start and 8 from the row below.
pub data Texels {
  above: [u8; 8 * block_samples] = [0; 8 * block_samples],
  below: [u8; 8 * block_samples] = [0; 8 * block_samples],
}

type Bytes64 = [u8; 64]

// A point that's outside the picture gets the color of the nearest edge.
pub inline fn Texture.locate(
  self,
  row: BlockRow,
  xs: [F32; row_samples],
  ys: [F32; row_samples],
  edit spots: Spots,
) {
  (last_x, last_y) = (F32(@width - 1), F32(@height - 1))
  var wholes = [u32(0); row_samples], fractions = [u32(0); row_samples]
  for k in 0..row_samples {
    (x, y) = (to_256ths(xs[k], last_x), to_256ths(ys[k], last_y))
    wholes[k] = ((x >> 8) & 0xffff) | ((y <<% 8) & 0xffff_0000)
    fractions[k] = (x & 255) | ((y & 255) << 16)
  }

  // One instruction does both products if they're of i16s, and the widest row fits only negated.
  (column_step, row_step) = (i16(-@channels), i16(-@channels * @width))
  var halves = [i16(0); 32], steps = [i16(0); 32], weights = [u16(0); 32]
  for k in 0..32 {
    halves[k] = i16.wrap(wholes[k / 2] >> (16 * (k % 2)))
    steps[k] = if k % 2 == 0 { column_step } else { row_step }
    weights[k] = u16.wrap(fractions[k / 2] >> (16 * (k % 2)))
  }

  for k in 0..row_samples {
    back = i32(halves[2 * k]) * i32(steps[2 * k]) +% i32(halves[2 * k + 1]) * i32(steps[2 * k + 1])
    spots.starts[row_samples * row + k] = u32.wrap(0 -% back)
  }

  for k in 0..32 {
    weights[k] = (weights[k] <<% 8) +% (256 -% max(weights[k], 1))
  }

  for k in 0..64 {
    spots.weights[row][k] = u8.wrap(weights[k / 2] >> (8 * (k % 2)))
  }
}

// Clamps a coordinate, and rounds it to 256ths of a pixel, which it leaves in the low 24 bits. From
// 2^15 to 2^16, F32s are 1/256 apart, so adding 2^15 does that in one instruction.
inline fn to_256ths(coordinate: F32, last: F32) -> u32 {
  above_zero = if coordinate > 0.0 { coordinate } else { 0.0 }
  inside = if above_zero < last { above_zero } else { last }
  (inside + 32768.0).bits()
}

// Starts loading the texels of `count` of a row's pixels, or those that are `onward` bytes after
// them in each picture. The pixels are staggered from row to row, so that they reach most of the
// block's cache lines whichever way it's turned.
pub inline fn Spots.prefetch(
  self,
  row: BlockRow,
  count: Int,
  onward: (Int, Int),
  first: Rows,
  second: Rows,
) {
  for i in 0..count {
    k = row_samples * row + 2 * ((3 * row + i * block_size / count + count) % block_size)
    first.below.prefetch(@starts[k] + onward.0)
    second.below.prefetch(@starts[k + 1] + onward.1)
  }
}

// How many bytes it is in each picture from the left of this block to the right of another.
pub inline fn Spots.span_to(self, other: Spots) -> (Int, Int) {
  (left, right) = (4 * row_samples, 5 * row_samples - 2)
  (Int(other.starts[right]) - @starts[left], Int(other.starts[right + 1]) - @starts[left + 1])
}

pub inline fn Spots.fetch(self, first: Rows, second: Rows, edit texels: Texels) {
  last = min(min(first.above.size, first.below.size), min(second.above.size, second.below.size)) - 8
  var furthest: u32 = 0
  for i in 0..block_samples {
    invariant every j in 0..i { @starts[j] <= furthest }

    furthest = max(furthest, @starts[i])
  }

  if furthest > last { panic("every spot is inside the pictures") }

  for k in 0..block_samples by 8 {
    @fetch_pixel(k, first, second, edit texels)
    @fetch_pixel(k + 2, first, second, edit texels)
    @fetch_pixel(k + 4, first, second, edit texels)
    @fetch_pixel(k + 6, first, second, edit texels)
  }
}

inline fn Spots.fetch_pixel(self, k: Int, first: Rows, second: Rows, edit texels: Texels) {
  (in_first, in_second) = (Int(@starts[k]), Int(@starts[k + 1]))
  texels.above.store_le64(8 * k, first.above.load_le64(in_first))
  texels.above.store_le64(8 * k + 8, second.above.load_le64(in_second))
  texels.below.store_le64(8 * k, first.below.load_le64(in_first))
  texels.below.store_le64(8 * k + 8, second.below.load_le64(in_second))
}

// Returns a row's premultiplied pixels. `weight` is the second picture's share of them.
pub inline fn Spots.blend(
  self,
  row: BlockRow,
  texels: Texels,
  channels: Channels,
  weight: Weight,
) -> [u8; 32] {
  var weights = [u8(0); 64], colors = [[u8(0); 64]; 2]
  for k in 0..64 { weights[k] = @weights[row][k] }
  for half in 0..2 {
    var above = [u8(0); 64], below = [u8(0); 64], across = [u8(0); 64], down = [u8(0); 64]
    for k in 0..64 {
      (above[k], below[k]) =
        (texels.above[128 * row + 64 * half + k], texels.below[128 * row + 64 * half + k])
    }

    for k in 0..64 {
      across[k] = weights[32 * half + k / 8 * 4 + k % 2]
      down[k] = weights[32 * half + k / 8 * 4 + k % 2 + 2]
    }

    upper = mix_pairs(side_by_side(above, channels), across)
    lower = mix_pairs(side_by_side(below, channels), across)
    var pairs = [u8(0); 64]
    for k in 0..64 {
      pairs[k] = if k % 2 == 0 { upper[k + 1] } else { lower[k] }
    }

    colors[half] = mix_pairs(pairs, down)
  }

  var pairs = [u8(0); 64], shares = [u8(0); 64], pixels = [u8(0); 32]
  (first_share, second_share) = (u8(min(256 - weight, 255)), u8(min(weight, 255)))
  for k in 0..64 {
    pairs[k] = colors[k / 32][k % 32 / 8 * 16 + k % 2 * 8 + k % 8 / 2 * 2 + 1]
    shares[k] = if k % 2 == 0 { first_share } else { second_share }
  }

  mixed = mix_pairs(pairs, shares)
  for k in 0..32 {
    pixels[k] = if k % 4 == channels { 255 } else { mixed[2 * k + 1] ^ flip }
  }

  pixels
}

// Each 8 bytes start with two texels. This puts each channel of one beside the other's.
inline fn side_by_side(texels: Bytes64, channels: Channels) -> Bytes64 {
  var pairs = [u8(0); 64]
  for k in 0..64 { pairs[k] = texels[k / 8 * 8 + k % 8 / 2 + k % 2 * channels] }
  pairs
}

// Mixes each pair of channels by its pair of weights, and leaves the answer in the second byte of
// the pair. The sums fit in 16 bits, and the clamp is only there because the instruction has it.
inline fn mix_pairs(pairs: Bytes64, weights: Bytes64) -> Bytes64 {
  var sums = [i16(0); 32], mixed = [u8(0); 64]
  for k in 0..32 {
    sum = i32(weights[2 * k]) * i32(i8.wrap(pairs[2 * k]))
      + i32(weights[2 * k + 1]) * i32(i8.wrap(pairs[2 * k + 1]))
    sums[k] = i16(sum.clamp(-32768, 32767)) +% 127
  }

  for k in 0..64 { mixed[k] = u8.wrap(sums[k / 2] >> (8 * (k % 2))) }
  mixed
}
