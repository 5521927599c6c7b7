// Warps and blends the two pictures into one tile of a frame.
//
// It first steps across each patch, noting every pixel's sources. It then samples and blends blocks
// of 8 by 8 pixels, so that vector lanes stay full however small the patches are.
import ./patches { Patch }
import ./picture { Channels, Weight }
import ./square { Square, tile_area, tile_size }
import ./strip { Strip }
import ./texture { Spots, Texels, Texture, block_size, row_samples }

// For each pixel of a tile, in reading order, a coordinate in the first picture and in the second.
type Coordinates = [F32; 2 * tile_area]

// Scratch space, which is used again for each tile.
pub type Painter {
  xs: Coordinates = [0.0; 2 * tile_area],
  ys: Coordinates = [0.0; 2 * tile_area],
  spots: [Spots; 16] = [Spots {}; 16],
  texels: Texels = Texels {},
}

pub fn Painter.new() -> Painter { Painter {} }

// `weight` is the second picture's share of the blend.
pub fn Painter.paint(
  edit self,
  tile: Square,
  patches: [Patch],
  first: Texture,
  second: Texture,
  weight: Weight,
  edit strip: Strip,
) {
  @step_across(patches)
  @locate(0xffff, first, second)
  @sample(0xffff, first, second, weight, strip.stride, edit strip.bytes[4 * tile.x..])
}

simd fn Painter.step_across(edit self, patches: [Patch]) {
  for patch in patches {
    match patch.square.size {
      1 => @step<2>(patch, 1)
      2 => @step<4>(patch, 2)
      4 => @step<8>(patch, 4)
      8 => @step<16>(patch, 8)
      16 => @step<16>(patch, 16)
      else => @step<16>(patch, 32)
    }
  }
}

inline fn Painter.step<n>(edit self, patch: Patch, size: Int) {
  step_along<n>(patch, size, 0, edit @xs)
  step_along<n>(patch, size, 1, edit @ys)
}

// Notes the x or y coordinates of the patch's sources, `n` at a time. Along a row it multiplies the
// step rather than adding it up, so that the pixels don't wait for each other.
inline fn step_along<n>(patch: Patch, size: Int, axis: Int, edit coordinates: Coordinates) {
  Square { x, y, .. } = patch.square
  (fraction, column, row) = (1.0 / F32(size), x & (tile_size - size), y & (tile_size - size))
  var start = [F32(0); n], end = [F32(0); n], start_step = [F32(0); n], end_step = [F32(0); n]
  var place = [F32(0); n]
  for k in 0..n {
    part = k % 2 * 2 + axis
    (start[k], end[k]) = (patch.corners[0][part], patch.corners[1][part])
    start_step[k] = (patch.corners[2][part] - start[k]) * fraction
    end_step[k] = (patch.corners[3][part] - end[k]) * fraction
    place[k] = if axis == 0 { F32(x) + F32(k / 2) } else { F32(y) }
  }

  for j in 0..size {
    for i in 0..size by n / 2 {
      for k in 0..n {
        offset = start[k] + (end[k] - start[k]) * (F32(i + k / 2) * fraction)
        here = if axis == 0 and i > 0 { place[k] + F32(i) } else { place[k] }
        coordinates[2 * ((row + j) * tile_size + column + i) + k] = here + offset
      }
    }

    for k in 0..n {
      start[k] += start_step[k]
      end[k] += end_step[k]
      if axis == 1 { place[k] += 1.0 }
    }
  }
}

// A bit for each of a tile's blocks, in reading order.
type Blocks = u16

// Works out where the blocks' samples are, and starts loading them. They're in too many rows for
// the processor to do that by itself.
simd fn Painter.locate(edit self, blocks: Blocks, first: Texture, second: Texture) {
  (first_rows, second_rows) = (first.rows(), second.rows())
  var left = blocks
  while left != 0 {
    block = left.trailing_zeros()
    left &= left - 1
    for row in 0..8 {
      var xs = [F32(0); row_samples], ys = [F32(0); row_samples]
      at = row_samples * (block / 4 * 32 + block % 4 + 4 * row)
      for k in 0..row_samples { (xs[k], ys[k]) = (@xs[at + k], @ys[at + k]) }
      first.locate(row, xs, ys, edit @spots[block])
    }

    for row in 0..8 {
      @spots[block].prefetch(8 * row + 7 - row % 2 * (row / 2 + 1), first_rows, second_rows)
    }
  }
}

simd fn Painter.sample(
  edit self,
  blocks: Blocks,
  first: Texture,
  second: Texture,
  weight: Weight,
  stride: u16,
  edit pixels: [u8],
) {
  (first_rows, second_rows) = (first.rows(), second.rows())
  var left = blocks
  while left != 0 {
    block = left.trailing_zeros()
    left &= left - 1
    @spots[block].fetch(first_rows, second_rows, edit @texels)
    at = block / 4 * 8 * stride + block % 4 * 32
    if first.channels == 3 {
      @blend(block, 3, weight, stride, edit pixels[at..])
    } else {
      @blend(block, 4, weight, stride, edit pixels[at..])
    }
  }
}

inline fn Painter.blend(
  self,
  block: Int,
  channels: Channels,
  weight: Weight,
  stride: u16,
  edit pixels: [u8],
) {
  for row in 0..8 {
    run = @spots[block].blend(row, @texels, channels, weight)
    edit into = pixels[row * stride..row * stride + 32]
    for k in 0..32 { into[k] = run[k] }
  }
}
