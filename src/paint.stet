// Warps and blends the two pictures into one tile of a frame.
//
// It first steps across each patch, noting every pixel's sources. It then samples and blends blocks
// of 8 by 8 pixels, so that vector lanes stay full however small the patches are.
import ./group
import ./patches { Patch }
import ./picture { Channels, Weight, mix, unpremultiply }
import ./square { Square, tile_area, tile_size }
import ./strip { Strip, fill_square }
import ./texture { BlockRow, Spots, Texels, Texture, block_size, row_samples }

// For each pixel of a tile, in reading order, a coordinate in the first picture and in the second.
type Coordinates = [F32; 2 * tile_area]

// Scratch space, which is used again for each tile.
pub type Painter {
  xs: Coordinates = [0.0; 2 * tile_area],
  ys: Coordinates = [0.0; 2 * tile_area],
  spots: [Spots; 16] = [Spots {}; 16],
  texels: Texels = Texels {},
}

pub fn Painter.new() -> Painter { Painter {} }

// The two pictures, and the second one's share of the blend.
pub data Blend { first: read Texture, second: read Texture, weight: Weight }

pub fn Painter.paint(edit self, tile: Square, patches: [Patch], blend: Blend, edit strip: Strip) {
  var to_sample: Blocks = all_blocks, colors = [u32(0); 16]
  if not (blend.first.has_flats() and blend.second.has_flats()) {
    @step_across(patches)
  } else if blend.flat_color(patches) is some(color) {
    (to_sample, colors) = (0, [color; 16])
  } else {
    to_sample = @step_where_needed(patches, blend, edit colors)
  }

  if to_sample == 0 and colors.all(color => color == colors[0]) {
    strip.fill(tile.x, unpremultiply(colors[0]))
    return
  }

  stride = strip.stride
  edit pixels = strip.paint(tile.x)
  each_block(~to_sample, block => {
    fill_square(colors[block], block_size, stride, edit pixels[start_of(block, stride)..])
  })

  @sample(to_sample, blend, stride, edit pixels)
  if blend.first.channels == 4 { unpremultiply_tile(stride, edit pixels) }
}

// Notes the colors of the flat blocks, and steps across the patches of the others, which it
// returns.
fn Painter.step_where_needed(
  edit self,
  patches: [Patch],
  blend: Blend,
  edit colors: [u32; 16],
) -> Blocks {
  var to_sample: Blocks = 0, start = 0, area = 0
  for i, patch in patches {
    area += patch.square.size * patch.square.size
    if area < block_size * block_size { continue }
    piece = patches[start..=i]
    uneven = blend.uneven_blocks(piece, edit colors)
    if uneven != 0 { @step_across(piece) }
    (to_sample, start, area) = (to_sample | uneven, i + 1, 0)
  }

  to_sample
}

// A piece is a patch that's at least as large as a block, or the smaller patches of one block.
fn Blend.uneven_blocks(self, piece: [Patch], edit colors: [u32; 16]) -> Blocks {
  blocks = blocks_of(piece[0].square)
  if @flat_color(piece) is some(color) {
    each_block(blocks, block => { colors[block] = color })
    return 0
  }

  if piece[0].square.size <= block_size { return blocks }
  var uneven: Blocks = 0
  quarters = piece[0].quarters()
  for i in 0..4 { uneven |= @uneven_blocks(quarters[i..=i], edit colors) }
  uneven
}

// A bit for each of a tile's blocks, a column at a time.
type Blocks = u16
const all_blocks: Blocks = 0xffff

type Block = Int where 0 <= it < 16

// The blocks that a square covers, or the one that it's in.
fn blocks_of(square: Square) -> Blocks {
  shape: Blocks = if square.size == 32 { all_blocks } else if square.size == 16 { 0x33 } else { 1 }
  shape << ((square.x & 24) / 2 + (square.y & 24) / 8)
}

inline fn each_block(blocks: Blocks, visit: fn(Block)) {
  var left = copy blocks
  while left != 0 {
    visit(left.trailing_zeros())
    left &= left - 1
  }
}

// Where a block's pixels start among its tile's.
fn start_of(block: Block, stride: u16) -> Size { block_size * (block % 4 * stride + block / 4 * 4) }

// Returns the premultiplied color of all the patches' pixels, if it's plain that they have just
// one. A patch's sources are never outside the bounds of its corners'.
simd fn Blend.flat_color(self, patches: [Patch]) -> u32? {
  var least = [F32.infinity(); 16], greatest = [-F32.infinity(); 16]
  for patch in patches {
    (x, y, size) = (F32(patch.square.x), F32(patch.square.y), F32(patch.square.size))
    var corner = [x; 16], offsets = [F32(0); 16]
    for k in 0..16 {
      corner[k] = if k % 2 == 0 { corner[k] } else { y }
    }

    for k in 0..16 { offsets[k] = patch.corners[k / 4][k % 4] }
    for k in 0..16 {
      source = corner[k] + size * far_sides[k] + offsets[k]
      least[k] = if source < least[k] { source } else { least[k] }
      greatest[k] = if source > greatest[k] { source } else { greatest[k] }
    }
  }

  var low = [F32(0); 4], high = [F32(0); 4]
  for k in 0..4 {
    low[k] = lesser(lesser(least[k], least[k + 8]), lesser(least[k + 4], least[k + 12]))
    high[k] =
      greater(greater(greatest[k], greatest[k + 8]), greater(greatest[k + 4], greatest[k + 12]))
  }

  (first, second) = try texture.flat_colors(@first, @second, low, high)
  mix(first, second, @weight)
}

// For each number of a patch's corners, whether it's an x on the right or a y at the bottom.
const far_sides: [F32; 16] = [
  0.0, 0.0, 0.0, 0.0, 1.0, 0.0, 1.0, 0.0, 0.0, 1.0, 0.0, 1.0, 1.0, 1.0, 1.0, 1.0,
]

inline fn lesser(a: F32, b: F32) -> F32 {
  if a < b { a } else { b }
}

inline fn greater(a: F32, b: F32) -> F32 {
  if a > b { a } else { b }
}

simd fn unpremultiply_tile(stride: u16, edit pixels: [u8]) {
  for y in 0..tile_size {
    edit row = pixels[y * stride..][..4 * tile_size]
    for x in 0..tile_size by 16 {
      mixed = group.load(row, x)
      if not group.is_solid_or_clear(mixed) {
        group.store(group.unpremultiply(mixed), 4, x, edit row)
      }
    }
  }
}

simd fn Painter.step_across(edit self, patches: [Patch]) {
  for patch in patches {
    match patch.square.size {
      1 => @step<2>(patch, 1)
      2 => @step<4>(patch, 2)
      4 => @step<8>(patch, 4)
      8 => @step<16>(patch, 8)
      16 => @step<16>(patch, 16)
      else => @step<16>(patch, 32)
    }
  }
}

inline fn Painter.step<n>(edit self, patch: Patch, size: Int) {
  step_along<n>(patch, size, 0, edit @xs)
  step_along<n>(patch, size, 1, edit @ys)
}

// Notes the x or y coordinates of the patch's sources, `n` at a time. Along a row it multiplies the
// step rather than adding it up, so that the pixels don't wait for each other.
inline fn step_along<n>(patch: Patch, size: Int, axis: Int, edit coordinates: Coordinates) {
  Square { x, y, .. } = patch.square
  (fraction, column, row) = (1.0 / F32(size), x & (tile_size - size), y & (tile_size - size))
  var start = [F32(0); n], end = [F32(0); n], start_step = [F32(0); n], end_step = [F32(0); n]
  var place = [F32(0); n]
  for k in 0..n {
    part = k % 2 * 2 + axis
    (start[k], end[k]) = (patch.corners[0][part], patch.corners[1][part])
    start_step[k] = (patch.corners[2][part] - start[k]) * fraction
    end_step[k] = (patch.corners[3][part] - end[k]) * fraction
    place[k] = if axis == 0 { F32(x) + F32(k / 2) } else { F32(y) }
  }

  for j in 0..size {
    for i in 0..size by n / 2 {
      for k in 0..n {
        offset = start[k] + (end[k] - start[k]) * (F32(i + k / 2) * fraction)
        here = if axis == 0 and i > 0 { place[k] + F32(i) } else { place[k] }
        coordinates[2 * ((row + j) * tile_size + column + i) + k] = here + offset
      }
    }

    for k in 0..n {
      start[k] += start_step[k]
      end[k] += end_step[k]
      if axis == 1 { place[k] += 1.0 }
    }
  }
}

// Samples and blends the blocks. Their texels are in too many rows for the processor to load them
// early by itself, so they're asked for as soon as they're located. While a whole tile is blended,
// so are those that the next is likely to need.
simd fn Painter.sample(edit self, blocks: Blocks, blend: Blend, stride: u16, edit pixels: [u8]) {
  (first, second) = (blend.first.rows(), blend.second.rows())
  is_whole = blocks == all_blocks
  each_block(blocks, block => {
    @locate(block, blend.first)
    for row in 0..block_size { @spots[block].prefetch(row, 1, (0, 0), first, second) }
    if not is_whole {
      for row in 0..block_size { @spots[block].prefetch(row, 2, (0, 0), first, second) }
    }
  })

  each_block(blocks, block => {
    spots = @spots[block]
    spots.fetch(first, second, edit @texels)
    onward = if is_whole { @spots[block % 4].span_to(@spots[12 + block % 4]) } else { (0, 0) }
    edit into = pixels[start_of(block, stride)..]
    for row in 0..block_size {
      run = if blend.first.channels == 3 {
        spots.blend(row, @texels, 3, blend.weight)
      } else {
        spots.blend(row, @texels, 4, blend.weight)
      }

      edit bytes = into[row * stride..row * stride + 32]
      for k in 0..32 { bytes[k] = run[k] }
      spots.prefetch(row, 2, onward, first, second)
    }
  })
}

inline fn Painter.locate(edit self, block: Block, texture: Texture) {
  for row in 0..block_size {
    var xs = [F32(0); row_samples], ys = [F32(0); row_samples]
    at = row_samples * (block % 4 * 32 + block / 4 + 4 * row)
    for k in 0..row_samples { (xs[k], ys[k]) = (@xs[at + k], @ys[at + k]) }
    texture.locate(row, xs, ys, edit @spots[block])
  }
}
