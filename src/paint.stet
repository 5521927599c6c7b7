// Warps and blends the two pictures into one tile of a frame.
//
// It first steps across each patch, noting every pixel's sources. It then samples and blends blocks
// of 8 by 8 pixels, so that vector lanes stay full however small the patches are.
import ./group
import ./patches { Patch, is_tiling }
import ./picture { Channels, Weight, mix, unpremultiply }
import ./square { Square, tile_area, tile_size }
import ./strip { Strip, is_in }
import ./texture { BlockRow, Spots, Texels, Texture, block_size, row_samples }

// For each pixel of a tile, in reading order, a coordinate in the first picture and in the second.
type Coordinates = [F32; 2 * tile_area]

// Scratch space, which is used again for each tile.
pub type Painter {
  xs: Coordinates = [0.0; 2 * tile_area],
  ys: Coordinates = [0.0; 2 * tile_area],
  spots: [Spots; 16] = [Spots {}; 16],
  texels: Texels = Texels {},
}

pub fn Painter.new() -> Painter { Painter {} }

// The two pictures, and the second one's share of the blend.
pub data Blend { first: read Texture, second: read Texture, weight: Weight }

pub fn Painter.paint(edit self, tile: Square, patches: [Patch], blend: Blend, edit strip: Strip) {
  proved require tile.is_tile() and tile.x < strip.width() and is_tiling(patches, tile)

  // Each of the tile's pixels is written once, and no other is written.
  claim strip.adds_area(old strip, tile.x, 0, tile_size, tile_size)

  var flat: Blocks = 0, colors = [u32(0); 16]
  if not (blend.first.has_flats() and blend.second.has_flats()) {
    @step_across(patches)
  } else if blend.flat_color(patches) is some(color) {
    (flat, colors) = (all_blocks, [color; 16])
  } else {
    flat = @step_where_needed(patches, blend, edit colors)
  }

  if flat == all_blocks and colors.all(color => color == colors[0]) {
    strip.fill(tile.x, unpremultiply(colors[0]))
    return
  }

  strip.start_painting(tile.x)
  fill_blocks(flat, colors, tile.x, edit strip)
  @sample(~flat, blend, tile.x, edit strip)
}

// Whether `strip` is `before`, with one more write of each pixel in these blocks of the tile at
// `x`, apart from those that are `left`.
spec fn adds_blocks(strip: Strip, before: Strip, blocks: Blocks, left: Blocks, x: Int) -> Bool {
  (every block in 0..16 { has_block(blocks, block) or not has_block(left, block) })
    and strip.width() == before.width()
    and strip.is_painting(x)
    and every i: Int, j: Int {
      strip.times_written(i, j)
        == before.times_written(i, j)
          + Int(is_in_blocks(blocks, i - x, j) and not is_in_blocks(left, i - x, j))
    }
}

simd fn fill_blocks(blocks: Blocks, colors: [u32; 16], x: Int, edit strip: Strip) {
  proved require x % tile_size == 0 and strip.is_painting(x)
  claim adds_blocks(strip, old strip, blocks, 0, x)

  var left = copy blocks
  while left != 0 {
    invariant adds_blocks(strip, old strip, blocks, left, x)

    block = take_block(edit left)
    strip.fill_square(x + left_of(block), top_of(block), block_size, unpremultiply(colors[block]))
  }
}

// Notes the colors of the flat blocks, which it returns, and steps across the patches of the
// others.
fn Painter.step_where_needed(
  edit self,
  patches: [Patch],
  blend: Blend,
  edit colors: [u32; 16],
) -> Blocks {
  var flat: Blocks = 0, start = 0
  while start < patches.size {
    blocks = blocks_of(patches[start].square)
    var end = start + 1
    while end < patches.size and blocks_of(patches[end].square) == blocks { end += 1 }
    found = blend.flat_blocks(patches[start..end], edit colors)
    if found != blocks { @step_across(patches[start..end]) }
    (flat, start) = (flat | found, end)
  }

  flat
}

// A piece is a patch that's at least as large as a block, or the smaller patches of one block.
fn Blend.flat_blocks(self, piece: [Patch], edit colors: [u32; 16]) -> Blocks {
  if @flat_color(piece) is some(color) {
    blocks = blocks_of(piece[0].square)
    each_block(blocks, block => { colors[block] = color })
    return blocks
  }

  if piece[0].square.size <= block_size { return 0 }
  var flat: Blocks = 0
  quarters = piece[0].quarters()
  for i in 0..4 { flat |= @flat_blocks(quarters[i..=i], edit colors) }
  flat
}

// A bit for each of a tile's blocks, a column at a time.
type Blocks = u16
const all_blocks: Blocks = 0xffff

type Block = Int where 0 <= it < 16

spec fn has_block(blocks: Blocks, block: Int) -> Bool {
  0 <= block < 16 and (blocks >> block) & 1 == 1
}

// `x` and `y` are counted from the tile's corner.
spec fn is_in_blocks(blocks: Blocks, x: Int, y: Int) -> Bool {
  is_in(x, y, 0, 0, tile_size, tile_size) and has_block(blocks, x / block_size * 4 + y / block_size)
}

// The blocks that a square covers, or the one that it's in.
fn blocks_of(square: Square) -> Blocks {
  shape: Blocks = if square.size == 32 { all_blocks } else if square.size == 16 { 0x33 } else { 1 }
  shape << ((square.x & 24) / 2 + (square.y & 24) / 8)
}

inline fn each_block(blocks: Blocks, visit: fn(Block)) {
  var left = copy blocks
  while left != 0 { visit(take_block(edit left)) }
}

inline fn take_block(edit blocks: Blocks) -> Block {
  proved require blocks != 0
  claim has_block(old blocks, result)
  claim every other in 0..16 {
    has_block(blocks, other) == (has_block(old blocks, other) and other != result)
  }

  block = blocks.trailing_zeros()
  blocks &= blocks - 1
  block
}

// Where a block's pixels start among its tile's.
fn left_of(block: Block) -> Int { block / 4 * block_size }
fn top_of(block: Block) -> Int { block % 4 * block_size }

// Returns the premultiplied color of all the patches' pixels, if it's plain that they have just
// one. A patch's sources are never outside the bounds of its corners'.
simd fn Blend.flat_color(self, patches: [Patch]) -> u32? {
  var least = [F32.infinity(); 16], greatest = [-F32.infinity(); 16]
  for patch in patches {
    (x, y, size) = (F32(patch.square.x), F32(patch.square.y), F32(patch.square.size))
    var corner = [x; 16], offsets = [F32(0); 16]
    for k in 0..16 {
      corner[k] = if k % 2 == 0 { corner[k] } else { y }
    }

    for k in 0..16 { offsets[k] = patch.corners[k / 4][k % 4] }
    for k in 0..16 {
      source = corner[k] + size * far_sides[k] + offsets[k]
      least[k] = if source < least[k] { source } else { least[k] }
      greatest[k] = if source > greatest[k] { source } else { greatest[k] }
    }
  }

  var low = [F32(0); 4], high = [F32(0); 4]
  for k in 0..4 {
    low[k] = lesser(lesser(least[k], least[k + 8]), lesser(least[k + 4], least[k + 12]))
    high[k] =
      greater(greater(greatest[k], greatest[k + 8]), greater(greatest[k + 4], greatest[k + 12]))
  }

  (first, second) = try texture.flat_colors(@first, @second, low, high)
  mix(first, second, @weight)
}

// For each number of a patch's corners, whether it's an x on the right or a y at the bottom.
const far_sides: [F32; 16] = [
  0.0, 0.0, 0.0, 0.0, 1.0, 0.0, 1.0, 0.0, 0.0, 1.0, 0.0, 1.0, 1.0, 1.0, 1.0, 1.0,
]

inline fn lesser(a: F32, b: F32) -> F32 {
  if a < b { a } else { b }
}

inline fn greater(a: F32, b: F32) -> F32 {
  if a > b { a } else { b }
}

simd fn Painter.step_across(edit self, patches: [Patch]) {
  for patch in patches {
    match patch.square.size {
      1 => @step<2>(patch, 1)
      2 => @step<4>(patch, 2)
      4 => @step<8>(patch, 4)
      8 => @step<16>(patch, 8)
      16 => @step<16>(patch, 16)
      else => @step<16>(patch, 32)
    }
  }
}

inline fn Painter.step<n>(edit self, patch: Patch, size: Int) {
  step_along<n>(patch, size, 0, edit @xs)
  step_along<n>(patch, size, 1, edit @ys)
}

// Notes the x or y coordinates of the patch's sources, `n` at a time. Along a row it multiplies the
// step rather than adding it up, so that the pixels don't wait for each other.
inline fn step_along<n>(patch: Patch, size: Int, axis: Int, edit coordinates: Coordinates) {
  Square { x, y, .. } = patch.square
  (fraction, column, row) = (1.0 / F32(size), x & (tile_size - size), y & (tile_size - size))
  var start = [F32(0); n], end = [F32(0); n], start_step = [F32(0); n], end_step = [F32(0); n]
  var place = [F32(0); n]
  for k in 0..n {
    part = k % 2 * 2 + axis
    (start[k], end[k]) = (patch.corners[0][part], patch.corners[1][part])
    start_step[k] = (patch.corners[2][part] - start[k]) * fraction
    end_step[k] = (patch.corners[3][part] - end[k]) * fraction
    place[k] = if axis == 0 { F32(x) + F32(k / 2) } else { F32(y) }
  }

  for j in 0..size {
    for i in 0..size by n / 2 {
      for k in 0..n {
        offset = start[k] + (end[k] - start[k]) * (F32(i + k / 2) * fraction)
        here = if axis == 0 and i > 0 { place[k] + F32(i) } else { place[k] }
        coordinates[2 * ((row + j) * tile_size + column + i) + k] = here + offset
      }
    }

    for k in 0..n {
      start[k] += start_step[k]
      end[k] += end_step[k]
      if axis == 1 { place[k] += 1.0 }
    }
  }
}

// Samples and blends the blocks. Their texels are in too many rows for the processor to load them
// early by itself, so they're asked for as soon as they're located. While a whole tile is blended,
// so are those that the next is likely to need.
simd fn Painter.sample(edit self, blocks: Blocks, blend: Blend, x: Int, edit strip: Strip) {
  proved require x % tile_size == 0 and strip.is_painting(x)
  claim adds_blocks(strip, old strip, blocks, 0, x)

  (first, second) = (blend.first.rows(), blend.second.rows())
  is_whole = blocks == all_blocks
  each_block(blocks, block => {
    @locate(block, blend.first)
    for row in 0..block_size { @spots[block].prefetch(row, 1, (0, 0), first, second) }
    if not is_whole {
      for row in 0..block_size { @spots[block].prefetch(row, 2, (0, 0), first, second) }
    }
  })

  var left = copy blocks
  while left != 0 {
    invariant adds_blocks(strip, old strip, blocks, left, x)

    spec before = strip
    block = take_block(edit left)
    spots = @spots[block]
    spots.fetch(first, second, edit @texels)
    onward = if is_whole { @spots[block % 4].span_to(@spots[12 + block % 4]) } else { (0, 0) }
    for row in 0..block_size {
      invariant strip.is_painting(x)
        and strip.adds_area(before, x + left_of(block), top_of(block), block_size, row)

      run = if blend.first.channels == 3 {
        spots.blend(row, @texels, 3, blend.weight)
      } else {
        group.unpremultiply(spots.blend(row, @texels, 4, blend.weight))
      }

      strip.write(x + left_of(block), top_of(block) + row, run)
      spots.prefetch(row, 2, onward, first, second)
    }
  }
}

inline fn Painter.locate(edit self, block: Block, texture: Texture) {
  for row in 0..block_size {
    var xs = [F32(0); row_samples], ys = [F32(0); row_samples]
    at = row_samples * (block % 4 * 32 + block / 4 + 4 * row)
    for k in 0..row_samples { (xs[k], ys[k]) = (@xs[at + k], @ys[at + k]) }
    texture.locate(row, xs, ys, edit @spots[block])
  }
}
