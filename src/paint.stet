// Warps and blends the two pictures into one tile of a frame.
//
// It first steps across each patch, noting every pixel's sources. It then samples and blends blocks
// of 8 by 8 pixels, so that vector lanes stay full however small the patches are.
import ./group
import ./patches { Patch, is_tiling, times_covered }
import ./picture { Weight, mix, unpremultiply }
import ./square { Square, tile_size }
import ./steps { Sources }
import ./strip { Strip, is_in }
import ./texture { Spots, Texels, Texture, block_size }

// Scratch space, which is used again for each tile.
pub type Painter {
  sources: Sources = Sources(),
  spots: [Spots; 16] = [Spots {}; 16],
  texels: Texels = Texels {},
}

pub fn Painter.new() -> Painter { Painter {} }

// The two pictures, and the second one's share of the blend.
pub data Blend { first: read Texture, second: read Texture, weight: Weight }

pub fn Painter.paint(edit self, tile: Square, patches: [Patch], blend: Blend, edit strip: Strip) {
  proved require tile.is_tile() and tile.x < strip.width() and is_tiling(patches, tile)

  // Each of the tile's pixels is written once, and no other is written.
  claim strip.adds_area(old strip, tile.x, 0, tile_size, tile_size)

  @sources.start_tile()
  var flat: Blocks = 0, colors = [u32(0); 16]
  if not (blend.first.has_flats() and blend.second.has_flats()) {
    @sources.step_across(tile, patches)
  } else if blend.flat_color(patches) is some(color) {
    (flat, colors) = (all_blocks, [color; 16])
  } else {
    flat = @step_where_needed(tile, patches, blend, edit colors)
  }

  if flat == all_blocks and colors.all(color => color == colors[0]) {
    strip.fill(tile.x, unpremultiply(colors[0]))
    return
  }

  strip.start_painting(tile.x)
  fill_blocks(flat, colors, tile.x, edit strip)
  @sample(~flat, blend, tile.x, edit strip)
}

// Whether `strip` is `before`, with one more write of each pixel in these blocks of the tile at
// `x`, apart from those that are `left`.
spec fn adds_blocks(strip: Strip, before: Strip, blocks: Blocks, left: Blocks, x: Int) -> Bool {
  (every block in 0..16 { has_block(blocks, block) or not has_block(left, block) })
    and strip.width() == before.width()
    and strip.is_painting(x)
    and every i: Int, j: Int {
      strip.times_written(i, j)
        == before.times_written(i, j)
          + Int(is_in_blocks(blocks, i - x, j) and not is_in_blocks(left, i - x, j))
    }
}

simd fn fill_blocks(blocks: Blocks, colors: [u32; 16], x: Int, edit strip: Strip) {
  proved require x % tile_size == 0 and strip.is_painting(x)
  claim adds_blocks(strip, old strip, blocks, 0, x)

  var left = copy blocks
  while left != 0 {
    invariant adds_blocks(strip, old strip, blocks, left, x)

    block = take_block(edit left)
    strip.fill_square(x + left_of(block), top_of(block), block_size, unpremultiply(colors[block]))
  }
}

// Notes the colors of the flat blocks, which it returns, and steps across the patches of the
// others.
fn Painter.step_where_needed(
  edit self,
  tile: Square,
  patches: [Patch],
  blend: Blend,
  edit colors: [u32; 16],
) -> Blocks {
  proved require tile.is_tile() and is_tiling(patches, tile)
  proved require every x in 0..tile_size {
    every y in 0..tile_size { @sources.is_noted(x, y, 0) }
  }

  claim are_noted(@sources, ~result)

  var flat: Blocks = 0, start = 0
  while start < patches.size {
    invariant every x in 0..tile_size {
      every y in 0..tile_size {
        is_in_blocks(flat, x, y)
          or @sources.is_noted(x, y, times_covered(patches[..start], tile.x + x, tile.y + y))
      }
    }

    blocks = blocks_of(patches[start].square)
    var end = start + 1
    while end < patches.size and blocks_of(patches[end].square) == blocks { end += 1 }
    prove every x in 0..tile_size {
      every y in 0..tile_size {
        is_in_blocks(blocks, x, y)
          or times_covered(patches[start..end], tile.x + x, tile.y + y) == 0
      }
    }

    found = blend.flat_blocks(patches[start..end], edit colors)
    if found != blocks { @sources.step_across(tile, patches[start..end]) }
    prove every x: Int, y: Int {
      is_in_blocks(flat | found, x, y) == (is_in_blocks(flat, x, y) or is_in_blocks(found, x, y))
    }

    prove every x in 0..tile_size {
      every y in 0..tile_size {
        times_covered(patches[..end], tile.x + x, tile.y + y)
          == times_covered(patches[..start], tile.x + x, tile.y + y)
            + times_covered(patches[start..end], tile.x + x, tile.y + y)
      }
    }

    (flat, start) = (flat | found, end)
  }

  flat
}

// A piece is a patch that's at least as large as a block, or the smaller patches of one block.
fn Blend.flat_blocks(self, piece: [Patch], edit colors: [u32; 16]) -> Blocks {
  if @flat_color(piece) is some(color) {
    blocks = blocks_of(piece[0].square)
    var left = copy blocks
    while left != 0 { colors[take_block(edit left)] = color }
    return blocks
  }

  if piece[0].square.size <= block_size { return 0 }
  var flat: Blocks = 0
  quarters = piece[0].quarters()
  for i in 0..4 { flat |= @flat_blocks(quarters[i..=i], edit colors) }
  flat
}

// A bit for each of a tile's blocks, a column at a time.
type Blocks = u16
const all_blocks: Blocks = 0xffff

type Block = Int where 0 <= it < 16

spec fn has_block(blocks: Blocks, block: Int) -> Bool {
  0 <= block < 16 and (blocks >> block) & 1 == 1
}

// `x` and `y` are counted from the tile's corner.
spec fn is_in_blocks(blocks: Blocks, x: Int, y: Int) -> Bool {
  is_in(x, y, 0, 0, tile_size, tile_size) and has_block(blocks, x / block_size * 4 + y / block_size)
}

// Whether stepping has reached each pixel of the blocks once.
spec fn are_noted(sources: Sources, blocks: Blocks) -> Bool {
  every x in 0..tile_size {
    every y in 0..tile_size {
      if is_in_blocks(blocks, x, y) { sources.is_noted(x, y, 1) }
    }
  }
}

// The blocks that a square covers, or the one that it's in.
fn blocks_of(square: Square) -> Blocks {
  claim every x: Int, y: Int {
    if square.is_aligned() and square.has(x, y) {
      is_in_blocks(result, x % tile_size, y % tile_size)
    }
  }

  shape: Blocks = if square.size == 32 { all_blocks } else if square.size == 16 { 0x33 } else { 1 }
  shape << ((square.x & 24) / 2 + (square.y & 24) / 8)
}

// Removes the first of the blocks, and returns it.
inline fn take_block(edit blocks: Blocks) -> Block {
  proved require blocks != 0
  claim has_block(old blocks, result)
  claim every other in 0..16 {
    has_block(blocks, other) == (has_block(old blocks, other) and other != result)
  }

  block = blocks.trailing_zeros()
  blocks &= blocks - 1
  block
}

// Where a block's pixels start among its tile's.
fn left_of(block: Block) -> Int { block / 4 * block_size }
fn top_of(block: Block) -> Int { block % 4 * block_size }

// Returns the premultiplied color of all the patches' pixels, if it's plain that they have just
// one. A patch's sources are never outside the bounds of its corners'.
simd fn Blend.flat_color(self, patches: [Patch]) -> u32? {
  var least = [F32.infinity(); 16], greatest = [-F32.infinity(); 16]
  for patch in patches {
    (x, y, size) = (F32(patch.square.x), F32(patch.square.y), F32(patch.square.size))
    var corner = [x; 16], offsets = [F32(0); 16]
    for k in 0..16 {
      corner[k] = if k % 2 == 0 { corner[k] } else { y }
    }

    for k in 0..16 { offsets[k] = patch.corners[k / 4][k % 4] }
    for k in 0..16 {
      source = corner[k] + size * far_sides[k] + offsets[k]
      least[k] = if source < least[k] { source } else { least[k] }
      greatest[k] = if source > greatest[k] { source } else { greatest[k] }
    }
  }

  var low = [F32(0); 4], high = [F32(0); 4]
  for k in 0..4 {
    low[k] = lesser(lesser(least[k], least[k + 8]), lesser(least[k + 4], least[k + 12]))
    high[k] =
      greater(greater(greatest[k], greatest[k + 8]), greater(greatest[k + 4], greatest[k + 12]))
  }

  (first, second) = try texture.flat_colors(@first, @second, low, high)
  mix(first, second, @weight)
}

// For each number of a patch's corners, whether it's an x on the right or a y at the bottom.
const far_sides: [F32; 16] = [
  0.0, 0.0, 0.0, 0.0, 1.0, 0.0, 1.0, 0.0, 0.0, 1.0, 0.0, 1.0, 1.0, 1.0, 1.0, 1.0,
]

inline fn lesser(a: F32, b: F32) -> F32 {
  if a < b { a } else { b }
}

inline fn greater(a: F32, b: F32) -> F32 {
  if a > b { a } else { b }
}

// Samples and blends the blocks. Their texels are in too many rows for the processor to load them
// early by itself, so they're asked for as soon as they're located. While a whole tile is blended,
// so are those that the next is likely to need.
simd fn Painter.sample(edit self, blocks: Blocks, blend: Blend, x: Int, edit strip: Strip) {
  proved require x % tile_size == 0 and strip.is_painting(x)
  proved require are_noted(@sources, blocks)
  claim adds_blocks(strip, old strip, blocks, 0, x)

  (first, second) = (blend.first.rows(), blend.second.rows())
  is_whole = blocks == all_blocks
  var unlocated = copy blocks
  while unlocated != 0 {
    invariant every block in 0..16 { has_block(blocks, block) or not has_block(unlocated, block) }

    block = take_block(edit unlocated)
    @locate(block, blend.first)
    for row in 0..block_size { @spots[block].prefetch(row, 1, (0, 0), first, second) }
    if not is_whole {
      for row in 0..block_size { @spots[block].prefetch(row, 2, (0, 0), first, second) }
    }
  }

  var left = copy blocks
  while left != 0 {
    invariant adds_blocks(strip, old strip, blocks, left, x)

    spec before = strip
    block = take_block(edit left)
    spots = @spots[block]
    spots.fetch(first, second, edit @texels)
    onward = if is_whole { @spots[block % 4].span_to(@spots[12 + block % 4]) } else { (0, 0) }
    for row in 0..block_size {
      invariant strip.is_painting(x)
        and strip.adds_area(before, x + left_of(block), top_of(block), block_size, row)

      run = if blend.first.channels == 3 {
        spots.blend(row, @texels, 3, blend.weight)
      } else {
        group.unpremultiply(spots.blend(row, @texels, 4, blend.weight))
      }

      strip.write(x + left_of(block), top_of(block) + row, run)
      spots.prefetch(row, 2, onward, first, second)
    }
  }
}

inline fn Painter.locate(edit self, block: Block, texture: Texture) {
  for row in 0..block_size {
    (xs, ys) = @sources.row_at(left_of(block), top_of(block) + row)
    texture.locate(row, xs, ys, edit @spots[block])
  }
}
