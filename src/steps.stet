// Steps across a tile's patches, noting where each pixel comes from in the two pictures.
import ./patches { Patch, times_covered }
import ./square { Square, tile_area, tile_size }
import ./strip { is_in }
import ./texture { block_size, row_samples }

// Where the pixels of a tile come from. It's used again for each tile.
pub type Sources { xs: Coordinates = Coordinates {}, ys: Coordinates = Coordinates {} }

// For each pixel of a tile, in reading order, a coordinate in the first picture and in the second.
type Coordinates {
  values: [F32; 2 * tile_area] = [0.0; 2 * tile_area],

  // The runs of pixels that have been noted for this tile.
  noted: ProofOnly<List<Noted>> = proof_only([]),
}

spec data Noted { x: Int, y: Int, count: Int }

// Here `x` and `y` are counted from the tile's corner.
spec fn Coordinates.times_noted(self, x: Int, y: Int) -> Int {
  @noted.count(run => run.x <= x < run.x + run.count and y == run.y)
}

// Whether both coordinates of a pixel have been noted this many times for this tile.
pub spec fn Sources.is_noted(self, x: Int, y: Int, times: Int) -> Bool {
  @xs.times_noted(x, y) == times and @ys.times_noted(x, y) == times
}

pub fn Sources.new() -> Sources { Sources {} }

// What the last tile left stays where it is, but no longer counts as noted.
pub fn Sources.start_tile(edit self) {
  claim every x in 0..tile_size {
    every y in 0..tile_size { @is_noted(x, y, 0) }
  }

  (@xs.noted, @ys.noted) = (proof_only([]), proof_only([]))
}

// Whether this is `before`, with each pixel noted once more for each of the patches that it's in.
pub spec fn Sources.adds_patches(self, before: Sources, tile: Square, patches: [Patch]) -> Bool {
  every x in 0..tile_size {
    every y in 0..tile_size {
      times = times_covered(patches, tile.x + x, tile.y + y)
      @xs.times_noted(x, y) == before.xs.times_noted(x, y) + times
        and @ys.times_noted(x, y) == before.ys.times_noted(x, y) + times
    }
  }
}

pub simd fn Sources.step_across(edit self, tile: Square, patches: [Patch]) {
  proved require tile.is_tile() and every patch in patches { patch.square.is_cell_of(tile) }
  claim @adds_patches(old self, tile, patches)

  for patch in patches {
    match patch.square.size {
      1 => @step<2>(patch, 1)
      2 => @step<4>(patch, 2)
      4 => @step<8>(patch, 4)
      8 => @step<16>(patch, 8)
      16 => @step<16>(patch, 16)
      else => @step<16>(patch, 32)
    }
  }
}

inline fn Sources.step<n>(edit self, patch: Patch, size: Int) {
  @xs.step_along<n>(patch, size, 0)
  @ys.step_along<n>(patch, size, 1)
}

spec fn Coordinates.adds_area(
  self,
  before: Coordinates,
  left: Int,
  top: Int,
  width: Int,
  height: Int,
) -> Bool {
  every x in 0..tile_size {
    every y in 0..tile_size {
      @times_noted(x, y) == before.times_noted(x, y) + Int(is_in(x, y, left, top, width, height))
    }
  }
}

// Notes the x or y coordinates of the patch's sources, `n` at a time. Along a row it multiplies the
// step rather than adding it up, so that the pixels don't wait for each other.
inline fn Coordinates.step_along<n>(edit self, patch: Patch, size: Int, axis: Int) {
  proved require size == patch.square.size and n == min(2 * size, 16) and patch.square.is_aligned()
  claim @adds_area(old self, patch.square.x % tile_size, patch.square.y % tile_size, size, size)

  Square { x, y, .. } = patch.square
  (fraction, column, row) = (1.0 / F32(size), x & (tile_size - size), y & (tile_size - size))
  prove column == x % tile_size and row == y % tile_size
  var start = [F32(0); n], end = [F32(0); n], start_step = [F32(0); n], end_step = [F32(0); n]
  var place = [F32(0); n]
  for k in 0..n {
    part = k % 2 * 2 + axis
    (start[k], end[k]) = (patch.corners[0][part], patch.corners[1][part])
    start_step[k] = (patch.corners[2][part] - start[k]) * fraction
    end_step[k] = (patch.corners[3][part] - end[k]) * fraction
    place[k] = if axis == 0 { F32(x) + F32(k / 2) } else { F32(y) }
  }

  for j in 0..size {
    invariant @adds_area(old self, column, row, size, j)

    spec above = self
    for done in 0..size / (n / 2) {
      invariant @adds_area(above, column, row + j, done * (n / 2), 1)

      i = done * (n / 2)
      var run = [F32(0); n]
      for k in 0..n {
        offset = start[k] + (end[k] - start[k]) * (F32(i + k / 2) * fraction)
        here = if axis == 0 and i > 0 { place[k] + F32(i) } else { place[k] }
        run[k] = here + offset
      }

      @note(column + i, row + j, run)
    }

    for k in 0..n {
      start[k] += start_step[k]
      end[k] += end_step[k]
      if axis == 1 { place[k] += 1.0 }
    }
  }
}

// This is the only way that the values are changed.
inline fn Coordinates.note<n>(edit self, x: Int, y: Int, run: [F32; n]) {
  proved require 0 <= x and x + n / 2 <= tile_size and 0 <= y < tile_size
  spec at = 2 * (y * tile_size + x)
  claim every i in 0..2 * tile_area {
    identical(@values[i], if at <= i < at + n { run[i - at] } else { (old @values)[i] })
  }

  claim @adds_area(old self, x, y, n / 2, 1)

  for k in 0..n { @values[2 * (y * tile_size + x) + k] = run[k] }
  @noted = proof_only(@noted + [Noted { x, y, count: n / 2 }])
}

// The xs and ys of a block's row, which starts at (x, y). Nothing is read that an earlier tile
// left.
pub inline fn Sources.row_at(self, x: Int, y: Int) -> ([F32; row_samples], [F32; row_samples]) {
  proved require every i in x..x + block_size { @is_noted(i, y, 1) }

  var xs = [F32(0); row_samples], ys = [F32(0); row_samples]
  at = 2 * (y * tile_size + x)
  for k in 0..row_samples { (xs[k], ys[k]) = (@xs.values[at + k], @ys.values[at + k]) }
  (xs, ys)
}
