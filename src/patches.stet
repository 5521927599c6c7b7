// Turns the grid's cells into patches that meet without tearing.
//
// Where a cell meets two smaller ones, they have an exact corner in the middle of its edge, and its
// straight edge would miss that. So such a cell is drawn as four patches. The middle of an edge is
// exact if the cell across it is split, and otherwise stays on the straight line. Both sides of
// each edge then agree, and no test point gets any further from the field.
import ./field { Offsets }
import ./grid { Cell, Grid, halfway, straight_middles }
import ./seams { corners_of_quarter, is_patch_of, is_quarter, is_whole }
import ./shape { Quad, quarters_have_parent }
import ./square { Side, Square, tile_size }

// Inside a patch, the offsets are interpolated between its corners, which are in reading order.
pub data Patch { square: Square, corners: [Offsets; 4] }

// Replaces what's in `patches` with those that one of the grid's tiles is drawn with.
pub fn fill_for_tile(grid: Grid, tile: Square, edit patches: List<Patch>) {
  // Each pixel of the tile is in exactly one patch, and no other pixel is in any.
  claim every x: Int, y: Int { times_covered(patches, x, y) == Int(tile.has(x, y)) }
  claim if tile.is_tile() { is_tiling(patches, tile) }

  // Any two such patches meet without a gap, as `seams.patches_meet` proves.
  claim if is_cell(grid, tile) and tile.size == tile_size { are_stitched(grid, patches, 0) }

  // What was in the list before doesn't matter.
  claim list_for_tile(grid, tile) is some(found) and identical(patches, found)

  patches.clear()
  add_square(grid, grid.cell_at(tile), tile, edit patches)
}

// The same patches as `fill_for_tile` finds, in a new list. Only claims need this.
// It's optional so that they can call it. To them it's none if it would panic.
pub fn list_for_tile(grid: Grid, tile: Square) -> List<Patch>? {
  var patches = List<Patch>()
  add_square(grid, grid.cell_at(tile), tile, edit patches)
  patches
}

spec fn is_cell(grid: Grid, square: Square) -> Bool {
  grid.is_valid() and grid.shape().is_cell(Quad.of(square)) and square.size >= 2
}

spec fn is_cell_for(grid: Grid, cell: Cell, square: Square) -> Bool {
  is_cell(grid, square) and grid.has(cell) and grid.quad_of(cell) == Quad.of(square)
}

spec fn is_split_cell(grid: Grid, cell: Cell, square: Square) -> Bool {
  is_cell_for(grid, cell, square) and square.size > 2 and grid.shape().is_split(Quad.of(square))
}

// Whether the patches from `start` on are those that the grid's shape calls for.
pub spec fn are_stitched(grid: Grid, patches: [Patch], start: Size) -> Bool {
  every i in start..patches.size { is_patch_of(grid.shape(), grid.field(), patches[i]) }
}

pub spec fn is_tiling(patches: [Patch], tile: Square) -> Bool {
  (every x: Int, y: Int { times_covered(patches, x, y) == Int(tile.has(x, y)) })
    and every patch in patches { patch.square.is_cell_of(tile) }
}

pub proof fn tiling_has_pixel(patches: [Patch], tile: Square, x: Int, y: Int) {
  require is_tiling(patches, tile), tile.has(x, y), tile.is_tile()
  claim any patch in patches { patch.square.has(x, y) }
}

pub spec fn times_covered(patches: [Patch], x: Int, y: Int) -> Int {
  patches.count(patch => patch.square.has(x, y))
}

// A bit for each side, as in `Grid.split_sides`.
const all_sides: u16 = 0b1111

inline fn add_square(grid: Grid, cell: Cell, square: Square, edit patches: List<Patch>) {
  claim every x: Int, y: Int {
    times_covered(patches, x, y) == times_covered(old patches, x, y) + Int(square.has(x, y))
  }

  claim patches.size >= old patches.size
    and identical(patches[..old patches.size], (old patches)[..])
  claim if square.is_aligned() {
    every i in old patches.size..patches.size { patches[i].square.is_cell_of(square) }
  }

  claim if is_cell_for(grid, cell, square) { are_stitched(grid, patches, old patches.size) }

  is_split = grid.is_split(cell)
  if is_split and square.size > 2 {
    add_quarters(grid, cell, square, edit patches)
    return
  }

  // The pixels of a split cell of two have its test points as their corners.
  exact_sides = if is_split { all_sides } else { grid.split_sides(cell) }
  if exact_sides == 0 {
    whole = Patch { square, corners: grid.corners(cell) }
    prove if is_cell_for(grid, cell, square) { is_whole(grid.shape(), grid.field(), whole) }
    patches.push(whole)
    return
  }

  (corners, quarters) = (stitched_corners(grid, cell, exact_sides), square.quarters())
  proof if is_cell_for(grid, cell, square) { quarters_have_parent(Quad.of(square)) }
  prove if is_cell_for(grid, cell, square) {
    every i in 0..4 {
      is_quarter(
        grid.shape(),
        grid.field(),
        Patch { square: quarters[i], corners: corners[i] },
        Quad.of(square),
        i,
      )
    }
  }

  for i in 0..4 {
    patches.push(Patch { square: quarters[i], corners: corners[i] })
  }
}

simd fn add_quarters(grid: Grid, cell: Cell, square: Square, edit patches: List<Patch>) {
  claim every x: Int, y: Int {
    times_covered(patches, x, y) == times_covered(old patches, x, y) + Int(square.has(x, y))
  }

  claim patches.size >= old patches.size
    and identical(patches[..old patches.size], (old patches)[..])
  claim if square.is_aligned() {
    every i in old patches.size..patches.size { patches[i].square.is_cell_of(square) }
  }

  claim if is_split_cell(grid, cell, square) { are_stitched(grid, patches, old patches.size) }

  quarters = square.quarters()
  proof if is_split_cell(grid, cell, square) { quarters_have_parent(Quad.of(square)) }
  for i in 0..4 {
    add_square(grid, grid.quarter_of(cell, i), quarters[i], edit patches)
  }
}

// Returns the corners for each quarter of a cell that has smaller neighbors.
inline fn stitched_corners(grid: Grid, cell: Cell, exact_sides: u16) -> [[Offsets; 4]; 4] {
  spec quad = grid.quad_of(cell)
  claim if grid.is_valid() and grid.has(cell) and every side in Side.all {
    ((exact_sides >> Int(side)) & 1 == 1)
      == (grid.shape().is_split(quad) or grid.shape().is_split(quad.beside(side)))
  } {
    every i in 0..4 {
      identical(result[i], corners_of_quarter(grid.shape(), grid.field(), quad, i))
    }
  }

  corners = grid.corners(cell)
  exact = grid.exact_middles(cell)
  var middles = straight_middles(corners)
  spec straight = middles
  for done, side in Side.all {
    invariant every i in 0..4 {
      identical(
        middles[i],
        if i < done and (exact_sides >> i) & 1 == 1 { exact[i] } else { straight[i] },
      )
    }

    is_exact = (exact_sides >> Int(side)) & 1 == 1
    for k in 0..4 {
      middles[Int(side)][k] = if is_exact { exact[Int(side)][k] } else { middles[Int(side)][k] }
    }
  }

  quarter_corners(corners, middles, grid.exact_center(cell))
}

// The same warp as four patches, apart from rounding.
pub fn Patch.quarters(self) -> [Patch; 4] {
  require @square.size > 1

  middles = straight_middles(@corners)
  [top, _, _, bottom] = middles
  corners = quarter_corners(@corners, middles, halfway(top, bottom))
  var quarters = [self; 4]
  for i, square in @square.quarters() { quarters[i] = Patch { square, corners: corners[i] } }
  quarters
}

inline fn quarter_corners(
  corners: [Offsets; 4],
  middles: [Offsets; 4],
  center: Offsets,
) -> [[Offsets; 4]; 4] {
  [top, left, right, bottom] = middles
  [
    [corners[0], top, left, center],
    [top, corners[1], center, right],
    [left, center, corners[2], bottom],
    [center, right, bottom, corners[3]],
  ]
}
