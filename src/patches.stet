// Turns the grid's cells into patches that meet without tearing.
//
// Where a cell meets two smaller ones, they have an exact corner in the middle of its edge, and its
// straight edge would miss that. So such a cell is drawn as four patches. The middle of an edge is
// exact if the cell across it is split, and otherwise stays on the straight line. Both sides of
// each edge then agree, and no test point gets any further from the field.
import ./field { Offsets }
import ./grid { Cell, Grid, straight_middles }
import ./square { Square }

// Inside a patch, the offsets are interpolated between its corners, which are in reading order.
pub data Patch { square: Square, corners: [Offsets; 4] }

// Finds the patches that one of the grid's tiles is drawn with.
pub fn of_tile(grid: Grid, tile: Square, edit patches: List<Patch>) {
  // Each pixel of the tile is in exactly one patch, and no other pixel is in any.
  tested claim every x: Int, y: Int { times_covered(patches, x, y) == Int(tile.has(x, y)) }

  patches.clear()
  add_square(grid, grid.cell_at(tile), tile, edit patches)
}

spec fn times_covered(patches: [Patch], x: Int, y: Int) -> Int {
  patches.count(patch => patch.square.has(x, y))
}

fn add_square(grid: Grid, cell: Cell, square: Square, edit patches: List<Patch>) {
  tested claim every x: Int, y: Int {
    times_covered(patches, x, y) == times_covered(old patches, x, y) + Int(square.has(x, y))
  }

  is_split = grid.is_split(cell)
  if is_split and square.size > 2 {
    for i, quarter in square.quarters() {
      add_square(grid, grid.quarter_of(cell, i), quarter, edit patches)
    }

    return
  }

  // The pixels of a split cell of two have its test points as their corners.
  exact_sides = if is_split { [true; 4] } else { grid.split_sides(cell) }
  if exact_sides.has(true) {
    corners = stitched_corners(grid, cell, exact_sides)
    for i, quarter in square.quarters() {
      patches.push(Patch { square: quarter, corners: corners[i] })
    }
  } else {
    patches.push(Patch { square, corners: grid.corners(cell) })
  }
}

// Returns the corners for each quarter of a cell that has smaller neighbors.
fn stitched_corners(grid: Grid, cell: Cell, exact_sides: [Bool; 4]) -> [[Offsets; 4]; 4] {
  corners = grid.corners(cell)
  exact = grid.exact_middles(cell)
  var middles = straight_middles(corners)
  for side in 0..4 {
    if exact_sides[side] { middles[side] = exact[side] }
  }

  [top, left, right, bottom] = middles
  center = grid.exact_center(cell)
  [
    [corners[0], top, left, center],
    [top, corners[1], center, right],
    [left, center, corners[2], bottom],
    [center, right, bottom, corners[3]],
  ]
}
