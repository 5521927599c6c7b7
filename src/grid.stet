// Approximates the field with square cells, which are small only where it bends.
//
// The field is computed exactly at a cell's corners and at five test points: its center and the
// middles of its edges. If interpolating the corners misses a test point by more than the allowed
// error, the cell is split in four. A cell is also split if a neighbor would otherwise be under
// half its size, so an edge never meets more than two others.
import ./field { Field, Offsets, lanes }
import ./square { Square, tile_size }

// Both lists of points have an item for each pixel of the tiles, and for their last row and column
// of corners.
pub type Grid {
  width: Size,  // a whole number of tiles, like the height
  height: Size,
  is_split_center: List<Bool>,  // No two squares have the same center.
  slots: List<u32>,             // where in `exact` a point's offsets are, if they've been computed
  exact: List<Offsets>,
}

// The points that splitting a cell adds, in quarters of its side. They're the five by five points
// of its quarters, less the three by three of its own.
const new_columns = [1, 3, 0, 1, 2, 3, 4, 1, 3, 0, 1, 2, 3, 4, 1, 3]
const new_rows = [0, 0, 1, 1, 1, 1, 1, 2, 2, 3, 3, 3, 3, 3, 4, 4]

// Makes the grid for a frame. `max_error` is in pixels.
pub fn Grid.new(field: Field, width: Size, height: Size, max_error: F32) -> Grid {
  var grid = Grid.of_tiles(field, width.round_up(tile_size), height.round_up(tile_size))
  var untested = grid.tiles()
  while untested.pop() is some(cell) {
    if grid.strays(cell, max_error) { grid.split(cell, field, edit untested) }
  }

  grid
}

// Returns a grid in which each tile is one cell.
fn Grid.of_tiles(field: Field, width: Size, height: Size) -> Grid {
  points = (width + 1) * (height + 1)
  var grid = Grid {
    width,
    height,
    is_split_center: List.filled(points, false),
    slots: List.filled(points, u32(0)),
    exact: [],
  }

  step = tile_size / 2
  for y in 0..=height by step {
    for x in 0..=width by step * lanes {
      // Lanes that are past the end of the row repeat its last point.
      grid.compute(field, k => (min(x + k * step, width), y))
    }
  }

  grid
}

// Returns the tiles in reading order.
pub fn Grid.tiles(self) -> List<Square> {
  var tiles = List<Square>()
  for y in 0..@height by tile_size {
    for x in 0..@width by tile_size { tiles.push(Square { x, y, size: tile_size }) }
  }

  tiles
}

fn Grid.index(self, x: Int, y: Int) -> Int { y * (@width + 1) + x }

fn Grid.center_index(self, square: Square) -> Int {
  @index(square.x + square.size / 2, square.y + square.size / 2)
}

fn Grid.has(self, square: Square) -> Bool { 0 <= square.x < @width and 0 <= square.y < @height }

pub fn Grid.is_split(self, square: Square) -> Bool {
  square.size > 1 and @has(square) and @is_split_center[@center_index(square)]
}

// The field's value at a corner or a test point of a cell.
fn Grid.exact_at(self, x: Int, y: Int) -> Offsets { @exact[Int(@slots[@index(x, y)])] }

// Computes the field at the point that `place` gives for each lane.
inline fn Grid.compute(edit self, field: Field, place: fn(Int) -> (Int, Int)) {
  var xs = [F32(0); lanes], ys = [F32(0); lanes]
  for k in 0..lanes {
    (x, y) = place(k)
    (xs[k], ys[k]) = (F32(x), F32(y))
    @slots[@index(x, y)] = u32(@exact.size + k)
  }

  @exact.extend(field.at(xs, ys))
}

// The field's values at the corners, in the order of `Square.quarters`.
pub fn Grid.corners(self, cell: Square) -> [Offsets; 4] {
  (right, bottom) = (cell.x + cell.size, cell.y + cell.size)
  [
    @exact_at(cell.x, cell.y),
    @exact_at(right, cell.y),
    @exact_at(cell.x, bottom),
    @exact_at(right, bottom),
  ]
}

// The field's values at the middles of the edges, in the order of `Square.neighbors`.
pub fn Grid.exact_middles(self, cell: Square) -> [Offsets; 4] {
  half = cell.size / 2
  [
    @exact_at(cell.x + half, cell.y),
    @exact_at(cell.x, cell.y + half),
    @exact_at(cell.x + cell.size, cell.y + half),
    @exact_at(cell.x + half, cell.y + cell.size),
  ]
}

pub fn Grid.exact_center(self, cell: Square) -> Offsets {
  @exact_at(cell.x + cell.size / 2, cell.y + cell.size / 2)
}

// What interpolating the corners gives at the middles of the edges.
pub fn straight_middles(corners: [Offsets; 4]) -> [Offsets; 4] {
  [
    corners[0].halfway_to(corners[1]),
    corners[0].halfway_to(corners[2]),
    corners[1].halfway_to(corners[3]),
    corners[2].halfway_to(corners[3]),
  ]
}

// A cell of one pixel never strays, since that pixel is its corner.
fn Grid.strays(self, cell: Square, max_error: F32) -> Bool {
  if cell.size == 1 { return false }
  straight = straight_middles(@corners(cell))
  for side, exact in @exact_middles(cell) {
    if not straight[side].is_within(max_error, exact) { return true }
  }

  not straight[0].halfway_to(straight[3]).is_within(max_error, @exact_center(cell))
}

// Splits the cell, and first any larger neighbors. It adds each new cell to `untested`.
fn Grid.split(edit self, cell: Square, field: Field, edit untested: List<Square>) {
  require cell.size > 1

  if @is_split(cell) { return }
  if cell.size < tile_size {
    for neighbor in cell.neighbors() {
      if @has(neighbor) { @split(neighbor.parent(), field, edit untested) }
    }
  }

  @is_split_center[@center_index(cell)] = true
  if cell.size > 2 {  // Single pixels have no test points.
    step = cell.size / 4
    @compute(field, k => (cell.x + new_columns[k] * step, cell.y + new_rows[k] * step))
    untested.extend(cell.quarters())
  }
}
