// Approximates the field with square cells, which are small only where it bends.
//
// The field is computed exactly at a cell's corners and at five test points: its center and the
// middles of its edges. If interpolating the corners misses a test point by more than the allowed
// error, the cell is split in four. A cell is also split if a neighbor would otherwise be under
// half its size, so an edge never meets more than two others.
//
// Computing the field takes most of the time, so no point is computed twice.
import masks
import ./field { Field, Offsets }
import ./points { Points }
import ./square { Quarter, Square, tile_size }

// A node's position in the grid's list. The first node is a blank, which stands for none.
type NodeId = u32

const no_node: NodeId = 0

// A square that has been split, whose quarters are cells. Each root has four tiles as its quarters.
// A square of two pixels needs no node, since single pixels have no test points.
data Node {
  x: u16 = 0,
  y: u16 = 0,
  size: u16 = 0,

  // Bit q is set if quarter q is split.
  split: u8 = 0,

  // Bit 4 * q + s is set if the cell of the same size on side s of quarter q is split.
  borders: u16 = 0,

  // The quarters have five by five corners and test points. These say where they are in the grid's
  // `points`: each of the square's own three by three, the first of the two more on each side, and
  // the first of the eight more inside.
  points: [u32; 14] = [0; 14],
  parent: NodeId = no_node,
  children: [NodeId; 4] = [no_node; 4],

  // The nodes of the same size that are above, left, right and below.
  neighbors: [NodeId; 4] = [no_node; 4],
}

// Among the five by five in reading order, the points that a node has and its parent doesn't.
const side_points = [[1, 3], [5, 15], [9, 19], [21, 23]]
const inner_points = [6, 7, 8, 11, 13, 16, 17, 18]

const first_side_slot = 9
const inner_slot = 13

// For each of the five by five, its slot in `points`, and how far after that it is in the grid's
// `points`.
const slots = find_slots()

fn find_slots() -> [(u8, u8); 25] {
  var found = [(u8(0), u8(0)); 25]
  for i in 0..9 { found[i / 3 * 10 + i % 3 * 2] = (u8(i), 0) }
  for i, point in inner_points { found[point] = (inner_slot, u8(i)) }
  for side, pair in side_points {
    for i, point in pair { found[point] = (u8(first_side_slot + side), u8(i)) }
  }

  found
}

inline fn Node.point(self, i: Int) -> u32 { @points[slots[i].0] + slots[i].1 }

const root_size = 2 * tile_size

// The roots are the first nodes after the blank, in reading order.
pub type Grid {
  pub readonly columns: Size,  // of tiles, like the rows
  pub readonly rows: Size,
  nodes: List<Node> = [],
  points: Points = Points.empty(),
}

// One of a node's quarters, whether or not it's split itself.
pub type Cell { node: NodeId, quarter: Quarter }

pub fn Grid.empty() -> Grid { Grid { columns: 0, rows: 0 } }

// Makes this the grid for a frame, in the memory that it already has. `max_error` is in pixels.
// `pause` is called often, and may fail in order to stop the work.
pub fn Grid.rebuild<E>(
  edit self,
  field: Field,
  width: Size,
  height: Size,
  max_error: F32,
  pause: fn() fails E,
) {
  (@columns, @rows) = (width.ceil_div(tile_size), height.ceil_div(tile_size))
  @nodes.clear()

  // Growing a list leaves its old memory behind, while room that's never used costs none.
  @nodes.reserve(16 * @columns * @rows)
  @points.restart(field, 192 * @columns * @rows)
  @add_roots()
  @points.compute_waiting(field, pause)

  // It finishes a row of roots at a time, so that their nodes and points are in the cache together.
  (across, root_count) = (@columns.ceil_div(2), @nodes.size)
  for first in 1..root_count by across {
    var untested = @nodes.size
    @split_strays(first, first + across, max_error)
    while untested < @nodes.size {
      @points.compute_waiting(field, pause)
      (start, end) = (untested, @nodes.size)
      @split_strays(start, end, max_error)
      untested = end
    }
  }
}

fn Grid.add_roots(edit self) {
  (across, down) = (@columns.ceil_div(2), @rows.ceil_div(2))
  for y in 0..=2 * down {
    for x in 0..=2 * across {
      _ = @points.add(u16(x * tile_size), u16(y * tile_size), 0, [0])
    }
  }

  @nodes.push(Node {})
  for y in 0..down {
    for x in 0..across {
      var node = Node { x: u16(x * root_size), y: u16(y * root_size), size: root_size }
      for i in 0..9 {
        node.points[i] = u32((2 * y + i / 3) * (2 * across + 1) + 2 * x + i % 3)
      }

      node.neighbors = [@root(x, y - 1), @root(x - 1, y), no_node, no_node]
      @nodes.push(node)
      @join_last()
    }
  }
}

fn Grid.root(self, x: Int, y: Int) -> NodeId {
  across = @columns.ceil_div(2)
  if 0 <= x < across and 0 <= 2 * y < @rows { u32(1 + y * across + x) } else { no_node }
}

// Where a quarter's top left corner is among its node's points.
fn corner_of(quarter: Quarter) -> Int { (quarter & 1) * 2 + (quarter >> 1) * 10 }

// Splits each quarter of these nodes that has a test point that strays.
simd fn Grid.split_strays(edit self, first: Int, end: Int, max_error: F32) {
  for id in first..end {
    var strays = @strays(u32(id), max_error)
    while strays != 0 {
      quarter = strays.trailing_zeros() / 4
      @split(Cell { node: u32(id), quarter })
      strays &= ~(15 << (4 * quarter))
    }
  }
}

// The offsets at one point of each of a node's quarters.
type Four = [F32; 16]

// Returns four bits for each quarter, some of which are set if it strays.
inline fn Grid.strays(self, id: NodeId, max_error: F32) -> u16 {
  (top_left, top_right) = (@in_each_quarter(id, 0, 0), @in_each_quarter(id, 2, 0))
  (bottom_left, bottom_right) = (@in_each_quarter(id, 0, 2), @in_each_quarter(id, 2, 2))
  (top, bottom) = (halfway(top_left, top_right), halfway(bottom_left, bottom_right))
  misses(top, @in_each_quarter(id, 1, 0), max_error)
    | misses(halfway(top_left, bottom_left), @in_each_quarter(id, 0, 1), max_error)
    | misses(halfway(top, bottom), @in_each_quarter(id, 1, 1), max_error)
    | misses(halfway(top_right, bottom_right), @in_each_quarter(id, 2, 1), max_error)
    | misses(bottom, @in_each_quarter(id, 1, 2), max_error)
}

inline fn Grid.in_each_quarter(self, node: NodeId, x: Int, y: Int) -> Four {
  var four = [F32(0); 16]
  for quarter in 0..4 {
    offsets = @exact_at(Cell { node, quarter }, x, y)
    for k in 0..4 { four[4 * quarter + k] = offsets[k] }
  }

  four
}

// Sets the bits of x and y for each source that's more than `max_error` from where it should be.
inline fn misses(guess: Four, exact: Four, max_error: F32) -> u16 {
  var squares = [F32(0); 16]
  for k in 0..16 { squares[k] = (guess[k] - exact[k]) * (guess[k] - exact[k]) }
  ~masks.bitmask_x16(k => squares[k] + squares[k ^ 1] <= max_error * max_error)
}

pub inline fn halfway<n>(a: [F32; n], b: [F32; n]) -> [F32; n] {
  var middle = [F32(0); n]
  for k in 0..n { middle[k] = (a[k] + b[k]) * 0.5 }
  middle
}

// Splits the cell, and first any larger neighbors. It leaves alone a tile that's outside the frame,
// as those of the last roots may be.
simd fn Grid.split(edit self, cell: Cell) {
  Node { x: left, y: top, size: double, .. } = @nodes[cell.node]
  size = Int(double) / 2
  (x, y) = (left + (cell.quarter & 1) * size, top + (cell.quarter >> 1) * size)
  if @is_split(cell) or x >= @columns * tile_size or y >= @rows * tile_size { return }

  if size < tile_size {
    parent = @cell_of(cell.node)
    for side in [if cell.quarter < 2 { 0 } else { 3 }, 1 + (cell.quarter & 1)] {
      if @nodes[cell.node].neighbors[side] != no_node { continue }
      beside = @neighbor(parent, side)
      if beside.node != no_node { @split(beside) }
    }
  }

  @nodes[cell.node].split |= u8(1) << cell.quarter
  for side in 0..4 {
    beside = @neighbor(cell, side)
    @nodes[beside.node].borders |= 1 << (4 * beside.quarter + 3 - side)
  }

  if size > 2 { @add_node(cell, x, y, size) }
}

fn Grid.cell_of(self, id: NodeId) -> Cell {
  Node { x, y, size, parent, .. } = @nodes[id]
  Cell { node: parent, quarter: Int(x & size != 0) + 2 * Int(y & size != 0) }
}

// Returns the cell of the same size that's on a side. If there's none, its node is the blank.
inline fn Grid.neighbor(self, cell: Cell, side: Quarter) -> Cell {
  flip = if side == 0 or side == 3 { 2 } else { 1 }
  is_sibling = (cell.quarter & flip != 0) == (side < 2)
  node = if is_sibling { cell.node } else { @nodes[cell.node].neighbors[side] }
  Cell { node, quarter: cell.quarter ^ flip }
}

inline fn Grid.add_node(edit self, cell: Cell, x: Int, y: Int, size: Int) {
  id = u32(@nodes.size)
  @nodes.push(Node { x: u16(x), y: u16(y), size: u16(size), parent: cell.node })
  @nodes[cell.node].children[cell.quarter] = id
  for i in 0..9 {
    @nodes[id].points[i] = @nodes[cell.node].point(corner_of(cell.quarter) + i / 3 * 5 + i % 3)
  }

  for side in 0..4 {
    beside = @neighbor(cell, side)
    @nodes[id].neighbors[side] = @nodes[beside.node].children[beside.quarter]
  }

  @join_last()
}

// Gives the newest node the rest of its points. It shares those on a side that has a neighbor.
inline fn Grid.join_last(edit self) {
  id = u32(@nodes.size - 1)
  Node { x, y, size, .. } = @nodes[id]
  @nodes[id].points[inner_slot] = @points.add(x, y, size / 4, inner_points)
  for side in 0..4 {
    other = @nodes[id].neighbors[side]
    @nodes[id].points[first_side_slot + side] = if other == no_node {
      @points.add(x, y, size / 4, side_points[side])
    } else {
      @nodes[other].neighbors[3 - side] = id
      @nodes[other].points[first_side_slot + 3 - side]
    }
  }
}

// The cell that's a whole tile.
pub fn Grid.cell_at(self, tile: Square) -> Cell {
  (column, row) = (tile.x / tile_size, tile.y / tile_size)
  Cell { node: @root(column / 2, row / 2), quarter: (column & 1) + 2 * (row & 1) }
}

// Returns the tiles in reading order.
pub fn Grid.tiles(self) -> List<Square> {
  List.filled_by(@columns * @rows, i => {
    Square { x: i % @columns * tile_size, y: i / @columns * tile_size, size: tile_size }
  })
}

// A row of tiles that has some of the smallest cells.
pub fn Grid.finest_row(self) -> Size { @nodes[@nodes.size - 1].y / tile_size }

pub inline fn Grid.is_split(self, cell: Cell) -> Bool {
  (@nodes[cell.node].split >> cell.quarter) & 1 != 0
}

// A quarter of a split cell that's larger than two pixels.
pub inline fn Grid.quarter_of(self, cell: Cell, quarter: Quarter) -> Cell {
  Cell { node: @nodes[cell.node].children[cell.quarter], quarter }
}

// A bit for each of the cells of the same size that are above, left, right and below, if it's
// split.
pub inline fn Grid.split_sides(self, cell: Cell) -> u16 {
  (@nodes[cell.node].borders >> (4 * cell.quarter)) & 15
}

// The field's value at a corner or a test point, which is counted in halves of the cell's side.
inline fn Grid.exact_at(self, cell: Cell, x: Int, y: Int) -> Offsets {
  @points.get(@nodes[cell.node].point(corner_of(cell.quarter) + 5 * y + x))
}

// The field's values at the corners, in the order of `Square.quarters`.
pub inline fn Grid.corners(self, cell: Cell) -> [Offsets; 4] {
  [@exact_at(cell, 0, 0), @exact_at(cell, 2, 0), @exact_at(cell, 0, 2), @exact_at(cell, 2, 2)]
}

// The field's values at the middles of the edges, in the order of `split_sides`.
pub inline fn Grid.exact_middles(self, cell: Cell) -> [Offsets; 4] {
  [@exact_at(cell, 1, 0), @exact_at(cell, 0, 1), @exact_at(cell, 2, 1), @exact_at(cell, 1, 2)]
}

pub inline fn Grid.exact_center(self, cell: Cell) -> Offsets { @exact_at(cell, 1, 1) }

// What interpolating the corners gives at the middles of the edges.
pub inline fn straight_middles(corners: [Offsets; 4]) -> [Offsets; 4] {
  [
    halfway(corners[0], corners[1]),
    halfway(corners[0], corners[2]),
    halfway(corners[1], corners[3]),
    halfway(corners[2], corners[3]),
  ]
}
