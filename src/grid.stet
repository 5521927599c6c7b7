// Approximates the field with square cells, which are small only where it bends.
//
// The field is computed exactly at a cell's corners and at five test points: its center and the
// middles of its edges. If interpolating the corners misses a test point by more than the allowed
// error, the cell is split in four, and so it is if that misses a probe on a guide. A cell is also
// split if a neighbor would otherwise be under half its size, so an edge never meets more than two
// others.
//
// Computing the field takes most of the time, so no corner or test point is computed twice.
//
// The claims here are about the grid's shape, which shape.stet defines. grid_proof.stet says how
// the nodes stand for it.
part grid_proof

import masks
import ./field { Field, Offsets }
import ./points { Points }
import ./probes { Probe }
import ./square { Quarter, Side, Square, is_multiple, opposite, tile_size }

// A node's position in the grid's list. The first node is a blank, which stands for none.
type NodeId = u32

const no_node: NodeId = 0

// A square that has been split, whose quarters are cells. Each root has four tiles as its quarters.
// A square of two pixels needs no node, since single pixels have no test points.
data Node {
  x: u16 = 0,
  y: u16 = 0,
  size: u16 = 0,

  // Bit q is set if quarter q is split.
  split: u8 = 0,

  // Bit 4 * q + Int(s) is set if the cell of the same size on side s of quarter q is split.
  borders: u16 = 0,

  // The quarters have five by five corners and test points. These say where they are in the grid's
  // `points`: each of the square's own three by three, the first of the two more on each side, and
  // the first of the eight more inside.
  points: [u32; 14] = [0; 14],
  parent: NodeId = no_node,
  children: [NodeId; 4] = [no_node; 4],

  // The nodes of the same size that are on each side.
  neighbors: [NodeId; 4] = [no_node; 4],
}

// Among the five by five in reading order, the points that a node has and its parent doesn't.
const side_points = [[1, 3], [5, 15], [9, 19], [21, 23]]
const inner_points = [6, 7, 8, 11, 13, 16, 17, 18]

const first_side_slot = 9
const inner_slot = 13

// For each of the five by five, its slot in `points`, and how far after that it is in the grid's
// `points`.
const slots = find_slots()

fn find_slots() -> [(u8, u8); 25] {
  var found = [(u8(0), u8(0)); 25]
  for i in 0..9 { found[i / 3 * 10 + i % 3 * 2] = (u8(i), 0) }
  for i, point in inner_points { found[point] = (inner_slot, u8(i)) }
  for side in Side.all {
    for i, point in side_points[Int(side)] {
      found[point] = (u8(first_side_slot + Int(side)), u8(i))
    }
  }

  found
}

inline fn Node.point(self, i: Int) -> u32 { @points[slots[i].0] + slots[i].1 }

const root_size = 2 * tile_size

// How many nodes a grid makes room for at first, for each tile. It's a guess and not a limit. A
// tile needs 5 if its cells are all 8 pixels wide, and 21 if they're all 4.
const reserved_nodes_per_tile = 16

// A node adds the 8 points inside it, and shares the 2 on each of its 4 sides with a neighbor.
const points_per_node = 8 + 4 * 2 / 2

// The roots are the first nodes after the blank, in reading order.
pub type Grid {
  pub readonly columns: Size,  // of tiles, like the rows
  pub readonly rows: Size,
  nodes: List<Node> = [],
  points: Points = Points.empty(),

  // The squares that are split, and the node of each square that has one, by x, y and size.
  splits: ProofOnly<SpecSet<(Int, Int, Int)>> = proof_only(SpecSet()),
  ids: ProofOnly<SpecMap<(Int, Int, Int), Int>> = proof_only(SpecMap()),
}

// One of a node's quarters, whether or not it's split itself.
pub type Cell { node: NodeId, quarter: Quarter }

pub fn Grid.empty() -> Grid { Grid { columns: 0, rows: 0 } }

// Makes this the grid for a frame, in the memory that it already has. `max_error` is in pixels.
// `pause` is called often, and may fail in order to stop the work.
pub fn Grid.rebuild<E>(
  edit self,
  field: Field,
  width: Size,
  height: Size,
  max_error: F32,
  pause: fn() fails E,
) {
  claim if succeeds { @is_valid() and identical(@field(), some(field)) }
  claim if succeeds {
    @columns == width.ceil_div(tile_size) and @rows == height.ceil_div(tile_size)
  }

  // No cell is left whole if one of its test points strays.
  claim if succeeds { @shape().follows(field, max_error) }

  (@columns, @rows) = (width.ceil_div(tile_size), height.ceil_div(tile_size))

  // Growing a list leaves its old memory behind, while room that's never used costs none.
  room = reserved_nodes_per_tile * @columns * @rows
  @nodes.clear()
  @nodes.reserve(room)
  @points.restart(field, points_per_node * room)
  @add_roots()
  @compute_waiting(field, pause)

  // It finishes a row of roots at a time, so that their nodes and points are in the cache together.
  (across, root_count) = (@columns.ceil_div(2), @nodes.size)
  spec unsplit = self
  var first = 1
  while first < root_count {
    invariant @is_valid() and @extends(unsplit) and first > 0
    invariant @are_tested(1, first, max_error) and @are_tested(root_count, @nodes.size, max_error)

    @refine(first, first + across, field, max_error, pause)
    first += across
  }

  @meet_probes(probes.along_guides(field, width, height, pause), field, max_error, pause)
  proof tested_grid_follows(self, max_error)
}

// Splits cells until none misses a probe, and tests the nodes that this adds.
fn Grid.meet_probes<E>(edit self, all: [Probe], field: Field, max_error: F32, pause: fn() fails E) {
  proved require @is_valid() and identical(@points.field, some(field))
  proved require @are_tested(1, @nodes.size, max_error)
  claim if succeeds {
    @is_valid() and @extends(old self) and @are_tested(1, @nodes.size, max_error)
  }

  loop {
    // They're all found first, since a new node's points aren't computed yet.
    missing = all.filter_map(probe => @cell_that_misses(probe, max_error))
    if missing.is_empty() { return }
    untested = @nodes.size
    spec before = self
    for cell in missing {
      invariant @is_valid() and @extends(before)

      @split(cell)
    }

    @compute_waiting(field, pause)
    if untested < @nodes.size { @refine(untested, @nodes.size, field, max_error, pause) }
  }
}

// The whole cell that has the probe, unless that meets it. A single pixel always does.
fn Grid.cell_that_misses(self, probe: Probe, max_error: F32) -> Cell? {
  require probe.x < @columns * tile_size, probe.y < @rows * tile_size
  claim if @is_valid() and result is some(found) { @has(found) }

  var square = Square.tile(probe.x / tile_size, probe.y / tile_size), cell = @cell_at(square)
  while @is_split(cell) {
    invariant if @is_valid() { @has(cell) and @quad_of(cell) == Quad.of(square) }

    if square.size == 2 { return none }
    half = square.size / 2
    quarter = Int(probe.x >= square.x + half) + 2 * Int(probe.y >= square.y + half)
    (square, cell) = (square.quarters()[quarter], @quarter_of(cell, quarter))
  }

  if probe.is_met(square, @corners(cell), max_error) { none } else { cell }
}

// Tests these nodes' quarters, and then those of each node that this adds.
fn Grid.refine<E>(
  edit self,
  first: Int,
  end: Int,
  field: Field,
  max_error: F32,
  pause: fn() fails E,
) {
  proved require @is_valid() and identical(@points.field, some(field)) and 0 < first < end
  claim if succeeds {
    @is_valid()
      and @extends(old self)
      and @are_tested(first, end, max_error)
      and @are_tested(old @nodes.size, @nodes.size, max_error)
  }

  var untested = @nodes.size
  @split_strays(first, end, max_error)
  while untested < @nodes.size {
    invariant @are_tested(first, end, max_error)
      and @are_tested(old @nodes.size, untested, max_error)

    @compute_waiting(field, pause)
    added = @nodes.size
    @split_strays(untested, added, max_error)
    untested = added
  }
}

fn Grid.compute_waiting<E>(edit self, field: Field, pause: fn() fails E) {
  proved require @is_valid() and identical(@points.field, some(field))
  claim if succeeds {
    @is_valid()
      and identical(self, Grid { ..old self, points: @points })
      and @points.extends(old @points)
  }

  @points.compute_waiting(field, pause)
}

// Starts again, with no cell split.
fn Grid.add_roots(edit self) {
  proved require @points.places.size == 0 and @nodes.is_empty()
  claim @is_valid()
    and @columns == old @columns
    and @rows == old @rows
    and identical(@points.field, old @points.field)

  (across, down) = (@columns.ceil_div(2), @rows.ceil_div(2))
  @add_corners(2 * across + 1, 2 * down + 1)
  spec corners = @points
  @nodes.push(Node {})
  (@ids, @splits) = (proof_only(SpecMap()), proof_only(SpecSet()))
  for y in 0..down {
    invariant @has_roots_before(0, y)
      and @points.extends(corners)
      and @columns == old @columns
      and @rows == old @rows

    for x in 0..across {
      invariant @has_roots_before(x, y)
        and @points.extends(corners)
        and @columns == old @columns
        and @rows == old @rows

      @add_root(x, y)
    }
  }

  proof roots_are_valid(self)
}

fn Grid.add_corners(edit self, across: Size, down: Size) {
  proved require @points.places.size == 0
  claim identical(self, Grid { ..old self, points: @points })
    and identical(@points.field, old @points.field)
  claim has_corners(@points.places, across, down)

  for y in 0..down {
    invariant @points.places.size == y * across
      and has_corners(@points.places, across, y)
      and identical(@points.field, old @points.field)

    for x in 0..across {
      invariant @points.places.size == y * across + x
        and has_corners(@points.places, across, y)
        and identical(@points.field, old @points.field)
      invariant every i in 0..x {
        @points.places[y * across + i] == (i * tile_size, y * tile_size)
      }

      _ = @points.add(u16(x * tile_size), u16(y * tile_size), 0, [0])
    }
  }
}

fn Grid.add_root(edit self, x: Size, y: Size) {
  spec across = (old @columns + 1) / 2
  spec down = (old @rows + 1) / 2
  proved require @has_roots_before(x, y) and x < across and y < down
  proved require has_corners(@points.places, 2 * across + 1, 2 * down + 1)
  claim @has_roots_before(x + 1, y)
    and @points.extends(old @points)
    and @columns == old @columns
    and @rows == old @rows

  var node = Node { x: u16(x * root_size), y: u16(y * root_size), size: root_size }
  for i in 0..9 {
    invariant every j in 0..i {
      @points.places.get(node.points[j])
        == ((2 * x + j % 3) * tile_size, (2 * y + j / 3) * tile_size)
    }

    node.points[i] = u32((2 * y + i / 3) * (2 * @columns.ceil_div(2) + 1) + 2 * x + i % 3)
    proof is_a_corner(@points.places, 2 * across + 1, 2 * down + 1, 2 * x + i % 3, 2 * y + i / 3)
  }

  node.neighbors[Int(Side.top)] = @root(x, y - 1)
  node.neighbors[Int(Side.left)] = @root(x - 1, y)
  @push_node(node)
}

fn Grid.root(self, x: Int, y: Int) -> NodeId {
  across = @columns.ceil_div(2)
  if 0 <= x < across and 0 <= 2 * y < @rows { u32(1 + y * across + x) } else { no_node }
}

// Where a quarter's top left corner is among its node's points.
fn corner_of(quarter: Quarter) -> Int { (quarter & 1) * 2 + (quarter >> 1) * 10 }

// Splits each quarter of these nodes that has a test point that strays.
simd fn Grid.split_strays(edit self, first: Int, end: Int, max_error: F32) {
  require 0 < first <= end <= @nodes.size
  proved require @is_valid()
  claim @is_valid() and @extends(old self) and @are_tested(first, end, max_error)

  for id in first..end {
    invariant @is_valid() and @extends(old self) and @are_tested(first, id, max_error)

    spec before = self
    var strays = @strays(u32(id), max_error)
    while strays != 0 {
      invariant @is_valid() and @extends(before)
      invariant every i in 0..4 {
        has_bits_for(strays, i) or @is_settled(before.node(id).quad().quarter(i), max_error)
      }

      @split(Cell { node: u32(id), quarter: take_quarter(edit strays) })
    }

    // Splitting never undoes the work on earlier nodes.
    proof stay_tested(self, before, first, id, max_error)
  }
}

// Clears the first four bits that aren't all 0, and returns the quarter that they're for.
inline fn take_quarter(edit bits: u16) -> Quarter {
  claim every i in 0..4 {
    i == result or has_bits_for(bits, i) == has_bits_for(old bits, i)
  }

  quarter = bits.trailing_zeros() / 4
  bits &= ~(15 << (4 * quarter))
  quarter
}

// The offsets at one point of each of a node's quarters.
type Four = [F32; 16]

// Returns four bits for each quarter, some of which are set if it strays.
inline fn Grid.strays(self, id: NodeId, max_error: F32) -> u16 {
  proved require @is_linked() and 0 < id < @nodes.size
  claim every i in 0..4 {
    has_bits_for(result, i) != @nodes[id].quad().quarter(i).fits(@points.field, max_error)
  }

  (top_left, top_right) = (@in_each_quarter(id, 0, 0), @in_each_quarter(id, 2, 0))
  (bottom_left, bottom_right) = (@in_each_quarter(id, 0, 2), @in_each_quarter(id, 2, 2))
  (top, bottom) = (halfway(top_left, top_right), halfway(bottom_left, bottom_right))
  misses(top, @in_each_quarter(id, 1, 0), max_error)
    | misses(halfway(top_left, bottom_left), @in_each_quarter(id, 0, 1), max_error)
    | misses(halfway(top, bottom), @in_each_quarter(id, 1, 1), max_error)
    | misses(halfway(top_right, bottom_right), @in_each_quarter(id, 2, 1), max_error)
    | misses(bottom, @in_each_quarter(id, 1, 2), max_error)
}

inline fn Grid.in_each_quarter(self, node: NodeId, x: Int, y: Int) -> Four {
  proved require @is_linked() and 0 < node < @nodes.size and 0 <= x <= 2 and 0 <= y <= 2
  claim every i in 0..4 {
    identical(offsets_in(result, i), @nodes[node].quad().quarter(i).value(@points.field, x, y))
  }

  var four = [F32(0); 16]
  for quarter in 0..4 {
    offsets = @exact_at(Cell { node, quarter }, x, y)
    for k in 0..4 { four[4 * quarter + k] = offsets[k] }
  }

  four
}

// Sets the bits of x and y for each source that's more than `max_error` from where it should be.
inline fn misses(guess: Four, exact: Four, max_error: F32) -> u16 {
  claim every i in 0..4 {
    has_bits_for(result, i) != is_near(offsets_in(guess, i), offsets_in(exact, i), max_error)
  }

  var squares = [F32(0); 16]
  for k in 0..16 { squares[k] = (guess[k] - exact[k]) * (guess[k] - exact[k]) }
  near = masks.bitmask_x16(k => squares[k] + squares[k ^ 1] <= max_error * max_error)
  prove every k in 0..16 {
    identical(squares[k], (guess[k] - exact[k]) * (guess[k] - exact[k]))
  }

  prove every k in 0..16 {
    ((near >> k) & 1 == 1) == (squares[k / 2 * 2] + squares[k / 2 * 2 + 1] <= max_error * max_error)
  }

  prove every i in 0..4 {
    has_bits_for(~near, i)
      != ((near >> (4 * i)) & 1 == 1
        and (near >> (4 * i + 1)) & 1 == 1
        and (near >> (4 * i + 2)) & 1 == 1
        and (near >> (4 * i + 3)) & 1 == 1)
  } by bits

  ~near
}

pub inline fn halfway<n>(a: [F32; n], b: [F32; n]) -> [F32; n] {
  claim every k in 0..n { identical(result[k], (a[k] + b[k]) * 0.5) }

  var between = [F32(0); n]
  for k in 0..n { between[k] = (a[k] + b[k]) * 0.5 }
  between
}

// Splits the cell, and first any larger neighbors. It leaves alone a tile that's outside the frame,
// as those of the last roots may be.
simd fn Grid.split(edit self, cell: Cell) {
  spec quad = (old self).quad_of(cell)
  proved require @is_valid() and @has(cell)
  claim @is_valid() and @extends(old self)
  claim if @shape().is_inside(quad) { @shape().is_split(quad) }
  claim every other: Quad {
    if other.size < quad.size {
      @shape().is_split(other) == (old self).shape().is_split(other)
    }
  }

  Node { x: left, y: top, size: double, .. } = @nodes[cell.node]
  size = Int(double) / 2
  (x, y) = (left + (cell.quarter & 1) * size, top + (cell.quarter >> 1) * size)
  prove Quad { x, y, size } == quad
  if @is_split(cell) or x >= @columns * tile_size or y >= @rows * tile_size { return }

  if size < tile_size {
    @split_beside(cell.node, if cell.quarter < 2 { :top } else { :bottom })
    @split_beside(cell.node, if cell.quarter & 1 == 0 { :left } else { :right })
  }

  proof may_be_split(self, cell)
  @mark_split(cell)
  if size > 2 { @add_node(cell, x, y, size) }
}

// Sees that a node has a neighbor on that side, unless the frame's edge is there.
inline fn Grid.split_beside(edit self, id: NodeId, side: Side) {
  spec quad = (old self).node(id).quad()
  proved require @is_valid() and 0 < id < @nodes.size and quad.size < root_size
  claim @is_valid() and @extends(old self)
  claim if @shape().is_inside(quad.beside(side)) { @shape().is_split(quad.beside(side)) }
  claim every other: Quad {
    if other.size < quad.size {
      @shape().is_split(other) == (old self).shape().is_split(other)
    }
  }

  if @nodes[id].neighbors[Int(side)] != no_node { return }
  beside = @neighbor(@cell_of(id), side)
  proof if @shape().is_inside(quad.beside(side)) { cell_has_node(self, quad.beside(side)) }
  if beside.node != no_node { @split(beside) }
}

// Sets the cell's bit, and those of its neighbors.
inline fn Grid.mark_split(edit self, cell: Cell) {
  spec quad = (old self).quad_of(cell)
  proved require @is_valid()
    and @has(cell)
    and @shape().may_split(quad)
    and not @shape().is_split(quad)
  claim @is_linked()
    and @has_roots()
    and @knows_families()
    and @knows_splits()
    and @shape().is_balanced()
  claim @extends(old self) and @lacks_node(quad)
  claim every other: Quad {
    @shape().is_split(other) == (other == quad or (old self).shape().is_split(other))
  }

  @nodes[cell.node].mark_quarter(cell.quarter)
  spec marked = self
  for done, side in Side.all {
    invariant every id in 1..@nodes.size {
      every i in 0..4 {
        @nodes[id].says_split(i) == marked.nodes[id].says_split(i) and every s in Side.all {
          @nodes[id].says_border(i, s)
            == ((old self).nodes[id].says_border(i, s)
              or (Int(opposite(s)) < done and (old self).neighbor_of(cell, opposite(s)) == (id, i)))
        }
      }
    }

    beside = @neighbor(cell, side)
    @nodes[beside.node].mark_border(beside.quarter, opposite(side))
  }

  @splits = proof_only(@splits.with_key((quad.x, quad.y, quad.size)))
  proof stays_linked(self, old self)
  proof stays_balanced(@shape(), (old self).shape(), quad)
  prove every id in 1..@nodes.size {
    every i in 0..4 {
      @nodes[id].says_split(i) == @shape().is_split(@nodes[id].quad().quarter(i))
    }
  } by {
    same_quad_same_cell(old self, cell, id)
  }

  prove every id in 1..@nodes.size {
    every i in 0..4 {
      every s in Side.all {
        @nodes[id].says_border(i, s) == @shape().is_split(@nodes[id].quad().quarter(i).beside(s))
      }
    }
  } by {
    is_the_neighbor(old self, cell, opposite(s), id, i)
  }
}

inline fn Node.mark_quarter(edit self, quarter: Quarter) {
  claim self == Node { ..old self, split: @split }
  claim every i in 0..4 { @says_split(i) == (i == quarter or (old self).says_split(i)) }

  @split |= u8(1) << quarter
}

inline fn Node.mark_border(edit self, quarter: Quarter, side: Side) {
  claim self == Node { ..old self, borders: @borders }
  claim every i in 0..4 {
    every s in Side.all {
      @says_border(i, s) == ((i == quarter and s == side) or (old self).says_border(i, s))
    }
  }

  @borders |= 1 << (4 * quarter + Int(side))
}

// The cell that a node is the splitting of.
fn Grid.cell_of(self, id: NodeId) -> Cell {
  proved require @is_valid() and 0 < id < @nodes.size and @nodes[id].size < root_size
  claim @has(result) and @quad_of(result) == @nodes[id].quad()

  Node { x, y, size, parent, .. } = @nodes[id]
  prove (x & size == 0) == is_multiple(x, 2 * size) and (y & size == 0) == is_multiple(y, 2 * size)

  Cell { node: parent, quarter: Int(x & size != 0) + 2 * Int(y & size != 0) }
}

// Returns the cell of the same size that's on a side. If there's none, its node is the blank.
inline fn Grid.neighbor(self, cell: Cell, side: Side) -> Cell {
  claim (Int(result.node), Int(result.quarter)) == @neighbor_of(cell, side)
  claim if @is_linked() and @has(cell) {
    quad = @quad_of(cell).beside(side)
    result.node == @id_of(quad.parent()) and quad.parent().quarter(result.quarter) == quad
  }

  // A quarter's two bits say whether it's at the bottom, and whether it's on the right.
  flip = if side is :top | :bottom { 2 } else { 1 }
  is_sibling = (cell.quarter & flip != 0) == (side is :top | :left)
  node = if is_sibling { cell.node } else { @nodes[cell.node].neighbors[Int(side)] }
  proof if @is_linked() and @has(cell) { finds_neighbor(self, cell, side) }
  Cell { node, quarter: cell.quarter ^ flip }
}

inline fn Grid.add_node(edit self, cell: Cell, x: Int, y: Int, size: Int) {
  spec quad = Quad { x, y, size }
  proved require @is_linked()
    and @has_roots()
    and @knows_families()
    and @knows_splits()
    and @shape().is_balanced()
  proved require @has(cell) and @quad_of(cell) == quad and size >= 4 and @lacks_node(quad)
  claim @is_valid() and @extends(old self) and identical(@splits, old @splits)

  var node = Node { x: u16(x), y: u16(y), size: u16(size), parent: cell.node }
  proof quarter_has_parent(@nodes[cell.node].quad(), cell.quarter)
  node.points = @own_points(cell)
  for done, side in Side.all {
    invariant every i in 0..done { node.neighbors[i] == @id_of(quad.beside(Side.all[i])) }

    beside = @neighbor(cell, side)
    node.neighbors[Int(side)] = @nodes[beside.node].children[beside.quarter]
  }

  proof new_node_has_bits(self, node)
  id = u32(@nodes.size)
  @push_node(node)
  spec pushed = self
  @nodes[cell.node].children[cell.quarter] = id
  proof stays_linked(self, pushed)
  prove @has_split_nodes()
  prove every i in 1..@nodes.size { @has_family(@nodes[i]) } by {
    quarters_have_parent(@nodes[i].quad())
  }
}

// A cell's three by three points, in the first of a node's slots.
inline fn Grid.own_points(self, cell: Cell) -> [u32; 14] {
  proved require @is_linked() and @has(cell)
  claim every i in 0..9 {
    @points.places.get(result[i]) == @quad_of(cell).place(i % 3, i / 3)
  }

  var found = [u32(0); 14]
  for i in 0..9 { found[i] = @point_of(cell, i % 3, i / 3) }
  found
}

// A corner or a test point of a cell, which is counted in halves of its side.
inline fn Grid.point_of(self, cell: Cell, x: Int, y: Int) -> u32 {
  claim if @is_linked() and @has(cell) and 0 <= x <= 2 and 0 <= y <= 2 {
    @points.places.get(result) == @quad_of(cell).place(x, y)
  }

  proof if @is_linked() and @has(cell) and 0 <= x <= 2 and 0 <= y <= 2 {
    quarter_is_placed(@nodes[cell.node], @points.places, cell.quarter, x, y)
  }

  @nodes[cell.node].point(corner_of(cell.quarter) + 5 * y + x)
}

// Gives a node the rest of its points, and adds it. It shares those on a side that has a neighbor.
inline fn Grid.push_node(edit self, node: Node) {
  proved require @is_linked() and @has_neighbors(node) and node.has_own_points(@points.places)
  proved require node.quad().is_aligned() and node.size >= 4 and @id_of(node.quad()) == 0
  claim @is_linked() and @adds_node(old self, node)

  id = u32(@nodes.size)
  whole = Node { ..node, points: @points_for(node) }
  spec unlinked = self
  for side in Side.all {
    other = node.neighbors[Int(side)]
    if other != no_node { @nodes[other].neighbors[Int(opposite(side))] = id }
  }

  prove every i in 0..id {
    every side in Side.all {
      @nodes[i].neighbors[Int(side)]
        == if i != 0 and i == node.neighbors[Int(opposite(side))] {
          id
        } else {
          unlinked.nodes[i].neighbors[Int(side)]
        }
    }
  }

  @nodes.push(whole)
  @ids = proof_only(@ids.with_entry((Int(node.x), Int(node.y), Int(node.size)), Int(id)))
  prove @adds_node(old self, node)
  prove @is_indexed()
  prove @knows_neighbors()
}

inline fn Grid.points_for(edit self, node: Node) -> [u32; 14] {
  proved require @is_indexed()
    and @knows_points()
    and @has_neighbors(node)
    and node.has_own_points(@points.places)
  proved require node.quad().is_aligned() and node.size >= 4
  claim identical(self, Grid { ..old self, points: @points }) and @points.extends(old @points)
  claim Node { ..node, points: result }.has_points(@points.places)

  Node { x, y, size, .. } = node
  var found = node.points
  found[inner_slot] = @points.add(x, y, size / 4, inner_points)
  for done, side in Side.all {
    invariant @points.extends(old @points)

    // Each side so far has its two points, whether they're new or a neighbor's.
    invariant every i in 0..done {
      Node { ..node, points: found }.has_run(@points.places, first_side_slot + i, side_points[i])
    }

    other = node.neighbors[Int(side)]
    found[first_side_slot + Int(side)] = if other == no_node {
      @points.add(x, y, size / 4, side_points[Int(side)])
    } else {
      proof shares_side(node, @nodes[other], side, old @points.places)
      @nodes[other].points[first_side_slot + Int(opposite(side))]
    }
  }

  found
}

// The cell that's a whole tile.
pub fn Grid.cell_at(self, tile: Square) -> Cell {
  claim if @is_valid() and tile.size == tile_size and @shape().is_cell(Quad.of(tile)) {
    @has(result) and @quad_of(result) == Quad.of(tile)
  }

  proof if @is_valid() and tile.size == tile_size and @shape().is_cell(Quad.of(tile)) {
    cell_has_node(self, Quad.of(tile))
  }

  (column, row) = (tile.x / tile_size, tile.y / tile_size)
  Cell { node: @root(column / 2, row / 2), quarter: (column & 1) + 2 * (row & 1) }
}

// A row of tiles that has some of the smallest cells.
pub fn Grid.finest_row(self) -> Size { @nodes[@nodes.size - 1].y / tile_size }

pub inline fn Grid.is_split(self, cell: Cell) -> Bool {
  claim if @is_valid() and @has(cell) { result == @shape().is_split(@quad_of(cell)) }

  (@nodes[cell.node].split >> cell.quarter) & 1 != 0
}

// A quarter of a split cell that's larger than two pixels.
pub inline fn Grid.quarter_of(self, cell: Cell, quarter: Quarter) -> Cell {
  spec quad = @quad_of(cell)
  claim if @is_valid() and @has(cell) and @shape().is_split(quad) and quad.size > 2 {
    @has(result) and @quad_of(result) == quad.quarter(quarter)
  }

  Cell { node: @nodes[cell.node].children[cell.quarter], quarter }
}

// A bit for each side, which is set if the cell of the same size there is split.
pub inline fn Grid.split_sides(self, cell: Cell) -> u16 {
  claim result < 16
  claim if @is_valid() and @has(cell) {
    every side in Side.all {
      ((result >> Int(side)) & 1 == 1) == @shape().is_split(@quad_of(cell).beside(side))
    }
  }

  (@nodes[cell.node].borders >> (4 * cell.quarter)) & 15
}

// The field's value at a corner or a test point, which is counted in halves of the cell's side.
inline fn Grid.exact_at(self, cell: Cell, x: Int, y: Int) -> Offsets {
  claim if @is_linked() and @has(cell) and 0 <= x <= 2 and 0 <= y <= 2 {
    identical(result, @quad_of(cell).value(@points.field, x, y))
  }

  @points.get(@point_of(cell, x, y))
}

// The field's values at the corners, in the order of `Square.quarters`.
pub inline fn Grid.corners(self, cell: Cell) -> [Offsets; 4] {
  [@exact_at(cell, 0, 0), @exact_at(cell, 2, 0), @exact_at(cell, 0, 2), @exact_at(cell, 2, 2)]
}

// The field's values at the middles of the edges, in the order of `Side`.
pub inline fn Grid.exact_middles(self, cell: Cell) -> [Offsets; 4] {
  [@exact_at(cell, 1, 0), @exact_at(cell, 0, 1), @exact_at(cell, 2, 1), @exact_at(cell, 1, 2)]
}

pub inline fn Grid.exact_center(self, cell: Cell) -> Offsets { @exact_at(cell, 1, 1) }

// What interpolating the corners gives at the middles of the edges.
pub inline fn straight_middles(corners: [Offsets; 4]) -> [Offsets; 4] {
  [
    halfway(corners[0], corners[1]),
    halfway(corners[0], corners[2]),
    halfway(corners[1], corners[3]),
    halfway(corners[2], corners[3]),
  ]
}
