// What the grid's nodes and points have to do with its shape. None of this is ever run.
part of grid

import ./points { place_of }
import ./shape {
  Quad, Shape, across, is_inner_side, is_near, parent_has_quarter, quarter_has_parent,
  quarters_have_parent, quarter_may_split, stays_balanced,
}

pub spec fn Grid.shape(self) -> Shape { Shape { columns: @columns, rows: @rows, splits: @splits } }

spec fn Node.quad(self) -> Quad { Quad { x: @x, y: @y, size: @size } }

spec fn Grid.node(self, id: Int) -> Node { @nodes.get(id) else Node {} }

// The node for a square, or else the blank.
spec fn Grid.id_of(self, quad: Quad) -> Int { @ids.get((quad.x, quad.y, quad.size)) else 0 }

pub spec fn Grid.has(self, cell: Cell) -> Bool { 0 < cell.node < @nodes.size }
pub spec fn Grid.quad_of(self, cell: Cell) -> Quad { @node(cell.node).quad().quarter(cell.quarter) }

// Everything that the nodes say about each other and about the points is true.
pub spec fn Grid.is_valid(self) -> Bool {
  @is_linked()
    and @has_roots()
    and @has_split_nodes()
    and @knows_families()
    and @knows_splits()
    and @shape().is_balanced()
}

spec fn Grid.is_linked(self) -> Bool { @is_indexed() and @knows_neighbors() and @knows_points() }

// No two nodes are for the same square.
spec fn Grid.is_indexed(self) -> Bool {
  @nodes.size > 0
    and (every quad: Quad {
      @id_of(quad) == 0 or (0 < @id_of(quad) < @nodes.size and @node(@id_of(quad)).quad() == quad)
    })
    and every id in 1..@nodes.size {
      @id_of(@nodes[id].quad()) == id and @nodes[id].quad().is_aligned() and @nodes[id].size >= 4
    }
}

spec fn Grid.knows_neighbors(self) -> Bool {
  every id in 1..@nodes.size { @has_neighbors(@nodes[id]) }
}

spec fn Grid.has_neighbors(self, node: Node) -> Bool {
  every side in Side.all {
    node.neighbors[Int(side)] == @id_of(node.quad().beside(side))
  }
}

spec fn Grid.knows_points(self) -> Bool {
  every id in 1..@nodes.size { @nodes[id].has_points(@points.places) }
}

spec fn Node.has_points(self, places: [(Int, Int)]) -> Bool {
  @has_own_points(places)
    and @has_run(places, inner_slot, inner_points)
    and every side in Side.all {
      @has_run(places, first_side_slot + Int(side), side_points[Int(side)])
    }
}

spec fn Node.has_own_points(self, places: [(Int, Int)]) -> Bool {
  every i in 0..9 { places.get(@points[i]) == @place(i / 3 * 10 + i % 3 * 2) }
}

spec fn Node.has_run(self, places: [(Int, Int)], slot: Int, chosen: [Int]) -> Bool {
  0 <= slot < 14
    and every k in 0..chosen.size { places.get(@points[slot] + k) == @place(chosen[k]) }
}

spec fn Node.place(self, i: Int) -> (Int, Int) { place_of(@x, @y, @size / 4, i) }

proof fn point_is_placed(node: Node, places: [(Int, Int)], i: Int) {
  require node.has_points(places), 0 <= i < 25
  claim places.get(node.points[slots[i].0] + slots[i].1) == node.place(i)
}

spec fn Grid.root_id(self, quad: Quad) -> Int {
  if quad.is_aligned() and @shape().is_inside(quad) {
    1 + quad.y / root_size * ((@columns + 1) / 2) + quad.x / root_size
  } else {
    0
  }
}

spec fn Grid.has_roots(self) -> Bool {
  every quad: Quad {
    if quad.size == root_size { @id_of(quad) == @root_id(quad) }
  }
}

spec fn Grid.has_split_nodes(self) -> Bool {
  every quad: Quad {
    if 4 <= quad.size <= tile_size { (@id_of(quad) != 0) == @shape().is_split(quad) }
  }
}

spec fn Grid.knows_families(self) -> Bool {
  (every i in 0..4 { @node(0).children[i] == no_node })
    and every id in 1..@nodes.size { @has_family(@nodes[id]) }
}

spec fn Grid.has_family(self, node: Node) -> Bool {
  (node.size == root_size or 0 < node.parent == @id_of(node.quad().parent()))
    and every i in 0..4 { node.children[i] == @id_of(node.quad().quarter(i)) }
}

spec fn Grid.knows_splits(self) -> Bool {
  every id in 1..@nodes.size { @nodes[id].has_bits(@shape()) }
}

spec fn Node.has_bits(self, shape: Shape) -> Bool {
  every i in 0..4 {
    @says_split(i) == shape.is_split(@quad().quarter(i)) and every side in Side.all {
      @says_border(i, side) == shape.is_split(@quad().quarter(i).beside(side))
    }
  }
}

spec fn Node.says_split(self, i: Int) -> Bool { 0 <= i < 4 and (@split >> i) & 1 == 1 }

spec fn Node.says_border(self, i: Int, side: Side) -> Bool {
  0 <= i < 4 and (@borders >> (4 * i + Int(side))) & 1 == 1
}

// Whether this is `earlier`, perhaps with more nodes, splits and points.
spec fn Grid.extends(self, earlier: Grid) -> Bool {
  @columns == earlier.columns
    and @rows == earlier.rows
    and identical(@points.field, earlier.points.field)
    and @nodes.size >= earlier.nodes.size
    and (every id in 1..earlier.nodes.size { @nodes[id].quad() == earlier.nodes[id].quad() })
    and every quad: Quad {
      if earlier.shape().is_split(quad) { @shape().is_split(quad) }
    }
}

// Whether this is `earlier` with one more node, and with no other change but to link that in.
spec fn Grid.adds_node(self, earlier: Grid, node: Node) -> Bool {
  last = earlier.nodes.size
  @columns == earlier.columns
    and @rows == earlier.rows
    and identical(@splits, earlier.splits)
    and @points.extends(earlier.points)
    and @nodes.size == last + 1
    and @nodes[last] == Node { ..node, points: @nodes[last].points }
    and (every id in 0..last {
      @nodes[id] == Node { ..earlier.nodes[id], neighbors: @nodes[id].neighbors }
    })
    and every quad: Quad {
      @id_of(quad) == if quad == node.quad() { last } else { earlier.id_of(quad) }
    }
}

// Like `has_split_nodes`, for a grid in which one square has been split and has no node yet.
spec fn Grid.lacks_node(self, lacking: Quad) -> Bool {
  @shape().is_split(lacking)
    and @id_of(lacking) == 0
    and (every i in 0..4 { @shape().is_clear_around(lacking.quarter(i)) })
    and every quad: Quad {
      if 4 <= quad.size <= tile_size and quad != lacking {
        (@id_of(quad) != 0) == @shape().is_split(quad)
      }
    }
}

// The node and the quarter that `Grid.neighbor` finds.
spec fn Grid.neighbor_of(self, cell: Cell, side: Side) -> (Int, Int) {
  beside = if is_inner_side(cell.quarter, side) {
    cell.node
  } else {
    @node(cell.node).neighbors[Int(side)]
  }

  (Int(beside), across(cell.quarter, side))
}

proof fn finds_neighbor(grid: Grid, cell: Cell, side: Side) {
  require grid.is_linked(), grid.has(cell)

  spec quad = grid.quad_of(cell).beside(side)
  spec found = grid.neighbor_of(cell, side)
  claim found.0 == grid.id_of(quad.parent())
    and quad.parent().quarter(found.1) == quad
    and 0 <= found.1 < 4

  own = grid.nodes[cell.node].quad()
  quarters_have_parent(own)
  quarters_have_parent(own.beside(side))
  prove quad == own.quarter(found.1) and found.0 == cell.node
    or quad == own.beside(side).quarter(found.1) and found.0 == grid.id_of(own.beside(side))
}

proof fn is_the_neighbor(grid: Grid, cell: Cell, side: Side, id: Int, i: Int) {
  require grid.is_linked(), grid.has(cell), 0 < id < grid.nodes.size, 0 <= i < 4
  claim (grid.neighbor_of(cell, side) == (id, i))
    == (grid.nodes[id].quad().quarter(i).beside(opposite(side)) == grid.quad_of(cell))

  finds_neighbor(grid, cell, side)
  quarter_has_parent(grid.nodes[id].quad(), i)
}

proof fn same_quad_same_cell(grid: Grid, cell: Cell, id: Int) {
  require grid.is_indexed(), grid.has(cell), 0 < id < grid.nodes.size
  claim every i in 0..4 {
    (grid.nodes[id].quad().quarter(i) == grid.quad_of(cell))
      == (id == cell.node and i == cell.quarter)
  }
}

proof fn stays_linked(grid: Grid, earlier: Grid) {
  require earlier.is_linked(),
    identical(grid.ids, earlier.ids),
    identical(grid.points, earlier.points),
    grid.nodes.size == earlier.nodes.size
  require every id in 1..grid.nodes.size {
    (now, was) = (grid.nodes[id], earlier.nodes[id])
    now.quad() == was.quad() and now.points == was.points and now.neighbors == was.neighbors
  }

  claim grid.is_linked()

  prove every id in 1..grid.nodes.size { grid.nodes[id].has_points(grid.points.places) }
}

proof fn shares_side(node: Node, other: Node, side: Side, places: [(Int, Int)]) {
  require other.quad() == node.quad().beside(side), other.has_points(places), node.size % 4 == 0
  claim every k in 0..2 {
    places.get(other.points[first_side_slot + Int(opposite(side))] + k)
      == node.place(side_points[Int(side)][k])
  }
}

proof fn quarter_is_placed(node: Node, places: [(Int, Int)], quarter: Quarter, x: Int, y: Int) {
  require node.has_points(places), node.size % 4 == 0, 0 <= x <= 2, 0 <= y <= 2

  spec i = corner_of(quarter) + 5 * y + x
  claim places.get(node.points[slots[i].0] + slots[i].1) == node.quad().quarter(quarter).place(x, y)

  point_is_placed(node, places, i)
}

// Every cell is a quarter of a node.
proof fn cell_has_node(grid: Grid, quad: Quad) {
  require grid.is_valid(), grid.shape().is_cell(quad), quad.size >= 2
  claim grid.id_of(quad.parent()) != 0
}

proof fn may_be_split(grid: Grid, cell: Cell) {
  spec own = grid.node(cell.node).quad()
  spec quad = grid.quad_of(cell)

  require grid.is_valid(), grid.has(cell), grid.shape().is_inside(quad)
  require own.size == root_size or every side in Side.all {
    if not is_inner_side(cell.quarter, side) and grid.shape().is_inside(own.beside(side)) {
      grid.shape().is_split(own.beside(side))
    }
  }

  claim grid.shape().may_split(quad)

  quarter_may_split(grid.shape(), own, cell.quarter)
}

// No quarter of a new node is split, and nor is any cell beside one.
proof fn new_node_has_bits(grid: Grid, node: Node) {
  require grid.is_indexed(), grid.shape().is_balanced(), node.split == 0, node.borders == 0
  require every i in 0..4 { grid.shape().is_clear_around(node.quad().quarter(i)) }
  claim node.has_bits(grid.shape())
}

// The tiles' corners come first among the points, in reading order.
spec fn has_corners(places: [(Int, Int)], across: Int, down: Int) -> Bool {
  every y in 0..down {
    every x in 0..across { places.get(y * across + x) == (x * tile_size, y * tile_size) }
  }
}

proof fn is_a_corner(places: [(Int, Int)], across: Int, down: Int, x: Int, y: Int) {
  require has_corners(places, across, down), 0 <= x < across, 0 <= y < down
  claim places.get(y * across + x) == (x * tile_size, y * tile_size)
}

// Whether the only nodes are the roots that come before the one in column `x` and row `y`.
spec fn Grid.has_roots_before(self, x: Int, y: Int) -> Bool {
  @is_linked()
    and @nodes.size == 1 + y * ((@columns + 1) / 2) + x
    and (every quad: Quad { not @shape().is_split(quad) })
    and (every id in 0..@nodes.size {
      @nodes[id].split == 0
        and @nodes[id].borders == 0
        and every i in 0..4 { @nodes[id].children[i] == no_node }
    })
    and every quad: Quad {
      is_added = quad.size == root_size
        and (quad.y < y * root_size or (quad.y == y * root_size and quad.x < x * root_size))
      @id_of(quad) == if is_added { @root_id(quad) } else { 0 }
    }
}

proof fn roots_are_valid(grid: Grid) {
  require grid.has_roots_before(0, (grid.rows + 1) / 2)
  claim grid.is_valid()
}

// Whether each of a node's quarters that had to be split has been.
spec fn Grid.is_tested(self, id: Int, max_error: F32) -> Bool {
  every i in 0..4 { @is_settled(@node(id).quad().quarter(i), max_error) }
}

spec fn Grid.is_settled(self, cell: Quad, max_error: F32) -> Bool {
  cell.fits(@points.field, max_error) or @shape().is_split(cell) or not @shape().is_inside(cell)
}

spec fn Grid.are_tested(self, start: Int, end: Int, max_error: F32) -> Bool {
  end <= @nodes.size and every id in start..end { @is_tested(id, max_error) }
}

proof fn stay_tested(grid: Grid, earlier: Grid, start: Int, end: Int, max_error: F32) {
  require grid.extends(earlier), start > 0, earlier.are_tested(start, end, max_error)
  claim grid.are_tested(start, end, max_error)
}

proof fn tested_grid_follows(grid: Grid, max_error: F32) {
  require grid.is_valid(), grid.are_tested(1, grid.nodes.size, max_error)
  claim grid.shape().follows(grid.points.field, max_error)

  prove every cell: Quad {
    if grid.shape().is_cell(cell) and cell.size >= 2 { grid.is_settled(cell, max_error) }
  } by {
    parent_has_quarter(cell)
  }
}

// One quarter's part of a `Four`.
spec fn offsets_in(four: Four, quarter: Quarter) -> Offsets {
  [four[4 * quarter], four[4 * quarter + 1], four[4 * quarter + 2], four[4 * quarter + 3]]
}

spec fn has_bits_for(bits: u16, quarter: Quarter) -> Bool { (bits >> (4 * quarter)) & 15 != 0 }

pub spec fn Grid.field(self) -> Field? { @points.field }
