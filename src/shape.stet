// Which squares of a frame are split. The grid's claims are stated in these terms, and none of this
// is ever run.
import ./field { Field, Offsets }
import ./points { value_at }
import ./square { Side, Square, is_multiple, opposite, tile_size }

// A square that may be of any size, and anywhere.
pub spec data Quad { x: Int, y: Int, size: Int }

pub spec fn Quad.of(square: Square) -> Quad { Quad { x: square.x, y: square.y, size: square.size } }

// Whether its size is a power of two up to 64, and its corner is at a multiple of that.
pub spec fn Quad.is_aligned(self) -> Bool { is_multiple(@x, @size) and is_multiple(@y, @size) }

// The square of the same size that's on that side.
pub spec fn Quad.beside(self, side: Side) -> Quad {
  match side {
    :top => Quad { ..self, y: @y - @size }
    :left => Quad { ..self, x: @x - @size }
    :right => Quad { ..self, x: @x + @size }
    :bottom => Quad { ..self, y: @y + @size }
  }
}

// The quarters are in reading order.
pub spec fn Quad.quarter(self, i: Int) -> Quad {
  half = @size / 2
  Quad {
    x: if i is 1 | 3 { @x + half } else { @x },
    y: if i >= 2 { @y + half } else { @y },
    size: half,
  }
}

// The quarter that's across a side from quarter `i`, in the same square or the next.
pub spec fn across(i: Int, side: Side) -> Int {
  if side is :top | :bottom { (i + 2) % 4 } else if i % 2 == 0 { i + 1 } else { i - 1 }
}

// Whether that side of quarter `i` is against another quarter of the same square.
pub spec fn is_inner_side(i: Int, side: Side) -> Bool {
  match side {
    :top => i >= 2
    :left => i is 1 | 3
    :right => i is 0 | 2
    :bottom => i < 2
  }
}

// A corner or a test point, which is counted in halves of the side.
pub spec fn Quad.place(self, i: Int, j: Int) -> (Int, Int) {
  (@x + halves(i, @size), @y + halves(j, @size))
}

spec fn halves(count: Int, size: Int) -> Int {
  if count == 0 { 0 } else if count == 1 { size / 2 } else { size }
}

pub spec fn Quad.value(self, field: Field?, i: Int, j: Int) -> Offsets {
  value_at(field, @place(i, j).0, @place(i, j).1)
}

// The square that it's a quarter of.
pub spec fn Quad.parent(self) -> Quad {
  size = 2 * @size
  Quad {
    x: if is_multiple(@x, size) { @x } else { @x - @size },
    y: if is_multiple(@y, size) { @y } else { @y - @size },
    size,
  }
}

pub proof fn quarter_has_parent(quad: Quad, i: Int) {
  require quad.is_aligned(), quad.size >= 2, 0 <= i < 4
  claim quad.quarter(i).is_aligned() and quad.quarter(i).parent() == quad
}

pub proof fn quarters_have_parent(quad: Quad) {
  require quad.is_aligned(), quad.size >= 2
  claim every i in 0..4 {
    quad.quarter(i).is_aligned() and quad.quarter(i).parent() == quad
  } by {
    quarter_has_parent(quad, i)
  }
}

pub proof fn parent_has_quarter(quad: Quad) {
  require quad.is_aligned(), quad.size <= tile_size
  claim quad.parent().is_aligned() and any i in 0..4 { quad.parent().quarter(i) == quad }
}

// The code and the claims both use `opposite`, so this checks it against the squares themselves.
pub proof fn opposite_leads_back(quad: Quad, side: Side) {
  claim quad.beside(side).beside(opposite(side)) == quad
}

pub proof fn beside_is_aligned(quad: Quad, side: Side) {
  require quad.is_aligned()
  claim quad.beside(side).is_aligned()
}

// `columns` and `rows` count the frame's tiles.
pub spec data Shape { columns: Int, rows: Int, splits: SpecSet<(Int, Int, Int)> }

pub spec fn Shape.is_inside(self, quad: Quad) -> Bool {
  0 <= quad.x < tile_size * @columns and 0 <= quad.y < tile_size * @rows
}

pub spec fn Shape.is_split(self, quad: Quad) -> Bool { @splits.has((quad.x, quad.y, quad.size)) }

// A cell is one of the frame's tiles, or a quarter of a cell that's split.
pub spec fn Shape.is_cell(self, quad: Quad) -> Bool {
  quad.is_aligned()
    and @is_inside(quad)
    and (quad.size == tile_size or (quad.size < tile_size and @is_split(quad.parent())))
}

// A cell may only be split if there's a cell of its size on each side, or else the frame's edge.
pub spec fn Shape.may_split(self, quad: Quad) -> Bool {
  quad.size >= 2 and @is_cell(quad) and every side in Side.all {
    if @is_inside(quad.beside(side)) { @is_cell(quad.beside(side)) }
  }
}

pub spec fn Shape.is_balanced(self) -> Bool {
  every quad: Quad {
    if @is_split(quad) { @may_split(quad) }
  }
}

// Neither the square nor any beside it is split.
pub spec fn Shape.is_clear_around(self, quad: Quad) -> Bool {
  not @is_split(quad) and every side in Side.all { not @is_split(quad.beside(side)) }
}

pub proof fn stays_balanced(shape: Shape, earlier: Shape, quad: Quad) {
  require earlier.is_balanced(),
    earlier.may_split(quad),
    not earlier.is_split(quad),
    shape.columns == earlier.columns,
    shape.rows == earlier.rows
  require every other: Quad {
    shape.is_split(other) == (other == quad or earlier.is_split(other))
  }

  claim shape.is_balanced()
  claim every i in 0..4 { shape.is_clear_around(quad.quarter(i)) } by {
    whole_is_clear(earlier, quad, i)
  }
}

// Nothing that's in a whole cell is split, and nor is anything of half its size that touches it.
pub proof fn whole_is_clear(shape: Shape, quad: Quad, i: Int) {
  require shape.is_balanced(),
    shape.is_cell(quad),
    not shape.is_split(quad),
    quad.size >= 2,
    0 <= i < 4
  claim shape.is_clear_around(quad.quarter(i))

  quarter = quad.quarter(i)
  quarter_has_parent(quad, i)
  prove every side in Side.all { not shape.is_split(quarter.beside(side)) } by {
    opposite_leads_back(quarter, side)
  }
}

// A quarter may be split once the two squares that it touches outside its parent have been.
pub proof fn quarter_may_split(shape: Shape, parent: Quad, i: Int) {
  require parent.is_aligned(), parent.size >= 4, 0 <= i < 4, shape.is_inside(parent.quarter(i))
  require parent.size == 2 * tile_size
    or shape.is_split(parent) and every side in Side.all {
      if not is_inner_side(i, side) and shape.is_inside(parent.beside(side)) {
        shape.is_split(parent.beside(side))
      }
    }

  claim shape.may_split(parent.quarter(i))

  quarters_have_parent(parent)
  prove every side in Side.all {
    if shape.is_inside(parent.quarter(i).beside(side)) {
      shape.is_cell(parent.quarter(i).beside(side))
    }
  } by {
    beside_is_aligned(parent, side)
    quarters_have_parent(parent.beside(side))
    beside_is_aligned(parent.quarter(i), side)
    cases i, side
  }
}

// What a straight line between two points' offsets has at its middle.
pub spec fn middle(a: Offsets, b: Offsets) -> Offsets {
  [(a[0] + b[0]) * 0.5, (a[1] + b[1]) * 0.5, (a[2] + b[2]) * 0.5, (a[3] + b[3]) * 0.5]
}

// Whether a guess is within `max_error` pixels in both pictures. One that isn't a number isn't.
pub spec fn is_near(guess: Offsets, exact: Offsets, max_error: F32) -> Bool {
  (x1, y1, x2, y2) =
    (guess[0] - exact[0], guess[1] - exact[1], guess[2] - exact[2], guess[3] - exact[3])
  x1 * x1 + y1 * y1 <= max_error * max_error and x2 * x2 + y2 * y2 <= max_error * max_error
}

// Whether interpolating the square's corners comes near the field at all five of its test points.
pub spec fn Quad.fits(self, field: Field?, max_error: F32) -> Bool {
  opaque

  (top_left, top_right) = (@value(field, 0, 0), @value(field, 2, 0))
  (bottom_left, bottom_right) = (@value(field, 0, 2), @value(field, 2, 2))
  (top, bottom) = (middle(top_left, top_right), middle(bottom_left, bottom_right))
  is_near(top, @value(field, 1, 0), max_error)
    and is_near(middle(top_left, bottom_left), @value(field, 0, 1), max_error)
    and is_near(middle(top, bottom), @value(field, 1, 1), max_error)
    and is_near(middle(top_right, bottom_right), @value(field, 2, 1), max_error)
    and is_near(bottom, @value(field, 1, 2), max_error)
}

// No cell is left whole if a test point strays. A single pixel has no test points.
pub spec fn Shape.follows(self, field: Field?, max_error: F32) -> Bool {
  every cell: Quad {
    if @is_cell(cell) and cell.size >= 2 and not cell.fits(field, max_error) { @is_split(cell) }
  }
}
