// Says which patches a grid's shape is drawn with, and proves that they meet without gaps. None of
// this is ever run.
import ./field { Field, Offsets }
import ./patches { Patch }
import ./shape {
  Quad, Shape, across, beside_is_aligned, is_inner_side, middle, quarters_have_parent,
}
import ./square { Side, opposite, tile_size }

// Whether `b` lies along some of that side of `a`, and not just at a corner.
pub spec fn touches(a: Quad, side: Side, b: Quad) -> Bool {
  match side {
    :top => b.y + b.size == a.y and b.x < a.x + a.size and a.x < b.x + b.size
    :left => b.x + b.size == a.x and b.y < a.y + a.size and a.y < b.y + b.size
    :right => b.x == a.x + a.size and b.y < a.y + a.size and a.y < b.y + b.size
    :bottom => b.y == a.y + a.size and b.x < a.x + a.size and a.x < b.x + b.size
  }
}

// The offsets at the two ends of a side, from the left or the top.
spec fn edge(patch: Patch, side: Side) -> (Offsets, Offsets) {
  match side {
    :top => (patch.corners[0], patch.corners[1])
    :left => (patch.corners[0], patch.corners[2])
    :right => (patch.corners[1], patch.corners[3])
    :bottom => (patch.corners[2], patch.corners[3])
  }
}

// Whether the smaller patch's edge is the larger one's, or else exactly one half of it.
pub spec fn meet(larger: Patch, side: Side, smaller: Patch) -> Bool {
  (a, b) = (larger.square, smaller.square)
  (start, end) = edge(larger, side)
  along = if side is :top | :bottom { b.x - a.x } else { b.y - a.y }
  other = edge(smaller, opposite(side))
  (b.size == a.size and along == 0 and identical(other, (start, end)))
    or (2 * b.size == a.size and along == 0 and identical(other, (start, middle(start, end))))
    or (2 * b.size == a.size and along == b.size and identical(other, (middle(start, end), end)))
}

// Any two patches that touch meet, whether they're in one tile or in two.
pub proof fn patches_meet(shape: Shape, field: Field?, larger: Patch, side: Side, smaller: Patch) {
  spec a = Quad.of(larger.square)
  spec b = Quad.of(smaller.square)

  require shape.is_balanced(), is_patch_of(shape, field, larger), is_patch_of(shape, field, smaller)
  require b.size <= a.size, touches(a, side, b)

  claim meet(larger, side, smaller)

  patch_is_not_split(shape, field, larger)
  patch_is_not_split(shape, field, smaller)
  if b.size == a.size {
    equals_meet(shape, field, larger, side, smaller)
  } else {
    is_half_as_large(shape, field, larger, side, smaller)
    halves_meet(shape, field, larger, side, smaller)
  }
}

// A patch is a cell that has no smaller ones beside it, or else a quarter of a stitched cell.
pub spec fn is_patch_of(shape: Shape, field: Field?, patch: Patch) -> Bool {
  is_whole(shape, field, patch) or any i in 0..4 {
    is_quarter(shape, field, patch, Quad.of(patch.square).parent(), i)
  }
}

pub spec fn is_whole(shape: Shape, field: Field?, patch: Patch) -> Bool {
  quad = Quad.of(patch.square)
  shape.is_cell(quad)
    and quad.size >= 2
    and shape.is_clear_around(quad)
    and has_exact_corners(field, patch)
}

spec fn has_exact_corners(field: Field?, patch: Patch) -> Bool {
  quad = Quad.of(patch.square)
  identical(patch.corners, [
    quad.value(field, 0, 0),
    quad.value(field, 2, 0),
    quad.value(field, 0, 2),
    quad.value(field, 2, 2),
  ])
}

// A cell is drawn as its quarters if there are smaller cells beside it, or it's split into pixels.
pub spec fn is_stitched(shape: Shape, cell: Quad) -> Bool {
  shape.is_cell(cell)
    and cell.size >= 2
    and not shape.is_clear_around(cell)
    and (cell.size == 2 or not shape.is_split(cell))
}

pub spec fn is_quarter(shape: Shape, field: Field?, patch: Patch, cell: Quad, i: Int) -> Bool {
  is_stitched(shape, cell)
    and Quad.of(patch.square) == cell.quarter(i)
    and identical(patch.corners, corners_of_quarter(shape, field, cell, i))
}

pub spec fn corners_of_quarter(shape: Shape, field: Field?, cell: Quad, i: Int) -> [Offsets; 4] {
  (top, left) =
    (middle_of_side(shape, field, cell, :top), middle_of_side(shape, field, cell, :left))
  (right, bottom) =
    (middle_of_side(shape, field, cell, :right), middle_of_side(shape, field, cell, :bottom))
  center = cell.value(field, 1, 1)
  match i {
    0 => [cell.value(field, 0, 0), top, left, center]
    1 => [top, cell.value(field, 2, 0), center, right]
    2 => [left, center, cell.value(field, 0, 2), bottom]
    else => [center, right, bottom, cell.value(field, 2, 2)]
  }
}

// It's exact if it's a corner of a cell, and otherwise stays on the straight line.
pub spec fn middle_of_side(shape: Shape, field: Field?, cell: Quad, side: Side) -> Offsets {
  (start, exact, end) = match side {
    :top => (cell.value(field, 0, 0), cell.value(field, 1, 0), cell.value(field, 2, 0))
    :left => (cell.value(field, 0, 0), cell.value(field, 0, 1), cell.value(field, 0, 2))
    :right => (cell.value(field, 2, 0), cell.value(field, 2, 1), cell.value(field, 2, 2))
    :bottom => (cell.value(field, 0, 2), cell.value(field, 1, 2), cell.value(field, 2, 2))
  }

  if shape.is_split(cell) or shape.is_split(cell.beside(side)) { exact } else { middle(start, end) }
}

spec fn holds(outer: Quad, inner: Quad) -> Bool {
  outer.x <= inner.x
    and inner.x + inner.size <= outer.x + outer.size
    and outer.y <= inner.y
    and inner.y + inner.size <= outer.y + outer.size
}

proof fn patch_is_not_split(shape: Shape, field: Field?, patch: Patch) {
  spec quad = Quad.of(patch.square)

  require shape.is_balanced(), is_patch_of(shape, field, patch)

  claim quad.is_aligned() and shape.is_inside(quad) and not shape.is_split(quad)
  claim is_whole(shape, field, patch) or quad.size == 1 or not shape.is_cell(quad)

  if not is_whole(shape, field, patch) { quarters_have_parent(quad.parent()) }
}

proof fn equals_are_beside(a: Quad, side: Side, b: Quad) {
  require a.is_aligned(), b.is_aligned(), a.size == b.size, touches(a, side, b)
  claim b == a.beside(side)
}

proof fn holds_parent(outer: Quad, inner: Quad) {
  require outer.is_aligned(), inner.is_aligned(), inner.size < outer.size, holds(outer, inner)
  claim holds(outer, inner.parent()) and inner.parent().is_aligned()
}

proof fn touches_parent(a: Quad, side: Side, b: Quad) {
  require a.is_aligned(), b.is_aligned(), b.size < a.size, touches(a, side, b)
  claim b.parent().is_aligned() and b.parent().size <= a.size and touches(a, side, b.parent())
}

proof fn holds_what_is_across(a: Quad, side: Side, b: Quad) {
  require a.is_aligned(), b.is_aligned(), b.size <= a.size, touches(a, side, b)
  claim holds(a, b.beside(opposite(side)))
}

// A square that has a smaller cell in it is split.
proof fn holder_is_split(shape: Shape, outer: Quad, inner: Quad) {
  require shape.is_balanced(),
    shape.is_cell(inner),
    outer.is_aligned(),
    holds(outer, inner),
    inner.size < outer.size <= tile_size
  decreases outer.size - inner.size
  claim shape.is_split(outer)

  holds_parent(outer, inner)
  if inner.parent().size < outer.size { holder_is_split(shape, outer, inner.parent()) }
}

// This is what the balance is for: a split cell that touches a patch would make that a whole cell,
// with nothing split beside it.
proof fn no_split_cell_touches(shape: Shape, field: Field?, patch: Patch, side: Side, other: Quad) {
  spec quad = Quad.of(patch.square)

  require shape.is_balanced(),
    is_patch_of(shape, field, patch),
    other.size <= quad.size,
    touches(quad, side, other)

  claim not shape.is_split(other)

  if shape.is_split(other) {
    facing = other.beside(opposite(side))
    patch_is_not_split(shape, field, patch)
    holds_what_is_across(quad, side, other)
    if other.size < quad.size { holder_is_split(shape, quad, facing) }
  }
}

// The smaller patch is a quarter of a whole cell that's as large as the other patch.
proof fn is_half_as_large(shape: Shape, field: Field?, larger: Patch, side: Side, smaller: Patch) {
  spec a = Quad.of(larger.square)
  spec b = Quad.of(smaller.square)

  require shape.is_balanced(), is_patch_of(shape, field, larger), is_patch_of(shape, field, smaller)
  require b.size < a.size, touches(a, side, b)

  claim b.parent() == a.beside(side)
    and not shape.is_split(b.parent())
    and not is_whole(shape, field, smaller)

  patch_is_not_split(shape, field, larger)
  patch_is_not_split(shape, field, smaller)
  touches_parent(a, side, b)

  // Its parent isn't split, and so is a cell. If that were smaller too, its own parent would be
  // split.
  no_split_cell_touches(shape, field, larger, side, b.parent())
  if b.parent().size < a.size {
    no_split_cell_touches(shape, field, larger, side, b.parent().parent())
  } else {
    equals_are_beside(a, side, b.parent())
  }
}

// Both ends of a patch's side are exact, if there's a cell of the same size on that side.
proof fn edge_is_exact(shape: Shape, field: Field?, patch: Patch, side: Side) {
  spec quad = Quad.of(patch.square)

  require is_patch_of(shape, field, patch), shape.is_cell(quad.beside(side)), quad.size >= 2

  claim identical(edge(patch, side), exact_edge(field, quad, side))

  if not is_whole(shape, field, patch) {
    prove every i in 0..4 {
      if is_quarter(shape, field, patch, quad.parent(), i) {
        identical(edge(patch, side), exact_edge(field, quad, side))
      }
    } by {
      quarter_has_beside(quad.parent(), i, side)
    }
  }
}

spec fn exact_edge(field: Field?, quad: Quad, side: Side) -> (Offsets, Offsets) {
  match side {
    :top => (quad.value(field, 0, 0), quad.value(field, 2, 0))
    :left => (quad.value(field, 0, 0), quad.value(field, 0, 2))
    :right => (quad.value(field, 2, 0), quad.value(field, 2, 2))
    :bottom => (quad.value(field, 0, 2), quad.value(field, 2, 2))
  }
}

proof fn quarter_has_beside(cell: Quad, i: Int, side: Side) {
  spec other = if is_inner_side(i, side) { cell } else { cell.beside(side) }

  require cell.is_aligned(), cell.size >= 2, 0 <= i < 4

  claim cell.size % 2 == 0 and cell.quarter(i).beside(side) == other.quarter(across(i, side))

  claim cell.quarter(i).beside(side).parent() == other

  beside_is_aligned(cell, side)
  quarters_have_parent(other)
}

proof fn equals_meet(shape: Shape, field: Field?, one: Patch, side: Side, other: Patch) {
  spec a = Quad.of(one.square)
  spec b = Quad.of(other.square)

  require is_patch_of(shape, field, one), is_patch_of(shape, field, other), b == a.beside(side)

  claim identical(edge(one, side), edge(other, opposite(side)))

  prove a == b.beside(opposite(side))
    and identical(exact_edge(field, a, side), exact_edge(field, b, opposite(side)))

  // A whole cell's edge is exact. Two quarters are in one cell, or in two that agree on the middle.
  if is_whole(shape, field, one) { edge_is_exact(shape, field, other, opposite(side)) }
  if is_whole(shape, field, other) { edge_is_exact(shape, field, one, side) }
  prove every i in 0..4 {
    every j in 0..4 {
      if is_quarter(shape, field, one, a.parent(), i)
          and is_quarter(shape, field, other, b.parent(), j) {
        identical(edge(one, side), edge(other, opposite(side)))
      }
    }
  } by {
    quarter_has_beside(a.parent(), i, side)
  }
}

proof fn halves_meet(shape: Shape, field: Field?, larger: Patch, side: Side, smaller: Patch) {
  spec a = Quad.of(larger.square)
  spec b = Quad.of(smaller.square)

  require is_patch_of(shape, field, larger), is_patch_of(shape, field, smaller), touches(a, side, b)
  require b.parent() == a.beside(side), not is_whole(shape, field, smaller)
  require not shape.is_split(a), not shape.is_split(b.parent())

  claim meet(larger, side, smaller)

  edge_is_exact(shape, field, larger, side)
}
