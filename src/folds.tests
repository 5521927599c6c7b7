import ./field { Field }
import ./geometry { Point }
import ./grid { Grid }
import ./guides
import ./plain { Scene }

// Returns the indexes of the pixels that are marked.
fn folds_of(grid: Grid, width: Extent, height: Extent) -> List<u32> {
  var indexes = List<u32>()
  for tile in plain.tiles(grid) {
    before = indexes.size
    (marks, count) = mark(tile, plain.patches_in(grid, tile), width, height)
    for i in 0..tile_area {
      (x, y) = (i % tile_size, i / tile_size)
      if (marks[y] >> x) & 1 == 1 { indexes.push(u32((tile.y + y) * width + tile.x + x)) }
    }

    expect indexes.size == before + count
  }

  indexes
}

fn folds_at(text: Str, time: F64) -> List<u32> {
  folds_of(plain.new_grid(Field(guides.parse(text), time), 70, 40, 0.25), 70, 40)
}

test "sliding, turning right round and shrinking don't fold" {
  folds = folds_at("9,9 60,9 -> 40,30 35,30", each(0.1, 0.5, 0.9))
  expect folds.is_empty()
}

test "guides that pass each other fold the space between them, in either picture" {
  folds = folds_at("36,-50 36,90 -> 56,-50 56,90\n56,-50 56,90 -> 36,-50 36,90", each(0.1, 0.9))
  expect every y in 0..40 { folds.has(u32(y * 70 + 46)) }
  expect folds.all(index => 38 <= index % 70 < 54)
}

// The least area, in either picture, of the four triangles at the corners of a pixel's square.
fn least_area(patch: Patch, x: Int, y: Int) -> F64 {
  around = [(0, 0), (1, 0), (1, 1), (0, 1)].map(((i, j)) => {
    plain.patch_sources(patch, Point { x: F64(x + i), y: F64(y + j) })
  })

  var least = F64.infinity()
  for quad in [around.map(sources => sources.0), around.map(sources => sources.1)] {
    for k in 0..4 {
      (a, b, c) = (quad[k], quad[(k + 1) % 4], quad[(k + 3) % 4])
      least = min(least, (b.x - a.x) * (c.y - a.y) - (b.y - a.y) * (c.x - a.x))
    }
  }

  least
}

test "a pixel is flagged just when its square is turned over" (scene: Scene) {
  grid = plain.new_grid(Field(scene.guides(), scene.time()), 50, 25, 1.0)
  folds = folds_of(grid, 50, 25)
  var flagged = Set.of(folds)
  expect flagged.size == folds.size

  for patch in plain.tiles(grid).flat_map(tile => plain.patches_in(grid, tile)) {
    Square { x: left, y: top, size } = patch.square
    for y in top..min(top + size, 25) {
      for x in left..min(left + size, 50) {
        area = least_area(patch, x, y)
        is_flagged = flagged.swap_remove(u32(y * 50 + x))
        if area.abs() > 1e-9 { expect is_flagged == (area < 0.0) }
      }
    }
  }

  expect flagged.is_empty()
}

// The spot that's reported if a frame of 4 by 2 pixels has these marks in its two rows.
fn spot_of(upper: u32, lower: u32) -> (Int, Int)? {
  var strip = Strip(4), marks = copy no_marks, found = Folds.none_yet()
  strip.start_painting(0)
  strip.write(0, 0, plain.run_of(x => if x == 3 { 255 } else { 0 }))
  strip.write(0, 1, plain.run_of(x => if x == 1 { 9 } else { 0 }))
  (marks[0], marks[1]) = (upper, lower)
  tile = Square { x: 0, y: 0, size: tile_size }
  patch = Patch { square: tile, corners: [[0.0; 4]; 4] }
  found.add(tile, [patch], marks, upper.count_ones() + lower.count_ones(), strip)
  found.most_visible
}

test "the spot that's reported is a folded one on the drawing, if there's one" {
  expect spot_of(0b11, 0b11) == (1, 1) and spot_of(0, 0b1) == (0, 1) and spot_of(0, 0) is none
}
