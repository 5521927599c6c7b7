import ./field { Field }
import ./grid { Grid }
import ./guides
import ./plain { Scene }

fn folds_of(grid: Grid, width: Extent, height: Extent) -> Folds {
  var folds = Folds(width, height)
  for patch in grid.tiles().flat_map(tile => patches.of_tile(grid, tile)) { folds.add_patch(patch) }
  folds
}

fn folds_at(text: Str, time: F64) -> Folds {
  folds_of(Grid(Field(guides.parse(text), time), 70, 40, 0.25), 70, 40)
}

test "sliding, turning right round and shrinking don't fold" {
  folds = folds_at("9,9 60,9 -> 40,30 35,30", each(0.1, 0.5, 0.9))
  expect folds.indexes.is_empty()
}

test "guides that pass each other fold the space between them, in either picture" {
  folds = folds_at("36,-50 36,90 -> 56,-50 56,90\n56,-50 56,90 -> 36,-50 36,90", each(0.1, 0.9))
  expect every y in 0..40 { folds.indexes.has(u32(y * 70 + 46)) }
  expect folds.indexes.all(index => 38 <= index % 70 < 54)
}

// The least area, in either picture, of the four triangles at the corners of a pixel's square.
fn least_area(patch: Patch, x: Int, y: Int) -> F64 {
  around = [(0, 0), (1, 0), (1, 1), (0, 1)].map(((i, j)) => {
    plain.patch_sources(patch, Point { x: F64(x + i), y: F64(y + j) })
  })

  var least = F64.infinity()
  for quad in [around.map(sources => sources.0), around.map(sources => sources.1)] {
    for k in 0..4 {
      (a, b, c) = (quad[k], quad[(k + 1) % 4], quad[(k + 3) % 4])
      least = min(least, (b.x - a.x) * (c.y - a.y) - (b.y - a.y) * (c.x - a.x))
    }
  }

  least
}

test "a pixel is flagged just when its square is turned over" (scene: Scene) {
  grid = Grid(Field(scene.guides(), scene.time()), 50, 25, 1.0)
  folds = folds_of(grid, 50, 25)
  var flagged = Set.of(folds.indexes)
  expect flagged.size == folds.indexes.size

  for patch in grid.tiles().flat_map(tile => patches.of_tile(grid, tile)) {
    Square { x: left, y: top, size } = patch.square
    for y in top..min(top + size, 25) {
      for x in left..min(left + size, 50) {
        area = least_area(patch, x, y)
        is_flagged = flagged.swap_remove(u32(y * 50 + x))
        if area.abs() > 1e-9 { expect is_flagged == (area < 0.0) }
      }
    }
  }

  expect flagged.is_empty()
}

test "the spot that's reported is a folded one on the drawing, if there's one" {
  frame = Picture { width: 4, height: 2, pixels: [0, 0, 0, 255, 0, 9, 0, 0] }
  expect Folds { width: 4, height: 2, indexes: [0, 1, 4, 5] }.most_visible_spot(frame) == (1, 1)
  expect Folds { width: 4, height: 2, indexes: [4] }.most_visible_spot(frame) == (0, 1)
  expect Folds(4, 2).most_visible_spot(frame) is none
}

test "whatever a frame's colors, its folds stand out and nothing else does" (colors: [u32; 4]) {
  folds = Folds { width: 2, height: 2, indexes: [2] }
  for i, pixel in folds.highlight(Picture { width: 2, height: 2, pixels: colors.list() }).pixels {
    [red, green, blue, alpha] = pixel.le_bytes()
    expect alpha == 255
    expect if i == 2 { red > 200 and green <= 80 and blue > 200 } else { green >= 128 }
  }
}
