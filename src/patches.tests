import ./field { Field }
import ./geometry { Point }
import ./guides { Guide }
import ./model
import ./motion
import ./plain { Figure, Scene, Troupe }

fn all_patches(grid: Grid) -> List<Patch> {
  plain.tiles(grid).flat_map(tile => plain.patches_in(grid, tile))
}

// Returns the widest disagreement between two patches about a point that they both touch.
fn widest_tear(patches: [Patch]) -> F64 {
  var seen = Map<(Int, Int), (Point, Point)>(), widest = 0.0
  for patch in patches {
    Square { x, y, size } = patch.square
    for i in 0..=size {
      for at in [(x + i, y), (x + i, y + size), (x, y + i), (x + size, y + i)] {
        sources = plain.patch_sources(patch, Point { x: F64(at.0), y: F64(at.1) })
        widest = max(widest, plain.distance(sources, seen.get_or_insert(at, sources)))
      }
    }
  }

  widest
}

test "patches agree all along their edges" (scene: Scene, halves: u8) {
  max_error = 0.5 + F32(halves % 8) / 2.0
  expect widest_tear(
    all_patches(plain.new_grid(Field(scene.guides(), scene.time()), 64, 64, max_error))
  ) < 1e-3
}

test "patches of every size agree, where the cells alone would tear" {
  all = guides.parse("10,10 10,30 -> 14,30 14,50\n20,30 20,50 -> 22,10 22,30")
  grid = plain.new_grid(Field(all, 0.5), 256, 64, 0.25)
  patches = all_patches(grid)
  expect Set.of(patches.map(patch => Int(patch.square.size))) == Set.of([1, 2, 4, 8, 16, 32])
  expect widest_tear(patches) < 1e-4

  cells = plain.cells(grid).filter_map(((square, cell)) => {
    cell.map(whole => Patch { square, corners: grid.corners(whole) })
  })

  expect widest_tear(cells) > 0.1
}

test "every corner of a patch is within the allowed error" (scene: Scene) {
  (all, time) = (scene.guides(), scene.time())
  for patch in all_patches(plain.new_grid(Field(all, time), 40, 20, 1.0)) {
    Square { x, y, size } = patch.square
    for at in [(x, y), (x + size, y), (x, y + size), (x + size, y + size)] {
      point = Point { x: F64(at.0), y: F64(at.1) }
      expect plain.distance(plain.patch_sources(patch, point), plain.sources(all, time, point))
        <= 1.0 + plain.rounding
    }
  }
}

// How far the patches are from the paper's formulas at a pixel.
fn error_at(patches: [Patch], all: [Guide], time: F64, pixel: Point) -> F64 {
  patch = patches.first_where(patch => {
    (x, y) = (pixel.x - F64(patch.square.x), pixel.y - F64(patch.square.y))
    0.0 <= min(x, y) and max(x, y) < F64(patch.square.size)
  }) else panic("the patches cover the frame")

  plain.distance(plain.patch_sources(patch, pixel), plain.sources(all, time, pixel))
}

// Stitching a cell can move its pixels by the allowed error again.
test "every guide is followed, to within twice the allowed error at its ends" (figure: Figure) {
  (all, time) = (figure.guides(), figure.time())
  patches = all_patches(plain.new_grid(Field(all, time), 64, 64, 0.25))
  for now in motion.pose_at(all, time) {
    for end in [now.start, now.end] {
      pixel = Point { x: end.x.round().clamp(0.0, 63.0), y: end.y.round().clamp(0.0, 63.0) }
      expect error_at(patches, all, time, pixel) <= 0.5 + plain.rounding
    }
  }
}

test "a long guide is followed between others that run through all the test points" {
  still = [0, 16, 32, 48, 64].map(y => "-99,{y} 199,{y} -> -99,{y} 199,{y}").join("\n")
  all = guides.parse("{still}\n-99,40 199,40 -> -79,40 219,40")
  patches = all_patches(plain.new_grid(Field(all, 0.5), 64, 64, 0.25))
  for x in 0..64 {
    expect error_at(patches, all, 0.5, Point { x: F64(x), y: 40.0 }) <= 0.5
  }
}

test "the patches are exactly the model's" (scene: Scene, numbers: [u8; 3]) {
  (width, height) = (1 + Int(numbers[0]) % 160, 1 + Int(numbers[1]) % 100)
  max_error = F32(numbers[2] % 16) / 8.0
  field = Field(scene.guides(), scene.time())
  expect all_patches(plain.new_grid(field, width, height, max_error))
    == model.patches_of(field, width, height, max_error)
}

test "a grid that's carried from frame to frame of a troupe is always the model's" (
  troupe: Troupe,
  frames: [[u8; 4]; 3],
) {
  set_time_limit(120s)
  var grid = Grid.empty()
  for numbers in frames {
    (width, height) = (1 + Int(numbers[0]), 1 + Int(numbers[1]) % 130)
    max_error = F32(1 + numbers[2] % 16) / 4.0
    field = Field(troupe.guides(width, height), F64(numbers[3]) / 255.0)
    grid.rebuild(field, width, height, max_error, () => {})
    expect all_patches(grid) == model.patches_of(field, width, height, max_error)
  }
}

test "a poster's patches are the model's and don't tear, in a grid that another frame has used" {
  set_time_limit(120s)
  all = Troupe { seed: 1, extra_guides: 62, percent: 0 }.guides(3840, 2160)
  var grid = plain.new_grid(Field(all, 0.2), 3840, 2160, 1.0)
  field = Field(all, 0.5)
  grid.rebuild(field, 3840, 2160, 0.25, () => {})
  patches = all_patches(grid)
  expect patches == model.patches_of(field, 3840, 2160, 0.25)
  expect Set.of(patches.map(patch => Int(patch.square.size))) == Set.of([1, 2, 4, 8, 16, 32])
  expect widest_tear(patches) < 1e-3
}
