import ./field { Field }
import ./geometry { Point }
import ./guides
import ./model
import ./plain { Scene, Troupe }

fn all_patches(grid: Grid) -> List<Patch> {
  plain.tiles(grid).flat_map(tile => plain.patches_in(grid, tile))
}

// Returns the widest disagreement between two patches about a point that they both touch.
fn widest_tear(patches: [Patch]) -> F64 {
  var seen = Map<(Int, Int), (Point, Point)>(), widest = 0.0
  for patch in patches {
    Square { x, y, size } = patch.square
    for i in 0..=size {
      for at in [(x + i, y), (x + i, y + size), (x, y + i), (x + size, y + i)] {
        sources = plain.patch_sources(patch, Point { x: F64(at.0), y: F64(at.1) })
        widest = max(widest, plain.distance(sources, seen.get_or_insert(at, sources)))
      }
    }
  }

  widest
}

test "patches agree all along their edges" (scene: Scene, halves: u8) {
  max_error = 0.5 + F32(halves % 8) / 2.0
  expect widest_tear(
    all_patches(plain.new_grid(Field(scene.guides(), scene.time()), 64, 64, max_error))
  ) < 1e-3
}

test "patches of every size agree, where the cells alone would tear" {
  all = guides.parse("10,10 10,30 -> 14,30 14,50\n20,30 20,50 -> 22,10 22,30")
  grid = plain.new_grid(Field(all, 0.5), 256, 64, 0.25)
  patches = all_patches(grid)
  expect Set.of(patches.map(patch => Int(patch.square.size))) == Set.of([1, 2, 4, 8, 16, 32])
  expect widest_tear(patches) < 1e-4

  cells = plain.cells(grid).filter_map(((square, cell)) => {
    cell.map(whole => Patch { square, corners: grid.corners(whole) })
  })

  expect widest_tear(cells) > 0.1
}

test "every corner of a patch is within the allowed error" (scene: Scene) {
  (all, time) = (scene.guides(), scene.time())
  for patch in all_patches(plain.new_grid(Field(all, time), 40, 20, 1.0)) {
    Square { x, y, size } = patch.square
    for at in [(x, y), (x + size, y), (x, y + size), (x + size, y + size)] {
      point = Point { x: F64(at.0), y: F64(at.1) }
      expect plain.distance(plain.patch_sources(patch, point), plain.sources(all, time, point))
        <= 1.0 + plain.rounding
    }
  }
}

test "the patches are exactly the model's" (scene: Scene, numbers: [u8; 3]) {
  (width, height) = (1 + Int(numbers[0]) % 160, 1 + Int(numbers[1]) % 100)
  max_error = F32(numbers[2] % 16) / 8.0
  field = Field(scene.guides(), scene.time())
  expect all_patches(plain.new_grid(field, width, height, max_error))
    == model.patches_of(field, width, height, max_error)
}

test "a grid that's carried from frame to frame of a troupe is always the model's" (
  troupe: Troupe,
  frames: [[u8; 4]; 3],
) {
  set_time_limit(120s)
  var grid = Grid.empty()
  for numbers in frames {
    (width, height) = (1 + Int(numbers[0]), 1 + Int(numbers[1]) % 130)
    max_error = F32(1 + numbers[2] % 16) / 4.0
    field = Field(troupe.guides(width, height), F64(numbers[3]) / 255.0)
    grid.rebuild(field, width, height, max_error, () => {})
    expect all_patches(grid) == model.patches_of(field, width, height, max_error)
  }
}

test "a poster's patches are the model's and don't tear, in a grid that another frame has used" {
  set_time_limit(120s)
  all = Troupe { seed: 1, extra_guides: 62, percent: 0 }.guides(3840, 2160)
  var grid = plain.new_grid(Field(all, 0.2), 3840, 2160, 1.0)
  field = Field(all, 0.5)
  grid.rebuild(field, 3840, 2160, 0.25, () => {})
  patches = all_patches(grid)
  expect patches == model.patches_of(field, 3840, 2160, 0.25)
  expect Set.of(patches.map(patch => Int(patch.square.size))) == Set.of([1, 2, 4, 8, 16, 32])
  expect widest_tear(patches) < 1e-3
}
