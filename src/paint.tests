import ./field { Field }
import ./geometry { Point }
import ./grid { Grid }
import ./plain { Scene }

test "stepping reaches each pixel once, with the offsets that interpolation gives" (scene: Scene) {
  grid = Grid(Field(scene.guides(), scene.time()), 64, 32, 0.5)
  var visits = [[0; 64]; 32]
  for tile in grid.tiles() {
    for patch in patches.of_tile(grid, tile) {
      step_across(patch, (x, y, here) => {
        visits[y][x] += 1
        point = Point { x: F64(x), y: F64(y) }
        (first, second) = plain.patch_sources(patch, point)
        expect plain.miss(point, here.first, first) < plain.rounding
        expect plain.miss(point, here.second, second) < plain.rounding
      })
    }
  }

  expect visits == [[1; 64]; 32]
}
