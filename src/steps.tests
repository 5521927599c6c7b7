import ./field { Field }
import ./geometry { Point }
import ./plain { Scene }

test "stepping reaches each pixel once, with the offsets that interpolation gives" (scene: Scene) {
  grid = plain.new_grid(Field(scene.guides(), scene.time()), 64, 32, 0.5)
  unset: F32 = 1e30
  var visits = [[0; 64]; 32]
  var sources = Sources { xs: Coordinates { values: [unset; 2 * tile_area] } }
  for tile in plain.tiles(grid) {
    for patch in plain.patches_in(grid, tile) {
      sources.step_across(tile, [patch])
      for i in 0..tile_area {
        if sources.xs.values[2 * i] == unset { continue }
        (x, y) = (tile.x + i % tile_size, tile.y + i / tile_size)
        visits[y][x] += 1
        noted = [2 * i, 2 * i + 1].map(k => Point {
          x: F64(sources.xs.values[k]),
          y: F64(sources.ys.values[k]),
        })

        exact = plain.patch_sources(patch, Point { x: F64(x), y: F64(y) })
        expect plain.distance((noted[0], noted[1]), exact) < plain.rounding
        sources.xs.values[2 * i] = unset
      }
    }
  }

  expect visits == [[1; 64]; 32]
}
