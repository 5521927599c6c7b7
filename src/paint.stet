// Warps and blends the two pictures into one tile of a frame.
//
// It first steps across each patch, noting every pixel's offsets. It then samples and blends whole
// rows of the tile, so that vector lanes stay full however small the patches are.
import ./field { Offsets, lanes }
import ./patches { Patch }
import ./picture { Weight, mix }
import ./square { Square, tile_size }
import ./texture { Texture }

// Premultiplied pixels, by row and then column.
pub type TilePixels = [[u32; tile_size]; tile_size]

// `weight` is the second picture's share of the blend.
pub simd fn paint_tile(
  tile: Square,
  patches: [Patch],
  first: Texture,
  second: Texture,
  weight: Weight,
  edit pixels: TilePixels,
) {
  var offsets = [[Offsets.zero(); tile_size]; tile_size]
  for patch in patches {
    step_across(patch, (x, y, here) => { offsets[y - tile.y][x - tile.x] = here })
  }

  for row in 0..tile_size {
    for start in 0..tile_size by lanes {
      var first_x = [F32(0); lanes], first_y = [F32(0); lanes]
      var second_x = [F32(0); lanes], second_y = [F32(0); lanes]
      (left, y) = (F32(tile.x + start), F32(tile.y + row))
      for k in 0..lanes {
        here = offsets[row][start + k]
        x = left + F32(k)
        (first_x[k], first_y[k]) = (x + here.first.x, y + here.first.y)
        (second_x[k], second_y[k]) = (x + here.second.x, y + here.second.y)
      }

      from = first.sample(first_x, first_y)
      to = second.sample(second_x, second_y)
      for k in 0..lanes { pixels[row][start + k] = mix(from[k], to[k], weight) }
    }
  }
}

// Visits each pixel of the patch with its offsets, which take one addition to find.
inline fn step_across(patch: Patch, visit: fn(Int, Int, Offsets)) {
  Square { x: left, y: top, size } = patch.square
  fraction = 1.0 / F32(size)
  var row_start = patch.corners[0], row_end = patch.corners[1]
  start_step = row_start.step_to(patch.corners[2], fraction)
  end_step = row_end.step_to(patch.corners[3], fraction)
  for y in top..top + size {
    step = row_start.step_to(row_end, fraction)
    var here = row_start
    for x in left..left + size {
      visit(x, y, here)
      here = here.plus(step)
    }

    row_start = row_start.plus(start_step)
    row_end = row_end.plus(end_step)
  }
}
