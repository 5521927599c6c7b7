// Warps and blends the two pictures into one tile of a frame.
//
// It first steps across each patch, noting every pixel's sources. It then samples and blends the
// whole tile, so that vector lanes stay full however small the patches are.
import ./field { Offsets }
import ./patches { Patch }
import ./picture { Weight, mix }
import ./square { Square, tile_area, tile_size }
import ./texture { Points, Texture }

// Premultiplied pixels, in reading order.
pub type TilePixels = [u32; tile_area]

// `weight` is the second picture's share of the blend.
pub simd fn paint_tile(
  tile: Square,
  patches: [Patch],
  first: Texture,
  second: Texture,
  weight: Weight,
  edit pixels: TilePixels,
) {
  var in_first = Points {}, in_second = Points {}
  for patch in patches {
    step_across(patch, (x, y, offsets) => {
      i = (y - tile.y) * tile_size + x - tile.x
      (in_first.xs[i], in_first.ys[i]) = (F32(i32(x)) + offsets.first.x, F32(y) + offsets.first.y)
      (in_second.xs[i], in_second.ys[i]) =
        (F32(i32(x)) + offsets.second.x, F32(y) + offsets.second.y)
    })
  }

  var second_pixels = [u32(0); tile_area]
  first.sample(in_first, edit pixels)
  second.sample(in_second, edit second_pixels)
  for i in 0..tile_area { pixels[i] = mix(pixels[i], second_pixels[i], weight) }
}

// Visits each pixel of the patch with its offsets. Along a row it multiplies the step rather than
// adding it up, so that the pixels don't wait for each other.
inline fn step_across(patch: Patch, visit: fn(Int, Int, Offsets)) {
  Square { x: left, y: top, size } = patch.square
  fraction = 1.0 / F32(size)
  var row_start = patch.corners[0], row_end = patch.corners[1]
  start_step = row_start.step_to(patch.corners[2], fraction)
  end_step = row_end.step_to(patch.corners[3], fraction)
  for y in top..top + size {
    step = row_start.step_to(row_end, fraction)
    for k in 0..size { visit(left + k, y, row_start.plus(step.times(F32(i32(k))))) }
    row_start = row_start.plus(start_step)
    row_end = row_end.plus(end_step)
  }
}
