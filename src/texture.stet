// A picture that's laid out to be sampled between its pixels.
import ./picture { Extent, Picture, mix, premultiply }
import ./square { tile_area, tile_size }

// The texels are premultiplied, and are kept as bytes so that one load can fetch two. The last
// column and row are there twice, so that every pixel has neighbors to its right and below.
pub type Texture { width: Extent, height: Extent, texels: List<u8> }
  where texels.size == 4 * (width + 1) * (height + 1)

// A point in a picture for each pixel of a tile.
pub data Points { xs: [F32; tile_area] = [0.0; tile_area], ys: [F32; tile_area] = [0.0; tile_area] }

pub fn Texture.new(source: Picture) -> Texture {
  Picture { width, height, .. } = source
  var texels = List<u8>()
  texels.reserve(4 * (width + 1) * (height + 1))
  for y in 0..=height {
    row = source.pixels.chunk(min(y, height - 1), width)
    for pixel in row { texels.put_le32(premultiply(pixel)) }
    texels.put_le32(premultiply(row[width - 1]))
  }

  Texture { width, height, texels }
}

// Finds the color at each point, mixed from the four pixels around it. A point outside the picture
// gets the color of the nearest edge.
pub simd fn Texture.sample(self, points: Points, edit colors: [u32; tile_area]) {
  stride = 4 * (@width + 1)
  (last_x, last_y) = (F32(@width - 1), F32(@height - 1))
  var starts = [u32(0); tile_area], fractions = [u32(0); tile_area]
  for i in 0..tile_area {
    x = to_256ths(points.xs[i], last_x)
    y = to_256ths(points.ys[i], last_y)
    starts[i] = (y >> 8) * u32(stride) + (x >> 8) * 4
    fractions[i] = (x & 255) | ((y & 255) << 8)
  }

  // The loads have a short loop to themselves, so that many cache misses are waited for at once.
  // That's much faster than gathering them in the middle of the arithmetic.
  var above = [u64(0); tile_area], below = [u64(0); tile_area]
  for i in 0..tile_area {
    above[i] = @texels.load_le64(Int(starts[i]))
    below[i] = @texels.load_le64(Int(starts[i]) + stride)
  }

  // The next tile is likely to need what's just to the right. The processor won't fetch that early
  // by itself, since it's in so many rows.
  for i in 0..tile_area by tile_size / 4 { @texels.prefetch(Int(starts[i]) + 4 * tile_size + 32) }

  for i in 0..tile_area {
    across = fractions[i] & 255
    upper = mix(u32.wrap(above[i]), u32(above[i] >> 32), across)
    lower = mix(u32.wrap(below[i]), u32(below[i] >> 32), across)
    colors[i] = mix(upper, lower, (fractions[i] >> 8) & 255)
  }
}

// Clamps a coordinate, and rounds it to 256ths of a pixel. From 2^15 to 2^16, F32s are 1/256 apart,
// so adding 2^15 leaves the answer in the low bits. Unlike `to_int`, that stays in vector lanes.
inline fn to_256ths(coordinate: F32, last: F32) -> u32 {
  above_zero = if coordinate > 0.0 { coordinate } else { 0.0 }
  inside = if above_zero < last { above_zero } else { last }
  (inside + 32768.0).bits() & 0x007f_ffff
}
