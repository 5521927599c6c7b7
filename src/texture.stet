// A picture that's laid out to be sampled between its pixels.
import cpu/simd
import ./field { lanes }
import ./picture { Extent, Picture, mix, premultiply }

// The texels are premultiplied. The last column and row are there twice, so that every pixel of
// the picture has neighbors to its right and below.
pub type Texture { width: Extent, height: Extent, texels: List<u32> }
  where texels.size == (width + 1) * (height + 1)

pub fn Texture.new(source: Picture) -> Texture {
  Picture { width, height, .. } = source
  var texels = List<u32>()
  texels.reserve((width + 1) * (height + 1))
  for y in 0..=height {
    row = source.pixels.chunk(min(y, height - 1), width)
    for pixel in row { texels.push(premultiply(pixel)) }
    texels.push(premultiply(row[width - 1]))
  }

  Texture { width, height, texels }
}

// Returns the color at each point, mixed from the four pixels around it. A point outside the
// picture gets the color of the nearest edge.
pub inline fn Texture.sample(self, xs: [F32; lanes], ys: [F32; lanes]) -> [u32; lanes] {
  simd.enable_gathers()
  stride = u32(@width + 1)
  var colors = [u32(0); lanes]
  for k in 0..lanes {
    x = to_256ths(xs[k], @width)
    y = to_256ths(ys[k], @height)
    at = (y >> 8) * stride + (x >> 8)
    above = mix(@texels[Int(at)], @texels[Int(at + 1)], x & 255)
    below = mix(@texels[Int(at + stride)], @texels[Int(at + stride + 1)], x & 255)
    colors[k] = mix(above, below, y & 255)
  }

  colors
}

inline fn to_256ths(coordinate: F32, extent: Extent) -> u32 {
  u32((coordinate * 256.0 + 0.5).to_int_clamped(0, (extent - 1) * 256))
}
