import ./picture { rgba }
import ./plain

test "a group is premultiplied and restored just as its pixels are, for every color and alpha" {
  for alpha in 0..256 {
    for first in 0..256 by 16 {
      var pixels = [u8(0); 64]
      for k in 0..16 {
        pixels.store_le32(4 * k, rgba(u8(first + k), 255, u8(k), u8(alpha)))
      }

      scaled = premultiply(pixels)
      runs = [0, run_size].map(start => plain.run_of(k => scaled.load_le32(4 * (start + k))))
      restored = concat([unpremultiply(runs[0]), unpremultiply(runs[1])])
      for run in runs {
        expect is_solid_or_clear(run) == (alpha == 0 or alpha == 255)
      }

      for at in 0..64 by 4 {
        expect scaled.load_le32(at) == plain.premultiply(pixels.load_le32(at))
        expect restored.load_le32(at) == picture.unpremultiply(scaled.load_le32(at))
      }
    }
  }
}
