import random
import ./geometry { Point }
import ./picture { rgba }
import ./plain { Image }

fn gray(level: u8) -> u32 { rgba(level, level, level, 255) }

fn color_at(x: F32, y: F32) -> u32 {
  source = Image { width: 2, height: 2, pixels: [gray(0), gray(100), gray(200), gray(60)] }
  colors_at(source, 3, [x; block_size], [y; block_size])[0]
}

// Samples a picture as both the first and the second.
fn colors_at(
  source: Image,
  channels: Channels,
  xs: [F32; block_size],
  ys: [F32; block_size],
) -> List<u32> {
  texture = Texture(source.picture(), channels)
  var spots = Spots {}, texels = Texels {}
  var both_xs = [F32(0); row_samples], both_ys = [F32(0); row_samples]
  for k in 0..row_samples { (both_xs[k], both_ys[k]) = (xs[k / 2], ys[k / 2]) }
  texture.locate(5, both_xs, both_ys, edit spots)
  spots.fetch(texture.rows(), texture.rows(), edit texels)
  spots.blend(5, texels, texture.channels, 77).load_le32s(pixel => pixel)
}

test "a pixel's center has just its color, and the points between are mixed" {
  expect color_at(1.0, 0.0) == gray(100) and color_at(0.0, 1.0) == gray(200)
  expect color_at(0.25, 0.0) == gray(25) and color_at(0.5, 0.5) == gray(90)
}

test "the edges go on forever" {
  expect color_at(-3.0, -1e30) == gray(0) and color_at(1e30, 1.5) == gray(60)
  expect color_at(7.0, 0.5) == gray(80)
}

test "every point agrees with plain bilinear sampling" (seed: u8, channels: Channels) {
  source = plain.noise(7, 5, seed)
  var xs = [F32(0); block_size], ys = [F32(0); block_size], rng = random.new(seed)
  for _ in 0..128 {
    for i in 0..block_size {
      xs[i] = F32(rng.below(8 * 256)) / 256.0 - 1.0
      ys[i] = F32(rng.below(8 * 256)) / 256.0 - 1.0
    }

    for i, color in colors_at(source, channels, xs, ys) {
      exact = plain.sample(source, Point { x: F64(xs[i]), y: F64(ys[i]) })
      for c, channel in color.le_bytes() { expect (F64(channel) - exact[c]).abs() <= 1.0 }
    }
  }
}

test "mixing pairs is the same as mixing pixels, at every weight" (colors: [u8; 64]) {
  var pairs = [u8(0); 64], weights = [u8(0); 64]
  for k in 0..64 { pairs[k] = colors[k] ^ flip }
  for weight in 0..=256 {
    for k in 0..64 {
      weights[k] = u8(min(if k % 2 == 0 { 256 - weight } else { weight }, 255))
    }

    mixed = mix_pairs(pairs, weights)
    for k in 0..64 by 2 {
      expect mixed[k + 1] ^ flip == picture.mix(colors[k], colors[k + 1], u32(weight))
    }
  }
}

test "the widest picture's rows are the right distance apart" {
  source = Image {
    width: 8192,
    height: 2,
    pixels: List.filled_by(2 * 8192, i => gray(u8(i / 8192))),
  }

  expect colors_at(source, 4, [8191.0; block_size], [1.0; block_size])[0] == gray(1)
}

fn fine(coordinate: F32) -> u32 { to_256ths(coordinate, 8191.0) & 0x00ff_ffff }

test "coordinates are rounded to the nearest 256th, all across the largest picture" {
  expect fine(0.001) == 0 and fine(0.003) == 1
  expect fine(8190.5) == 8190 * 256 + 128 and fine(9000.0) == 8191 * 256
}
