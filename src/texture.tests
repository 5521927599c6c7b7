import random
import ./geometry { Point }
import ./picture { rgba }
import ./plain

fn gray(level: u8) -> u32 { rgba(level, level, level, 255) }

fn color_at(x: F32, y: F32) -> u32 {
  source = Picture { width: 2, height: 2, pixels: [gray(0), gray(100), gray(200), gray(60)] }
  colors_at(source, Points { xs: [x; tile_area], ys: [y; tile_area] })[0]
}

fn colors_at(source: Picture, points: Points) -> [u32; tile_area] {
  var colors = [u32(0); tile_area]
  Texture(source).sample(points, edit colors)
  colors
}

test "a pixel's center has just its color, and the points between are mixed" {
  expect color_at(1.0, 0.0) == gray(100) and color_at(0.0, 1.0) == gray(200)
  expect color_at(0.25, 0.0) == gray(25) and color_at(0.5, 0.5) == gray(90)
}

test "the edges go on forever" {
  expect color_at(-3.0, -1e30) == gray(0) and color_at(1e30, 1.5) == gray(60)
  expect color_at(7.0, 0.5) == gray(80)
}

test "every point agrees with plain bilinear sampling" (seed: u8) {
  source = plain.noise(7, 5, seed)
  var points = Points {}, rng = random.new(seed)
  for i in 0..tile_area {
    points.xs[i] = F32(rng.below(8 * 256)) / 256.0 - 1.0
    points.ys[i] = F32(rng.below(8 * 256)) / 256.0 - 1.0
  }

  for i, color in colors_at(source, points) {
    exact = plain.sample(source, Point { x: F64(points.xs[i]), y: F64(points.ys[i]) })
    for c, channel in color.le_bytes() { expect (F64(channel) - exact[c]).abs() <= 1.0 }
  }
}

test "coordinates are rounded to the nearest 256th, all across the largest picture" {
  expect to_256ths(0.001, 8191.0) == 0 and to_256ths(0.003, 8191.0) == 1
  expect to_256ths(8190.5, 8191.0) == 8190 * 256 + 128 and to_256ths(9000.0, 8191.0) == 8191 * 256
}
