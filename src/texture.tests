import arrays
import ./geometry { Point }
import ./picture { rgba }
import ./plain

fn gray(level: u8) -> u32 { rgba(level, level, level, 255) }

fn color_at(x: F32, y: F32) -> u32 {
  source = Picture { width: 2, height: 2, pixels: [gray(0), gray(100), gray(200), gray(60)] }
  Texture(source).sample([x; lanes], [y; lanes])[0]
}

test "a pixel's center has just its color, and the points between are mixed" {
  expect color_at(1.0, 0.0) == gray(100) and color_at(0.0, 1.0) == gray(200)
  expect color_at(0.25, 0.0) == gray(25) and color_at(0.5, 0.5) == gray(90)
}

test "the edges go on forever" {
  expect color_at(-3.0, -1e30) == gray(0) and color_at(1e30, 1.5) == gray(60)
  expect color_at(7.0, 0.5) == gray(80)
}

test "every lane agrees with plain bilinear sampling" (seed: u8, xs: [u8; lanes], ys: [u8; lanes]) {
  source = plain.noise(7, 5, seed)
  (points_x, points_y) = (arrays.map(xs, sixteenths), arrays.map(ys, sixteenths))
  for k, color in Texture(source).sample(points_x, points_y) {
    exact = plain.sample(source, Point { x: F64(points_x[k]), y: F64(points_y[k]) })
    for c, channel in color.le_bytes() { expect (F64(channel) - exact[c]).abs() <= 1.0 }
  }
}

fn sixteenths(n: u8) -> F32 { F32(n % 128) / 16.0 - 1.0 }
