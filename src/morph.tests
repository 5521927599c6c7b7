import ./geometry { Point }
import ./picture { Extent, rgba }
import ./plain { Scene }

const crossing = "3,3 3,30 -> 30,9 9,20\n20,5 30,5 -> 4,4 4,12"

// A picture that changes gently enough for a small error in a source to be a small one in a color.
fn slopes(width: Extent, height: Extent, blue: u8) -> Picture {
  pixels =
    List.filled_by(width * height, i => rgba(u8(i % width * 5), u8(i / width * 5), blue, 255))
  Picture { width, height, pixels }
}

test "the first and last frames are the pictures, whatever their pixels" (
  a: [u32; 6],
  b: [u32; 6],
) {
  first = Picture { width: 3, height: 2, pixels: a.list() }
  second = Picture { width: 3, height: 2, pixels: b.list() }
  morph = Morph(first, second, guides.parse(crossing), 3, 0.5)
  expect morph.frame(0).picture == first and morph.frame(2).picture == second
}

test "drawing leads all the way to the pictures, so there's no jump at either end" {
  (width, height) = each((1, 1), (1, 40), (31, 2), (32, 32), (33, 33), (70, 5))
  (first, second) = (plain.noise(width, height, 1), plain.noise(width, height, 2))
  morph = Morph(first, second, guides.parse(crossing), 2, 0.5)
  expect morph.draw(0.0).picture == first and morph.draw(1.0).picture == second
}

// A red dot on a clear ground, in the second row.
fn dot_at(x: Int) -> Picture {
  pixels = List.filled_by(41 * 3, i => if i == 41 + x { rgba(255, 0, 0, 255) } else { 0 })
  Picture { width: 41, height: 3, pixels }
}

test "a dot travels with its guide, and leaves no ghost" {
  morph = Morph(dot_at(2), dot_at(38), guides.parse("2,0 2,2 -> 38,0 38,2"), 5, 0.5)
  for number in 0..5 { expect morph.frame(number).picture == dot_at(2 + 9 * number) }
}

test "a figure fades into a clear picture without darkening" {
  clear = Picture { width: 41, height: 3, pixels: List.filled(41 * 3, u32(0)) }
  morph = Morph(dot_at(2), clear, guides.parse("2,0 2,2 -> 2,0 2,2"), 3, 0.5)
  expect morph.frame(1).picture.pixels[41 + 2] == rgba(255, 0, 0, 128)
}

test "with no error allowed, a frame is what a plain morph of each pixel gives" (scene: Scene) {
  (all, time) = (scene.guides(), scene.time())
  (first, second) = (slopes(37, 34, 0), slopes(37, 34, 200))
  for i, pixel in Morph(first, second, all, 2, 0.0).draw(time).picture.pixels {
    sources = plain.sources(all, time, Point { x: F64(i % 37), y: F64(i / 37) })
    (from, to) = (plain.sample(first, sources.0), plain.sample(second, sources.1))

    // Three mixes each round by half a level, and so may the blend's weight.
    for c, channel in pixel.le_bytes() {
      expect (F64(channel) - (from[c] * (1.0 - time) + to[c] * time)).abs() <= 2.0
    }
  }
}

test "guides are listed by their distance from a point, where they are in that frame" {
  text =
    "left: 0,0 0,9 -> 0,0 0,9\nmoving: 90,0 90,9 -> 10,0 10,9\nlong: 30,20 30,90 -> 30,20 30,90"
  morph = Morph(dot_at(0), dot_at(0), guides.parse(text), 5, 0.5)
  expect morph.guides_by_distance(1, Point { x: 25.0, y: 2.0 }) == ["long", "left", "moving"]
  expect morph.guides_by_distance(3, Point { x: 25.0, y: 2.0 }) == ["moving", "long", "left"]
}
