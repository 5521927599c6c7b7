import ./geometry { Point }
import ./picture { Extent, rgba }
import ./model
import ./plain { Image, Scene, Style, Troupe }

const crossing = "3,3 3,30 -> 30,9 9,20\n20,5 30,5 -> 4,4 4,12"

// A picture that changes gently enough for a small error in a source to be a small one in a color.
fn slopes(width: Extent, height: Extent, blue: u8) -> Image {
  pixels =
    List.filled_by(width * height, i => rgba(u8(i % width * 5), u8(i / width * 5), blue, 255))
  Image { width, height, pixels }
}

fn morph_of(first: Image, second: Image, all: [Guide], max_error: F32) -> Morph {
  Morph(first.picture(), second.picture(), all.list(), max_error)
}

data Drawn { picture: Image, highlighted: Image?, folds: Folds }

// Only the spans that are said to have changed are read from each row, as the PNG writer may do.
fn add_row(row: [u8], changed: [Span], width: Int, edit pixels: List<u32>) {
  for x in 0..width {
    has_changed = changed.any(span => span.start <= x < span.end)
    pixels.push(if has_changed { row.load_le32(4 * x) } else { pixels[pixels.size - width] })
    expect pixels.last() == row.load_le32(4 * x)
  }
}

fn Morph.drawn(self, time: F64) -> Drawn {
  (width, height, warp) = (@first.width, @first.height, @warp(time, Grid.empty(), () => {}))
  var pixels = List<u32>(), shown = List<u32>()
  folds = @draw(
    time,
    warp,
    (row, changed) => add_row(row, changed, width, edit pixels),
    (row, changed) => add_row(row, changed, width, edit shown),
    () => {},
  )

  expect warp.has_folds == (folds.count > 0)
  highlighted: Image? = if warp.has_folds { Image { width, height, pixels: shown } } else { none }

  Drawn { picture: Image { width, height, pixels }, highlighted, folds }
}

test "drawing leads all the way to the pictures, so there's no jump at either end" {
  (width, height) = each((1, 1), (1, 40), (31, 2), (32, 32), (33, 33), (70, 5))
  (first, second) = (plain.noise(width, height, 1), plain.noise(width, height, 2))
  morph = morph_of(first, second, guides.parse(crossing), 0.5)
  expect morph.drawn(0.0).picture == first and morph.drawn(1.0).picture == second
}

// A red dot on a clear ground, in the second row.
fn dot_at(x: Int) -> Image {
  pixels = List.filled_by(41 * 3, i => if i == 41 + x { rgba(255, 0, 0, 255) } else { 0 })
  Image { width: 41, height: 3, pixels }
}

test "a dot travels with its guide, and leaves no ghost" {
  morph = morph_of(dot_at(2), dot_at(38), guides.parse("2,0 2,2 -> 38,0 38,2"), 0.5)
  for number in 0..5 {
    expect morph.drawn(F64(number) / 4.0).picture == dot_at(2 + 9 * number)
  }
}

test "a figure fades into a clear picture without darkening" {
  clear = Image { width: 41, height: 3, pixels: List.filled(41 * 3, u32(0)) }
  morph = morph_of(dot_at(2), clear, guides.parse("2,0 2,2 -> 2,0 2,2"), 0.5)
  expect morph.drawn(0.5).picture.pixels[41 + 2] == rgba(255, 0, 0, 128)
}

test "with no error allowed, a frame is what a plain morph of each pixel gives" (scene: Scene) {
  (all, time) = (scene.guides(), scene.time())
  (first, second) = (slopes(37, 34, 0), slopes(37, 34, 200))
  for i, pixel in morph_of(first, second, all, 0.0).drawn(time).picture.pixels {
    sources = plain.sources(all, time, Point { x: F64(i % 37), y: F64(i / 37) })
    (from, to) = (plain.sample(first, sources.0), plain.sample(second, sources.1))

    // Three mixes each round by half a level, and so may the blend's weight.
    for c, channel in pixel.le_bytes() {
      expect (F64(channel) - (from[c] * (1.0 - time) + to[c] * time)).abs() <= 2.0
    }
  }
}

fn expect_as_model(first: Image, second: Image, all: [Guide], time: F64, max_error: F32) {
  expected = model.draw(first, second, Field(all, time), time, max_error)
  Drawn { picture, highlighted, folds } = morph_of(first, second, all, max_error).drawn(time)
  expect picture == expected.picture
  expect folds.count == expected.folded.size
  expect folds.most_visible == expected.most_visible_spot()
  if folds.count > 0 { expect highlighted == expected.highlighted() }
}

test "a frame and its folds are exactly the model's" (
  scene: Scene,
  styles: [Style; 2],
  numbers: [u8; 4],
) {
  (width, height) = (1 + Int(numbers[0]) % 80, 1 + Int(numbers[1]) % 70)
  first = plain.drawing(width, height, styles[0], numbers[2])
  second = plain.drawing(width, height, styles[1], numbers[2] +% 1)
  max_error = [F32(0.25), 0.0, 2.0, 50.0][Int(numbers[3]) % 4]
  expect_as_model(first, second, scene.guides(), scene.time(), max_error)
}

test "so are wider frames, where the guides cross or are extreme" {
  extreme = "-32768,-32768 32768,32768 -> 0,0 1,0\n9,9 9,10 -> 32768,-32768 -32768,32768"
  style = each(Style.all)
  (first, second) = (plain.drawing(161, 70, style, 3), plain.drawing(161, 70, style, 5))
  expect_as_model(first, second, guides.parse(each(crossing, extreme)), 0.4, 0.25)
}

test "so are a troupe's frames, which are many tiles wide and high" (
  troupe: Troupe,
  styles: [Style; 2],
  numbers: [u8; 4],
) {
  set_time_limit(120s)
  (width, height) = (97 + Int(numbers[0]) % 100, 97 + Int(numbers[1]) % 60)
  first = plain.drawing(width, height, styles[0], numbers[2])
  second = plain.drawing(width, height, styles[1], numbers[2] +% 1)
  max_error = [F32(0.25), 1.0, 4.0, 50.0][Int(numbers[3]) % 4]
  expect_as_model(first, second, troupe.guides(width, height), troupe.time(), max_error)
}

test "guides are listed by their distance from a point, where they are in that frame" {
  text =
    "left: 0,0 0,9 -> 0,0 0,9\nmoving: 90,0 90,9 -> 10,0 10,9\nlong: 30,20 30,90 -> 30,20 30,90"
  morph = morph_of(dot_at(0), dot_at(0), guides.parse(text), 0.5)
  expect morph.guides_by_distance(0.25, Point { x: 25.0, y: 2.0 }) == ["long", "left", "moving"]
  expect morph.guides_by_distance(0.75, Point { x: 25.0, y: 2.0 }) == ["moving", "long", "left"]
}

type Stop {}

test "warping and drawing both pause often, and stop when they're told to" {
  morph = morph_of(slopes(40, 40, 0), slopes(40, 40, 9), guides.parse(crossing), 0.0)
  expect morph.warp(0.5, Grid.empty(), () => fail Stop {}) fails Stop {}

  var pauses = 0, rows = 0
  warp = morph.warp(0.5, Grid.empty(), () => { pauses += 1 })
  expect pauses >= 5
  expect morph.draw(
    0.5,
    warp,
    (_, _) => { rows += 1 },
    (_, _) => {},
    () => fail Stop {},
  ) fails Stop {}
  expect rows == 0
}

// The eye is between the test points of its tile, where the long guide drowns it out.
test "a short guide beside a long one carries its part of the drawing, and its fold is found" {
  all = guides.parse("arm: -200,32 300,32 -> -200,32 300,32\neye: 39,40 41,40 -> 39,48 41,48")
  dots = [40, 48].map(y => {
    pixels = List.filled_by(64 * 64, i => if i == 64 * y + 40 { rgba(255, 0, 0, 255) } else { 0 })
    Image { width: 64, height: 64, pixels }
  })

  drawn = morph_of(dots[0], dots[1], all, 0.25).drawn(0.125)
  expect drawn.picture.pixels[64 * 41 + 40] >> 24 > 200
  expect drawn.folds.count > 0
}
