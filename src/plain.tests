// Slow and obvious versions of the fast code, and generated inputs, for the other modules' tests.
import random
import ./field { Field, Offsets, lanes }
import ./geometry { Point, Segment }
import ./grid { Cell, Grid }
import ./guides { Guide }
import ./motion
import ./patches { Patch }
import ./picture { Channels, Extent, Picture, rgba }
import ./png { Packed, Png }
import ./square { Square }
import ./strip { Run, run_size }

// A picture with a number for each pixel, which is easier to write and to look at.
pub data Image { width: Extent, height: Extent, pixels: List<u32> }

pub fn Image.of(source: Picture) -> Image {
  pixels = source.bytes.chunks(source.channels).map(bytes => {
    picture.rgba(bytes[0], bytes[1], bytes[2], if source.channels == 4 { bytes[3] } else { 255 })
  })

  Image { width: source.width, height: source.height, pixels }
}

// It has an alpha channel only if it needs one.
pub fn Image.picture(self) -> Picture {
  channels = if @pixels.all(pixel => pixel >= 0xff00_0000) { 3 } else { 4 }
  var bytes = List<u8>()
  for pixel in @pixels { bytes.extend(pixel.le_bytes()[..channels]) }
  Picture { width: @width, height: @height, channels, bytes }
}

pub fn decode(file: [u8]) -> Png { Packed.read(file).unpack() }

pub fn encode(source: Png, channels: Channels) -> List<u8> {
  var file = List<u8>()
  png.encode(source, channels, bytes => file.extend(bytes))
  file
}

// How far, in pixels, F32's rounding may take the fast code from the plain code in a Scene.
pub const rounding = 0.01

// Returns the source of a point in each picture, by the formulas in Beier and Neely's paper, with
// a = 1, b = 4 and p = 0.25.
pub fn sources(all: [Guide], time: F64, point: Point) -> (Point, Point) {
  pose = motion.pose_at(all, time)
  (
    source(pose, all.map(guide => guide.first), point),
    source(pose, all.map(guide => guide.second), point),
  )
}

fn source(pose: [Segment], drawn: [Segment], point: Point) -> Point {
  var x = 0.0, y = 0.0, total = 0.0
  for i, now in pose {
    (p, q) = (now.start, now.end)
    length = (q.x - p.x).hypot(q.y - p.y)
    u = ((point.x - p.x) * (q.x - p.x) + (point.y - p.y) * (q.y - p.y)) / (length * length)
    v = ((point.x - p.x) * (p.y - q.y) + (point.y - p.y) * (q.x - p.x)) / length
    distance = if u < 0.0 {
      (point.x - p.x).hypot(point.y - p.y)
    } else if u > 1.0 {
      (point.x - q.x).hypot(point.y - q.y)
    } else {
      v.abs()
    }

    weight = (length.pow(0.25) / (1.0 + distance)).pow(4.0)
    (a, b) = (drawn[i].start, drawn[i].end)
    drawn_length = (b.x - a.x).hypot(b.y - a.y)
    x += weight * (a.x + u * (b.x - a.x) + v * (a.y - b.y) / drawn_length)
    y += weight * (a.y + u * (b.y - a.y) + v * (b.x - a.x) / drawn_length)
    total += weight
  }

  Point { x: x / total, y: y / total }
}

// The program's own offsets at one point.
pub fn offsets_at(field: Field, x: F32, y: F32) -> Offsets {
  var offsets = List<Offsets>()
  field.add_offsets([x; lanes], [y; lanes], edit offsets)
  offsets[0]
}

pub fn new_grid(field: Field, width: Size, height: Size, max_error: F32) -> Grid {
  // It's made over another, whose remains mustn't show.
  var grid = Grid.empty()
  grid.rebuild(field, 70, 1, 3.0, () => {})
  grid.rebuild(field, width, height, max_error, () => {})
  grid
}

// Returns the tiles in reading order.
pub fn tiles(grid: Grid) -> List<Square> {
  List.filled_by(grid.columns * grid.rows, i => Square.tile(i % grid.columns, i / grid.columns))
}

pub fn patches_in(grid: Grid, tile: Square) -> List<Patch> {
  var found = List<Patch>()
  patches.fill_for_tile(grid, tile, edit found)
  found
}

// Returns the squares that aren't split. Each has its Cell, unless it's a single pixel.
pub fn cells(grid: Grid) -> List<(Square, Cell?)> {
  tiles(grid).flat_map(tile => cells_in(grid, grid.cell_at(tile), tile))
}

fn cells_in(grid: Grid, cell: Cell, square: Square) -> List<(Square, Cell?)> {
  if not grid.is_split(cell) { return [(square, cell)] }
  var found = List<(Square, Cell?)>()
  for i, quarter in square.quarters() {
    if quarter.size == 1 {
      found.push((quarter, none))
    } else {
      found.append(cells_in(grid, grid.quarter_of(cell, i), quarter))
    }
  }

  found
}

// Returns the sources of a point that's in a patch or on its edge, by bilinear interpolation.
pub fn patch_sources(patch: Patch, point: Point) -> (Point, Point) {
  u = (point.x - F64(patch.square.x)) / F64(patch.square.size)
  v = (point.y - F64(patch.square.y)) / F64(patch.square.size)
  var first = point, second = point
  for i, weight in [(1.0 - u) * (1.0 - v), u * (1.0 - v), (1.0 - u) * v, u * v] {
    corner = patch.corners[i]
    first = first.plus(Point { x: weight * F64(corner[0]), y: weight * F64(corner[1]) })
    second = second.plus(Point { x: weight * F64(corner[2]), y: weight * F64(corner[3]) })
  }

  (first, second)
}

// Returns the channels of an opaque picture at any point, by bilinear interpolation.
pub fn sample(source: Image, point: Point) -> [F64; 4] {
  x = point.x.clamp(0.0, F64(source.width - 1))
  y = point.y.clamp(0.0, F64(source.height - 1))
  var channels = [0.0; 4]
  for row in [y.floor(), y.floor() + 1.0] {
    for column in [x.floor(), x.floor() + 1.0] {
      weight = (1.0 - (x - column).abs()) * (1.0 - (y - row).abs())
      if weight <= 0.0 { continue }
      index = (row * F64(source.width) + column).to_int() else panic("it's a whole number")
      for c, channel in source.pixels[index].le_bytes() { channels[c] += weight * F64(channel) }
    }
  }

  channels
}

// An opaque picture of random colors.
pub fn noise(width: Extent, height: Extent, seed: u8) -> Image {
  var rng = random.new(seed)
  pixels = List.filled_by(width * height, _ => u32(rng.below(1 << 24)) | 0xff00_0000)
  Image { width, height, pixels }
}

// What the pixels of a generated picture are like.
pub type Style = flat | clear | grainy | noisy

// A few rectangles on a ground.
pub fn drawing(width: Extent, height: Extent, style: Style, seed: u8) -> Image {
  if style is :noisy { return noise(width, height, seed) }
  var rng = random.new(seed)
  ground: u32 = if style is :clear { 0x0012_3456 } else { 0xffc8_e6f4 }
  var pixels = List.filled(width * height, ground)
  for _ in 0..rng.below(4) {
    alpha = if style is :clear { [1, 128, 255][rng.below(3)] } else { 255 }
    color = u32((alpha << 24) | [0, 0xff_ffff, rng.below(1 << 24)][rng.below(3)])
    (left, top) = (rng.below(width), rng.below(height))
    right = left + 1 + rng.below(width - left)
    for y in top..=top + rng.below(height - top) { pixels.chunk(y, width)[left..right].fill(color) }
  }

  if style is :grainy {
    for edit pixel in pixels { pixel ^= u32(rng.below(1 << 24)) & 0x0007_0707 }
  }

  Image { width, height, pixels }
}

// The sources that the offsets lead to from a point.
pub fn sources_by(offsets: Offsets, point: Point) -> (Point, Point) {
  (
    point.plus(Point { x: F64(offsets[0]), y: F64(offsets[1]) }),
    point.plus(Point { x: F64(offsets[2]), y: F64(offsets[3]) }),
  )
}

// The greater of the distances in the two pictures.
pub fn distance(a: (Point, Point), b: (Point, Point)) -> F64 {
  max(a.0.minus(b.0).length(), a.1.minus(b.1).length())
}

pub type Coordinate = Int where -8 <= it < 72
pub type Percent = Int where 0 <= it <= 100

// The stuff of one to four guides around a small picture, and a time.
pub data Scene { lines: [[Coordinate; 8]; 4], extra_guides: u8, percent: Percent }

pub fn Scene.time(self) -> F64 { F64(@percent) / 100.0 }

pub fn Scene.guides(self) -> List<Guide> {
  List.filled_by(1 + Int(@extra_guides) % 4, i => {
    Guide { name: "{i}", first: segment(@lines[i][..4], i), second: segment(@lines[i][4..], i) }
  })
}

// The nudges give every segment a length, and keep the guides from sharing joints.
fn segment(numbers: [Coordinate], index: Int) -> Segment {
  nudge = F64(index) / 8.0
  start = Point { x: F64(numbers[0]) + nudge, y: F64(numbers[1]) }
  end = Point { x: F64(numbers[2]) + nudge, y: F64(numbers[3]) }
  Segment { start, end: if start == end { Point { ..end, y: end.y + 1.0 } } else { end } }
}

// The stuff of a few long guides that stay still and a few short ones that move, as on a face
// beside an arm, in a picture of 64 by 64. And a time.
pub data Figure { seed: u16, percent: Percent }

pub fn Figure.time(self) -> F64 { F64(@percent) / 100.0 }

pub fn Figure.guides(self) -> List<Guide> {
  var rng = random.new(@seed), all = List<Guide>()
  for _ in 0..=rng.below(3) {
    (a, b) = (F64(rng.below(64)), F64(rng.below(64)))
    long = if rng.below(2) == 0 {
      Segment { start: Point { x: -150.0, y: a }, end: Point { x: 200.0, y: b } }
    } else {
      Segment { start: Point { x: a, y: -150.0 }, end: Point { x: b, y: 200.0 } }
    }

    all.push(Guide { name: "long", first: long, second: long })
  }

  for _ in 0..=rng.below(2) {
    start = near(Point { x: 32.0, y: 32.0 }, 34, edit rng)
    moved = near(start, 10, edit rng)
    span = Point { x: F64(1 + rng.below(8)), y: F64(rng.below(9) - 4) }
    all.push(Guide {
      name: "short",
      first: Segment { start, end: start.plus(span) },
      second: Segment { start: moved, end: moved.plus(span) },
    })
  }

  all
}

// The stuff of up to 70 guides that are jointed like dancers, and a time.
pub data Troupe { seed: u16, extra_guides: u8, percent: Percent }

pub fn Troupe.time(self) -> F64 { F64(@percent) / 100.0 }

// Most guides hang from an end of an earlier one, some join two such ends, and some start a figure.
pub fn Troupe.guides(self, width: Extent, height: Extent) -> List<Guide> {
  var rng = random.new(@seed), ends = List<(Point, Point)>(), all = List<Guide>()
  reach = 2 + max(width, height) / 16
  while all.size <= @extra_guides % 70 {
    kind = if ends.is_empty() { 0 } else { rng.below(12) }
    place = Point { x: F64(rng.below(width)), y: F64(rng.below(height)) }
    start = if kind == 0 {
      (place, near(place, reach, edit rng))
    } else {
      ends[rng.below(ends.size)]
    }

    limb = near(Point { x: 0.0, y: 0.0 }, reach, edit rng)
    free_end = (start.0.plus(limb), near(start.1.plus(limb), reach / 2, edit rng))
    end = if kind == 1 { ends[rng.below(ends.size)] } else { free_end }
    (first, second) =
      (Segment { start: start.0, end: end.0 }, Segment { start: start.1, end: end.1 })
    if first.length() < 1.0 or second.length() < 1.0 { continue }
    all.push(Guide { name: "{all.size}", first, second })
    ends.extend([start, end])
  }

  all
}

fn near(point: Point, reach: Int, edit rng: random.Rng) -> Point {
  point.plus(Point {
    x: F64(rng.below(2 * reach + 1) - reach),
    y: F64(rng.below(2 * reach + 1) - reach),
  })
}

pub fn run_of(color_at: fn(Int) -> u32) -> Run {
  var run = [u8(0); 4 * run_size]
  for k in 0..run_size { run.store_le32(4 * k, color_at(k)) }
  run
}

// Scales the colors by the alpha.
pub fn premultiply(pixel: u32) -> u32 {
  [red, green, blue, alpha] = pixel.le_bytes()
  rgba(scale(red, alpha), scale(green, alpha), scale(blue, alpha), alpha)
}

fn scale(color: u8, alpha: u8) -> u8 { u8((Int(color) * Int(alpha) + 127) / 255) }
