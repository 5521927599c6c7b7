// Finds where a frame folds over, which is where it shows a part of either picture mirrored.
//
// That's where the Jacobian determinant of the warp is negative. It's taken from the patches and
// not from the exact field, so that what's flagged is what's drawn.
import ./field { Offset, Offsets }
import ./geometry { Point }
import ./patches { Patch }
import ./picture { Extent, Picture, mix, premultiply, rgba }
import ./square { Square }

pub type Folds {
  width: Extent,
  height: Extent,
  pub readonly indexes: List<u32> = [],  // of the frame's pixels that fold
}

// Starts with no folds.
pub fn Folds.new(width: Extent, height: Extent) -> Folds { Folds { width, height } }

pub fn Folds.add_patch(edit self, patch: Patch) {
  Square { x, y, size } = patch.square
  [a, b, c, d] = patch.corners
  first = Determinant([part(a, 0), part(b, 0), part(c, 0), part(d, 0)], size)
  second = Determinant([part(a, 2), part(b, 2), part(c, 2), part(d, 2)], size)
  if first.least(0, 0, size) >= 0.0 and second.least(0, 0, size) >= 0.0 { return }

  for j in 0..min(size, @height - y) {
    for i in 0..min(size, @width - x) {
      if first.least(i, j, 1) < 0.0 or second.least(i, j, 1) < 0.0 {
        @indexes.push(u32((y + j) * @width + x + i))
      }
    }
  }
}

fn part(offsets: Offsets, at: Int) -> Offset { Offset { x: offsets[at], y: offsets[at + 1] } }

// Across a bilinear patch, the determinant is linear in x and y.
data Determinant { at_corner: F64, per_x: F64, per_y: F64 }

inline fn Determinant.new(corners: [Offset; 4], size: Int) -> Determinant {
  side = F64(size)
  top = edge(corners[0], corners[1], Point { x: side, y: 0.0 })
  bottom = edge(corners[2], corners[3], Point { x: side, y: 0.0 })
  left = edge(corners[0], corners[2], Point { x: 0.0, y: side })
  right = edge(corners[1], corners[3], Point { x: 0.0, y: side })
  at_corner = top.cross(left)
  Determinant {
    at_corner,
    per_x: (top.cross(right) - at_corner) / side,
    per_y: (bottom.cross(left) - at_corner) / side,
  }
}

// What an edge of a patch, which runs along `span` in the frame, runs along in the picture.
fn edge(from: Offset, to: Offset, span: Point) -> Point {
  Point { x: span.x + F64(to.x) - F64(from.x), y: span.y + F64(to.y) - F64(from.y) }
}

// The least value in a square part of the patch, scaled by the patch's area.
fn Determinant.least(self, x: Int, y: Int, size: Int) -> F64 {
  lowest_x = if @per_x < 0.0 { x + size } else { x }
  lowest_y = if @per_y < 0.0 { y + size } else { y }
  @at_corner + @per_x * F64(lowest_x) + @per_y * F64(lowest_y)
}

// Returns the folded pixel where the frame has the sharpest edge. The largest folds are often in
// blank background, where nobody would see them.
pub fn Folds.most_visible_spot(self, frame: Picture) -> (Int, Int)? {
  require frame.width == @width, frame.height == @height
  claim (result is none) == @indexes.is_empty()

  index = Int(try @indexes.max_by(index => contrast(frame, Int(index))))
  (index % @width, index / @width)
}

// How much a pixel differs from those to its left and above.
fn contrast(frame: Picture, index: Int) -> Int {
  left = if index % frame.width > 0 { index - 1 } else { index }
  above = if index >= frame.width { index - frame.width } else { index }
  pixel = frame.pixels[index]
  difference(pixel, frame.pixels[left]) + difference(pixel, frame.pixels[above])
}

fn difference(a: u32, b: u32) -> Int {
  var total = 0
  for k, channel in a.le_bytes() { total += (Int(channel) - Int(b.le_bytes()[k])).abs() }
  total
}

// Returns an opaque copy of the frame that's washed out, with its folds in magenta.
pub fn Folds.highlight(self, take frame: Picture) -> Picture {
  require frame.width == @width, frame.height == @height

  for edit pixel in frame.pixels {
    pixel = mix(over_white(pixel), rgba(255, 255, 255, 255), 128)
  }

  for index in @indexes {
    frame.pixels[Int(index)] = mix(frame.pixels[Int(index)], rgba(255, 0, 255, 255), 176)
  }

  frame
}

fn over_white(pixel: u32) -> u32 {
  clearness = 255 - (pixel >> 24)
  if clearness == 0 { pixel } else { premultiply(pixel) + clearness * 0x0101_0101 }
}
