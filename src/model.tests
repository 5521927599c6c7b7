// A slow, plain way to draw a frame, which the program has to match bit for bit. It works a point
// and a pixel at a time.
import ./field { Field, Offset, Offsets }
import ./geometry { Point }
import ./patches { Patch }
import ./picture { mix, rgba, unpremultiply }
import ./plain { Image, premultiply }
import ./square { Square, tile_size }

// The width and height are whole numbers of tiles.
type Grid {
  width: Int,
  height: Int,
  probes: Map<Square, Set<(Int, Int)>>,  // those in each tile
  split: Set<Square> = Set(),
  known: Map<(Int, Int), Offsets> = Map(),
}

// Returns every patch of a frame, tile by tile.
pub fn patches_of(field: Field, width: Int, height: Int, max_error: F32) -> List<Patch> {
  probes = probes_of(field, width, height)
  var grid = Grid { width: width.round_up(tile_size), height: height.round_up(tile_size), probes }
  var untested = grid.tiles(), all = List<Patch>()
  while untested.pop() is some(cell) {
    if cell.size == 1 { continue }
    if grid.strays(field, cell, max_error) or grid.misses_probe(field, cell, max_error) {
      grid.split_cell(cell, edit untested)
    }
  }

  for tile in grid.tiles() { grid.add_patches(field, tile, edit all) }
  all
}

// Each guide is cut into the fewest equal parts that are under 8 pixels long.
fn probes_of(field: Field, width: Int, height: Int) -> Map<Square, Set<(Int, Int)>> {
  var found = Map<Square, Set<(Int, Int)>>()
  for guide in field.pose {
    var parts = 1
    while guide.length() >= F64(8 * parts) { parts += 1 }
    for i in 0..=parts {
      t = F64(i) / F64(parts)
      x = (guide.start.x * (1.0 - t) + guide.end.x * t).round().to_int_clamped(0, width - 1)
      y = (guide.start.y * (1.0 - t) + guide.end.y * t).round().to_int_clamped(0, height - 1)
      _ = found.get_or_insert(tile_at(x, y), Set()).add((x, y))
    }
  }

  found
}

fn tile_at(x: Int, y: Int) -> Square { Square.tile(x / tile_size, y / tile_size) }

fn Grid.tiles(self) -> List<Square> {
  across = @width / tile_size
  List.filled_by(across * (@height / tile_size), i => {
    Square { x: i % across * tile_size, y: i / across * tile_size, size: tile_size }
  })
}

// The field at each of the places, which are in halves of the cell's side.
fn Grid.exact(edit self, field: Field, cell: Square, places: [(Int, Int)]) -> List<Offsets> {
  places.map(((i, j)) => {
    (x, y) = (cell.x + i * cell.size / 2, cell.y + j * cell.size / 2)
    @known.get_or_insert_by((x, y), () => plain.offsets_at(field, F32(x), F32(y)))
  })
}

const corner_places = [(0, 0), (2, 0), (0, 2), (2, 2)]
const test_places = [(1, 0), (0, 1), (2, 1), (1, 2), (1, 1)]

fn part(offsets: Offsets, at: Int) -> Offset { Offset { x: offsets[at], y: offsets[at + 1] } }

fn halfway(a: Offsets, b: Offsets) -> Offsets {
  [(a[0] + b[0]) * 0.5, (a[1] + b[1]) * 0.5, (a[2] + b[2]) * 0.5, (a[3] + b[3]) * 0.5]
}

// What interpolating the corners gives at the test points.
fn straight(corners: [Offsets]) -> List<Offsets> {
  middles = [(0, 1), (0, 2), (1, 3), (2, 3)].map(((a, b)) => halfway(corners[a], corners[b]))
  middles + [halfway(middles[0], middles[3])]
}

fn Grid.strays(edit self, field: Field, cell: Square, max_error: F32) -> Bool {
  exact = @exact(field, cell, test_places)
  for i, guess in straight(@exact(field, cell, corner_places)) {
    for (a, b) in [0, 2].map(at => (part(guess, at), part(exact[i], at))) {
      if (a.x - b.x) * (a.x - b.x) + (a.y - b.y) * (a.y - b.y) > max_error * max_error {
        return true
      }
    }
  }

  false
}

fn Grid.misses_probe(edit self, field: Field, cell: Square, max_error: F32) -> Bool {
  c = @exact(field, cell, corner_places)
  in_tile = @probes.get(tile_at(cell.x, cell.y)) else return false
  for (x, y) in in_tile {
    (u, v) = (F32(x - cell.x) / F32(cell.size), F32(y - cell.y) / F32(cell.size))
    if min(u, v) < 0.0 or max(u, v) >= 1.0 { continue }
    exact = plain.offsets_at(field, F32(x), F32(y))
    off = List.filled_by(4, k => {
      toward(toward(c[0][k], c[1][k], u), toward(c[2][k], c[3][k], u), v) - exact[k]
    })

    if [0, 2].any(k => off[k] * off[k] + off[k + 1] * off[k + 1] > max_error * max_error) {
      return true
    }
  }

  false
}

fn toward(from: F32, to: F32, share: F32) -> F32 { from + (to - from) * share }

fn Grid.split_cell(edit self, cell: Square, edit untested: List<Square>) {
  if not @split.add(cell) { return }
  untested.extend(cell.quarters())
  if cell.size == tile_size { return }
  for neighbor in neighbors(cell) {
    if 0 <= neighbor.x < @width and 0 <= neighbor.y < @height {
      @split_cell(parent(neighbor), edit untested)
    }
  }
}

// The square that a cell is a quarter of.
fn parent(cell: Square) -> Square {
  require cell.size < tile_size

  size = cell.size * 2
  Square { x: cell.x & -size, y: cell.y & -size, size }
}

// The squares of the same size that are above, left, right and below.
fn neighbors(cell: Square) -> [Square; 4] {
  [
    Square { ..cell, y: cell.y - cell.size },
    Square { ..cell, x: cell.x - cell.size },
    Square { ..cell, x: cell.x + cell.size },
    Square { ..cell, y: cell.y + cell.size },
  ]
}

fn Grid.add_patches(edit self, field: Field, cell: Square, edit all: List<Patch>) {
  if @split.has(cell) {
    for quarter in cell.quarters() { @add_patches(field, quarter, edit all) }
    return
  }

  c = @exact(field, cell, corner_places)
  is_exact = neighbors(cell).map(neighbor => @split.has(neighbor)) + [true]
  if not is_exact[..4].has(true) {
    all.push(Patch { square: cell, corners: [c[0], c[1], c[2], c[3]] })
    return
  }

  exact = @exact(field, cell, test_places)
  m = List.filled_by(5, i => if is_exact[i] { exact[i] } else { straight(c)[i] })
  corners = [
    [c[0], m[0], m[1], m[4]],
    [m[0], c[1], m[4], m[2]],
    [m[1], m[4], c[2], m[3]],
    [m[4], m[2], m[3], c[3]],
  ]

  for i, square in cell.quarters() { all.push(Patch { square, corners: corners[i] }) }
}

// `folded` has the indexes of the pixels that fold, patch by patch.
pub data Frame { picture: Image, folded: List<Int> = [] }

pub fn draw(first: Image, second: Image, field: Field, time: F64, max_error: F32) -> Frame {
  Image { width, height, .. } = first
  weight = u32((time * 256.0).round().to_int() else panic("time is from 0 to 1"))
  var frame = Frame { picture: first }
  for patch in patches_of(field, width, height, max_error) {
    Square { x: left, y: top, size } = patch.square
    to_first = patch.corners.map(corner => part(corner, 0))
    to_second = patch.corners.map(corner => part(corner, 2))
    for y in top..min(top + size, height) {
      for x in left..min(left + size, width) {
        from = color(first, to_first, patch.square, x, y)
        to = color(second, to_second, patch.square, x, y)
        frame.picture.pixels[y * width + x] = unpremultiply(mix(from, to, weight))
        if is_mirrored(to_first, size, x - left, y - top)
            or is_mirrored(to_second, size, x - left, y - top) {
          frame.folded.push(y * width + x)
        }
      }
    }
  }

  frame
}

// The premultiplied color that a pixel of a patch gets from one picture.
fn color(source: Image, corners: [Offset], square: Square, x: Int, y: Int) -> u32 {
  (i, j) = (x - square.x, y - square.y)
  (left, right, across) =
    between(F32(x) + step(corners.map(corner => corner.x), square.size, i, j), source.width)
  (top, bottom, down) =
    between(F32(y) + step(corners.map(corner => corner.y), square.size, i, j), source.height)
  rows = [top, bottom].map(row => {
    pixels = source.pixels.chunk(row, source.width)
    mix(premultiply(pixels[left]), premultiply(pixels[right]), across)
  })

  mix(rows[0], rows[1], down)
}

// Steps `j` rows down a patch, and `i` pixels along.
fn step(corners: [F32], size: Int, i: Int, j: Int) -> F32 {
  var start = corners[0], end = corners[1]
  for _ in 0..j {
    start += (corners[2] - corners[0]) / F32(size)
    end += (corners[3] - corners[1]) / F32(size)
  }

  start + (end - start) / F32(size) * F32(i)
}

// The two pixels that a coordinate is between, and how many 256ths it is past the first.
fn between(coordinate: F32, extent: Int) -> (Int, Int, u32) {
  fine = (coordinate * 256.0).round_half_even().to_int_clamped(0, (extent - 1) * 256)
  (fine / 256, min(fine / 256 + 1, extent - 1), u32(fine % 256))
}

fn is_mirrored(corners: [Offset], size: Int, i: Int, j: Int) -> Bool {
  side = F64(size)
  edges = [(0, 1, side, 0.0), (2, 3, side, 0.0), (0, 2, 0.0, side), (1, 3, 0.0, side)].map(
    ((from, to, x, y)) => Point {
      x: x + F64(corners[to].x) - F64(corners[from].x),
      y: y + F64(corners[to].y) - F64(corners[from].y),
    }
  )

  at_corner = edges[0].cross(edges[2])
  per_x = (edges[0].cross(edges[3]) - at_corner) / side
  per_y = (edges[1].cross(edges[2]) - at_corner) / side
  [(i, j), (i + 1, j), (i, j + 1), (i + 1, j + 1)].any(((x, y)) => {
    at_corner + per_x * F64(x) + per_y * F64(y) < 0.0
  })
}

// The first of the folded pixels that differ most from those to their left and above.
pub fn Frame.most_visible_spot(self) -> (Int, Int)? {
  Image { width, pixels, .. } = @picture
  index = try @folded.max_by(i => {
    difference(pixels[i], pixels[if i % width > 0 { i - 1 } else { i }])
      + difference(pixels[i], pixels[if i >= width { i - width } else { i }])
  })

  (index % width, index / width)
}

fn difference(a: u32, b: u32) -> Int {
  [0, 1, 2, 3].sum(k => (Int(a.le_bytes()[k]) - Int(b.le_bytes()[k])).abs())
}

pub fn Frame.highlighted(self) -> Image {
  var pixels = @picture.pixels.map(pixel => {
    mix(premultiply(pixel) + (255 - (pixel >> 24)) * 0x0101_0101, rgba(255, 255, 255, 255), 128)
  })

  for index in @folded {
    pixels[index] = mix(pixels[index], rgba(255, 0, 255, 255), 176)
  }

  Image { width: @picture.width, height: @picture.height, pixels }
}
