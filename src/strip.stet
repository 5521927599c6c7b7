// A row of a frame's tiles. A frame is drawn a strip at a time, and is never in memory all at once.
import ./picture { Extent }
import ./square { tile_size }

// The pixels of a row from `start` up to `end`, which are at the edges of tiles.
pub data Span { start: u16, end: u16 } where start <= end

pub fn Span.whole(width: Extent) -> Span { Span { start: 0, end: u16(width.round_up(tile_size)) } }

pub spec fn covers(spans: [Span], x: Int) -> Bool {
  any span in spans { span.start <= x < span.end }
}

// Adds the tile that starts at `x` to spans that end at or before it. Spans never touch.
pub fn Span.add_tile(edit spans: List<Span>, x: Int) {
  claim every i: Int {
    covers(spans, i) == (covers(old spans, i) or x <= i < x + tile_size)
  }

  if edit spans.last() is some(last) and last.end == x {
    last.end += tile_size
  } else {
    spans.push(Span { start: u16(x), end: u16(x + tile_size) })
  }
}

// The bytes before each row. They keep the rows from all falling in the same few sets of the cache.
const margin = 64

// Pixels are written 8 at a time, from an x that's a multiple of 8.
pub const run_size = 8
pub type Run = [u8; 4 * run_size]

spec data Area { x: Int, y: Int, width: Int, height: Int }

// Each pixel has 4 bytes. The last row of the strip above is kept too, as row -1.
pub type Strip {
  stride: u16,
  bytes: List<u8>,

  // The color of each tile that's known to have only one.
  colors: List<u32?>,

  // Outside these, every row is the same as row -1.
  pub readonly changed: List<Span> = [],

  // What has been given its pixels since the strip last moved down.
  written: ProofOnly<List<Area>> = proof_only([]),
}
  claim @stride == margin + 4 * @width() and @bytes.size == @stride * (tile_size + 1)

  // A color that's remembered is really there, so there's no need to write it again.
  claim every x in 0..@width() {
    if @colors[x / tile_size] is some(color) {
      (every y in 0..tile_size { @pixel(x, y) == color })
        and (covers(@changed, x) or @pixel(x, -1) == color)
    }
  }

  claim every x in 0..@width() {
    every y in 0..tile_size {
      if @times_written(x, y) > 0 { covers(@changed, x) or @colors[x / tile_size] is not none }
    }
  }

  // No pixel changes without being counted as written.
  claim every method except [advance] { @counts_changes_since(old self) }

spec fn Strip.counts_changes_since(self, before: Strip) -> Bool {
  every x in 0..@width() {
    every y in 0..tile_size {
      @pixel(x, y) == before.pixel(x, y) or @times_written(x, y) > before.times_written(x, y)
    }
  }
}

// It's a whole number of tiles.
pub spec fn Strip.width(self) -> Int { tile_size * @colors.size }

pub spec fn Strip.pixel(self, x: Int, y: Int) -> u32? {
  @bytes.le32((y + 1) * @stride + margin + 4 * x)
}

pub spec fn Strip.times_written(self, x: Int, y: Int) -> Int {
  @written.count(area => is_in(x, y, area.x, area.y, area.width, area.height))
}

pub spec fn is_in(x: Int, y: Int, left: Int, top: Int, width: Int, height: Int) -> Bool {
  left <= x < left + width and top <= y < top + height
}

// Whether this is `before`, with one more write of each pixel in a rectangle.
pub spec fn Strip.adds_area(
  self,
  before: Strip,
  left: Int,
  top: Int,
  width: Int,
  height: Int,
) -> Bool {
  @width() == before.width() and every x: Int, y: Int {
    @times_written(x, y) == before.times_written(x, y) + Int(is_in(x, y, left, top, width, height))
  }
}

// Each pixel up to `end` has been written once, and no other has been written.
pub spec fn Strip.is_drawn_to(self, end: Int) -> Bool {
  every x: Int, y: Int {
    @times_written(x, y) == Int(is_in(x, y, 0, 0, end, tile_size))
  }
}

// Whether `start_painting` has been called for the tile that has `x`.
pub spec fn Strip.is_painting(self, x: Int) -> Bool {
  0 <= x < @width()
    and @colors[x / tile_size] is none
    and every i in x / tile_size * tile_size..(x / tile_size + 1) * tile_size {
      covers(@changed, i)
    }
}

pub fn Strip.new(width: Extent) -> Strip {
  claim result.width() == width.round_up(tile_size)

  columns = width.ceil_div(tile_size)
  stride = margin + 4 * tile_size * columns
  Strip {
    stride: u16(stride),
    bytes: List.filled(stride * (tile_size + 1), u8(0)),
    colors: List.filled<u32?>(columns, none),
  }
}

// Moves down to the next strip, each of whose tiles then has to be filled or painted, from the
// left.
pub fn Strip.advance(edit self) {
  claim @width() == (old self).width() and @is_drawn_to(0)
  claim every x in 0..@width() { @pixel(x, -1) == (old self).pixel(x, tile_size - 1) }

  @bytes.copy_items(@stride * tile_size, 0, @stride)
  @changed.clear()
  @written = proof_only([])
}

pub inline fn Strip.row(self, row: Int) -> [u8] { @bytes.chunk(row + 1, @stride)[margin..] }

// A row for the frame's file, whose writer reads only what has changed.
pub fn Strip.finished_row(self, y: Int) -> [u8] {
  proved require @is_drawn_to(@width()) and 0 <= y < tile_size
  claim every x in 0..@width() { result.le32(4 * x) == @pixel(x, y) }
  claim every x in 0..@width() {
    covers(@changed, x) or result.le32(4 * x) == @pixel(x, y - 1)
  }

  @row(y)
}

// Gives the tile at `x` one color. Most often it has that color already, from the strip above.
pub simd fn Strip.fill(edit self, x: Int, color: u32) {
  proved require 0 <= x < @width() and x % tile_size == 0
  claim @adds_area(old self, x, 0, tile_size, tile_size)

  claim every i in x..x + tile_size {
    every j in 0..tile_size { @pixel(i, j) == color }
  }

  if @colors[x / tile_size] == color {
    @written = proof_only(@written + [Area { x, y: 0, width: tile_size, height: tile_size }])
    return
  }

  @start_painting(x)
  @fill_square(x, 0, tile_size, color)
  @colors[x / tile_size] = color
}

// This comes before any of the pixels of the tile at `x` are written.
pub fn Strip.start_painting(edit self, x: Int) {
  proved require 0 <= x < @width() and x % tile_size == 0
  claim @is_painting(x) and @width() == (old self).width()
  claim every i: Int, j: Int { @times_written(i, j) == (old self).times_written(i, j) }

  @colors[x / tile_size] = none
  Span.add_tile(edit @changed, x)
}

pub fn Strip.has_changed(self, x: Int) -> Bool { @changed.last() is some(span) and x < span.end }

pub inline fn Strip.fill_square(edit self, x: Int, y: Int, size: Int, color: u32) {
  proved require size is 8 | 32 and x % size == 0 and 0 <= y <= tile_size - size and @is_painting(x)
  claim @colors == old @colors and @changed == old @changed
  claim @adds_area(old self, x, y, size, size)

  claim every i in x..x + size {
    every j in y..y + size { @pixel(i, j) == color }
  }

  var run = [u8(0); 4 * run_size]
  for k in 0..run_size { run.store_le32(4 * k, color) }
  prove every k in 0..run_size { run.le32(4 * k) == color }
  for row in y..y + size {
    for done in 0..size / run_size {
      invariant every i: Int, j: Int {
        @times_written(i, j)
          == (old self).times_written(i, j)
            + Int(is_in(i, j, x, y, size, row - y))
            + Int(is_in(i, j, x, row, run_size * done, 1))
      }

      invariant every i in x..x + size {
        every j in y..row { @pixel(i, j) == color }
      }

      invariant every i in x..x + run_size * done { @pixel(i, row) == color }

      invariant @counts_changes_since(old self)

      @write(x + run_size * done, row, run)
    }
  }
}

// This is the only way that a strip's pixels are changed.
pub inline fn Strip.write(edit self, x: Int, y: Int, run: Run) {
  proved require x % run_size == 0 and 0 <= y < tile_size and @is_painting(x)
  claim @colors == old @colors and @changed == old @changed
  claim @adds_area(old self, x, y, run_size, 1)

  claim every i in 0..@width() {
    every j in -1..tile_size {
      @pixel(i, j)
        == if is_in(i, j, x, y, run_size, 1) {
          run.le32(4 * (i - x))
        } else {
          (old self).pixel(i, j)
        }
    }
  }

  @bytes[(y + 1) * @stride + margin + 4 * x..][..4 * run_size].copy_from(run)
  @written = proof_only(@written + [Area { x, y, width: run_size, height: 1 }])
}
