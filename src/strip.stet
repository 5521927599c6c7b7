// A row of a frame's tiles. A frame is drawn a strip at a time, and is never in memory all at once.
import ./picture { Extent }
import ./square { tile_size }

// The pixels of a row from `start` up to `end`, which are at the edges of tiles.
pub data Span { start: u16, end: u16 }

pub fn Span.whole(width: Extent) -> Span { Span { start: 0, end: u16(width.round_up(tile_size)) } }

// Adds the tile that starts at `x` to spans that end at or before it. Spans never touch.
pub fn Span.add_tile(edit spans: List<Span>, x: Int) {
  if edit spans.last() is some(last) and last.end == x {
    last.end += tile_size
  } else {
    spans.push(Span { start: u16(x), end: u16(x + tile_size) })
  }
}

// The bytes before each row. They keep the rows from all falling in the same few sets of the cache.
const margin = 64

// Each pixel has 4 bytes. The last row of the strip above is kept too, as row -1.
pub type Strip {
  pub readonly stride: u16,
  bytes: List<u8>,

  // The color of each tile that's known to have only one.
  colors: List<u32?>,

  // Outside these, every row is the same as row -1.
  pub readonly changed: List<Span> = [],
}

pub fn Strip.new(width: Extent) -> Strip {
  columns = width.ceil_div(tile_size)
  stride = margin + 4 * tile_size * columns
  Strip {
    stride: u16(stride),
    bytes: List.filled(stride * (tile_size + 1), u8(0)),
    colors: List.filled<u32?>(columns, none),
  }
}

// Moves down to the next strip, each of whose tiles then has to be filled or painted, from the
// left.
pub fn Strip.advance(edit self) {
  @bytes.copy_items(@stride * tile_size, 0, @stride)
  @changed.clear()
}

pub inline fn Strip.row(self, row: Int) -> [u8] { @bytes.chunk(row + 1, @stride)[margin..] }

// Gives the tile at `x` one color. Most often it has that color already, from the strip above.
pub fn Strip.fill(edit self, x: Int, color: u32) {
  if @colors[x / tile_size] == color { return }
  stride = @stride
  fill_square(color, tile_size, stride, edit @paint(x))
  @colors[x / tile_size] = color
}

// Returns the bytes from the top left pixel of the tile at `x`, to paint it in.
pub fn Strip.paint(edit self, x: Int) -> edit [u8] {
  @colors[x / tile_size] = none
  Span.add_tile(edit @changed, x)
  @bytes[Int(@stride) + margin + 4 * x..]
}

pub fn Strip.has_changed(self, x: Int) -> Bool { @changed.last() is some(span) and x < span.end }

// `size` is a multiple of 8.
pub simd fn fill_square(color: u32, size: Int, stride: u16, edit pixels: [u8]) {
  for row in 0..size {
    for x in 0..size by 8 {
      edit run = pixels[row * stride + 4 * x..][..32]
      for k in 0..8 { run.store_le32(4 * k, color) }
    }
  }
}
