// Squares of pixels, which the grid halves again and again.
import ./picture { max_extent }

// The size of the largest square. A frame is covered by rows of these tiles.
pub const tile_size = 32
pub const tile_area = tile_size * tile_size

// How many tiles the largest picture has across, or down.
pub const max_tiles = max_extent / tile_size

// How many pixels wide and high a square is.
pub type SquareSize = Int where it is 1 | 2 | 4 | 8 | 16 | 32

// A quarter of a square, in reading order.
pub type Quarter = Int where 0 <= it < 4

// A side of a square, in the reading order of their middles. Where there's an item or a bit for
// each side, it's at `Int(side)`.
pub type Side = top | left | right | bottom

pub table opposite(side: Side) -> Side {
  :top    => :bottom
  :left   => :right
  :right  => :left
  :bottom => :top
}

// It holds the pixels from (x, y) up to (x + size, y + size), without that last row and column. Its
// corners are pixel centers, which it shares with its neighbors.
pub data Square { x: Int, y: Int, size: SquareSize }

pub fn Square.tile(column: Int, row: Int) -> Square {
  Square { x: column * tile_size, y: row * tile_size, size: tile_size }
}

pub spec fn Square.has(self, x: Int, y: Int) -> Bool {
  @x <= x < @x + @size and @y <= y < @y + @size
}

pub spec fn Square.holds(self, other: Square) -> Bool {
  @has(other.x, other.y) and @has(other.x + other.size - 1, other.y + other.size - 1)
}

// Whether its corner is at a multiple of its size.
pub spec fn Square.is_aligned(self) -> Bool {
  @x >= 0 and @y >= 0 and is_multiple(@x, @size) and is_multiple(@y, @size)
}

// The prover does best when it divides by constants.
pub spec fn is_multiple(n: Int, size: Int) -> Bool {
  size == 1
    or (size == 2 and n % 2 == 0)
    or (size == 4 and n % 4 == 0)
    or (size == 8 and n % 8 == 0)
    or (size == 16 and n % 16 == 0)
    or (size == 32 and n % 32 == 0)
    or (size == 64 and n % 64 == 0)
}

// Whether halving the tile again and again can give this square.
pub spec fn Square.is_cell_of(self, tile: Square) -> Bool { @is_aligned() and tile.holds(self) }

pub spec fn Square.is_tile(self) -> Bool {
  @size == tile_size
    and @x % tile_size == 0
    and @y % tile_size == 0
    and 0 <= @x < max_extent
    and 0 <= @y < max_extent
}

// Returns them in reading order: top left, top right, bottom left and bottom right.
pub fn Square.quarters(self) -> [Square; 4] {
  require @size > 1

  size = @size / 2
  [
    Square { x: @x, y: @y, size },
    Square { x: @x + size, y: @y, size },
    Square { x: @x, y: @y + size, size },
    Square { x: @x + size, y: @y + size, size },
  ]
}
