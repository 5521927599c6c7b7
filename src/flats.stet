// Knows the parts of a picture that have only one color, where there's no need to sample it.
import ./picture { Channels, Extent }

// The picture is divided into square cells of 8 pixels a side.
pub const cell_bits = 3
const cell_size = 1 << cell_bits

// For each cell in reading order: the side, in cells, of the largest square of one color that it's
// the top left of, and that color. A square may reach past the picture's edges.
pub type Flats { columns: u16, cells: List<Cell> }

data Cell { color: u32 = 0, side: u8 = 0 }

// `bytes` has the rows, and 8 bytes to spare. With 3 channels, a color's fourth byte is 0.
pub fn Flats.new(width: Extent, height: Extent, channels: Channels, bytes: [u8]) -> Flats {
  (columns, rows) = (width.ceil_div(cell_size), height.ceil_div(cell_size))
  var cells = List.filled(columns * rows, Cell {})
  stride = channels * width
  var differences = List.filled(stride, u8(0))
  for row in reverse 0..rows {
    band = bytes[row * cell_size * stride..min((row + 1) * cell_size, height) * stride]
    find_differences(band, edit differences)
    for column in reverse 0..columns {
      (start, i) = (column * cell_size * channels, row * columns + column)
      end = min(start + cell_size * channels, stride)
      is_flat = differences[start..end].all(bits => bits == 0)
        and band[start..end - channels] == band[start + channels..end]
      if not is_flat { continue }

      color =
        bytes.load_le32(row * cell_size * stride + start) & (u32.max_value() >> (32 - 8 * channels))
      var least: u8 = 254
      for (across, down) in [(1, 0), (0, 1), (1, 1)] {
        if column + across == columns or row + down == rows { continue }
        next = cells[i + down * columns + across]
        least = min(least, if next.color == color { next.side } else { 0 })
      }

      cells[i] = Cell { color, side: least + 1 }
    }
  }

  Flats { columns: u16(columns), cells: if cells.any(cell => cell.side > 0) { cells } else { [] } }
}

// A scan has no flat cells at all.
pub fn Flats.is_empty(self) -> Bool { @cells.is_empty() }

// Sets the bits in which any row of the band differs from its first.
simd fn find_differences(band: [u8], edit differences: [u8]) {
  differences.fill(0)
  first = band[..differences.size]
  for start in first.size..band.size by first.size {
    row = band[start..][..first.size]
    for i in 0..first.size { differences[i] |= row[i] ^ first[i] }
  }
}

// Returns the one color of the cells from (left, top) to (right, bottom), if they're known to have
// one.
pub inline fn Flats.color_of(self, left: Int, top: Int, right: Int, bottom: Int) -> u32? {
  require not @is_empty()

  cell = @cells[top * @columns + left]
  if max(right - left, bottom - top) < cell.side { cell.color } else { none }
}
