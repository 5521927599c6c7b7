import ./plain

test "a square of cells is called flat just when its pixels have one color" (
  numbers: [u8; 3],
  channels: Channels,
) {
  (width, height) = (1 + Int(numbers[0]) % 44, 1 + Int(numbers[1]) % 36)
  pixels = plain.drawing(width, height, :flat, numbers[2]).pixels
  bytes = pixels.flat_map(pixel => pixel.le_bytes()[..channels].list()) + List.filled(8, u8(0))
  flats = Flats(width, height, channels, bytes)
  for top in 0..height.ceil_div(cell_size) {
    for left in 0..flats.columns {
      for side in 1..=4 {
        var colors = Set<u32>()
        for y in top * cell_size..min((top + side) * cell_size, height) {
          colors.extend(pixels.chunk(y, width)[left * cell_size..].first_items(side * cell_size))
        }

        found: u32? = if flats.is_empty() {
          none
        } else {
          flats.color_of(left, top, left + side - 1, top + side - 1)
        }

        expected: u32? = if colors.size == 1 { colors.keys()[0] } else { none }
        expect found.map(color => color | 0xff00_0000) == expected
      }
    }
  }
}
