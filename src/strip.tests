// With only two colors, a tile is often filled with the one that it has.
type Change = fill(Bool) | paint(u8)

fn Strip.tile(self, column: Int, row: Int) -> List<u32> {
  @row(row)[4 * tile_size * column..][..4 * tile_size].load_le32s(pixel => pixel)
}

test "a strip that's used again shows what was last put in each tile, and says where it changed" (
  strips: [[Change; 3]; 5],
) {
  var strip = Strip(3 * tile_size), above = [u32(0); 3]
  for changes in strips {
    strip.advance()
    var colors = [u32(0); 3]
    for column, change in changes {
      match change {
        :fill(is_white) => {
          colors[column] = if is_white { 0xffff_ffff } else { 0 }
          strip.fill(tile_size * column, colors[column])
        }
        :paint(level) => {
          colors[column] = u32(level)
          strip.start_painting(tile_size * column)
          strip.fill_square(tile_size * column, 0, tile_size, colors[column])
        }
      }
    }

    for column, color in colors {
      expect strip.tile(column, -1) == List.filled(tile_size, above[column])
      for row in 0..tile_size {
        expect strip.tile(column, row) == List.filled(tile_size, color)
      }

      expect color == above[column]
        or strip.changed.any(span => span.start <= tile_size * column < span.end)
    }

    above = colors
  }
}
