import random
import ./field { Field }
import ./model
import ./plain { Scene, Style }

// Every row of a strip, with the one that's kept from the strip above.
fn rows_of(strip: Strip) -> List<List<u32>> {
  List.filled_by(tile_size + 1, i => strip.row(i - 1).load_le32s(pixel => pixel))
}

// A pixel that was missed would often look right anyway, with the color that the strip above left
// there, or the sources that the last tile left. So this spoils those first.
test "painting sets every pixel of its tile and no other, whatever was left behind" (
  scene: Scene,
  styles: [Style; 2],
  numbers: [u8; 3],
) {
  (width, height, max_error) = (96, 96, [F32(0.25), 2.0, 50.0][Int(numbers[0]) % 3])
  pictures = [0, 1].map(i => plain.drawing(width, height, styles[i], numbers[1 + i]))
  channels = max(pictures[0].picture().channels, pictures[1].picture().channels)
  textures = pictures.map(image => Texture(image.picture(), channels))
  blend = Blend { first: textures[0], second: textures[1], weight: 128 }
  field = Field(scene.guides(), 0.5)
  expected = model.draw(pictures[0], pictures[1], field, 0.5, max_error).picture
  grid = plain.new_grid(field, width, height, max_error)

  var strip = Strip(width), rng = random.new(numbers[0])
  for tile in plain.tiles(grid) {
    if tile.x == 0 { strip.advance() }
    if rng.below(2) == 0 { spoil(tile.x, edit strip, edit rng) }
    var painter = Painter()
    elsewhere = [F32(rng.below(96) - 48); 4]
    painter.sources.step_across(tile, [Patch { square: tile, corners: [elsewhere; 4] }])
    var wanted = rows_of(strip)
    for y in 0..tile_size {
      wanted[y + 1][tile.x..][..tile_size].copy_from(
        expected.pixels.chunk(tile.y + y, width)[tile.x..][..tile_size]
      )
    }

    painter.paint(tile, plain.patches_in(grid, tile), blend, edit strip)
    expect rows_of(strip) == wanted
  }
}

// Half the time it's one color, since the strip remembers those.
fn spoil(x: Int, edit strip: Strip, edit rng: random.Rng) {
  if rng.below(2) == 0 { return strip.fill(x, u32(rng.below(1 << 32))) }
  strip.start_painting(x)
  for y in 0..tile_size {
    for i in 0..tile_size by 8 {
      strip.write(x + i, y, plain.run_of(_ => u32(rng.below(1 << 32))))
    }
  }
}
