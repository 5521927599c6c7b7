// Makes the frames that lead from one picture to another.
import ./field { Field }
import ./folds { Folds }
import ./geometry { Point }
import ./grid { Grid }
import ./guides { Guide }
import ./motion
import ./paint { Painter }
import ./strip { Strip }
import ./patches
import ./picture { Picture, Weight, unpremultiply }
import ./square { tile_area, tile_size }
import ./texture { Texture }

// Frames are numbered with four digits, so that their names sort in order.
pub type FrameCount = Int where 2 <= it <= 10_000

pub type Morph {
  pub readonly first: Picture,
  pub readonly second: Picture,
  pub readonly frame_count: FrameCount,
  pub readonly is_opaque: Bool,
  guides: List<Guide>,
  max_error: F32,
  first_texture: Texture,
  second_texture: Texture,
}

// `max_error` is how many pixels the grid may be off by at a test point.
pub fn Morph.new(
  take first: Picture,
  take second: Picture,
  take guides: List<Guide>,
  frame_count: FrameCount,
  max_error: F32,
) -> Morph {
  require first.width == second.width, first.height == second.height, not guides.is_empty()
  claim result.first == old first and result.second == old second
  claim result.frame_count == frame_count

  is_opaque = first.is_opaque() and second.is_opaque()
  channels = if is_opaque { 3 } else { 4 }
  Morph {
    first_texture: Texture(first, channels),
    second_texture: Texture(second, channels),
    is_opaque,
    first,
    second,
    frame_count,
    guides,
    max_error,
  }
}

pub data Frame { picture: Picture, folds: Folds }

// Frames are numbered from 0.
pub fn Morph.frame(self, number: Int) -> Frame {
  require 0 <= number < @frame_count
  claim if number == 0 { result.picture == @first }
  claim if number == @frame_count - 1 { result.picture == @second }

  // Drawing these would round the colors of pixels that are partly clear.
  if number == 0 { return Frame.unwarped(@first) }
  if number == @frame_count - 1 { return Frame.unwarped(@second) }
  @draw(@time_of(number))
}

fn Frame.unwarped(take picture: Picture) -> Frame {
  Frame { folds: Folds(picture.width, picture.height), picture }
}

fn Morph.time_of(self, number: Int) -> F64 { F64(number) / F64(@frame_count - 1) }

// Returns the names of the guides, starting with the one that's nearest to a point of a frame.
pub fn Morph.guides_by_distance(self, number: Int, point: Point) -> List<Text> {
  distances = motion.pose_at(@guides, @time_of(number)).map(now => now.distance_to(point))
  distances.sorted_indexes((a, b) => a < b).map(i => @guides[i].name)
}

fn Morph.draw(self, time: F64) -> Frame {
  Picture { width, height, .. } = @first
  grid = Grid(Field(@guides, time), width, height, @max_error)
  weight: Weight = u32((time * 256.0).round().to_int(0, 256) else panic("time is from 0 to 1"))

  // The frame only ever grows at its end, so no pixel of it can be written twice.
  var pixels = List<u32>(), folds = Folds(width, height)
  pixels.reserve(width * height)
  stride = grid.columns * 128 + 64
  var strip = Strip { stride: u16(stride), bytes: List.filled(stride * 32, u8(0)) }
  var painter = Painter()
  for tiles in grid.tiles().chunks(grid.columns) {
    for tile in tiles {
      tile_patches = patches.of_tile(grid, tile)
      painter.paint(tile, tile_patches, @first_texture, @second_texture, weight, edit strip)
      for patch in tile_patches { folds.add_patch(patch) }
    }

    for row in 0..min(tile_size, height - tiles[0].y) {
      pixels.append(strip.bytes[row * stride..][..4 * width].load_le32s(p => p))
    }
  }

  if not @is_opaque {
    for edit pixel in pixels { pixel = unpremultiply(pixel) }
  }

  Frame { picture: Picture { width, height, pixels }, folds }
}
