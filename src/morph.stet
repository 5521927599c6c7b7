// Makes the frames that lead from one picture to another.
import ./field { Field }
import ./folds { Folds, no_marks }
import ./geometry { Point }
import ./grid { Grid }
import ./guides { Guide }
import ./highlight { Highlight }
import ./motion
import ./paint { Blend, Painter }
import ./patches { Patch }
import ./picture { Channels, Picture, Weight }
import ./square { Square, tile_size }
import ./strip { Span, Strip }
import ./texture { Texture }

// Frames are numbered with four digits, so that their names sort in order.
pub type FrameCount = Int where 2 <= it <= 10_000

pub type Morph {
  pub readonly first: Texture,
  second: Texture,
  guides: List<Guide>,
  frame_count: FrameCount,
  max_error: F32,
}

// Frames have an alpha channel only if a picture has one.
pub fn channels_for(first: Picture, second: Picture) -> Channels {
  max(first.channels, second.channels)
}

// `max_error` is how many pixels the grid may be off by at a test point.
pub fn Morph.new(
  take first: Picture,
  take second: Picture,
  take guides: List<Guide>,
  frame_count: FrameCount,
  max_error: F32,
) -> Morph {
  require first.width == second.width, first.height == second.height, not guides.is_empty()

  channels = channels_for(first, second)
  var pictures: List<(Picture?, Texture?)> = [(first, none), (second, none)]
  pictures.parallel_each((_, edit pair) => {
    pair.1 = Texture(pair.0.take() else panic("it's taken once"), channels)
  })

  (some(from), some(to)) = (pictures[0].1.take(), pictures[1].1.take()) else panic("both were made")
  Morph { first: from, second: to, guides, frame_count, max_error }
}

// How a frame is warped.
pub data Warp { grid: Grid, weight: Weight, has_folds: Bool }

// Frames are numbered from 0. The warp takes over the memory of the `spare` grid. `pause` is called
// often, and may fail in order to stop the work.
pub fn Morph.warp<E>(self, number: Int, take spare: Grid, pause: fn() fails E) -> Warp {
  @warp_at(@time_of(number), spare, pause)
}

fn Morph.warp_at<E>(self, time: F64, take grid: Grid, pause: fn() fails E) -> Warp {
  grid.rebuild(Field(@guides, time), @first.width, @first.height, @max_error, pause)
  weight: Weight = u32((time * 256.0).round().to_int(0, 256) else panic("time is from 0 to 1"))
  Warp { has_folds: @has_folds(grid, pause), grid, weight }
}

// It starts where the grid is finest, since a fold is likely to be near there.
fn Morph.has_folds<E>(self, grid: Grid, pause: fn() fails E) -> Bool {
  var tiles = grid.tiles(), tile_patches = List<Patch>(), marks = copy no_marks
  tiles.rotate_left(grid.finest_tile())
  for tile in tiles {
    if tile.x == 0 { pause() }
    patches.of_tile(grid, tile, edit tile_patches)
    if folds.mark(tile, tile_patches, @first.width, @first.height, edit marks) > 0 { return true }
  }

  false
}

fn Morph.time_of(self, number: Int) -> F64 { F64(number) / F64(@frame_count - 1) }

// Returns the names of the guides, starting with the one that's nearest to a point of a frame.
pub fn Morph.guides_by_distance(self, number: Int, point: Point) -> List<Text> {
  distances = motion.pose_at(@guides, @time_of(number)).map(now => now.distance_to(point))
  distances.sorted_indexes((a, b) => a < b).map(i => @guides[i].name)
}

// Passes each row of the frame to `add_row`, from the top, with the spans that may differ from the
// row above. If the frame folds, it does the same for a picture of that, with `add_highlighted`.
pub fn Morph.draw<E>(
  self,
  warp: Warp,
  add_row: fn([u8], [Span]) fails E,
  add_highlighted: fn([u8], [Span]) fails E,
  pause: fn() fails E,
) -> Folds {
  Texture { width, height, channels, .. } = @first
  blend = Blend { first: @first, second: @second, weight: warp.weight }
  var strip = Strip(width), painter = Painter(), tile_patches = List<Patch>()
  var found = Folds.none_yet(), highlight = Highlight(width, channels), marks = copy no_marks
  for y in 0..height by tile_size {
    pause()
    strip.advance()
    for x in 0..width by tile_size {
      tile = Square { x, y, size: tile_size }
      patches.of_tile(warp.grid, tile, edit tile_patches)
      painter.paint(tile, tile_patches, blend, edit strip)
      if not warp.has_folds { continue }
      count = folds.mark(tile, tile_patches, width, height, edit marks)
      if count > 0 { found.add(tile, tile_patches, marks, count, strip) }
      highlight.add_tile(x, marks, count, strip)
    }

    for row in 0..min(tile_size, height - y) {
      add_row(strip.row(row), strip.changed)
      if not warp.has_folds { continue }
      highlight.make_row(strip, row)
      add_highlighted(highlight.row, highlight.changed)
    }
  }

  found
}
