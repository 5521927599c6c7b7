// Makes the frames that lead from one picture to another.
import ./field { Field }
import ./folds { Folds }
import ./geometry { Point }
import ./grid { Grid }
import ./guides { Guide }
import ./highlight { Highlight }
import ./motion
import ./paint { Blend, Painter }
import ./patches { Patch }
import ./picture { Channels, Picture, Weight }
import ./square { Square, tile_size }
import ./strip { Span, Strip }
import ./texture { Texture }
import ./warp { Warp, folds_in_rows, folds_in_tile }

pub type Morph { pub readonly first: Texture, second: Texture, guides: List<Guide>, max_error: F32 }

// Frames have an alpha channel only if a picture has one.
pub fn channels_for(first: Picture, second: Picture) -> Channels {
  max(first.channels, second.channels)
}

// `max_error` is how many pixels the grid may be off by at a test point.
pub fn Morph.new(
  take first: Picture,
  take second: Picture,
  take guides: List<Guide>,
  max_error: F32,
) -> Morph {
  require first.width == second.width, first.height == second.height, not guides.is_empty()

  channels = channels_for(first, second)
  var pictures: List<(Picture?, Texture?)> = [(first, none), (second, none)]
  pictures.parallel_each((_, edit pair) => {
    pair.1 = Texture(pair.0.take() else panic("it's taken once"), channels)
  })

  (some(from), some(to)) = (pictures[0].1.take(), pictures[1].1.take()) else panic("both were made")
  Morph { first: from, second: to, guides, max_error }
}

// The warp takes over the memory of the `spare` grid. `pause` is called often, and may fail in
// order to stop the work.
pub fn Morph.warp<E>(self, time: F64, take spare: Grid, pause: fn() fails E) -> Warp {
  Warp(Field(@guides, time), @first.width, @first.height, @max_error, spare, pause)
}

// Returns the names of the guides, starting with the one that's nearest to a point of a frame.
pub fn Morph.guides_by_distance(self, time: F64, point: Point) -> List<Text> {
  distances = motion.pose_at(@guides, time).map(now => now.distance_to(point))
  distances.sorted_indexes((a, b) => a < b).map(i => @guides[i].name)
}

// Passes each row of the frame to `add_row`, from the top, with the spans that may differ from the
// row above. If the frame folds, it does the same for a picture of that, with `add_highlighted`.
pub fn Morph.draw<E>(
  self,
  time: F64,
  warp: Warp,
  add_row: fn([u8], [Span]) fails E,
  add_highlighted: fn([u8], [Span]) fails E,
  pause: fn() fails E,
) -> Folds {
  require warp.width == @first.width, warp.height == @first.height
  claim if succeeds { (result.most_visible is not none) == warp.has_folds }

  // Only patches that meet their neighbors are painted.
  claim before Painter.paint(_, _, painted, _, _) { patches.are_stitched(warp.grid, painted, 0) }

  // Every row of the frame is passed on once, in order, from the strip that its tiles were drawn
  // in. `finished_row` asks that each of its pixels has been written once.
  claim before Painter.paint(_, tile, _, _, _) { tile.y == Strip.finished_row.calls.size }
  claim before Strip.finished_row(_, y) { y == Strip.finished_row.calls.size % tile_size }
  claim if succeeds { Strip.finished_row.calls.size == warp.height }

  (grid, width, height) = (warp.grid, warp.width, warp.height)
  weight: Weight = u32((time * 256.0).round().to_int(0, 256) else panic("time is from 0 to 1"))
  blend = Blend { first: @first, second: @second, weight }
  var strip = Strip(width), painter = Painter(), tile_patches = List<Patch>()
  var found = Folds.none_yet(), highlight = Highlight(width, @first.channels)
  for tile_row in 0..height.ceil_div(tile_size) {
    invariant (found.count > 0) == folds_in_rows(grid, width, height, 0, tile_row)
    invariant Strip.finished_row.calls.size == min(tile_row * tile_size, height)

    pause()
    strip.advance()
    for column in 0..width.ceil_div(tile_size) {
      invariant (found.count > 0)
        == (folds_in_rows(grid, width, height, 0, tile_row)
          or any i in 0..column { folds_in_tile(grid, width, height, i, tile_row) })
      invariant strip.width() == width.round_up(tile_size) and strip.is_drawn_to(column * tile_size)

      tile = Square.tile(column, tile_row)
      patches.fill_for_tile(grid, tile, edit tile_patches)
      painter.paint(tile, tile_patches, blend, edit strip)
      if not warp.has_folds { continue }
      (marks, count) = folds.mark(tile, tile_patches, width, height)
      prove (count > 0) == folds_in_tile(grid, width, height, column, tile_row)
      if count > 0 { found.add(tile, tile_patches, marks, count, strip) }
      highlight.add_tile(tile.x, marks, count, strip)
    }

    for row in 0..min(tile_size, height - tile_row * tile_size) {
      invariant Strip.finished_row.calls.size == tile_row * tile_size + row

      add_row(strip.finished_row(row), strip.changed)
      if not warp.has_folds { continue }
      highlight.make_row(strip, row)
      add_highlighted(highlight.row, highlight.changed)
    }
  }

  found
}
