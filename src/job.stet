// Draws and saves one of a move's frames, and a picture of its folds.
import io
import ./cancel { stop_if_canceled }
import ./counts { Count }
import ./file_names { Kind }
import ./folds { Folds }
import ./geometry { Point }
import ./grid { Grid }
import ./guides { Guide }
import ./morph { Morph }
import ./output { Output }
import ./pace { Pace, Share }
import ./picture { Channels }
import ./png { Png, Writer }
import ./report { FoldedFrame }
import ./warp { Warp }

// The frames between two pictures, which are numbered from `start`.
pub data Move { start: Size, count: Count, pace: Pace }

fn Move.share_at(self, number: Int) -> Share { @pace.share(number - @start + 1, @count) }

// All that's needed to draw any of a move's frames.
pub type Job {
  morph: Morph,
  pub readonly move: Move,
  channels: Channels,
  first_colors: List<u8>,
  second_colors: List<u8>,
}

pub fn Job.new(
  take first: Png,
  take second: Png,
  take guides: List<Guide>,
  move: Move,
  channels: Channels,
  max_error: F32,
) -> Job {
  Png { picture: from, color_chunks: first_colors } = take first
  Png { picture: to, color_chunks: second_colors } = take second
  Job { morph: Morph(from, to, guides, max_error), move, channels, first_colors, second_colors }
}

pub fn Job.pixels_per_frame(self) -> Int { @morph.first.width * @morph.first.height }

// Saves a frame. If it folds, this saves a picture of that too, and returns it for the report.
//
// It draws with the memory of `grid`. That's large, so it's passed to `give_back` as soon as the
// frame is drawn, and doesn't wait for the files to be synced.
pub fn Job.save_frame(
  self,
  number: Int,
  output: Output,
  take grid: Grid,
  give_back: fn(take Grid),
) -> FoldedFrame? {
  claim before io.Folder.save_with(holder, name) {
    output.is_place_of(:frame, number, holder, name)
      or output.is_place_of(:folds, number, holder, name)
  }

  // A frame is reported, and gets a picture of its folds, just when its warp folds.
  claim if succeeds {
    any Morph.warp(_, _, _, _) returned warp {
      (result is not none) == warp.has_folds
        and (Output.save(kind: Kind.folds) called) == warp.has_folds
    }
  }

  // Each is saved in its own place.
  claim if succeeds {
    any io.Folder.save_with(holder, name) returned _ {
      output.is_place_of(:frame, number, holder, name)
    }
  }

  claim if succeeds and result is not none {
    any io.Folder.save_with(holder, name) returned _ {
      output.is_place_of(:folds, number, holder, name)
    }
  }

  share = @move.share_at(number)
  warp = @morph.warp(share.time(), grid, stop_if_canceled)
  has_folds = warp.has_folds

  // A closure can't own what it captures, so it can give the grid away only from an optional.
  var undrawn: Warp? = warp, folds = Folds.none_yet()
  save_files(number, has_folds, output, (write_frame, write_folds) => {
    drawn = undrawn.take() else panic("it's drawn once")
    folds = @draw(share, drawn, write_frame, write_folds)
    give_back(drawn.into_grid())
  })

  prove (folds.most_visible is not none) == has_folds
  @describe(number, folds)
}

// Saves a frame's file and any of its folds together, since one pass draws them both.
fn save_files(
  number: Int,
  has_folds: Bool,
  output: Output,
  fill: fn(fn([u8]) fails io.Error, fn([u8]) fails io.Error) fails io.Error,
) {
  claim if succeeds { (Output.save(kind: Kind.folds) called) == has_folds }

  output.save(:frame, number, write_frame => {
    if has_folds {
      output.save(:folds, number, write_folds => fill(write_frame, write_folds))
    } else {
      fill(write_frame, _ => {})
    }
  })
}

// Writes the frame's file, and the file of its folds if it has any.
fn Job.draw(
  self,
  share: Share,
  warp: Warp,
  write_frame: fn([u8]) fails io.Error,
  write_folds: fn([u8]) fails io.Error,
) -> Folds {
  claim if succeeds { (result.most_visible is not none) == warp.has_folds }

  (width, height) = (@morph.first.width, @morph.first.height)

  // A frame has the color profile of the nearer picture.
  colors = if share.is_nearer_first() { @first_colors[..] } else { @second_colors[..] }
  var frame = Writer(width, height, @channels, colors)
  var shown = Writer(width, height, 3, [])
  folds = @morph.draw(
    share.time(),
    warp,
    (row, changed) => frame.add_row(row, changed, write_frame),
    (row, changed) => shown.add_row(row, changed, write_folds),
    stop_if_canceled,
  )

  frame.finish(write_frame)
  if warp.has_folds { shown.finish(write_folds) }
  folds
}

// Returns none if the frame has no folds.
fn Job.describe(self, number: Int, folds: Folds) -> FoldedFrame? {
  claim (result is not none) == (folds.most_visible is not none)

  (x, y) = try folds.most_visible
  guides = @morph.guides_by_distance(@move.share_at(number).time(), Point { x: F64(x), y: F64(y) })
  FoldedFrame {
    number,
    pixel_count: folds.count,
    most_visible: (x, y),
    nearest_guides: copy guides.first_items(2),
  }
}
