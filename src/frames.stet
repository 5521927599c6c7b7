// Saves the frames, and a picture of each one's folds.
import cores
import io
import tasks { Notify }
import ./cancel { canceled, stop_if_canceled }
import ./counts { Count, FrameCount }
import ./file_names { Kind }
import ./folds { Folds }
import ./geometry { Point }
import ./grid { Grid }
import ./guides { Guide }
import ./morph { Morph }
import ./open_files
import ./output { Output }
import ./pace { Pace, Share }
import ./picture { Channels }
import ./png { Png, Writer }
import ./report { FoldedFrame }
import ./warp { Warp }

// Saves every frame, and returns those that fold.
pub fn save_all(
  take first: Png,
  take second: Png,
  take guides: List<Guide>,
  count: FrameCount,
  max_error: F32,
  output: Output,
) -> List<FoldedFrame> {
  // Both ends are saved, each from its own picture, and nothing else is saved under their numbers.
  claim if succeeds {
    save_picture(0, first) returned _ and save_picture(count - 1, second) returned _
  }

  claim before save_picture(number, source, _, _) {
    (number == 0 and source == first) or (number == count - 1 and source == second)
  }

  claim before Job.save_frame(_, number, _) { 0 < number < count - 1 }
  claim never uses Output.save except [save_picture, Job.save_frame]

  // The frames between are a move at a steady pace.
  claim before save_between(from, to, _, move, _, _, _) {
    from == first
      and to == second
      and move.start == 1
      and move.count == count - 2
      and move.pace == Pace {}
  }

  // The other frames' grids keep to the error that was asked for.
  claim before Warp.new(_, _, _, allowed, _, _) { identical(allowed, max_error) }

  save_ends(first, second, count, output)
  if count == 2 { return [] }
  channels = morph.channels_for(first.picture, second.picture)
  move = Move { start: 1, count: count - 2, pace: Pace {} }
  save_between(first, second, guides, move, channels, max_error, output)
}

// The first and last frames are the pictures themselves. Drawing them would round the colors of
// pixels that are partly clear.
fn save_ends(first: Png, second: Png, count: FrameCount, output: Output) {
  _ = cores.map([0, count - 1], number => save_end(number, first, second, output))
}

fn save_end(number: Int, first: Png, second: Png, output: Output) {
  claim before save_picture(saved, source, _, _) {
    saved == number and source == if number == 0 { first } else { second }
  }

  channels = morph.channels_for(first.picture, second.picture)
  if number == 0 {
    save_picture(number, first, channels, output)
  } else {
    save_picture(number, second, channels, output)
  }
}

// Saves the picture as each of `count` frames, from `start`.
pub fn save_held(source: Png, start: Size, count: Count, channels: Channels, output: Output) {
  claim before save_picture(number, saved, with_channels, _) {
    start <= number < start + count and saved == source and with_channels == channels
  }

  claim if succeeds {
    every number in start..start + count { save_picture(number, source) returned _ }
  }

  claim never uses Output.save except [save_picture]

  numbers = List.filled_by(count, i => start + i)
  _ = cores.map(numbers, number => save_picture(number, source, channels, output))
  prove every number in start..start + count { numbers[number - start] == number }
}

fn save_picture(number: Int, source: Png, channels: Channels, output: Output) {
  claim before io.Folder.save_with(holder, name) {
    output.is_place_of(:frame, number, holder, name)
  }

  claim before png.encode(encoded, _, _) { encoded == source }
  claim if succeeds { io.Folder.save_with returned _ and png.encode returned _ }

  output.save(:frame, number, write => png.encode(source, channels, write))
}

// The frames between two pictures, which are numbered from `start`.
pub data Move { start: Size, count: Count, pace: Pace }

fn Move.share_at(self, number: Int) -> Share { @pace.share(number - @start + 1, @count) }

data Job {
  morph: Morph,
  move: Move,
  channels: Channels,
  first_colors: List<u8>,
  second_colors: List<u8>,
}

// Frames are drawn side by side, but only this many pixels at once, however many cores there are.
const max_pixels_at_once = 1 << 27

// Saves a move's frames, and returns those that fold. `first` and `second` are the
// guides' pictures, whichever way it runs.
pub fn save_between(
  take first: Png,
  take second: Png,
  take guides: List<Guide>,
  move: Move,
  channels: Channels,
  max_error: F32,
  output: Output,
) -> List<FoldedFrame> {
  require channels >= morph.channels_for(first.picture, second.picture)
  claim before Job.save_frame(_, number, _) { move.start <= number < move.start + move.count }
  claim never uses Output.save except [Job.save_frame]
  claim before Warp.new(_, _, _, allowed, _, _) { identical(allowed, max_error) }

  Png { picture: from, color_chunks: first_colors } = take first
  Png { picture: to, color_chunks: second_colors } = take second
  at_once = max_pixels_at_once / (from.width * from.height)
  job = Job {
    morph: Morph(from, to, guides, max_error),
    move,
    channels,
    first_colors,
    second_colors,
  }

  core_count = min(min(cores.count(), at_once), move.count)
  frames_each = min((max_unsynced / core_count).clamp(1, 4), open_files.frames_per_core())
  with Progress = Tally { folded: List.filled<FoldedFrame?>(move.count, none) } {
    cores.each(core_count, _ => {
      with Spare = SpareGrid { returned: Notify.new().core_local() } {
        tasks.each_index(frames_each, _ => {
          loop {
            index = Progress.next_index()
            if index >= move.count { break }
            if job.save_frame(move.start + index, output) is some(frame) {
              Progress.report(index, frame)
            }
          }
        })
      }
    })

    Progress.all_folded()
  }
}

// A core goes on to its next frame while the disk syncs its last few. This many may be waiting in
// all, if the limit on open files allows.
const max_unsynced = 32

// Each core keeps its grid's memory from one frame to the next. A grid can be very large, so a
// core has just one, and its tasks take turns to draw with it.
shared port Spare = SpareGrid { borrow, give_back, on_return }

type SpareGrid { grid: Grid? = Grid.empty(), returned: Notify }

fn SpareGrid.borrow(edit self) -> Grid? { @grid.take() }
fn SpareGrid.on_return(self) -> Notify { @returned }

fn SpareGrid.give_back(edit self, take grid: Grid) {
  @grid = grid
  @returned.wake_all()
}

// Deals out the frames to the cores, and gathers what they report.
locked port Progress = Tally { next_index, report, all_folded }

type Tally { folded: List<FoldedFrame?>, dealt: Size = 0 }

fn Tally.next_index(edit self) -> Size {
  @dealt += 1
  @dealt - 1
}

fn Tally.report(edit self, index: Int, take frame: FoldedFrame) { @folded[index] = frame }
fn Tally.all_folded(self) -> List<FoldedFrame> { @folded.filter_map(frame => frame) }

// Saves a frame. If it folds, this saves a picture of that too, and returns it for the report.
fn Job.save_frame(self, number: Int, output: Output) -> FoldedFrame? {
  claim before io.Folder.save_with(holder, name) {
    output.is_place_of(:frame, number, holder, name)
      or output.is_place_of(:folds, number, holder, name)
  }

  // A frame is reported, and gets a picture of its folds, just when its warp folds.
  claim if succeeds {
    any Morph.warp(_, _, _, _) returned warp {
      (result is not none) == warp.has_folds
        and (Output.save(kind: Kind.folds) called) == warp.has_folds
    }
  }

  // Each is saved in its own place.
  claim if succeeds {
    any io.Folder.save_with(holder, name) returned _ {
      output.is_place_of(:frame, number, holder, name)
    }
  }

  claim if succeeds and result is not none {
    any io.Folder.save_with(holder, name) returned _ {
      output.is_place_of(:folds, number, holder, name)
    }
  }

  :ok(grid) = Spare.on_return().wait_for_item(() => Spare.borrow()) else fail canceled()

  share = @move.share_at(number)

  // The warp is large, so it's given back once it's drawn, and doesn't wait for the syncs.
  var warp: Warp? = @morph.warp(share.time(), grid, () => stop_if_canceled())
  var folds = Folds.none_yet()
  output.save(:frame, number, write_frame => {
    if warp?.has_folds == true {
      output.save(:folds, number, write_folds => {
        folds = @draw(share, warp.take() else panic("it's drawn once"), write_frame, write_folds)
      })
    } else {
      folds = @draw(share, warp.take() else panic("it's drawn once"), write_frame, _ => {})
    }
  })

  (x, y) = try folds.most_visible
  guides = @morph.guides_by_distance(share.time(), Point { x: F64(x), y: F64(y) })
  FoldedFrame {
    number,
    pixel_count: folds.count,
    most_visible: (x, y),
    nearest_guides: copy guides.first_items(2),
  }
}

// Writes the frame's file, and the file of its folds if it has any.
fn Job.draw(
  self,
  share: Share,
  take warp: Warp,
  write_frame: fn([u8]) fails io.Error,
  write_folds: fn([u8]) fails io.Error,
) -> Folds {
  claim if succeeds { (result.most_visible is not none) == warp.has_folds }

  (width, height) = (@morph.first.width, @morph.first.height)

  // A frame has the color profile of the nearer picture.
  colors = if share.is_nearer_first() { @first_colors[..] } else { @second_colors[..] }
  var frame = Writer(width, height, @channels, colors)
  var shown = Writer(width, height, 3, [])
  folds = @morph.draw(
    share.time(),
    warp,
    (row, changed) => frame.add_row(row, changed, write_frame),
    (row, changed) => shown.add_row(row, changed, write_folds),
    () => stop_if_canceled(),
  )

  frame.finish(write_frame)
  if warp.has_folds { shown.finish(write_folds) }
  Spare.give_back(warp.into_grid())
  folds
}
