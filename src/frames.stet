// Says which frames a run on two pictures or a dance's step saves, and what from.
import cores
import io
import ./counts { Count, FrameCount }
import ./guides { Guide }
import ./job { Job, Move }
import ./morph
import ./output { Output }
import ./pace { Pace }
import ./picture { Channels }
import ./png { Png }
import ./report { FoldedFrame }
import ./warp { Warp }
import ./workers

// Saves every frame, and returns those that fold.
pub fn save_all(
  take first: Png,
  take second: Png,
  take guides: List<Guide>,
  count: FrameCount,
  max_error: F32,
  output: Output,
) -> List<FoldedFrame> {
  // Both ends are saved, each from its own picture, and nothing else is saved under their numbers.
  claim if succeeds {
    save_picture(0, first) returned _ and save_picture(count - 1, second) returned _
  }

  claim before save_picture(number, source, _, _) {
    (number == 0 and source == first) or (number == count - 1 and source == second)
  }

  claim before Job.save_frame(_, number) { 0 < number < count - 1 }
  claim never uses Output.save except [save_picture, Job.save_frame]

  // The frames between are a move at a steady pace.
  claim before save_between(from, to, _, move, _, _, _) {
    from == first
      and to == second
      and move.start == 1
      and move.count == count - 2
      and move.pace == Pace {}
  }

  // The other frames' grids keep to the error that was asked for.
  claim before Warp.new(_, _, _, allowed, _, _) { identical(allowed, max_error) }

  save_ends(first, second, count, output)
  if count == 2 { return [] }
  channels = morph.channels_for(first.picture, second.picture)
  move = Move { start: 1, count: count - 2, pace: Pace {} }
  save_between(first, second, guides, move, channels, max_error, output)
}

// The first and last frames are the pictures themselves. Drawing them would round the colors of
// pixels that are partly clear.
fn save_ends(first: Png, second: Png, count: FrameCount, output: Output) {
  _ = cores.map([0, count - 1], number => save_end(number, first, second, output))
}

fn save_end(number: Int, first: Png, second: Png, output: Output) {
  claim before save_picture(saved, source, _, _) {
    saved == number and source == if number == 0 { first } else { second }
  }

  channels = morph.channels_for(first.picture, second.picture)
  if number == 0 {
    save_picture(number, first, channels, output)
  } else {
    save_picture(number, second, channels, output)
  }
}

// Saves the picture as each of `count` frames, from `start`.
pub fn save_held(source: Png, start: Size, count: Count, channels: Channels, output: Output) {
  claim before save_picture(number, saved, with_channels, _) {
    start <= number < start + count and saved == source and with_channels == channels
  }

  claim if succeeds {
    every number in start..start + count { save_picture(number, source) returned _ }
  }

  claim never uses Output.save except [save_picture]

  numbers = List.filled_by(count, i => start + i)
  _ = cores.map(numbers, number => save_picture(number, source, channels, output))
  prove every number in start..start + count { numbers[number - start] == number }
}

fn save_picture(number: Int, source: Png, channels: Channels, output: Output) {
  claim before io.Folder.save_with(holder, name) {
    output.is_place_of(:frame, number, holder, name)
  }

  claim before png.encode(encoded, _, _) { encoded == source }
  claim if succeeds { io.Folder.save_with returned _ and png.encode returned _ }

  output.save(:frame, number, write => png.encode(source, channels, write))
}

// Saves a move's frames, and returns those that fold. `first` and `second` are the
// guides' pictures, whichever way it runs.
pub fn save_between(
  take first: Png,
  take second: Png,
  take guides: List<Guide>,
  move: Move,
  channels: Channels,
  max_error: F32,
  output: Output,
) -> List<FoldedFrame> {
  require channels >= morph.channels_for(first.picture, second.picture)
  claim before Job.save_frame(_, number) { move.start <= number < move.start + move.count }
  claim never uses Output.save except [Job.save_frame]
  claim before Warp.new(_, _, _, allowed, _, _) { identical(allowed, max_error) }

  workers.save_frames(Job(first, second, guides, move, channels, max_error), output)
}
