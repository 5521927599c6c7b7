// A dance whose files have been checked, and can be played into a folder.
//
// Pictures are large, so none is kept. Each is read to be checked, and again when a step needs it.
import io
import system
import ./dance { Dance, Step }
import ./frames
import ./guides { Guide }
import ./inputs { File, Refused }
import ./job { Move }
import ./output { Output }
import ./picture { Channels, Extent, Picture }
import ./png { Png }
import ./report { FoldedFrame }

pub type Show {
  pub readonly dance: Dance,
  dance_file: File,
  format: Format,
  guides: Map<Text, List<Guide>>,  // by the file's name as written
}

// What all the frames have in common.
data Format { width: Extent, height: Extent, channels: Channels }

// Reads every file that the dance names, and refuses the earliest step that has a bad one.
pub fn Show.check(take dance: Dance, dance_file: File) -> Show {
  var format: Format? = none, pictures = Set<Text>(), all_guides = Map<Text, List<Guide>>()
  for step in dance.steps {
    file = file_of(step, dance_file)
    {
      if step.is_move() {
        if not all_guides.has(step.file) { all_guides[step.file] = file.read_guides() }
      } else if not pictures.has(step.file) {
        format = check_picture(file, format)
        pictures.add(step.file)
      }
    } catch refused {
      fail dance_file.refused("line {step.line}: {refused.message}")
    }
  }

  Show {
    dance,
    dance_file,
    format: format else panic("a dance starts with a pose"),
    guides: all_guides,
  }
}

// Returns the format that suits this picture as well as the earlier ones.
fn check_picture(file: File, earlier: Format?) -> Format {
  // A pipe would be empty the second time, or would never end.
  found = io.stat(file.path) catch e { fail Refused { message: e.unquoted() } }
  if found?.kind is some(kind) and kind is not :file | :folder {
    fail file.refused("it isn't a plain file")
  }

  picture = file.read_picture().picture
  format = earlier else Format { width: picture.width, height: picture.height, channels: 3 }
  if inputs.size_problem(format.width, format.height, picture) is some(problem) {
    fail file.refused(problem)
  }

  Format { ..format, channels: max(format.channels, picture.channels) }
}

// A step may name any file, from the dance file's folder unless it's absolute.
fn file_of(step: Step, dance_file: File) -> File {
  dance_path = dance_file.path.display()
  name = if dance_path.cut_last('/') is (folder, some(_)) and not step.file.starts_with("/") {
    "{folder}/{step.file}"
  } else {
    step.file
  }

  File { path: system.any_path(name), name }
}

// The dance file, and all that it names.
pub fn Show.paths(self) -> List<Path> {
  [@dance_file.path] + @dance.steps.map(step => file_of(step, @dance_file).path)
}

// Saves every frame, and returns those that fold.
pub fn Show.play(self, max_error: F32, output: Output) -> List<FoldedFrame> {
  // Each step is played once, in order, and nothing else is saved.
  claim before Show.play_step(played, index, allowed, _) {
    identical(played, self) and index == Show.play_step.calls.size and identical(allowed, max_error)
  }

  claim if succeeds {
    Show.play_step.calls.size == @dance.steps.size and Show.play_step never failed
  }

  claim never uses Output.save except [Show.play_step]

  var folded = List<FoldedFrame>()
  for index in 0..@dance.steps.size { folded += @play_step(index, max_error, output) }

  folded
}

fn Show.play_step(self, index: Int, max_error: F32, output: Output) -> List<FoldedFrame> {
  require 0 <= index < @dance.steps.size

  // A pose holds its own picture, under its own numbers.
  claim before frames.save_held(source, start, count, channels, _) {
    step = @dance.steps[index]
    step.action is :pose
      and start == step.start
      and count == step.count
      and channels == @format.channels
      and any Show.read_pose(_, read_step) returned found { read_step == step and found == source }
  }

  // A move is drawn under its own numbers, at its own pace.
  claim before frames.save_between(_, _, _, drawn, channels, allowed, _) {
    step = @dance.steps[index]
    step.action == :move(drawn.pace)
      and drawn.start == step.start
      and drawn.count == step.count
      and channels == @format.channels
      and identical(allowed, max_error)
  }

  claim if succeeds {
    frames.save_held returned _ or frames.save_between returned _
  }

  claim never uses Output.save except [frames.save_held, frames.save_between]

  step = @dance.steps[index]
  match step.action {
    :pose => {
      frames.save_held(@read_pose(step), step.start, step.count, @format.channels, output)
      []
    }
    :move(pace) => {
      (from, to) = @dance.poses_around(index)
      (first, second) = if pace.is_back { (to, from) } else { (from, to) }
      all = @guides.get(step.file) else panic("every move's guides were read")
      move = Move { start: step.start, count: step.count, pace }
      folded = frames.save_between(
        @read_pose(first),
        @read_pose(second),
        all,
        move,
        @format.channels,
        max_error,
        output,
      )
      folded.map(frame => FoldedFrame { ..frame, guides_file: step.shown_file() })
    }
  }
}

// A picture that passed its check can't be used now. The folder has been changed by then, so this
// isn't bad input.
pub data LostPicture { message: Text }

fn Show.read_pose(self, step: Step) -> Png {
  file = file_of(step, @dance_file)
  source = file.read_picture() catch refused { fail LostPicture { message: refused.message } }
  Picture { width, height, channels, .. } = source.picture
  if width != @format.width or height != @format.height or channels > @format.channels {
    fail LostPicture { message: "{file.name}: it changed during the run" }
  }

  source
}
