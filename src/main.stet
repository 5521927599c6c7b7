// inbetween FIRST.png SECOND.png GUIDES.txt --out FOLDER
// inbetween --dance FILE --plan
import cli
import cores
import io
import sockets
import system
import tasks
import ./dance { Dance }
import ./frames
import ./guides { Guide }
import ./output { Folder, FrameCount }
import ./png { Packed, Png }

// Files are changed only by clearing the output folder and by saving pictures in it.
claim never uses files except [files.read, Folder.prepare, Folder.save]
claim never uses Folder.save except [frames.save_all]

// Morphs one drawing into another, along matched line segments, or plays a dance of many poses.
data Options {
  first: cli.File?,            // the first pose, as a PNG file
  second: cli.File?,           // the second pose, of the same size
  guides: cli.File?,           // a text file with lines such as "arm: 10,80 40,20 -> 10,80 60,90"
  dance: cli.File?,            // or else, steps such as "pose 12: a.png" and "move 23 ease: g.txt"
  out: cli.File?,              // the folder for the frames (required, except with --plan)
  frames: FrameCount?,         // how many frames, 49 by default, counting the two pictures
  max_error: MaxError = 0.25,  // how far the grid may be off at a test point
  plan: Bool,                  // list the dance's frames, and write nothing
}

type MaxError = F32 where 0.0 <= it, "can't be negative"

Options is cli.Cli {
  first as "FIRST",
  second as "SECOND",
  guides as "GUIDES",
  dance as "--dance FILE",
  out as "-o --out FOLDER",
  frames as "-n --frames N",
  max_error as "-e --error PIXELS"
}

// What the options ask for.
type Request = pair(Pair) | plan(cli.File)

// A run on two pictures.
data Pair {
  first: cli.File,
  second: cli.File,
  guides: cli.File,
  out: Path,
  frames: FrameCount,
  max_error: MaxError,
}

fn Options.request(self) -> Request {
  if @dance is some(file) {
    if @first is not none or @frames is not none {
      fail misuse("--dance can't be given with pictures, guides or --frames")
    }

    if not @plan { fail misuse("--dance needs --plan") }
    return :plan(file)
  }

  if @plan { fail misuse("--plan needs --dance") }
  out = @out?.path() else fail misuse("--out is needed")
  (some(first), some(second), some(guides)) = (@first, @second, @guides)
    else fail misuse("too few arguments for FIRST SECOND GUIDES: expected 3")

  :pair(Pair { first, second, guides, out, frames: @frames else 49, max_error: @max_error })
}

fn misuse(message: Str) -> Failure { :bad_input("{message} (see --help)") }

// Each case holds the message for the user.
type Failure = bad_input(Text) | write_failed(Text)

data Inputs { first: Png, second: Png, guides: List<Guide> }

// A failure is returned and not raised, so that it can't cancel the reading of the other picture.
type Reading = picture(Png) | refused(Text)

fn read_picture(file: cli.File) -> Reading {
  :picture(read_packed(file).unpack()) catch failure {
    match failure {
      io.Error(e) => :refused(e.unquoted())
      png.Error(e) => :refused("{file.text()}: {e}")
    }
  }
}

fn read_packed(file: cli.File) -> Packed { Packed.read(io.read(file.path())) }

fn accept(take reading: Reading) -> Png {
  match take reading {
    :picture(picture) => picture
    :refused(message) => fail Failure.bad_input(message)
  }
}

fn read_inputs(options: Pair) -> Inputs {
  text = io.read_text(options.guides.path()) catch e { fail Failure.bad_input(e.unquoted()) }
  all = guides.parse(text) catch e { fail Failure.bad_input("{options.guides.text()}: {e}") }
  var readings = cores.map([options.first, options.second], file => read_picture(file))
  (first, second) = (accept(readings.remove(0)), accept(readings.remove(0)))
  (a, b) = (first.picture, second.picture)
  if a.width != b.width or a.height != b.height {
    sizes = "{a.width}x{a.height} and {b.width}x{b.height}"
    fail Failure.bad_input("the pictures have to be the same size, but they're {sizes}")
  }

  Inputs { first, second, guides: all }
}

// Returns a line for each frame that folds.
fn write_frames(take inputs: Inputs, options: Pair) -> List<Text> {
  claim before frames.save_all(first, second, _, count, max_error, _) {
    first == inputs.first
      and second == inputs.second
      and count == options.frames
      and identical(max_error, options.max_error)
  }

  claim if succeeds { frames.save_all returned _ }

  paths = [options.first.path(), options.second.path(), options.guides.path()]
  folder = Folder.prepare(options.out, paths)
  Inputs { first, second, guides: all } = take inputs
  frames.save_all(first, second, all, options.frames, options.max_error, folder)
}

fn read_dance(file: cli.File) -> Dance {
  text = io.read_text(file.path()) catch e { fail Failure.bad_input(e.unquoted()) }
  dance.parse(text) catch e { fail Failure.bad_input("{file.text()}: {e}") }
}

fn run(options: Options) {
  match options.request() {
    :pair(pair) => run_pair(pair)
    :plan(file) => print_report(read_dance(file).plan())
  }
}

fn run_pair(options: Pair) {
  claim if succeeds {
    any read_inputs(_) returned loaded { write_frames(loaded, options) returned _ }
  }

  inputs = read_inputs(options)
  lines = write_frames(inputs, options) catch e {
    match e {
      io.Error(error) => fail Failure.write_failed(error.unquoted())
      output.InTheWay { name, reason } => {
        fail Failure.bad_input("{name} {reason.message}, so --out has to be another folder")
      }
    }
  }

  print_report(lines + ["Wrote {options.frames} frames, {lines.size} with folds."])
}

// If the reader has gone away, as after `| head`, the run ends quietly like any other command.
fn print_report(lines: [Text]) {
  io.write_stdout(lines.join("\n") + "\n") catch e {
    if e.reason is not :closed {
      fail Failure.write_failed("the report was lost: {e.unquoted()}")
    }

    Signals.exit_with_signal(:pipe)
  }
}

// Prints the message on standard error, with any control characters escaped, and returns the code.
fn report_error(exit_code: u8, message: Str) -> u8 {
  io.report(exit_code, "inbetween: {system.unquoted_line(message)}")
}

fn main() -> u8 {
  options = cli.read<Options>("inbetween") catch e { return cli.report(e) }

  // Many files are being saved at any time, and a signal would leave their temporary ones behind.
  (exit_code, received) =
    sockets.until_signal([:int, :term, :hup], 5s, () => run_and_report(options))
  if received is some(signal) { Signals.exit_with_signal(signal) }
  exit_code
}

fn run_and_report(options: Options) -> u8 {
  claim if result == 0 { run(options) returned _ }

  run(options) catch failure {
    if tasks.is_canceled() { return 3 }
    return match failure {
      :bad_input(message) => report_error(2, message)
      :write_failed(message) => report_error(3, message)
    }
  }

  0
}
