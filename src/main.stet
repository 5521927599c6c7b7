// inbetween FIRST.png SECOND.png GUIDES.txt --out FOLDER [--folds FOLDER]
// inbetween --dance FILE --out FOLDER [--folds FOLDER]
import cli
import io
import sockets
import system
import tasks
import ./clearing { InTheWay }
import ./counts { FrameCount }
import ./dance { Dance }
import ./frames
import ./guides { Guide }
import ./inputs { File, Refused }
import ./links
import ./open_files
import ./output { Output }
import ./places { Moved, Places }
import ./png { Png }
import ./report { FoldedFrame }
import ./show { Show }

// Files are changed only by clearing the output folders and by saving pictures in them.
claim never uses files except [files.read, Output.prepare, Output.save]
claim never uses Output.save except [frames.save_all, Show.play]

// Morphs one drawing into another, along matched line segments, or plays a dance of many poses.
data Options {
  first: cli.File?,            // the first pose, as a PNG file
  second: cli.File?,           // the second pose, of the same size
  guides: cli.File?,           // a text file with lines such as "arm: 10,80 40,20 -> 10,80 60,90"
  dance: cli.File?,            // or else, steps such as "pose 12: a.png" and "move 23 ease: g.txt"
  out: cli.File?,              // the folder for the frames (required, except with --plan)
  folds: cli.File?,            // the folder for the pictures of folds, if not the frames' own
  frames: FrameCount?,         // how many frames, 49 by default, counting the two pictures
  max_error: MaxError = 0.25,  // how far the grid may be off at a test point
  plan: Bool,                  // list the dance's frames, and write nothing
}

type MaxError = F32 where 0.0 <= it, "can't be negative"

Options is cli.Cli {
  first as "FIRST",
  second as "SECOND",
  guides as "GUIDES",
  dance as "--dance FILE",
  out as "-o --out FOLDER",
  folds as "--folds FOLDER",
  frames as "-n --frames N",
  max_error as "-e --error PIXELS"
}

// What the options ask for.
type Request = pair(Pair) | dance(Performance) | plan(cli.File)

// A run on two pictures.
data Pair {
  first: cli.File,
  second: cli.File,
  guides: cli.File,
  places: Places,
  frames: FrameCount,
  max_error: MaxError,
}

// A run that plays a dance.
data Performance { dance: cli.File, places: Places, max_error: MaxError }

spec fn Options.names(self, places: Places) -> Bool {
  places.out == @out?.path() and places.folds == @folds?.path()
}

fn Options.request(self) -> Request {
  claim if succeeds {
    (result is :plan(_)) == @plan and (result is :pair(_)) == (@dance is none)
  }

  claim if succeeds and result is :pair(pair) {
    identical((@first, @second, @guides), (some(pair.first), some(pair.second), some(pair.guides)))
      and pair.frames == (@frames else 49)
      and identical(pair.max_error, @max_error)
  }

  claim if succeeds and result is :dance(performance) {
    identical(@dance, some(performance.dance)) and identical(performance.max_error, @max_error)
  }

  claim if succeeds {
    match result {
      :pair(pair) => @names(pair.places)
      :dance(performance) => @names(performance.places)
      :plan(_) => true
    }
  }

  if @dance is some(file) {
    if @first is not none or @frames is not none {
      fail misuse("--dance can't be given with pictures, guides or --frames")
    }

    if @plan { return :plan(file) }
  }

  if @plan { fail misuse("--plan needs --dance") }
  out = @out?.path() else fail misuse("--out is needed")
  places = Places(out, @folds?.path())
  if @dance is some(file) {
    return :dance(Performance { dance: file, places, max_error: @max_error })
  }

  (some(first), some(second), some(guides)) = (@first, @second, @guides)
    else fail misuse("too few arguments for FIRST SECOND GUIDES: expected 3")

  :pair(Pair { first, second, guides, places, frames: @frames else 49, max_error: @max_error })
}

fn misuse(message: Str) -> Refused { Refused { message: "{message} (see --help)" } }

data ReportLost { error: io.Error }

data Inputs { first: Png, second: Png, guides: List<Guide> }

fn input(file: cli.File) -> File { File { path: file.path(), name: file.text() } }

fn read_inputs(options: Pair) -> Inputs {
  all = input(options.guides).read_guides()
  (first, second) = inputs.read_both(input(options.first), input(options.second))
  if inputs.size_problem(first.picture.width, first.picture.height, second.picture)
      is some(message) {
    fail Refused { message }
  }

  Inputs { first, second, guides: all }
}

// Returns the frames that fold.
fn write_frames(take loaded: Inputs, options: Pair) -> List<FoldedFrame> {
  claim before frames.save_all(first, second, _, count, max_error, _) {
    first == loaded.first
      and second == loaded.second
      and count == options.frames
      and identical(max_error, options.max_error)
  }

  claim if succeeds { frames.save_all returned _ }

  paths = [options.first.path(), options.second.path(), options.guides.path()]
  output = Output.prepare(options.places, paths)
  Inputs { first, second, guides: all } = take loaded
  frames.save_all(first, second, all, options.frames, options.max_error, output)
}

fn read_dance(file: File) -> Dance {
  text = file.read_text()
  dance.parse(text) catch e { fail file.refused("{e}") }
}

fn run(options: Options) {
  claim if succeeds {
    any Options.request(given) returned request {
      identical(given, options) and match request {
        :pair(pair) => run_pair(pair) returned _
        :dance(performance) => run_dance(performance) returned _
        :plan(_) => print_report returned _
      }
    }
  }

  claim before Output.prepare(places, _) { options.names(places) }
  claim if options.plan { Output.prepare never called and Output.save never called }

  match options.request() {
    :pair(pair) => run_pair(pair)
    :dance(performance) => run_dance(performance)
    :plan(file) => print_report(read_dance(input(file)).plan())
  }
}

fn run_dance(options: Performance) {
  claim before Output.prepare(_, _) { Show.check returned _ }
  claim before Show.play(_, allowed, _) { identical(allowed, options.max_error) }
  claim if succeeds { Show.play returned _ }

  file = input(options.dance)
  checked = Show.check(read_dance(file), file)
  folded = checked.play(options.max_error, Output.prepare(options.places, checked.paths()))
  print_report(report.lines(folded, checked.dance.frame_count))
}

fn run_pair(options: Pair) {
  claim if succeeds {
    any read_inputs(_) returned given { write_frames(given, options) returned _ }
  }

  loaded = read_inputs(options)
  folded = write_frames(loaded, options)
  print_report(report.lines(folded, options.frames))
}

// If the reader has gone away, as after `| head`, the run ends quietly like any other command.
fn print_report(lines: [Text]) {
  io.write_stdout(lines.join("\n") + "\n") catch e {
    if e.reason is not :closed { fail ReportLost { error: e } }
    Signals.exit_with_signal(:pipe)
  }
}

// Prints the message on standard error, with any control characters escaped, and returns the code.
fn report_error(exit_code: u8, message: Str) -> u8 {
  io.report(exit_code, "inbetween: {system.unquoted_line(message)}")
}

fn main() -> u8 {
  options = cli.read<Options>("inbetween") catch e { return cli.report(e) }
  open_files.limit_cores()

  // Many files are being saved at any time, and a signal would leave their temporary ones behind.
  (exit_code, received) =
    sockets.until_signal([:int, :term, :hup], 5s, () => run_and_report(options))
  if received is some(signal) { Signals.exit_with_signal(signal) }
  exit_code
}

fn run_and_report(options: Options) -> u8 {
  claim if result == 0 { run(options) returned _ }

  run(options) catch failure {
    if tasks.is_canceled() { return 3 }
    return match failure {
      Refused { message } => report_error(2, message)
      InTheWay { role, name, reason } => {
        report_error(2, "{name} {reason.message}, so --{role.name} has to be another folder")
      }
      Moved { path } => {
        report_error(3, "{path.display()}: it was renamed or replaced during the run")
      }
      links.Untrusted { path, target } => {
        reason = "it's reached by a link that's inside --out or --folds"
        report_error(3, "{path.display()}: {reason}, so name the link's target instead: {target}")
      }
      io.Error(error) => report_error(3, error.unquoted())
      show.LostPicture { message } => report_error(3, message)
      ReportLost { error } => report_error(3, "the report was lost: {error.unquoted()}")
    }
  }

  0
}
