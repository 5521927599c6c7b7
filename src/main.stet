// inbetween FIRST.png SECOND.png GUIDES.txt --out FOLDER
import cli
import cores
import io
import printf
import system
import ./folds { Folds }
import ./geometry { Point }
import ./guides
import ./morph { FrameCount, Morph }
import ./output { Folder }
import ./png { Png, Writer }

// Files are changed only by clearing the output folder and by saving pictures in it.
claim never uses files except [files.read, Folder.prepare, Folder.save]

// Morphs one drawing into another, along matched line segments.
data Options {
  first: cli.File,             // the first pose, as a PNG file
  second: cli.File,            // the second pose, of the same size
  guides: cli.File,            // a text file with lines such as "arm: 10,80 40,20 -> 10,80 60,90"
  out: cli.File,               // the folder for the frames
  frames: FrameCount = 49,     // how many frames to write, counting the two pictures
  max_error: MaxError = 0.25,  // how far the grid may be off at a test point
}

type MaxError = F32 where 0.0 <= it, "can't be negative"

Options is cli.Cli {
  first as "FIRST",
  second as "SECOND",
  guides as "GUIDES",
  out as "-o --out FOLDER",
  frames as "-n --frames N",
  max_error as "-e --error PIXELS"
}

// Each case holds the message for the user.
type Failure = bad_input(Text) | write_failed(Text)

// Frames are drawn side by side, but only this many pixels at once, however many cores there are.
const max_pixels_at_once = 1 << 27

data Job { morph: Morph, first_colors: List<u8>, second_colors: List<u8> }

fn read_picture(file: cli.File) -> Png {
  bytes = io.read(file.path()) catch e { fail Failure.bad_input(e.unquoted()) }
  png.decode(bytes) catch e { fail Failure.bad_input("{file.text()}: {e}") }
}

fn read_job(options: Options) -> Job {
  text = io.read_text(options.guides.path()) catch e { fail Failure.bad_input(e.unquoted()) }
  all = guides.parse(text) catch e { fail Failure.bad_input("{options.guides.text()}: {e}") }
  Png { picture: first, color_chunks: first_colors } = read_picture(options.first)
  Png { picture: second, color_chunks: second_colors } = read_picture(options.second)
  if first.width != second.width or first.height != second.height {
    sizes = "{first.width}x{first.height} and {second.width}x{second.height}"
    fail Failure.bad_input("the pictures have to be the same size, but they're {sizes}")
  }

  morph = Morph(first, second, all, options.frames, options.max_error)
  Job { morph, first_colors, second_colors }
}

// A frame has the color profile of the nearer picture.
fn Job.colors_of(self, number: Int) -> [u8] {
  if 2 * number < @morph.frame_count { @first_colors } else { @second_colors }
}

// Saves a frame. If it folds, this saves a picture of that too, and returns a line about it.
fn write_frame(job: Job, number: Int, folder: Folder) -> Text? {
  if number == 0 or number == job.morph.frame_count - 1 {
    picture = if number == 0 { job.morph.first } else { job.morph.second }
    folder.save(
      :frame,
      number,
      write => write(png.encode(picture, not job.morph.is_opaque, job.colors_of(number))),
    )
    return none
  }

  warp = job.morph.warp(number)
  (width, height) = (job.morph.first.width, job.morph.first.height)
  var folds = Folds.none_yet()
  folder.save(:frame, number, write_frame => {
    var frame =
      Writer(width, height, if job.morph.is_opaque { 3 } else { 4 }, job.colors_of(number))
    if warp.has_folds {
      folder.save(:folds, number, write_folds => {
        var shown = Writer(width, height, 3, [])
        folds = job.morph.draw(
          warp,
          (row, changed) => frame.add_row(row, changed, write_frame),
          (row, changed) => shown.add_row(row, changed, write_folds),
        )
        shown.finish(write_folds)
      })
    } else {
      _ = job.morph.draw(
        warp,
        (row, changed) => frame.add_row(row, changed, write_frame),
        (_, _) => {},
      )
    }

    frame.finish(write_frame)
  })

  (x, y) = try folds.most_visible
  nearest = job.morph.guides_by_distance(number, Point { x: F64(x), y: F64(y) }).first_items(2)
  names = printf.replace_control_chars(nearest.map(guide => "\"{guide}\"").join(" and "))
  count = folds.count.with_noun("pixel", "pixels")
  "{output.file_name(:folds, number)}: {count} folded, most visibly at {x},{y} near {names}"
}

// Returns a line for each frame that folds.
fn write_frames(job: Job, options: Options) -> List<Text> {
  inputs = [options.first.path(), options.second.path(), options.guides.path()]
  folder = Folder.prepare(options.out.path(), inputs)
  numbers = List.filled_by(job.morph.frame_count, number => number)
  var lines = List<Text?>()
  for batch in numbers.chunks(max_pixels_at_once / job.morph.first.pixels.size) {
    lines.append(cores.map(batch, number => write_frame(job, number, folder)))
  }

  lines.filter_map(line => line)
}

fn run(options: Options) {
  job = read_job(options)
  lines = write_frames(job, options) catch e {
    match e {
      io.Error(error) => fail Failure.write_failed(error.unquoted())
      output.InputInTheWay(input) => {
        fail Failure.bad_input("{input.name} is an input, so --out has to be another folder")
      }
    }
  }

  for line in lines { Console.print(line) }
  Console.print("Wrote {options.frames} frames, {lines.size} with folds.")
}

// Prints the message on standard error, with any control characters escaped, and returns the code.
fn report_error(exit_code: u8, message: Str) -> u8 {
  io.report(exit_code, "inbetween: {system.unquoted_line(message)}")
}

fn main() -> u8 {
  options = cli.read<Options>("inbetween") catch e { return cli.report(e) }
  run(options) catch failure {
    return match failure {
      :bad_input(message) => report_error(2, message)
      :write_failed(message) => report_error(3, message)
    }
  }

  0
}
