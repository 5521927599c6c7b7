// Reads the user's files, and says what's wrong with one that can't be used.
import cores
import io
import ./guides { Guide }
import ./picture { Extent, Picture }
import ./png { Packed, Png }

// `name` is what messages call it.
pub data File { path: Path, name: Text }

// The message is for the user.
pub data Refused { message: Text }

pub fn File.refused(self, reason: Str) -> Refused { Refused { message: "{@name}: {reason}" } }

pub fn File.read_text(self) -> Text {
  io.read_text(@path) catch e { fail Refused { message: e.unquoted() } }
}

pub fn File.read_guides(self) -> List<Guide> {
  text = @read_text()
  guides.parse(text) catch e { fail @refused("{e}") }
}

pub fn File.read_picture(self) -> Png {
  read_packed(@path).unpack() catch failure {
    match failure {
      io.Error(e) => fail Refused { message: e.unquoted() }
      png.Error(e) => fail @refused("{e}")
    }
  }
}

fn read_packed(path: Path) -> Packed { Packed.read(io.read(path)) }

// A failure is returned and not raised, so that it can't cancel the reading of the other picture.
type Reading = picture(Png) | refused(Refused)

// Reads two pictures side by side.
pub fn read_both(first: File, second: File) -> (Png, Png) {
  var readings = cores.map([first, second], file => try_reading(file))
  (accept(readings.remove(0)), accept(readings.remove(0)))
}

fn try_reading(file: File) -> Reading {
  :picture(file.read_picture()) catch refused { :refused(refused) }
}

fn accept(take reading: Reading) -> Png {
  match take reading {
    :picture(picture) => picture
    :refused(refused) => fail refused
  }
}

// Returns what's wrong, if `other` isn't of this size.
pub fn size_problem(width: Extent, height: Extent, other: Picture) -> Text? {
  if other.width == width and other.height == height { return none }
  sizes = "{width}x{height} and {other.width}x{other.height}"
  "the pictures have to be the same size, but they're {sizes}"
}
