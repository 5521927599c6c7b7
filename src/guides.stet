// Reads the guides file. Each line matches a segment in the first picture with one in the second:
//
//   left forearm: 150,140 120,80 -> 160,240 200,270   # The name and this comment are optional.
import ./geometry { Point, Segment }
import ./lines

// A guide may reach outside the picture, but the warp is computed in F32, which can't place a point
// much further away than this to a small part of a pixel.
const max_coordinate = 32768.0

// A shorter segment has no direction to speak of.
const min_length = 1.0

// The most that a length can lose as its coordinates are read. Each is rounded by up to a quarter
// of this, so the two ends can come closer by half of it in x and half in y.
const rounding = max_coordinate * F64.epsilon()

pub data Guide { name: Text, first: Segment, second: Segment }

pub table Problem | message: Str {
  bad_shape       | "expected NAME: X,Y X,Y -> X,Y X,Y"
  bad_number      | "a coordinate has to be a number from -32768 to 32768"
  too_short       | "a segment has to be at least one pixel long"
}

pub type Error = bad_line(number: Int, problem: Problem) | no_guides

Error is Shown {
  fn text(self) -> Text {
    match self {
      :bad_line(number, problem) => "line {number}: {problem.message}"
      :no_guides => "there are no guides in it"
    }
  }
}

pub fn parse(text: Str) -> List<Guide> {
  var guides = List<Guide>()
  for line in lines.with_content(text) {
    guide = parse_guide(line.text, "line {line.number}") catch problem {
      fail Error.bad_line(line.number, problem)
    }

    guides.push(guide)
  }

  if guides.is_empty() { fail Error.no_guides }
  guides
}

fn parse_guide(line: Str, default_name: Str) -> Guide {
  (name, segments) = if line.cut_last(':') is (before, some(after)) {
    (before.trim(), after)
  } else {
    ("", line)
  }

  if holds_guide(name) { fail Problem.bad_shape }
  (first, some(second)) = segments.cut_text("->") else fail Problem.bad_shape
  Guide {
    name: if name.is_empty() { default_name } else { name },
    first: parse_segment(first),
    second: parse_segment(second),
  }
}

// Of two guides on one line, the first would pass for the second's name. It's known by an arrow
// that follows a point.
fn holds_guide(name: Str) -> Bool {
  parts = name.split_text("->")
  parts[..parts.size - 1].any(part => part.words().last() is some(word) and is_point(word))
}

fn is_point(text: Str) -> Bool {
  _ = parse_point(text) catch _ { return false }
  true
}

fn parse_segment(text: Str) -> Segment {
  [start, end] = text.words().list() else fail Problem.bad_shape
  segment = Segment { start: parse_point(start), end: parse_point(end) }
  if segment.length() < min_length - rounding { fail Problem.too_short }
  segment
}

fn parse_point(text: Str) -> Point {
  (x, some(y)) = text.cut(',') else fail Problem.bad_shape
  Point { x: parse_coordinate(x), y: parse_coordinate(y) }
}

fn parse_coordinate(text: Str) -> F64 {
  if text.to_float() is some(number) and number.abs() <= max_coordinate { return number }
  fail Problem.bad_number
}
