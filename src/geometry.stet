// Points and line segments, in pixels. x grows to the right and y grows downward, and the center of
// the top left pixel is (0, 0).

pub data Point { x: F64, y: F64 }
pub data Segment { start: Point, end: Point }

pub fn Point.plus(self, other: Point) -> Point { Point { x: @x + other.x, y: @y + other.y } }
pub fn Point.minus(self, other: Point) -> Point { Point { x: @x - other.x, y: @y - other.y } }
pub fn Point.divided_by(self, n: F64) -> Point { Point { x: @x / n, y: @y / n } }
pub fn Point.dot(self, other: Point) -> F64 { @x * other.x + @y * other.y }
pub fn Point.cross(self, other: Point) -> F64 { @x * other.y - @y * other.x }
pub fn Point.length(self) -> F64 { @dot(self).sqrt() }

// The vector from the segment's start to its end.
pub fn Segment.span(self) -> Point { @end.minus(@start) }
pub fn Segment.length(self) -> F64 { @span().length() }

pub fn Segment.distance_to(self, point: Point) -> F64 {
  from_start = point.minus(@start)
  along = from_start.dot(@span())
  if along <= 0.0 { return from_start.length() }
  if along >= @span().dot(@span()) { return point.minus(@end).length() }
  from_start.cross(@span()).abs() / @length()
}

// The number that's `time` of the way from `first` to `second`, for a time from 0 to 1.
pub fn mix(first: F64, second: F64, time: F64) -> F64 { first + (second - first) * time }
