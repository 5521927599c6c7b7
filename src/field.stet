// Says where each point of a frame comes from in the two pictures (Beier and Neely, 1992).
//
// Each guide proposes a source: the point that's as far along the guide in the picture, and as far
// to its side. The proposals are averaged, with a weight of length / (1 + distance)^4 for each.
// With the more usual square, a long guide on a skirt drags a distant hand out of shape.
import ./geometry { Point, Segment }
import ./guides { Guide }
import ./motion

// How many points are computed side by side. Splitting a cell calls for just this many new ones.
pub const lanes = 16

// A guide that joins two moving ends can shrink until it has no direction. It's left out then.
const min_length = 1e-3

// The step from a point of the frame to its source in one picture, in pixels.
pub data Offset { x: F32, y: F32 }
pub data Offsets { first: Offset, second: Offset }

// A guide's proposal is linear in a point's distances along the guide and to its side.
data Proposal { at_start: Offset, along: Offset, aside: Offset }

// A guide at one time, with all that doesn't depend on the point worked out.
data Pull { start: Offset, direction: Offset, length: F32, first: Proposal, second: Proposal }

pub type Field { pulls: List<Pull> }

// Makes the field for a time from 0 to 1.
pub fn Field.new(guides: [Guide], time: F64) -> Field {
  require not guides.is_empty()

  // The first guide always swings and so keeps a length, which leaves at least one pull.
  var pulls = List<Pull>()
  for i, now in motion.pose_at(guides, time) {
    length = now.length()
    if length < min_length { continue }
    pulls.push(Pull {
      start: to_offset(now.start),
      direction: to_offset(now.span().divided_by(length)),
      length: F32(length),
      first: proposal(now, guides[i].first),
      second: proposal(now, guides[i].second),
    })
  }

  Field { pulls }
}

fn to_offset(point: Point) -> Offset { Offset { x: F32(point.x), y: F32(point.y) } }

// Distances along the guide stretch with it, and distances to its side are kept.
fn proposal(now: Segment, drawn: Segment) -> Proposal {
  turn = drawn.span().divided_by(drawn.length()).minus(now.span().divided_by(now.length()))
  Proposal {
    at_start: to_offset(drawn.start.minus(now.start)),
    along: to_offset(drawn.span().minus(now.span()).divided_by(now.length())),
    aside: to_offset(Point { x: -turn.y, y: turn.x }),
  }
}

inline fn Proposal.at(self, along: F32, aside: F32) -> Offset {
  Offset {
    x: @at_start.x + along * @along.x + aside * @aside.x,
    y: @at_start.y + along * @along.y + aside * @aside.y,
  }
}

// Returns the offsets at each of the points. A point gets the same answer in every lane.
pub simd fn Field.at(self, xs: [F32; lanes], ys: [F32; lanes]) -> [Offsets; lanes] {
  var total = [F32(0); lanes]
  var first_x = [F32(0); lanes], first_y = [F32(0); lanes]
  var second_x = [F32(0); lanes], second_y = [F32(0); lanes]
  for pull in @pulls {
    for k in 0..lanes {
      x = xs[k] - pull.start.x
      y = ys[k] - pull.start.y
      along = x * pull.direction.x + y * pull.direction.y
      aside = y * pull.direction.x - x * pull.direction.y
      beyond = if along < 0.0 {
        along
      } else if along > pull.length {
        along - pull.length
      } else {
        0.0
      }

      reach = 1.0 + (beyond * beyond + aside * aside).sqrt()
      weight = pull.length / ((reach * reach) * (reach * reach))
      first = pull.first.at(along, aside)
      second = pull.second.at(along, aside)
      total[k] += weight
      first_x[k] += weight * first.x
      first_y[k] += weight * first.y
      second_x[k] += weight * second.x
      second_y[k] += weight * second.y
    }
  }

  for k in 0..lanes {
    first_x[k] /= total[k]
    first_y[k] /= total[k]
    second_x[k] /= total[k]
    second_y[k] /= total[k]
  }

  var offsets = [Offsets.zero(); lanes]
  for k in 0..lanes {
    offsets[k] = Offsets {
      first: Offset { x: first_x[k], y: first_y[k] },
      second: Offset { x: second_x[k], y: second_y[k] },
    }
  }

  offsets
}

pub fn Offsets.zero() -> Offsets {
  Offsets { first: Offset { x: 0.0, y: 0.0 }, second: Offset { x: 0.0, y: 0.0 } }
}

pub fn Offsets.halfway_to(self, other: Offsets) -> Offsets {
  Offsets { first: @first.halfway_to(other.first), second: @second.halfway_to(other.second) }
}

fn Offset.halfway_to(self, other: Offset) -> Offset {
  Offset { x: (@x + other.x) * 0.5, y: (@y + other.y) * 0.5 }
}

// Whether the sources are no further apart than `distance`, in both pictures.
pub fn Offsets.is_within(self, distance: F32, other: Offsets) -> Bool {
  @first.is_within(distance, other.first) and @second.is_within(distance, other.second)
}

fn Offset.is_within(self, distance: F32, other: Offset) -> Bool {
  (x, y) = (@x - other.x, @y - other.y)
  x * x + y * y <= distance * distance
}

pub fn Offsets.plus(self, other: Offsets) -> Offsets {
  Offsets { first: @first.plus(other.first), second: @second.plus(other.second) }
}

fn Offset.plus(self, other: Offset) -> Offset { Offset { x: @x + other.x, y: @y + other.y } }

// The step that covers `fraction` of the way to `other`.
pub fn Offsets.step_to(self, other: Offsets, fraction: F32) -> Offsets {
  Offsets {
    first: @first.step_to(other.first, fraction),
    second: @second.step_to(other.second, fraction),
  }
}

fn Offset.step_to(self, other: Offset, fraction: F32) -> Offset {
  Offset { x: (other.x - @x) * fraction, y: (other.y - @y) * fraction }
}

pub fn Offsets.times(self, n: F32) -> Offsets {
  Offsets { first: @first.times(n), second: @second.times(n) }
}

fn Offset.times(self, n: F32) -> Offset { Offset { x: @x * n, y: @y * n } }
