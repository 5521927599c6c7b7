// Says where each point of a frame comes from in the two pictures (Beier and Neely, 1992).
//
// Each guide proposes a source: the point that's as far along the guide in the picture, and as far
// to its side. The proposals are averaged, with a weight of length / (1 + distance)^4 for each.
// With the more usual square, a long guide on a skirt drags a distant hand out of shape.
import ./geometry { Point, Segment }
import ./guides { Guide }
import ./motion

// How many points are computed side by side.
pub const lanes = 16

// A guide that joins two moving ends can shrink until it has no direction. It's left out then.
const min_length = 1e-3

// The step from a point of the frame to its source in one picture, in pixels.
pub data Offset { x: F32, y: F32 }

// The steps to a point's sources: x and y in the first picture, and then in the second.
pub type Offsets = [F32; 4]

// A guide's proposal is linear in a point's distances along the guide and to its side.
data Proposal { at_start: Offset, along: Offset, aside: Offset }

// A guide at one time, with all that doesn't depend on the point worked out.
data Pull { start: Offset, direction: Offset, length: F32, first: Proposal, second: Proposal }

pub type Field { pulls: List<Pull> }

// Makes the field for a time from 0 to 1.
pub fn Field.new(guides: [Guide], time: F64) -> Field {
  require not guides.is_empty()

  // The first guide always swings and so keeps a length, which leaves at least one pull.
  var pulls = List<Pull>()
  for i, now in motion.pose_at(guides, time) {
    length = now.length()
    if length < min_length { continue }
    pulls.push(Pull {
      start: to_offset(now.start),
      direction: to_offset(now.span().divided_by(length)),
      length: F32(length),
      first: proposal(now, guides[i].first),
      second: proposal(now, guides[i].second),
    })
  }

  Field { pulls }
}

fn to_offset(point: Point) -> Offset { Offset { x: F32(point.x), y: F32(point.y) } }

// Distances along the guide stretch with it, and distances to its side are kept.
fn proposal(now: Segment, drawn: Segment) -> Proposal {
  turn = drawn.span().divided_by(drawn.length()).minus(now.span().divided_by(now.length()))
  Proposal {
    at_start: to_offset(drawn.start.minus(now.start)),
    along: to_offset(drawn.span().minus(now.span()).divided_by(now.length())),
    aside: to_offset(Point { x: -turn.y, y: turn.x }),
  }
}

// A number for each of the points that are computed side by side.
type Row = [F32; lanes]

// Where the points are, as seen from one guide.
data Places { along: Row, aside: Row, distance: Row }

// Their Places fit in a quarter of the fastest cache.
const pulls_at_once = 64

// Adds the offsets at each of the points to `offsets`. A point gets the same answer in every lane.
//
// One loop would have to wait for a square root and then for a division. Two loops wait for only
// one each, and so the processor can overlap more guides.
pub simd fn Field.add_offsets(self, xs: [F32], ys: [F32], edit offsets: List<Offsets>) {
  require xs.size == ys.size, xs.size % lanes == 0

  zeros = [F32(0); lanes]
  var places = [Places { along: zeros, aside: zeros, distance: zeros }; pulls_at_once]
  for at in 0..xs.size by lanes {
    var row_xs = copy zeros, row_ys = copy zeros, total = copy zeros, sums = [zeros; 4]
    for k in 0..lanes { (row_xs[k], row_ys[k]) = (xs[at + k], ys[at + k]) }
    for first in 0..@pulls.size by pulls_at_once {
      pulls = @pulls[first..min(first + pulls_at_once, @pulls.size)]
      for i, pull in pulls { pull.locate(row_xs, row_ys, edit places[i]) }
      for i, pull in pulls { pull.propose(places[i], edit total, edit sums) }
    }

    for part in 0..4 {
      for k in 0..lanes { sums[part][k] /= total[k] }
    }

    var row = [[F32(0); 4]; lanes]
    for k in 0..4 * lanes { row[k / 4][k % 4] = sums[k % 4][k / 4] }
    offsets.extend(row)
  }
}

inline fn Pull.locate(self, xs: Row, ys: Row, edit places: Places) {
  Pull { start, direction, length, .. } = self
  for k in 0..lanes {
    (x, y) = (xs[k] - start.x, ys[k] - start.y)
    along = x * direction.x + y * direction.y
    aside = y * direction.x - x * direction.y
    past_start = if along > 0.0 { along } else { 0.0 }
    beyond = along - (if past_start < length { past_start } else { length })
    (places.along[k], places.aside[k]) = (along, aside)
    places.distance[k] = (beyond * beyond + aside * aside).sqrt()
  }
}

inline fn Pull.propose(self, places: Places, edit total: Row, edit sums: [Row; 4]) {
  for k in 0..lanes {
    reach = 1.0 + places.distance[k]
    weight = @length / ((reach * reach) * (reach * reach))
    first = @first.at(places.along[k], places.aside[k])
    second = @second.at(places.along[k], places.aside[k])
    total[k] += weight
    sums[0][k] += weight * first.x
    sums[1][k] += weight * first.y
    sums[2][k] += weight * second.x
    sums[3][k] += weight * second.y
  }
}

inline fn Proposal.at(self, along: F32, aside: F32) -> Offset {
  Offset {
    x: @at_start.x + along * @along.x + aside * @aside.x,
    y: @at_start.y + along * @along.y + aside * @aside.y,
  }
}

pub inline fn halfway(a: Offsets, b: Offsets) -> Offsets {
  var middle = [F32(0); 4]
  for k in 0..4 { middle[k] = (a[k] + b[k]) * 0.5 }
  middle
}

// Whether the sources are no further apart than `distance`, in both pictures.
pub inline fn are_within(distance: F32, a: Offsets, b: Offsets) -> Bool {
  var squares = [F32(0); 4], near = 0
  for k in 0..4 { squares[k] = (a[k] - b[k]) * (a[k] - b[k]) }
  for k in 0..4 {
    near |= if squares[k] + squares[k ^ 1] <= distance * distance { 1 << k } else { 0 }
  }

  near == 15
}
