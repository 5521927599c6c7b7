// Says where each point of a frame comes from in the two pictures (Beier and Neely, 1992).
//
// Each guide proposes a source: the point that's as far along the guide in the picture, and as far
// to its side. The proposals are averaged, with a weight of length / (1 + distance)^4 for each.
// With the more usual square, a long guide on a skirt drags a distant hand out of shape.
import ./geometry { Point, Segment }
import ./guides { Guide }
import ./motion

// How many points are computed side by side.
pub const lanes = 16

// A guide that joins two moving ends can shrink until it has no direction. It's left out then.
const min_length = 1e-3

// The step from a point of the frame to its source in one picture, in pixels.
pub data Offset { x: F32, y: F32 }

// The steps to a point's sources: x and y in the first picture, and then in the second.
pub type Offsets = [F32; 4]

// A guide's proposal is linear in a point's distances along the guide and to its side.
data Proposal { at_start: Offset, along: Offset, aside: Offset }

// A guide at one time, with all that doesn't depend on the point worked out.
data Pull { start: Offset, direction: Offset, length: F32, first: Proposal, second: Proposal }

// After the guides' pulls come blank ones, to fill the last three and to make three more. A blank
// has no weight, and so changes no sum.
pub type Field { pulls: List<Pull> }

const zero = Offset { x: 0.0, y: 0.0 }
const no_proposal = Proposal { at_start: zero, along: zero, aside: zero }

const blank = Pull {
  start: zero,
  direction: zero,
  length: 0.0,
  first: no_proposal,
  second: no_proposal,
}

// Makes the field for a time from 0 to 1.
pub fn Field.new(guides: [Guide], time: F64) -> Field {
  require not guides.is_empty()

  // The first guide always swings and so keeps a length, which leaves at least one pull.
  var pulls = List<Pull>()
  for i, now in motion.pose_at(guides, time) {
    length = now.length()
    if length < min_length { continue }
    pulls.push(Pull {
      start: to_offset(now.start),
      direction: to_offset(now.span().divided_by(length)),
      length: F32(length),
      first: proposal(now, guides[i].first),
      second: proposal(now, guides[i].second),
    })
  }

  pulls.grow_to(pulls.size.round_up(3) + 3, blank)
  Field { pulls }
}

fn to_offset(point: Point) -> Offset { Offset { x: F32(point.x), y: F32(point.y) } }

// Distances along the guide stretch with it, and distances to its side are kept.
fn proposal(now: Segment, drawn: Segment) -> Proposal {
  turn = drawn.span().divided_by(drawn.length()).minus(now.span().divided_by(now.length()))
  Proposal {
    at_start: to_offset(drawn.start.minus(now.start)),
    along: to_offset(drawn.span().minus(now.span()).divided_by(now.length())),
    aside: to_offset(Point { x: -turn.y, y: turn.x }),
  }
}

// A number for each of the points that are computed side by side.
type Row = [F32; lanes]

// Where the points are, as seen from one guide. `pull` starts as the square of their distance from
// it, and becomes that distance and then their weight.
data Places { along: Row = [0.0; lanes], aside: Row = [0.0; lanes], pull: Row = [0.0; lanes] }

// The total of the weights, and the weighted sums of the four numbers that make up Offsets.
data Sums { total: Row = [0.0; lanes], parts: [Row; 4] = [[0.0; lanes]; 4] }

// Adds the offsets at each of the points to `offsets`. A point gets the same answer in every lane.
//
// A guide's square root and division each take a long time to come. So three guides are under way
// at once, each a step behind the next.
pub simd fn Field.add_offsets(self, xs: [F32], ys: [F32], edit offsets: List<Offsets>) {
  require xs.size == ys.size, xs.size % lanes == 0, @pulls.size >= 6

  for at in 0..xs.size by lanes {
    var row_xs = [F32(0); lanes], row_ys = [F32(0); lanes], sums = Sums {}
    for k in 0..lanes { (row_xs[k], row_ys[k]) = (xs[at + k], ys[at + k]) }

    var a = @pulls[0].locate(row_xs, row_ys), b = @pulls[1].locate(row_xs, row_ys)
    var c = @pulls[2].locate(row_xs, row_ys)
    a.take_root()
    b.take_root()
    a.weigh(@pulls[0])
    for first in 0..@pulls.size - 5 by 3 {
      pulls = @pulls[first..first + 6]
      advance(pulls[0..4], row_xs, row_ys, edit a, edit b, edit c, edit sums)
      advance(pulls[1..5], row_xs, row_ys, edit b, edit c, edit a, edit sums)
      advance(pulls[2..6], row_xs, row_ys, edit c, edit a, edit b, edit sums)
    }

    for part in 0..4 {
      for k in 0..lanes { sums.parts[part][k] /= sums.total[k] }
    }

    var row = [[F32(0); 4]; lanes]
    for k in 0..4 * lanes { row[k / 4][k % 4] = sums.parts[k % 4][k / 4] }
    offsets.extend(row)
  }
}

// Finishes the first of four pulls, takes the next two a step on, and starts the last.
inline fn advance(
  pulls: [Pull],
  xs: Row,
  ys: Row,
  edit first: Places,
  edit second: Places,
  edit third: Places,
  edit sums: Sums,
) {
  sums.add(pulls[0], first)
  second.weigh(pulls[1])
  first = pulls[3].locate(xs, ys)
  third.take_root()
}

inline fn Pull.locate(self, xs: Row, ys: Row) -> Places {
  var places = Places {}
  for k in 0..lanes {
    (x, y) = (xs[k] - @start.x, ys[k] - @start.y)
    along = x * @direction.x + y * @direction.y
    aside = y * @direction.x - x * @direction.y
    past_start = if along > 0.0 { along } else { 0.0 }
    beyond = along - (if past_start < @length { past_start } else { @length })
    (places.along[k], places.aside[k]) = (along, aside)
    places.pull[k] = beyond * beyond + aside * aside
  }

  places
}

inline fn Places.take_root(edit self) {
  for k in 0..lanes { @pull[k] = @pull[k].sqrt() }
}

inline fn Places.weigh(edit self, pull: Pull) {
  for k in 0..lanes {
    reach = 1.0 + @pull[k]
    @pull[k] = pull.length / ((reach * reach) * (reach * reach))
  }
}

inline fn Sums.add(edit self, pull: Pull, places: Places) {
  for k in 0..lanes {
    weight = places.pull[k]
    first = pull.first.at(places.along[k], places.aside[k])
    second = pull.second.at(places.along[k], places.aside[k])
    @total[k] += weight
    @parts[0][k] += weight * first.x
    @parts[1][k] += weight * first.y
    @parts[2][k] += weight * second.x
    @parts[3][k] += weight * second.y
  }
}

inline fn Proposal.at(self, along: F32, aside: F32) -> Offset {
  Offset {
    x: @at_start.x + along * @along.x + aside * @aside.x,
    y: @at_start.y + along * @along.y + aside * @aside.y,
  }
}
