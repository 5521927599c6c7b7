// Says where each point of a frame comes from in the two pictures (Beier and Neely, 1992).
//
// Each guide proposes a source: the point that's as far along the guide in the picture, and as far
// to its side. The proposals are averaged, with a weight of length / (1 + distance)^4 for each.
// With the more usual square, a long guide on a skirt drags a distant hand out of shape.
import ./geometry { Point, Segment }
import ./guides { Guide }
import ./motion

// How many points are computed side by side.
pub const lanes = 16

// A guide that joins two moving ends can shrink until it has no direction. It's left out then.
const min_length = 1e-3

// The step from a point of the frame to its source in one picture, in pixels.
pub data Offset { x: F32, y: F32 }

// The steps to a point's sources: x and y in the first picture, and then in the second.
pub type Offsets = [F32; 4]

// A guide's proposal is linear in a point's distances along the guide and to its side.
data Proposal { at_start: Offset, along: Offset, aside: Offset }

// A guide at one time, with all that doesn't depend on the point worked out.
data Pull { start: Offset, direction: Offset, length: F32, first: Proposal, second: Proposal }

// After the guides' pulls come blank ones, to fill the last three and to make three more. A blank
// has no weight, and so changes no sum. `pose` is where the guides are.
pub type Field { pulls: List<Pull>, pub readonly pose: List<Segment> }
  claim @pulls.size % 3 == 0

const zero = Offset { x: 0.0, y: 0.0 }
const no_proposal = Proposal { at_start: zero, along: zero, aside: zero }

const blank = Pull {
  start: zero,
  direction: zero,
  length: 0.0,
  first: no_proposal,
  second: no_proposal,
}

// Makes the field for a time from 0 to 1.
pub fn Field.new(guides: [Guide], time: F64) -> Field {
  require not guides.is_empty()

  // The first guide swings or stays still, and so keeps a length, which leaves at least one pull.
  var pulls = List<Pull>()
  pose = motion.pose_at(guides, time)
  for i, now in pose {
    length = now.length()
    if length < min_length { continue }
    pulls.push(Pull {
      start: to_offset(now.start),
      direction: to_offset(now.span().divided_by(length)),
      length: F32(length),
      first: proposal(now, guides[i].first),
      second: proposal(now, guides[i].second),
    })
  }

  pulls.grow_to(pulls.size.round_up(3) + 3, blank)
  Field { pulls, pose }
}

fn to_offset(point: Point) -> Offset { Offset { x: F32(point.x), y: F32(point.y) } }

// Distances along the guide stretch with it, and distances to its side are kept.
fn proposal(now: Segment, drawn: Segment) -> Proposal {
  turn = drawn.span().divided_by(drawn.length()).minus(now.span().divided_by(now.length()))
  Proposal {
    at_start: to_offset(drawn.start.minus(now.start)),
    along: to_offset(drawn.span().minus(now.span()).divided_by(now.length())),
    aside: to_offset(Point { x: -turn.y, y: turn.x }),
  }
}

// The field at one point, worked out a guide at a time. The last three pulls are blank.
pub spec fn Field.at(self, x: F32, y: F32) -> Offsets {
  opaque

  sum = sum_of(@pulls, @pulls.size - 3, x, y)
  [
    sum.first.x / sum.total,
    sum.first.y / sum.total,
    sum.second.x / sum.total,
    sum.second.y / sum.total,
  ]
}

// The total of some pulls' weights at a point, and the weighted sums of their proposals.
spec data Sum { total: F32, first: Offset, second: Offset }

spec fn sum_of(pulls: [Pull], count: Int, x: F32, y: F32) -> Sum {
  if not 0 < count <= pulls.size { return Sum { total: 0.0, first: zero, second: zero } }
  pull = pulls[count - 1]
  sum_of(pulls, count - 1, x, y).plus(pull, pull.along(x, y), pull.aside(x, y), pull.weight(x, y))
}

spec fn Sum.plus(self, pull: Pull, along: F32, aside: F32, weight: F32) -> Sum {
  (first, second) = (pull.first.at(along, aside), pull.second.at(along, aside))
  Sum {
    total: @total + weight,
    first: Offset { x: @first.x + weight * first.x, y: @first.y + weight * first.y },
    second: Offset { x: @second.x + weight * second.x, y: @second.y + weight * second.y },
  }
}

spec fn Pull.along(self, x: F32, y: F32) -> F32 {
  (x - @start.x) * @direction.x + (y - @start.y) * @direction.y
}

spec fn Pull.aside(self, x: F32, y: F32) -> F32 {
  (y - @start.y) * @direction.x - (x - @start.x) * @direction.y
}

spec fn Pull.squared_distance(self, x: F32, y: F32) -> F32 {
  past_start = if @along(x, y) > 0.0 { @along(x, y) } else { 0.0 }
  beyond = @along(x, y) - (if past_start < @length { past_start } else { @length })
  beyond * beyond + @aside(x, y) * @aside(x, y)
}

spec fn Pull.weight(self, x: F32, y: F32) -> F32 {
  reach = 1.0 + @squared_distance(x, y).sqrt()
  @length / ((reach * reach) * (reach * reach))
}

// A number for each of the points that are computed side by side.
type Row = [F32; lanes]

// Where the points are, as seen from one guide. `pull` starts as the square of their distance from
// it, and becomes that distance and then their weight.
data Bearings { along: Row = [0.0; lanes], aside: Row = [0.0; lanes], pull: Row = [0.0; lanes] }

// The total of the weights, and the weighted sums of the four numbers that make up Offsets.
data Sums { total: Row = [0.0; lanes], parts: [Row; 4] = [[0.0; lanes]; 4] }

// How far the work on a guide has got.
spec type Stage = located | rooted | weighed

spec fn Bearings.are_at(self, stage: Stage, pull: Pull, xs: Row, ys: Row) -> Bool {
  every k in 0..lanes {
    squared = pull.squared_distance(xs[k], ys[k])
    so_far = match stage {
      :located => squared
      :rooted => squared.sqrt()
      :weighed => pull.weight(xs[k], ys[k])
    }

    identical(@along[k], pull.along(xs[k], ys[k]))
      and identical(@aside[k], pull.aside(xs[k], ys[k]))
      and identical(@pull[k], so_far)
  }
}

spec fn Sums.lane(self, k: Int) -> Sum {
  require 0 <= k < lanes

  Sum {
    total: @total[k],
    first: Offset { x: @parts[0][k], y: @parts[1][k] },
    second: Offset { x: @parts[2][k], y: @parts[3][k] },
  }
}

spec fn Sums.are_of(self, pulls: [Pull], count: Int, xs: Row, ys: Row) -> Bool {
  every k in 0..lanes { identical(@lane(k), sum_of(pulls, count, xs[k], ys[k])) }
}

// Adds the offsets at each of the points to `offsets`. A point gets the same answer in every lane.
pub simd fn Field.add_offsets(self, xs: [F32], ys: [F32], edit offsets: List<Offsets>) {
  require xs.size == ys.size, xs.size % lanes == 0, @pulls.size >= 6
  claim offsets.size == old offsets.size + xs.size
  claim every i in 0..old offsets.size { identical(offsets[i], (old offsets)[i]) }
  claim every i in 0..xs.size { identical(offsets[old offsets.size + i], @at(xs[i], ys[i])) }

  for done in 0..xs.size / lanes {
    invariant offsets.size == old offsets.size + done * lanes
    invariant every i in 0..done * lanes {
      identical(offsets[old offsets.size + i], @at(xs[i], ys[i]))
    }

    var row_xs = [F32(0); lanes], row_ys = [F32(0); lanes]
    for k in 0..lanes {
      (row_xs[k], row_ys[k]) = (xs[done * lanes + k], ys[done * lanes + k])
    }

    offsets.extend(@sum_up(row_xs, row_ys).averages())
  }
}

// A guide's square root and division each take a long time to come. So three guides are under way
// at once, each a step behind the next.
inline fn Field.sum_up(self, xs: Row, ys: Row) -> Sums {
  require @pulls.size >= 6
  claim result.are_of(@pulls, @pulls.size - 3, xs, ys)

  var a = @pulls[0].locate(xs, ys), b = @pulls[1].locate(xs, ys), c = @pulls[2].locate(xs, ys)
  var sums = Sums {}
  a.take_root()
  b.take_root()
  a.weigh(@pulls[0])
  for round in 0..@pulls.size / 3 - 1 {
    invariant is_under_way(@pulls, 3 * round, xs, ys, a, b, c, sums)

    advance(@pulls, 3 * round, xs, ys, edit a, edit b, edit c, edit sums)
    advance(@pulls, 3 * round + 1, xs, ys, edit b, edit c, edit a, edit sums)
    advance(@pulls, 3 * round + 2, xs, ys, edit c, edit a, edit b, edit sums)
  }

  sums
}

spec fn is_under_way(
  pulls: [Pull],
  done: Int,
  xs: Row,
  ys: Row,
  first: Bearings,
  second: Bearings,
  third: Bearings,
  sums: Sums,
) -> Bool {
  0 <= done
    and done + 3 <= pulls.size
    and sums.are_of(pulls, done, xs, ys)
    and first.are_at(:weighed, pulls[done], xs, ys)
    and second.are_at(:rooted, pulls[done + 1], xs, ys)
    and third.are_at(:located, pulls[done + 2], xs, ys)
}

// Finishes the first pull that isn't done, takes the next two a step on, and starts another.
inline fn advance(
  pulls: [Pull],
  done: Int,
  xs: Row,
  ys: Row,
  edit first: Bearings,
  edit second: Bearings,
  edit third: Bearings,
  edit sums: Sums,
) {
  proved require is_under_way(pulls, done, xs, ys, first, second, third, sums)
  claim is_under_way(pulls, done + 1, xs, ys, second, third, first, sums)

  sums.add(pulls[done], first)
  second.weigh(pulls[done + 1])
  first = pulls[done + 3].locate(xs, ys)
  third.take_root()
}

inline fn Sums.averages(self) -> [Offsets; lanes] {
  claim every k in 0..lanes {
    every part in 0..4 { identical(result[k][part], @parts[part][k] / @total[k]) }
  }

  var parts = copy @parts
  for part in 0..4 {
    for k in 0..lanes { parts[part][k] /= @total[k] }
  }

  var row = [[F32(0); 4]; lanes]
  for k in 0..4 * lanes { row[k / 4][k % 4] = parts[k % 4][k / 4] }
  row
}

inline fn Pull.locate(self, xs: Row, ys: Row) -> Bearings {
  var bearings = Bearings {}
  for k in 0..lanes {
    (x, y) = (xs[k] - @start.x, ys[k] - @start.y)
    along = x * @direction.x + y * @direction.y
    aside = y * @direction.x - x * @direction.y
    past_start = if along > 0.0 { along } else { 0.0 }
    beyond = along - (if past_start < @length { past_start } else { @length })
    (bearings.along[k], bearings.aside[k]) = (along, aside)
    bearings.pull[k] = beyond * beyond + aside * aside
  }

  bearings
}

inline fn Bearings.take_root(edit self) {
  for k in 0..lanes { @pull[k] = @pull[k].sqrt() }
}

inline fn Bearings.weigh(edit self, pull: Pull) {
  for k in 0..lanes {
    reach = 1.0 + @pull[k]
    @pull[k] = pull.length / ((reach * reach) * (reach * reach))
  }
}

inline fn Sums.add(edit self, pull: Pull, bearings: Bearings) {
  claim every k in 0..lanes {
    identical(
      @lane(k),
      (old self).lane(k).plus(pull, bearings.along[k], bearings.aside[k], bearings.pull[k]),
    )
  }

  for k in 0..lanes {
    invariant every i in k..lanes { identical(@lane(i), (old self).lane(i)) }

    weight = bearings.pull[k]
    first = pull.first.at(bearings.along[k], bearings.aside[k])
    second = pull.second.at(bearings.along[k], bearings.aside[k])
    @total[k] += weight
    @parts[0][k] += weight * first.x
    @parts[1][k] += weight * first.y
    @parts[2][k] += weight * second.x
    @parts[3][k] += weight * second.y
  }
}

inline fn Proposal.at(self, along: F32, aside: F32) -> Offset {
  Offset {
    x: @at_start.x + along * @along.x + aside * @aside.x,
    y: @at_start.y + along * @along.y + aside * @aside.y,
  }
}
