fn pose_of(text: Str, time: F64) -> List<Segment> { pose_at(guides.parse(text), time) }

fn is_at(point: Point, x: F64, y: F64) -> Bool { point.minus(Point { x, y }).length() < 1e-6 }

test "a guide that doesn't turn slides and stretches steadily" {
  [guide] = pose_of("0,0 10,0 -> 8,4 58,4", 0.25) else panic("expected one guide")
  expect is_at(guide.start, 2.0, 1.0) and is_at(guide.end, 22.0, 1.0)
}

test "an arm keeps its length as it swings the shorter way round" {
  // It points left and a little up, and then left and a little down.
  expect is_at(pose_of("0,0 -4,-3 -> 0,0 -4,3", 0.5)[0].end, -5.0, 0.0)
  expect is_at(pose_of("0,0 3,-4 -> 0,0 3,4", 0.5)[0].end, 5.0, 0.0)
}

test "a guide that's reversed doesn't shrink to nothing" {
  expect pose_of("0,0 10,0 -> 10,0 0,0", 0.5)[0].length().is_near(10.0, 1e-9)
}

test "a forearm stays on the elbow, whichever way it was drawn" {
  upper_arm = "0,0 3,-4 -> 0,0 3,4"
  outward = pose_of("{upper_arm}\n3,-4 13,-4 -> 3,4 13,4", 0.5)[1]
  expect is_at(outward.start, 5.0, 0.0) and is_at(outward.end, 15.0, 0.0)
  inward = pose_of("{upper_arm}\n13,-4 3,-4 -> 13,4 3,4", 0.5)[1]
  expect is_at(inward.start, 15.0, 0.0) and is_at(inward.end, 5.0, 0.0)
}

test "a forearm follows the upper arm round, even past half a turn" {
  forearm = pose_of("0,0 3,-4 -> 0,0 3,4\n3,-4 0,-8 -> 3,4 0,8", 0.5)[1]
  expect is_at(forearm.end, 10.0, 0.0)
}

test "a hem between two placed ends joins them" {
  pose = pose_of("0,0 -3,9 -> 0,0 -9,3\n4,0 7,9 -> 4,0 9,9\n-3,9 7,9 -> -9,3 9,9", 0.3)
  expect pose[2] == Segment { start: pose[0].end, end: pose[1].end }
}

test "a planted foot stays on the floor, and the hip swings about it" {
  leg = "leg: 60,100 128,200 -> 196,100 128,200"
  floor = "floor: 128,200 250,200 -> 128,200 250,200"
  pose = pose_of("{leg}\n{floor}", 0.5)
  expect is_at(pose[1].start, 128.0, 200.0) and is_at(pose[1].end, 250.0, 200.0)
  expect is_at(pose[0].end, 128.0, 200.0) and is_at(pose[0].start, 128.0, 79.070268)
  expect pose_of("{floor}\n{leg}", 0.5) == pose.reversed() and pose_of(leg, 0.5) == [pose[0]]
}

// With so few places, generated guides often share an end.
type Place = Int where 0 <= it < 4

fn point_at(place: Place) -> Point { Point { x: F64(place % 2 * 30), y: F64(place / 2 * 20) } }

fn guides_among(ends: [[Place; 4]]) -> List<Guide> {
  ends.filter(places => places[0] != places[1] and places[2] != places[3]).map(places => {
    Guide {
      name: "",
      first: Segment { start: point_at(places[0]), end: point_at(places[1]) },
      second: Segment { start: point_at(places[2]), end: point_at(places[3]) },
    }
  })
}

test "the guides start in the first pose and end in the second" (ends: List<[Place; 4]>) {
  all = guides_among(ends)
  for time in [0.0, 1.0] {
    for i, now in pose_at(all, time) {
      drawn = if time == 0.0 { all[i].first } else { all[i].second }
      expect is_at(now.start, drawn.start.x, drawn.start.y)
      expect is_at(now.end, drawn.end.x, drawn.end.y)
    }
  }
}

// The angle from one direction to another, the shorter way round.
fn angle_between(from: Point, to: Point) -> F64 { from.cross(to).atan2(from.dot(to)) }

test "a guide with one still end swings about it, or joins it to an end that's been placed" (
  ends: List<[Place; 4]>,
) {
  all = guides_among(ends)
  var placed = List<(End, Point)>()
  for i, now in pose_at(all, 0.25) {
    start = (End { first: all[i].first.start, second: all[i].second.start }, now.start)
    end = (End { first: all[i].first.end, second: all[i].second.end }, now.end)
    for ((pivot, pivot_now), (tip, tip_now)) in [(start, end), (end, start)] {
      if pivot.first != pivot.second { continue }
      expect pivot_now == pivot.first
      if placed.first_where(((earlier, _)) => earlier == tip) is some((_, place)) {
        expect tip_now == place
        continue
      }

      // No two of these places are half a turn apart.
      [from, to, span] = [tip.first, tip.second, tip_now].map(point => point.minus(pivot_now))
        else panic("there are three")
      expect span.length().is_near(0.75 * from.length() + 0.25 * to.length(), 1e-9)
      expect (angle_between(from, span) - 0.25 * angle_between(from, to)).abs() < 1e-9
    }

    placed.extend([start, end])
  }
}
