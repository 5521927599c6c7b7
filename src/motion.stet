// Moves the guides from the first pose to the second.
//
// If both ends of a guide slid straight to their new places, an arm that swings would shrink on the
// way. So only one end slides, and the guide turns about it. Ends that meet in both pictures are a
// joint, and stay together, so a forearm hangs from the elbow wherever the upper arm has taken it.
// An end that's the same in both pictures is planted, like a foot that the leg swings about.
import math { tau }
import ./geometry { Point, Segment, mix }
import ./guides { Guide }

// One end of a guide, in each picture.
data End { first: Point, second: Point }

// An end that has been placed. `turn` is the whole angle of the swing that carries it, in radians.
data Joint { end: End, now: Point, turn: F64 }

// Returns where each guide is at a time from 0 (the first pose) to 1 (the second).
pub fn pose_at(guides: [Guide], time: F64) -> List<Segment> {
  claim result.size == guides.size

  // An end that's the same in both pictures never moves, whatever the order of the guides.
  claim every i in 0..guides.size {
    Guide { first, second, .. } = guides[i]
    (first.start != second.start or result[i].start == first.start)
      and (first.end != second.end or result[i].end == first.end)
  }

  var joints = List<Joint>(), pose = List<Segment>()
  for guide in guides {
    start = End { first: guide.first.start, second: guide.second.start }
    end = End { first: guide.first.end, second: guide.second.end }
    (start_joint, end_joint) = match (find_joint(joints, start), find_joint(joints, end)) {
      (some(a), some(b)) => (a, b)
      (some(a), none) => (a, swing(a, end, time))
      (none, some(b)) => (swing(b, start, time), b)
      (none, none) => (slide(start, time), swing(slide(start, time), end, time))
    }

    joints.extend([start_joint, end_joint])
    pose.push(Segment { start: start_joint.now, end: end_joint.now })
  }

  pose
}

// An end that's the same in both pictures counts as placed before any guide.
fn find_joint(joints: [Joint], end: End) -> Joint? {
  if end.first == end.second { return Joint { end, now: end.first, turn: 0.0 } }
  joints.first_where(joint => joint.end == end)
}

fn slide(end: End, time: F64) -> Joint {
  x = mix(end.first.x, end.second.x, time)
  y = mix(end.first.y, end.second.y, time)
  Joint { end, now: Point { x, y }, turn: 0.0 }
}

// Places an end by turning about the pivot at a steady rate, while the length changes steadily.
fn swing(pivot: Joint, end: End, time: F64) -> Joint {
  first = end.first.minus(pivot.end.first)
  second = end.second.minus(pivot.end.second)
  first_angle = first.y.atan2(first.x)

  // Of the two ways round, this takes the one that bends the pivot less.
  either_turn = second.y.atan2(second.x) - first_angle
  turn = either_turn - tau * ((either_turn - pivot.turn) / tau).round()

  angle = first_angle + turn * time
  length = mix(first.length(), second.length(), time)
  now = pivot.now.plus(Point { x: length * angle.cos(), y: length * angle.sin() })
  Joint { end, now, turn }
}
