import ./plain { Coordinate, Scene }

fn offsets_at(text: Str, time: F64, x: F32, y: F32) -> Offsets {
  plain.offsets_at(Field(guides.parse(text), time), x, y)
}

fn is_near(offset: [F32], x: F32, y: F32) -> Bool { (offset[0] - x).hypot(offset[1] - y) < 1e-3 }

test "one sliding guide carries the whole picture" {
  offsets = offsets_at("0,0 10,0 -> 8,4 18,4", 0.25, 500.0, -70.0)
  expect is_near(offsets[..2], -2.0, -1.0) and is_near(offsets[2..], 6.0, 3.0)
}

test "a guide that turns and doubles stretches what's along it, and not what's beside it" {
  // The point is at the guide's tip, and 3 to its side.
  offsets = offsets_at("0,0 10,0 -> 0,0 0,20", 0.0, 10.0, 3.0)
  expect is_near(offsets[..2], 0.0, 0.0) and is_near(offsets[2..], -13.0, 17.0)
}

test "a guide that shrinks to nothing between two joints is left out" {
  legs = "0,0 0,9 -> 8,0 8,9\n8,0 8,9 -> 0,0 0,9"
  expect offsets_at("{legs}\n0,0 8,0 -> 8,0 0,0", 0.5, 1.0, 2.0) == offsets_at(legs, 0.5, 1.0, 2.0)
}

test "the most extreme guides still give finite offsets" {
  extreme = "-32768,-32768 32768,32768 -> 0,0 1,0\n9,9 9,10 -> 32768,-32768 -32768,32768"
  offsets = offsets_at(extreme, each(0.0, 1e-4, 0.5, 1.0), 8192.0, 0.0)
  expect offsets.all(offset => offset.is_finite())
}

test "every lane agrees with the paper's formulas" (
  scene: Scene,
  xs: [Coordinate; lanes],
  ys: [Coordinate; lanes],
) {
  all = scene.guides()
  var lane_xs = [F32(0); lanes], lane_ys = [F32(0); lanes]
  for k in 0..lanes { (lane_xs[k], lane_ys[k]) = (F32(xs[k]), F32(ys[k])) }
  var offsets = List<Offsets>()
  Field(all, scene.time()).add_offsets(lane_xs, lane_ys, edit offsets)
  for k in 0..lanes {
    point = Point { x: F64(xs[k]), y: F64(ys[k]) }
    exact = plain.sources(all, scene.time(), point)
    expect plain.distance(plain.sources_by(offsets[k], point), exact) < plain.rounding
  }
}

// The same sums, a point and a guide at a time.
fn Field.plain_at(self, point_x: F32, point_y: F32) -> List<F32> {
  var total = F32(0), sums = [F32(0); 4]
  for pull in @pulls.filter(pull => pull != blank) {
    (x, y) = (point_x - pull.start.x, point_y - pull.start.y)
    along = x * pull.direction.x + y * pull.direction.y
    aside = y * pull.direction.x - x * pull.direction.y
    beyond = if along < 0.0 {
      along
    } else if along > pull.length {
      along - pull.length
    } else {
      0.0
    }

    reach = 1.0 + (beyond * beyond + aside * aside).sqrt()
    weight = pull.length / ((reach * reach) * (reach * reach))
    (first, second) = (pull.first.at(along, aside), pull.second.at(along, aside))
    total += weight
    for i, proposed in [first.x, first.y, second.x, second.y] { sums[i] += weight * proposed }
  }

  sums.map(sum => sum / total)
}

test "any number of guides gives exactly the plain sums" {
  lines = List.filled_by(
    each(1, 2, 3, 4, 63, 64, 65, 129),
    i => "{i},{i % 7} {2 * i},9 -> 3,{i} {i % 5},-4",
  )
  field = Field(guides.parse(lines.join("\n")), 0.3)
  xs = List.filled_by(2 * lanes, i => F32(5 * i))
  var offsets = List<Offsets>()
  field.add_offsets(xs, xs.reversed(), edit offsets)
  for i, at in offsets {
    expect field.plain_at(xs[i], xs[xs.size - 1 - i]) == at.list()
  }
}
