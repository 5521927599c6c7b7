fn segment(x1: F64, y1: F64, x2: F64, y2: F64) -> Segment {
  Segment { start: Point { x: x1, y: y1 }, end: Point { x: x2, y: y2 } }
}

test "a file with names, comments, blank lines and Windows line endings" {
  [arm, unnamed] = parse(
    "\u{feff}# Poses\r\n\r\n arm: left : 1,2 3,4 -> 5.5,-6 7,8  # raised\r\n0,0\t0,1->0,0 1,0\r\n"
  ) else panic("expected two guides")

  expect arm == Guide {
    name: "arm: left",
    first: segment(1.0, 2.0, 3.0, 4.0),
    second: segment(5.5, -6.0, 7.0, 8.0),
  }

  expect unnamed.name == "line 4"
  expect unnamed.second == segment(0.0, 0.0, 1.0, 0.0)
}

test "a line of the wrong shape is refused, with its number" {
  line = each("arm", "0,0 1,1", "0,0 -> 1,1", "0,0 1,1 2,2 -> 0,0 1,1", "0 1 -> 0,0 1,1")
  expect parse("0,0 1,1 -> 0,0 1,1\n\n{line}") fails :bad_line(3, :bad_shape)
}

test "a coordinate has to be a number in range" {
  number = each("", "x", "nan", "inf", "1e999", "32768.5", "-32769", "1,2")
  expect parse("0,{number} 9,9 -> 0,0 1,1") fails :bad_line(1, :bad_number)
  expect parse("-32768,0 32768,0 -> 0,0 1,1").size == 1
}

test "a segment that's only a dot is refused, in either picture" {
  expect parse("5,5 5,5 -> 0,0 1,1") fails :bad_line(1, :too_short)
  expect parse("0,0 1,1 -> 5,5 5,5.9") fails :bad_line(1, :too_short)
}

test "a file with no guides is refused" {
  expect parse(each("", "# nothing yet\n")) fails :no_guides
}

test "a file whose lines end in CR alone has all its guides" {
  all = parse("arm: 1,2 3,4 -> 5,6 7,8\rleg: 0,0 0,1 -> 0,0 1,0  # left\rfan: 9,9 0,1 -> 0,0 1,0\r")
  expect all.map(guide => guide.name) == ["arm", "leg", "fan"]
}

test "two guides on one line are refused" {
  expect parse("arm: 1,2 3,4 -> 5,6 7,8leg: 0,0 0,1 -> 0,0 1,0") fails :bad_line(1, :bad_shape)
}
