fn segment(x1: F64, y1: F64, x2: F64, y2: F64) -> Segment {
  Segment { start: Point { x: x1, y: y1 }, end: Point { x: x2, y: y2 } }
}

test "a file with names, comments, blank lines and Windows line endings" {
  [arm, unnamed] = parse(
    "\u{feff}# Poses\r\n\r\n arm: left : 1,2 3,4 -> 5.5,-6 7,8  # raised\r\n0,0\t0,1->0,0 1,0\r\n"
  ) else panic("expected two guides")

  expect arm == Guide {
    name: "arm: left",
    first: segment(1.0, 2.0, 3.0, 4.0),
    second: segment(5.5, -6.0, 7.0, 8.0),
  }

  expect unnamed.name == "line 4"
  expect unnamed.second == segment(0.0, 0.0, 1.0, 0.0)
}

test "a line of the wrong shape is refused, with its number" {
  line = each("arm", "0,0 1,1", "0,0 -> 1,1", "0,0 1,1 2,2 -> 0,0 1,1", "0 1 -> 0,0 1,1")
  expect parse("0,0 1,1 -> 0,0 1,1\n\n{line}") fails :bad_line(3, :bad_shape)
}

test "a coordinate has to be a number in range" {
  number = each("", "x", "nan", "inf", "1e999", "32768.5", "-32769", "1,2")
  expect parse("0,{number} 9,9 -> 0,0 1,1") fails :bad_line(1, :bad_number)
  expect parse("-32768,0 32768,0 -> 0,0 1,1").size == 1
}

test "a segment that's only a dot is refused, in either picture" {
  expect parse("5,5 5,5 -> 0,0 1,1") fails :bad_line(1, :too_short)
  expect parse("0,0 1,1 -> 5,5 5,5.9") fails :bad_line(1, :too_short)
}

test "a segment of one pixel is accepted, and one of 0.999 isn't" {
  pin = "pin: 127.2,50 128.2,50 -> 130,50 140,50\n"
  expect parse(pin).size == 1
  expect parse("pin: 130,50 140,50 -> 3000.1,10 3000.7,10.8\n").size == 1
  expect parse("pin: 5,-16384.1 5,-16383.1 -> 130,50 140,50\n").size == 1
  expect parse("pin: 10,10 10.999,10 -> 130,50 140,50\n") fails :bad_line(1, :too_short)
  expect parse("{pin}comb: 130,50 140,50 -> 32000,7 32000.999,7\n") fails :bad_line(2, :too_short)
}

test "a foot that's only a dot is refused, though it's planted" {
  text = "leg: 60,100 128,200 -> 196,100 128,200\nfoot: 128,200 128,200 -> 128,200 128,200\n"
  expect parse(text) fails :bad_line(2, :too_short)
}

test "a file with no guides is refused" {
  expect parse(each("", "# nothing yet\n")) fails :no_guides
}

test "a file whose lines end in CR alone has all its guides" {
  all = parse("arm: 1,2 3,4 -> 5,6 7,8\rleg: 0,0 0,1 -> 0,0 1,0  # left\rfan: 9,9 0,1 -> 0,0 1,0\r")
  expect all.map(guide => guide.name) == ["arm", "leg", "fan"]
}

test "two guides on one line are refused" {
  expect parse("arm: 1,2 3,4 -> 5,6 7,8leg: 0,0 0,1 -> 0,0 1,0") fails :bad_line(1, :bad_shape)
}

// What may be in front of a guide, around its arrow, and after it.
type Layout { name: Int where 0 <= it < 5, is_tight: Bool, has_comment: Bool }

fn Layout.line(self, number: Int) -> Text {
  name = ["", "arm:", "arm: left: ", "fan up -> down: ", "ribs 1,2: "][@name]
  arrow = if @is_tight { "->" } else { " -> " }
  "{name}{number},0 {number},9{arrow}0,0 5,5" + if @has_comment { " # a note" } else { "" }
}

fn has_each_guide(all: [Guide], count: Int) -> Bool {
  all.map(guide => guide.first.start.x) == List.filled_by(count, number => F64(number))
}

test "each line gives its guide, however the lines end" (layouts: [Layout; 3]) {
  lines = List.filled_by(3, number => layouts[number].line(number))
  ending = each("\n", "\r\n", "\r")
  expect has_each_guide(parse(lines.join(ending)), 3)
  expect parse((lines + ["typo"]).join(ending)) fails :bad_line(4, :bad_shape)
}

test "whatever else is between two guides, neither is dropped without a word" (
  layouts: [Layout; 2],
) {
  between = each("", " ", "\t", "; ", "\u{b}", "\u{c}", "\u{85}", "\u{2028}")
  text = Layout { ..layouts[0], has_comment: false }.line(0) + between + layouts[1].line(1)
  expect parse(text) fails :bad_line(1, :bad_shape)
}

type Fine = Decimal(9)
type FineCoordinate = Fine where -32767 <= it <= 32767

// Each of these is exactly one pixel long.
const steps: List<(Fine, Fine)> = [
  (1, 0),
  (0.6, 0.8),
  (0.28, 0.96),
  (0.352, 0.936),
  (0.5376, 0.8432),
]

// Rounding is at its worst just past a power of two, so the segment is also put across each.
test "a segment's length is judged as it's written, anywhere and in any direction" (
  x: FineCoordinate,
  y: FineCoordinate,
) {
  var starts: List<(Fine, Fine)> = [(x, y)]
  for power in 0..15 {
    near =
      [x, y].map(drawn => Fine.units(2.pow(power) * 1_000_000_000 + drawn.units % 1_000_000_000))
    starts.extend([(near[0], near[1]), (-near[0], y), (x, -near[1])])
  }

  for (left, top) in starts {
    for (a, b) in steps {
      for (dx, dy) in [(a, b), (b, -a), (-a, -b), (-b, a)] {
        exact = "{left},{top} {left + dx},{top + dy}"
        expect parse("{exact} -> {exact}").size == 1

        // Each step is a billionth of a pixel less.
        short = "{left},{top} {left + dx - Fine.units(dx.units.sign())},{top + dy - Fine.units(dy.units.sign())}"
        expect parse("{short} -> {exact}") fails :bad_line(1, :too_short)
        expect parse("{exact} -> {short}") fails :bad_line(1, :too_short)
      }
    }
  }
}
