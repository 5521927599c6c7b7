test "a file with comments, blank lines, colons in a name and every line ending" {
  dance = parse(
    "\u{feff}# The finale\r\n\r\n  pose 3 :  act 2: turn.png  # a cut\nmove\t1: g.txt\rpose 02:../a"
  )

  expect dance.frame_count == 6
  expect dance.steps == [
    Step { line: 3, action: :pose, start: 0, count: 3, file: "act 2: turn.png" },
    Step { line: 4, action: :move(Pace {}), start: 3, count: 1, file: "g.txt" },
    Step { line: 5, action: :pose, start: 4, count: 2, file: "../a" },
  ]
}

test "a move may have an easing, back, or both in either order" {
  (word, easing) = each(
    ("", Easing.steady),
    ("ease", Easing.ease),
    ("ease-in", Easing.ease_in),
    ("ease-out", Easing.ease_out),
  )

  (words, is_back) = each(("{word}", false), ("{word} back", true), ("back {word}", true))
  expect parse("pose 1: a\nmove 5 {words}: g").steps[1].action == :move(Pace { easing, is_back })
}

test "nothing else may follow a move's count" {
  words =
    each("ease-in ease-out", "ease ease", "back back", "ease back ease", "steady", "Ease", "5")
  expect parse("pose 2: a\nmove 5 {words}: g") fails :bad_line(2, :bad_pace)
}

test "a line of the wrong shape is refused, with its number" {
  line = each(
    "pose 2",
    "pose 2:",
    "pose 2: # a",
    "pose: a",
    "move: g",
    ": a",
    "Pose 2: a",
    "pose 2 back: a",
  )
  expect parse("pose 2: a\n\n{line}") fails :bad_line(3, :bad_shape)
}

test "a count is a whole number from 1" {
  step = "{each("pose", "move")} {each("0", "-1", "+1", "1.5", "1,000", "1e3", "ease")}: a"
  expect parse("pose 2: a\n{step}") fails :bad_line(2, :bad_count)
}

expect parse("# a\nmove 5: g\npose 2: a") fails :bad_line(2, :move_first)
expect parse("pose 2: a\nmove 5: g\n\nmove 5 back: g") fails :bad_line(4, :two_moves)

test "a dance has 2 to 10,000 frames" {
  expect parse(each("", "# nothing yet\n")) fails :no_steps
  expect parse("\npose 1: a\n") fails :bad_line(2, :too_short)
  expect parse("pose 2: a").frame_count == 2 and parse("pose 10000: a").frame_count == 10_000
  expect parse("pose 9999: a\npose 1: b\npose 1: c\ntypo") fails :bad_line(3, :too_long)
  expect parse("pose 99999999999999999999999: a") fails :bad_line(1, :too_long)
}

test "any text is read or refused" (text: Text) {
  _ = parse("pose 1: a\nmove {text}") catch _ { return }
}

data Written { is_move: Bool, count: Int where 0 <= it <= 4000 }

test "steps are numbered straight through, or else the earliest mistake is reported" (
  rest: List<Written>,
) {
  all = [Written { is_move: false, count: 2 }] + rest
  text = all.map(step => "{if step.is_move { "move" } else { "pose" }} {step.count}: a\n").join("")
  var starts = List<Int>(), total = 0
  for i, step in all {
    starts.push(total)
    total += step.count
    if step.count == 0 or total > 10_000 or (step.is_move and all[i - 1].is_move) {
      _ = parse(text) catch e {
        expect e is :bad_line(number, _) and number == i + 1
        return
      }

      panic("it has a mistake")
    }
  }

  expect parse(text).steps.map(step => Int(step.start)) == starts
  expect parse(text).frame_count == total
}
