// Reads the dance file. Each line is a step:
//
//   pose 12: fan down.png
//   move 23 ease back: raise.txt
import printf
import ./counts { Count, FrameCount, max_frames }
import ./lines { Line }
import ./pace { Easing, Pace }

pub type Action = pose | move(Pace)

// Its frames are numbered from `start`. `file` is a picture's or guides file's name, as written.
pub data Step { line: Int, action: Action, start: Size, count: Count, file: Text }

// The number after its last frame's.
pub fn Step.end(self) -> Int { @start + @count }

pub fn Step.is_move(self) -> Bool { @action is :move(_) }

// The file's name, made safe to print.
pub fn Step.shown_file(self) -> Text { printf.replace_control_chars(@file) }

pub type Dance { pub readonly steps: List<Step>, pub readonly frame_count: FrameCount }
  claim not @steps.is_empty() and are_in_order(@steps)
  claim @steps[@steps.size - 1].start + @steps[@steps.size - 1].count == @frame_count

// Each step starts where the one before ended, and each move follows a pose.
spec fn are_in_order(steps: [Step]) -> Bool {
  every i in 0..steps.size {
    if i == 0 {
      steps[i].start == 0 and steps[i].action is :pose
    } else {
      steps[i].start == steps[i - 1].start + steps[i - 1].count
        and (steps[i].action is :pose or steps[i - 1].action is :pose)
    }
  }
}

spec fn Step.has(self, number: Int) -> Bool { @start <= number < @start + @count }

// Each of a dance's frame numbers belongs to exactly one step, and no other number belongs to any.
pub proof fn one_step_each(dance: Dance, number: Int) {
  claim dance.steps.count(step => step.has(number)) == Int(0 <= number < dance.frame_count)

  one_step_so_far(dance.steps, number)
}

proof fn one_step_so_far(steps: [Step], number: Int) {
  require steps.size > 0 and are_in_order(steps)
  claim steps.count(step => step.has(number))
    == Int(0 <= number < steps[steps.size - 1].start + steps[steps.size - 1].count)

  if steps.size > 1 { one_step_so_far(steps[..steps.size - 1], number) }
}

// The poses that the move at `index` leads from and to. One at the end leads to the first pose.
pub fn Dance.poses_around(self, index: Int) -> (Step, Step) {
  require 0 <= index < @steps.size and @steps[index].is_move()
  claim result.0.action is :pose and result.0.end() == @steps[index].start
  claim result.1.action is :pose
  claim result.1.start == if index == @steps.size - 1 { 0 } else { @steps[index].end() }

  (@steps[index - 1], @steps[(index + 1) % @steps.size])
}

// Returns a line for each step, and one for the total.
pub fn Dance.plan(self) -> List<Text> {
  listed = @steps.map(step => {
    word = if step.is_move() { "move" } else { "pose" }
    "{step.start.zero_pad(4)}-{(step.end() - 1).zero_pad(4)} {word} {step.shown_file()}"
  })

  ending = if @steps[@steps.size - 1].is_move() { ", looping." } else { "." }
  listed + ["{@frame_count} frames{ending}"]
}

pub table Problem | message: Str {
  bad_shape       | "expected \"pose N: PICTURE\" or \"move N: GUIDES\""
  bad_count       | "a count has to be a whole number from 1"
  bad_pace        | "a move can have one of ease, ease-in and ease-out, and back"
  move_first      | "the first step has to be a pose"
  two_moves       | "two moves need a pose between them"
  too_long        | "this step takes the dance past 10,000 frames"
  too_short       | "a dance needs at least 2 frames"
}

pub type Error = bad_line(number: Int, problem: Problem) | no_steps

Error is Shown {
  fn text(self) -> Text {
    match self {
      :bad_line(number, problem) => "line {number}: {problem.message}"
      :no_steps => "there are no steps in it"
    }
  }
}

pub fn parse(text: Str) -> Dance {
  var steps = List<Step>()
  for line in lines.with_content(text) {
    invariant are_in_order(steps)

    step = parse_step(line, steps) catch problem { fail Error.bad_line(line.number, problem) }
    steps.push(step)
  }

  last = steps.last() else fail Error.no_steps
  frame_count = FrameCount.of(last.end()) else fail Error.bad_line(last.line, :too_short)
  Dance { steps, frame_count }
}

fn parse_step(line: Line, earlier: [Step]) -> Step {
  (head, some(name)) = line.text.cut(':') else fail Problem.bad_shape
  if name.is_blank() { fail Problem.bad_shape }
  words = head.words().list()
  action: Action = match words {
    ["pose", _] => :pose
    ["move", _, ..] => :move(parse_pace(words[2..]))
    else => fail Problem.bad_shape
  }

  count = words[1].bytes.parse_size_clamped() else fail Problem.bad_count
  if count == 0 { fail Problem.bad_count }
  if action is :move(_) {
    previous = earlier.last() else fail Problem.move_first
    if previous.is_move() { fail Problem.two_moves }
  }

  start = earlier.last()?.end() else 0
  if start + count > max_frames { fail Problem.too_long }
  Step { line: line.number, action, start, count, file: name.trim() }
}

fn parse_pace(words: [Str]) -> Pace {
  var pace = Pace {}
  for word in words {
    if word == "back" and not pace.is_back {
      pace.is_back = true
    } else if easing_named(word) is some(easing) and pace.easing is :steady {
      pace.easing = easing
    } else {
      fail Problem.bad_pace
    }
  }

  pace
}

table easing_named(word: Str) -> Easing? {
  "ease"     => :ease
  "ease-in"  => :ease_in
  "ease-out" => :ease_out
  else       => none
}
