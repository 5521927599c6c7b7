// What a dance draws and reports.
import crc
import server/scenarios {
  CommandResult, read_file_bytes, run_command, set_disk_fault, start_command, write_file,
}
import ../plain { Image }
import ../png { Png }
import ./machine { folds_of, frame, names_in, play, pose, with_tool }

test "a dance holds, cuts, moves and loops, and reports its folds under its own numbers"
    with scenarios {
  with_tool(() => {
    write_file(
      "show/d.txt",
      "pose 1: ../b.png\npose 2: ../a.png\nmove 2: ../cross\npose 1: ../b.png\nmove 1: ../slide",
    )
    expect run_command("--dance show/d.txt -o out") == CommandResult {
      stdout: """
        folds-0003.png: 27 pixels folded, most visibly at 5,2 near "fan" and "line 2" in ../cross
        folds-0004.png: 27 pixels folded, most visibly at 4,1 near "line 2" and "fan" in ../cross
        Wrote 7 frames, 2 with folds.

        """,
    }

    expect names_in("out")
      == ["folds-0003.png", "folds-0004.png"] + List.filled_by(7, i => "frame-000{i}.png")
    expect frame("out", 0) == pose(2) and frame("out", 5) == pose(2)
    expect frame("out", 1) == pose(1) and frame("out", 2) == pose(1)
    expect run_command("b.png b.png slide -o loop -n 3").exit_code == 0
    expect frame("out", 6) == frame("loop", 1)
  })
}

// Each has a color profile of its own, and the last has pixels that aren't opaque.
fn costume(number: Int) -> Png {
  var image = plain.drawing(40, 34, :flat, u8(number + 1))
  if number == 2 {
    image.pixels[..3].copy_from([0x0012_3456, 0x0112_3456, 0xfe12_3456])
  }

  chunk = concat(["sRGB", [u8(number)]])
  color_chunks = concat([[0, 0, 0, 1], chunk, crc.crc32(0, chunk).be_bytes()])
  Png { picture: image.picture(), color_chunks }
}

type Few = Int where 1 <= it <= 3

data Motion { count: Few, easing: Int where 0 <= it < 4, is_back: Bool, is_crossed: Bool }

// A pose, and any move that follows it.
data Bar { costume: Int where 0 <= it < 3, count: Few, motion: Motion? }

fn Motion.guides(self) -> Str {
  if @is_crossed { "cross" } else { "slide" }
}

fn Bar.text(self) -> Text {
  held = "pose {@count}: {@costume}.png\n"
  motion = @motion else return held
  words = ["", "ease", "ease-in", "ease-out"][motion.easing]
    + if motion.is_back { " back" } else { "" }
  "{held}move {motion.count} {words}: {motion.guides()}\n"
}

// Returns how many gaps a run on two pictures needs to have a frame at each of the move's times,
// and the numbers of those frames. The times are worked out in F64, from README.md's formulas
// for the easings.
fn Motion.matches(self) -> (Int, List<Int>) {
  gaps = (@count + 1).pow([1, 3, 2, 2][@easing])
  numbers = List.filled_by(@count, i => {
    t = F64(i + 1) / F64(@count + 1)
    eased = [t, 3.0 * t * t - 2.0 * t * t * t, t * t, 1.0 - (1.0 - t) * (1.0 - t)][@easing]
    number = (eased * F64(gaps)).round().to_int() else panic("it's finite")
    if @is_back { gaps - number } else { number }
  })

  (gaps, numbers)
}

fn expect_as_pieced_together(bars: [Bar]) {
  for i in 0..3 { write_file("{i}.png", plain.encode(costume(i), 4)) }
  write_file("d.txt", bars.map(bar => bar.text()).join(""))
  report = run_command("--dance d.txt -o out -e 2").stdout
  var number = 0, lines = List<Text>()
  for i, bar in bars {
    for _ in 0..bar.count {
      expect frame("out", number) == costume(bar.costume) and folds_of("out", number) is none
      number += 1
    }

    motion = bar.motion else continue
    (from, to) = (bar.costume, bars[(i + 1) % bars.size].costume)
    pictures = if motion.is_back { "{to}.png {from}.png" } else { "{from}.png {to}.png" }
    (gaps, matches) = motion.matches()
    pair = run_command("{pictures} {motion.guides()} -o pair -n {gaps + 1} -e 2")
    expect pair.exit_code == 0
    for k in matches {
      expect frame("out", number) == frame("pair", k)
      expect folds_of("out", number) == folds_of("pair", k)
      for line in pair.stdout.lines() {
        if line.strip_prefix("folds-{k.zero_pad(4)}") is some(rest) {
          lines.push("folds-{number.zero_pad(4)}{rest} in {motion.guides()}\n")
        }
      }

      number += 1
    }
  }

  expect report == lines.join("") + "Wrote {number} frames, {lines.size} with folds.\n"
  expect names_in("out").size == number + lines.size

  // A PNG's color type is 6 with an alpha channel, and 2 without.
  color_type = if bars.any(bar => bar.costume == 2) { 6 } else { 2 }
  for i in 0..number {
    expect read_file_bytes("out/frame-{i.zero_pad(4)}.png")?.get(25) == u8(color_type)
  }
}

test "a dance is its pictures, and frames from runs on two of them" (bars: [Bar; 3])
    with scenarios {
  set_time_limit(120s)
  with_tool(() => expect_as_pieced_together(bars))
}

test "so is each kind of move between opaque pictures, in a dance that has an alpha channel"
    with scenarios {
  motion = Motion { count: 3, easing: each(0..4), is_back: each(false, true), is_crossed: true }
  with_tool(() => expect_as_pieced_together([
    Bar { costume: 0, count: 1, motion },
    Bar { costume: 1, count: 1, motion: none },
    Bar { costume: 2, count: 2, motion },
  ]))
}

test "a move back is the opposite move in reverse, and one that eases in was one that eases out"
    with scenarios {
  (there, back) = each(("", ""), ("ease", "ease"), ("ease-in", "ease-out"), ("ease-out", "ease-in"))
  with_tool(() => {
    text = "pose 1: a.png\nmove 6 {there}: cross\npose 1: b.png\nmove 6 back {back}: cross"
    expect play(text).stdout.ends_with("Wrote 14 frames, 12 with folds.\n")
    for k in 1..=6 {
      expect frame("out", k) == frame("out", 14 - k)
        and folds_of("out", k) == folds_of("out", 14 - k)
    }
  })
}

test "a move's frames have the color profile of the nearer picture, by the eased time"
    with scenarios {
  (words, nearer) =
    each(("", [0, 0, 1]), ("ease-out", [0, 1, 1]), ("back", [0, 1, 1]), ("back ease-in", [0, 0, 1]))

  with_tool(() => {
    for i in 0..2 { write_file("{i}.png", plain.encode(costume(i), 3)) }
    expect play("pose 1: 0.png\nmove 3 {words}: slide\npose 1: 1.png").exit_code == 0
    for i in 0..3 {
      expect frame("out", i + 1)?.color_chunks == costume(nearer[i]).color_chunks
    }
  })
}

test "a picture that's spoiled after its check ends the dance with 3" with scenarios {
  clear = Image { width: 12, height: 9, pixels: List.filled(12 * 9, u32(0)) }
  (contents, reason) = each(
    ("words".bytes.list(), "it isn't a PNG file"),
    (plain.encode(costume(0), 3), "it changed during the run"),
    (plain.encode(Png { picture: clear.picture() }, 4), "it changed during the run"),
  )

  with_tool(() => {
    write_file("d.txt", "pose 40: a.png\n{each("", "move 1: slide")}\npose 1: b.png")
    set_disk_fault(:slow(100ms))
    run = start_command("--dance d.txt -o out")
    scenarios.wait_for(10s, () => frame("out", 0) is not none)
    write_file("b.png", contents)
    expect run.wait_for_exit(60s) == 3 and run.stderr() == "inbetween: b.png: {reason}\n"
  })
}
