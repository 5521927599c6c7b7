// What a run on two pictures draws and reports.
import server/scenarios { CommandResult, run_command, write_file }
import ../field { Field }
import ../guides { Guide }
import ../model
import ../plain { Image, Style, Troupe }
import ../png { Png }
import ./machine { pose, saved, with_tool }

fn pixels_of(source: Png) -> List<u32> { Image.of(source.picture).pixels }

test "the frames lead from the first picture to the second" with scenarios {
  with_tool(() => {
    expect run_command("a.png b.png slide -o out -n 3")
      == CommandResult { stdout: "Wrote 3 frames, 0 with folds.\n" }
    expect saved("out/frame-0000.png") == pose(1) and saved("out/frame-0002.png") == pose(2)
    expect saved("out/frame-0003.png") is none and saved("out/folds-0001.png") is none

    // Halfway, a pixel is the average of one that's 2 to its left and one that's 2 to its right.
    middle = saved("out/frame-0001.png") else panic("the frame is missing")
    (from, to) = (pixels_of(pose(1))[12 + 3], pixels_of(pose(2))[12 + 7])
    for c, channel in pixels_of(middle)[12 + 5].le_bytes() {
      expect channel == (Int(from.le_bytes()[c]) + Int(to.le_bytes()[c]) + 1) / 2
    }
  })
}

test "the end frames keep their pictures' clear pixels and color chunks" with scenarios {
  var image = plain.noise(12, 9, 2)
  image.pixels[..3].copy_from([0x0012_3456, 0x0112_3456, 0xfe12_3456])
  var clear = Png { picture: image.picture() }
  clear.color_chunks = concat([[0, 0, 0, 1], "sRGB", [0, 0xae, 0xce, 0x1c, 0xe9]])
  with_tool(() => {
    write_file("clear.png", plain.encode(clear, 4))
    expect run_command("a.png clear.png slide -o out -n 2").exit_code == 0
    expect saved("out/frame-0000.png") == pose(1) and saved("out/frame-0001.png") == clear
    expect run_command("clear.png a.png slide -o out -n 3").exit_code == 0
    expect saved("out/frame-0000.png") == clear and saved("out/frame-0002.png") == pose(1)
  })
}

test "the first and last frames are the pictures, whatever their pixels" (a: [u32; 6], b: [u32; 6])
    with scenarios {
  first = Png { picture: Image { width: 3, height: 2, pixels: a.list() }.picture() }
  second = Png { picture: Image { width: 3, height: 2, pixels: b.list() }.picture() }
  with_tool(() => {
    write_file("first.png", plain.encode(first, 4))
    write_file("second.png", plain.encode(second, 4))
    expect run_command("first.png second.png cross -o out -n 3").exit_code == 0
    expect saved("out/frame-0000.png") == first and saved("out/frame-0002.png") == second
  })
}

test "folds are reported, and shown in pictures of their own" with scenarios {
  with_tool(() => {
    expect run_command("a.png b.png cross -o out -n 4") == CommandResult {
      stdout: """
        folds-0001.png: 27 pixels folded, most visibly at 5,2 near "fan" and "line 2"
        folds-0002.png: 27 pixels folded, most visibly at 4,1 near "line 2" and "fan"
        Wrote 4 frames, 2 with folds.

        """,
    }

    shown = saved("out/folds-0001.png") else panic("the picture of the folds is missing")

    // The guides have come to x = 4.33 and x = 6.67, and what's between them is mirrored.
    for i, pixel in pixels_of(shown) { expect (pixel.le_bytes()[1] < 128) == (4 <= i % 12 <= 6) }

    expect saved("out/folds-0000.png") is none and saved("out/folds-0003.png") is none
  })
}

fn line_for(guide: Guide) -> Text {
  ends = [guide.first, guide.second].map(s => "{s.start.x},{s.start.y} {s.end.x},{s.end.y}")
  ends.join(" -> ")
}

// The frames outnumber the cores, so grids are used again. The files are read back, so a row that
// was wrongly taken to be unchanged would show.
test "every file of a troupe's run is the model's" with scenarios {
  set_time_limit(120s)
  (style, seed) = each((Style.flat, u8(3)), (Style.clear, u8(5)), (Style.grainy, u8(3)))
  (first, second) = (plain.drawing(130, 100, style, seed), plain.drawing(130, 100, :flat, seed + 2))
  all = Troupe { seed: seed, extra_guides: 59, percent: 0 }.guides(130, 100)
  with_tool(() => {
    write_file("first.png", plain.encode(Png { picture: first.picture() }, 4))
    write_file("second.png", plain.encode(Png { picture: second.picture() }, 4))
    write_file("troupe", all.map(guide => line_for(guide)).join("\n"))
    report = run_command("first.png second.png troupe -o out -n 9 -e 1").stdout
    for number in 1..8 {
      time = F64(number) / 8.0
      expected = model.draw(first, second, Field(all, time), time, 1.0)
      expect saved("out/frame-000{number}.png")?.picture == expected.picture.picture()
      expect saved("out/folds-000{number}.png")?.picture == expected.highlighted().picture()
      (x, y) = expected.most_visible_spot() else panic("these guides fold")
      count = expected.folded.size.with_commas()
      expect report.contains(
        "folds-000{number}.png: {count} pixels folded, most visibly at {x},{y} "
      )
    }
  })
}
