// These tests run the real main on a simulated machine.
import server/scenarios { CommandResult, read_file_bytes, run_command, write_file }
import ./plain

fn pose(seed: u8) -> Png { Png { picture: plain.noise(12, 9, seed) } }

// Runs a test's commands on a machine that has two pictures and a guide that slides.
fn with_tool(scene: fn()) {
  scenarios.run(main, autostart: false, files: [("slide", "2,2 2,7 -> 6,2 6,7\n")], () => {
    write_file("a.png", png.encode(pose(1).picture, false))
    write_file("b.png", png.encode(pose(2).picture, true))
    scene()
  })
}

fn saved(path: Str) -> Png? { png.decode(try read_file_bytes(path)) }

fn refusal(message: Str) -> CommandResult {
  CommandResult { exit_code: 2, stderr: "inbetween: {message}\n" }
}

test "the frames lead from the first picture to the second" with scenarios {
  with_tool(() => {
    expect run_command("a.png b.png slide -o out -n 3")
      == CommandResult { stdout: "Wrote 3 frames.\n" }
    expect saved("out/frame-0000.png") == pose(1) and saved("out/frame-0002.png") == pose(2)
    expect saved("out/frame-0003.png") is none

    // Halfway, a pixel is the average of one that's 2 to its left and one that's 2 to its right.
    middle = saved("out/frame-0001.png") else panic("the frame is missing")
    (from, to) = (pose(1).picture.pixels[12 + 3], pose(2).picture.pixels[12 + 7])
    for c, channel in middle.picture.pixels[12 + 5].le_bytes() {
      expect channel == (Int(from.le_bytes()[c]) + Int(to.le_bytes()[c]) + 1) / 2
    }
  })
}

test "the end frames keep their pictures' clear pixels and color chunks" with scenarios {
  var clear = pose(2)
  clear.picture.pixels[..3].copy_from([0x0012_3456, 0x0112_3456, 0xfe12_3456])
  clear.color_chunks = concat([[0, 0, 0, 1], "sRGB", [0, 0xae, 0xce, 0x1c, 0xe9]])
  with_tool(() => {
    write_file("clear.png", png.encode(clear.picture, true, clear.color_chunks))
    expect run_command("a.png clear.png slide -o out -n 2").exit_code == 0
    expect saved("out/frame-0000.png") == pose(1) and saved("out/frame-0001.png") == clear
    expect run_command("clear.png a.png slide -o out -n 3").exit_code == 0
    expect saved("out/frame-0000.png") == clear and saved("out/frame-0002.png") == pose(1)
  })
}

test "bad input is refused before anything is written" with scenarios {
  with_tool(() => {
    write_file("small.png", png.encode(plain.noise(12, 8, 0), false))
    write_file("typo", "\narm: 2,2 2,7 -> 6,2\n")
    expect run_command("x b.png slide -o out") == refusal("x: no such file or folder")
    expect run_command("a.png slide slide -o out") == refusal("slide: it isn't a PNG file")
    expect run_command("a.png b.png typo -o out")
      == refusal("typo: line 2: expected NAME: X,Y X,Y -> X,Y X,Y")
    expect run_command("a.png small.png slide -o out")
      == refusal("the pictures have to be the same size, but they're 12x9 and 12x8")
    for option in ["-n 1", "-n 10001", "-e -0.5", "-e nan"] {
      expect run_command("a.png b.png slide -o out {option}").exit_code == 2
    }

    expect saved("out/frame-0000.png") is none
  })
}

test "a folder that can't be written ends the run with 3" with scenarios {
  with_tool(() => {
    expect run_command("a.png b.png slide -o slide/out").exit_code == 3
  })
}
