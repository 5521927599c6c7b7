// The help, and how bad options and bad files are refused.
import server/scenarios { CommandResult, run_command, write_file }
import ../plain
import ../png { Png }
import ./machine {
  everything, lobby, names_in, plan_of, play, pose, refusal, round_trip, saved, with_tool,
}

test "the help shows what a guide looks like" with scenarios {
  with_tool(() => {
    expect run_command("--help").stdout.contains("arm: 10,80 40,20 -> ")
  })
}

test "the help has --folds" with scenarios {
  with_tool(() => {
    expect run_command("--help").stdout.contains("--folds FOLDER")
  })
}

test "options that are missing or don't go together are refused" with scenarios {
  with_tool(() => {
    write_file("lobby.txt", lobby)
    for extra in ["--frames 49", "a.png", "a.png b.png slide"] {
      expect run_command("--dance lobby.txt --plan {extra}")
        == refusal("--dance can't be given with pictures, guides or --frames (see --help)")
    }

    expect run_command("a.png b.png slide -o out --plan")
      == refusal("--plan needs --dance (see --help)")
    expect run_command("a.png b.png slide") == refusal("--out is needed (see --help)")
    expect run_command("a.png b.png -o out")
      == refusal("too few arguments for FIRST SECOND GUIDES: expected 3 (see --help)")
  })
}

test "a bad option is refused first, and then bad guides, before any bad picture" with scenarios {
  arm = "arm: 10,80 40,20 -> 10,80 60,90\n"
  (text, options, message) = each(
    (arm, "--plan", "--plan needs --dance (see --help)"),
    (arm, "--frames 10001", "--frames must be 2 to 10000 (see --help)"),
    ("# Nothing yet\n\n", "", "g.txt: there are no guides in it"),
    (
      "hem: -32768,0 32768,0 -> 0,0 9,0\nfan: 0,0 9,0 -> 0,0 32768.5,0\n",
      "",
      "g.txt: line 2: a coordinate has to be a number from -32768 to 32768",
    ),
    (
      "fan up -> down: 1,2 3,4 -> 5,6 7,8\narm: 1,2 3,4 -> 5,6 7,8 leg: 0,0 0,1 -> 0,0 1,0\n",
      "",
      "g.txt: line 2: expected NAME: X,Y X,Y -> X,Y X,Y",
    ),
  )

  with_tool(() => {
    write_file("a.png", "These are words.\n")
    write_file("b.png", "So are these.\n")
    write_file("g.txt", text)
    expect run_command("a.png b.png g.txt --out screen {options}") == refusal(message)
  })
}

test "bad input is refused before anything is written" with scenarios {
  with_tool(() => {
    write_file("small.png", plain.encode(Png { picture: plain.noise(12, 8, 0).picture() }, 3))
    write_file("typo", "\narm: 2,2 2,7 -> 6,2\n")
    expect run_command("x b.png slide -o out") == refusal("x: no such file or folder")
    expect run_command("slide x slide -o out") == refusal("slide: it isn't a PNG file")
    expect run_command("a.png slide slide -o out") == refusal("slide: it isn't a PNG file")
    expect run_command("a.png b.png typo -o out")
      == refusal("typo: line 2: expected NAME: X,Y X,Y -> X,Y X,Y")
    expect run_command("a.png small.png slide -o out")
      == refusal("the pictures have to be the same size, but they're 12x9 and 12x8")
    for option in ["-n 1", "-n 10001", "-e -0.5", "-e nan"] {
      expect run_command("a.png b.png slide -o out {option}").exit_code == 2
    }

    expect saved("out/frame-0000.png") is none
  })
}

test "guides of one pixel get past their check, and draw frames" with scenarios {
  line = each(
    "pin: 127.2,50 128.2,50 -> 130,50 140,50",
    "pin: 130,50 140,50 -> 3000.1,10 3000.7,10.8",
    "pin: 5,-16384.1 5,-16383.1 -> 130,50 140,50",
  )

  with_tool(() => {
    write_file("pin", line)
    expect run_command("slide cross pin -o out") == refusal("slide: it isn't a PNG file")
    expect run_command("a.png b.png pin -o out -n 3")
      == CommandResult { stdout: "Wrote 3 frames, 0 with folds.\n" }
  })
}

test "a bad step is refused by its file and line" with scenarios {
  with_tool(() => {
    expect plan_of("pose 5000: a.png\nmove 5000: g.txt\npose 1: b.png\nmove 0: g.txt\n")
      == refusal("show/d.txt: line 3: this step takes the dance past 10,000 frames")
    expect plan_of("pose 2: a.png\nmove 5 ease-in ease-out: g.txt\npose 2: b.png\n")
      == refusal("show/d.txt: line 2: a move can have one of ease, ease-in and ease-out, and back")
    expect plan_of("# The opening\nmove 5: g.txt\npose 2: a.png\n")
      == refusal("show/d.txt: line 2: the first step has to be a pose")
    expect plan_of("\n\npose 1: a.png\n# That's all.\n")
      == refusal("show/d.txt: line 3: a dance needs at least 2 frames")
    expect plan_of("") == refusal("show/d.txt: there are no steps in it")
    expect run_command("--dance x --plan") == refusal("x: no such file or folder")
  })
}

test "the dance file's own mistake comes before any bad file" with scenarios {
  with_tool(() => {
    expect play("pose 2: missing.png\n\n# there and back\nmove 5: g.txt\nmove 5 back: g.txt\n")
      == refusal("d.txt: line 5: two moves need a pose between them")
  })
}

test "a bad file is refused by the earliest step that names one, and the folder is left alone"
    with scenarios {
  with_tool(() => {
    write_file("small.png", plain.encode(Png { picture: plain.noise(12, 8, 0).picture() }, 3))
    write_file("cut.png", plain.encode(pose(1), 3)[..60])
    write_file("typo", "\narm: 2,2 2,7 -> 6,2\n")
    write_file("out/frame-0007.png", "earlier")
    for (step, reason) in [
      ("pose 1: x", "x: no such file or folder"),
      ("move 1: x", "x: no such file or folder"),
      ("pose 1: out", "out: it's a folder"),
      ("pose 1: slide", "slide: it isn't a PNG file"),
      ("pose 1: cut.png", "cut.png: the PNG file is cut short"),
      ("move 1: typo", "typo: line 2: expected NAME: X,Y X,Y -> X,Y X,Y"),
      ("move 1: a.png", "a.png: it isn't UTF-8 text"),
      (
        "pose 1: small.png",
        "small.png: the pictures have to be the same size, but they're 12x9 and 12x8",
      ),
    ] {
      expect play("pose 2: a.png\nmove 2: slide\n\npose 1: b.png\n{step}\npose 1: y\nmove 1: z")
        == refusal("d.txt: line 5: {reason}")
    }

    expect names_in("out") == ["frame-0007.png"]
  })
}

test "a bad file is named from the dance file's folder" with scenarios {
  with_tool(() => {
    write_file("show/d.txt", "pose 2: art/a.png\n")
    write_file("show/art/a.png", "These are words.\n")
    expect run_command("--dance show/d.txt --out frames")
      == refusal("show/d.txt: line 1: show/art/a.png: it isn't a PNG file")
  })
}

test "bad input makes and changes neither folder" with scenarios {
  with_tool(() => {
    write_file("lobby.txt", round_trip)
    write_file("d.txt", "# The opening\npose 2: missing.png\n")
    write_file("words.png", "These are words.\n")
    if each(false, true) {
      for folder in ["screen", "checks"] { write_file("{folder}/folds-0001.png", "earlier") }
    }

    before = everything()
    for (command, message) in [
      (
        "--dance d.txt --out screen --folds work/checks",
        "d.txt: line 2: missing.png: no such file or folder",
      ),
      ("--dance lobby.txt --folds checks", "--out is needed (see --help)"),
      ("words.png b.png slide --folds checks --out screen", "words.png: it isn't a PNG file"),
      ("a.png b.png x --folds checks --out screen", "x: no such file or folder"),
      ("--dance lobby.txt --out screen --folds ''", "--folds: the path is empty (see --help)"),
      (
        "--dance lobby.txt --out screen --folds",
        "--folds needs a value after it: FOLDER (see --help)",
      ),
    ] {
      expect run_command(command) == refusal(message) and everything() == before
    }

    expect run_command("--dance work --plan") == refusal("work: no such file or folder")
  })
}
