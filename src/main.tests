// These tests run the real main on a simulated machine.
import file_details
import server/scenarios {
  CommandResult, check_concurrent, main_host, read_file, read_file_bytes, run_command,
  set_disk_fault, start_command, write_file,
}
import unix
import ./plain
import ./scenes/machine {
  everything, files_in, folds_of, frame, names_in, play, pose, refusal, round_trip, saved,
  with_tool,
}

test "bad input is refused before anything is written" with scenarios {
  with_tool(() => {
    write_file("small.png", plain.encode(Png { picture: plain.noise(12, 8, 0).picture() }, 3))
    write_file("typo", "\narm: 2,2 2,7 -> 6,2\n")
    expect run_command("x b.png slide -o out") == refusal("x: no such file or folder")
    expect run_command("slide x slide -o out") == refusal("slide: it isn't a PNG file")
    expect run_command("a.png slide slide -o out") == refusal("slide: it isn't a PNG file")
    expect run_command("a.png b.png typo -o out")
      == refusal("typo: line 2: expected NAME: X,Y X,Y -> X,Y X,Y")
    expect run_command("a.png small.png slide -o out")
      == refusal("the pictures have to be the same size, but they're 12x9 and 12x8")
    for option in ["-n 1", "-n 10001", "-e -0.5", "-e nan"] {
      expect run_command("a.png b.png slide -o out {option}").exit_code == 2
    }

    expect saved("out/frame-0000.png") is none
  })
}

test "a bad option is refused first, and then bad guides, before any bad picture" with scenarios {
  arm = "arm: 10,80 40,20 -> 10,80 60,90\n"
  (text, options, message) = each(
    (arm, "--plan", "--plan needs --dance (see --help)"),
    (arm, "--frames 10001", "--frames must be 2 to 10000 (see --help)"),
    ("# Nothing yet\n\n", "", "g.txt: there are no guides in it"),
    (
      "hem: -32768,0 32768,0 -> 0,0 9,0\nfan: 0,0 9,0 -> 0,0 32768.5,0\n",
      "",
      "g.txt: line 2: a coordinate has to be a number from -32768 to 32768",
    ),
    (
      "fan up -> down: 1,2 3,4 -> 5,6 7,8\narm: 1,2 3,4 -> 5,6 7,8 leg: 0,0 0,1 -> 0,0 1,0\n",
      "",
      "g.txt: line 2: expected NAME: X,Y X,Y -> X,Y X,Y",
    ),
  )

  with_tool(() => {
    write_file("a.png", "These are words.\n")
    write_file("b.png", "So are these.\n")
    write_file("g.txt", text)
    expect run_command("a.png b.png g.txt --out screen {options}") == refusal(message)
  })
}

test "guides of one pixel get past their check, and draw frames" with scenarios {
  line = each(
    "pin: 127.2,50 128.2,50 -> 130,50 140,50",
    "pin: 130,50 140,50 -> 3000.1,10 3000.7,10.8",
    "pin: 5,-16384.1 5,-16383.1 -> 130,50 140,50",
  )

  with_tool(() => {
    write_file("pin", line)
    expect run_command("slide cross pin -o out") == refusal("slide: it isn't a PNG file")
    expect run_command("a.png b.png pin -o out -n 3")
      == CommandResult { stdout: "Wrote 3 frames, 0 with folds.\n" }
  })
}

test "the help shows what a guide looks like" with scenarios {
  with_tool(() => {
    expect run_command("--help").stdout.contains("arm: 10,80 40,20 -> ")
  })
}

test "a folder that can't be written ends the run with 3" with scenarios {
  with_tool(() => {
    expect run_command("a.png b.png slide -o slide/out").exit_code == 3
  })
}

test "a run clears out an earlier one's pictures, and nothing else" with scenarios {
  others = [
    "notes.txt", "frame-001.png", "frame-00001.png", "frame-000a.png", "frame-0001.jpg",
    ".frame-0001.png", ".frame-0001.png.swp", ".notes.txt.7d8b860bdca7eb27.saving~",
  ]

  with_tool(() => {
    expect run_command("a.png b.png cross -o out -n 4").exit_code == 0
    for name in others { write_file("out/{name}", "mine") }
    expect run_command("a.png b.png slide -o out -n 3").exit_code == 0
    expect saved("out/frame-0002.png") == pose(2)
    expect saved("out/frame-0003.png") is none and saved("out/folds-0001.png") is none
    for name in others { expect read_file("out/{name}") == "mine" }
  })
}

test "a run clears out the unfinished files of one that was killed" with scenarios {
  with_tool(() => {
    write_file("out/.frame-0007.png.7d8b860bdca7eb27.saving~", "half")
    write_file("out/.folds-0001.png.37bc9931cc96c670.saving~", "")
    expect run_command("a.png b.png slide -o out -n 2").exit_code == 0
    expect names_in("out") == ["frame-0000.png", "frame-0001.png"]
  })
}

// Each file is a picture that a finished run saves too, in "whole", and is in the folder for its
// kind.
fn expect_only_whole_pictures(is_apart: Bool) {
  for folder in ["out", "checks"] {
    for name, contents in files_in(folder) {
      expect read_file_bytes("whole/{name}") == contents
      expect (folder == "checks") == (is_apart and name.starts_with("folds-"))
    }
  }
}

fn folder_options(is_apart: Bool) -> Str {
  if is_apart { "-o out --folds checks" } else { "-o out" }
}

// Several tasks are waiting for each core's grid when one of them fails.
test "a run that the disk fails partway ends with 3, and the next one finishes the work"
    with scenarios {
  (inputs, picture_count) = each(("a.png b.png cross -n 12", 22), ("--dance d.txt", 17))
  is_apart = each(false, true)
  command = "{inputs} {folder_options(is_apart)}"

  // Making a folder and clearing it take a sync each, and each picture takes two.
  sync_count = 2 * (if is_apart { 2 } else { 1 }) + 2 * picture_count
  with_tool(() => {
    write_file("d.txt", round_trip)
    expect run_command("{inputs} -o whole").exit_code == 0
    set_disk_fault(:error_after(each(0..sync_count)))
    expect run_command(command).exit_code == 3
    expect not (is_apart and names_in("out").any(name => name.contains("folds")))
    set_disk_fault(:ok)
    expect run_command(command).exit_code == 0
    expect names_in("out").size + names_in("checks").size == picture_count
    expect_only_whole_pictures(is_apart)
  })
}

test "a signal at any time leaves only whole pictures, each in its own folder" with scenarios {
  (inputs, interval) = each(("a.png b.png cross -n 40", 50ms), ("--dance d.txt", 110ms))
  is_apart = each(false, true)
  with_tool(() => {
    write_file("d.txt", [round_trip; 3].join("\n"))
    expect run_command("{inputs} -o whole").exit_code == 0
    set_disk_fault(:slow(100ms))
    run = start_command("{inputs} {folder_options(is_apart)}")
    _ = tasks.sleep(interval * each(1..20))
    run.signal(:term)
    expect run.wait_for_exit(4s) == 143 and run.stderr() == ""
    expect_only_whole_pictures(is_apart)
  })
}

test "an earlier frame can't be morphed into its own folder, where it would be lost"
    with scenarios {
  with_tool(() => {
    expect run_command("a.png b.png slide -o out -n 2").exit_code == 0
    expect run_command("a.png ./out/frame-0001.png slide -o out -n 3")
      == refusal("frame-0001.png is an input, so --out has to be another folder")
    expect saved("out/frame-0000.png") == pose(1) and saved("out/frame-0001.png") == pose(2)
    expect run_command("a.png out/frame-0001.png slide -o . -n 2").exit_code == 0
  })
}

test "two runs at once don't mix their frames" with scenarios {
  with_tool(
    () => check_concurrent("a.png b.png slide -o out -n 3", "b.png a.png slide -o out -n 2")
  )
}

test "a picture whose name differs from a frame's only in case isn't written over" with scenarios {
  with_tool(() => {
    main_host().edit_disk(disk => { disk.ignores_case = true })
    write_file("out/Frame-0000.png", plain.encode(pose(2), 3))
    result = run_command("a.png out/Frame-0000.png slide -o out -n 2")
    expect saved("out/Frame-0000.png") == pose(2)
    expect result.exit_code == 2
  })
}

test "a folder with a frame's name isn't removed, and the earlier frames aren't either"
    with scenarios {
  with_tool(() => {
    expect run_command("a.png b.png slide -o out -n 2").exit_code == 0
    write_file("out/frame-0007.png/layers.txt", "mine")
    result = run_command("a.png b.png slide -o out -n 2")
    expect saved("out/frame-0000.png") == pose(1)
    expect result.exit_code == 2
  })
}

type Spelling = exact | capital | upper_extension
type Contents = file | empty_folder | full_folder

// Something of the user's in the output folder.
data Thing { spelling: Spelling, contents: Contents }

// Returns its path.
fn Thing.put(self, stem: Str) -> Text {
  path = match @spelling {
    :exact => "out/f{stem}.png"
    :capital => "out/F{stem}.png"
    :upper_extension => "out/f{stem}.PNG"
  }

  match @contents {
    :file => write_file(path, "mine")
    :empty_folder => main_host().edit_disk(disk => { disk.folders[path] = true })
    :full_folder => write_file("{path}/layers.txt", "mine")
  }

  path
}

fn Thing.is_at(self, path: Str) -> Bool {
  match @contents {
    :file => read_file_bytes(path) == "mine".bytes.list()
    :empty_folder => main_host().edit_disk(disk => disk.is_folder(path))
    :full_folder => read_file("{path}/layers.txt") == "mine"
  }
}

test "whatever is in the folder, only an earlier run's files are lost, and none if it's refused" (
  things: [Thing?; 4],
  ignores_case: Bool,
) with scenarios {
  stems = ["rame-0000", "rame-0001", "olds-0001", "rame-0007"]
  with_tool(() => {
    main_host().edit_disk(disk => { disk.ignores_case = ignores_case })
    var placed = List<(Thing, Text)>()
    for i, place in things {
      if place is some(thing) { placed.push((thing, thing.put(stems[i]))) }
    }

    exit_code = run_command("a.png b.png cross -o out -n 3").exit_code
    earlier = Thing { spelling: :exact, contents: :file }
    for (thing, path) in placed {
      expect thing.is_at(path) == (thing != earlier or exit_code != 0)
    }

    is_in_the_way = placed.any(((thing, _)) => {
      thing != earlier and (thing.spelling is :exact or ignores_case)
    })

    expect exit_code == if is_in_the_way { 2 } else { 0 }
  })
}

const lobby = """
  pose 12: fan down.png
  move 23 ease: raise.txt
  pose 6: fan up.png
  move 23 ease back: raise.txt
  """

fn plan_of(text: Str) -> CommandResult {
  write_file("show/d.txt", text)
  run_command("--dance show/d.txt --plan")
}

test "a plan lists each step's frames, from the dance file alone" with scenarios {
  with_tool(() => {
    expect plan_of(lobby) == CommandResult {
      stdout: """
        0000-0011 pose fan down.png
        0012-0034 move raise.txt
        0035-0040 pose fan up.png
        0041-0063 move raise.txt
        64 frames, looping.

        """,
    }

    finale = "# The finale\r\n\r\npose 1: title.png\r\n  pose 3 :  act 2: turn.png  # a cut\r\n"
      + "move 1 back ease-in: guides/turn.txt\rpose 2:../bow.png"
    expect plan_of(finale) == CommandResult {
      stdout: """
        0000-0000 pose title.png
        0001-0003 pose act 2: turn.png
        0004-0004 move guides/turn.txt
        0005-0006 pose ../bow.png
        7 frames.

        """,
    }

    expect plan_of("pose 1: a.png\nmove 9999 ease-out: sway.txt\n") == CommandResult {
      stdout: "0000-0000 pose a.png\n0001-9999 move sway.txt\n10000 frames, looping.\n",
    }

    expect plan_of("pose 2: \u{1b}[2J").stdout == "0000-0001 pose \u{fffd}[2J\n2 frames.\n"
  })
}

test "a dance file may have a byte-order mark, tabs, a cut and counts that start with 0"
    with scenarios {
  with_tool(() => {
    write_file(
      "d.txt",
      "\u{feff}pose 007: a.png\nmove\t2 back: g.txt\npose 1: b.png\npose 1: c.png\nmove 1 ease: h.txt",
    )
    expect run_command("--dance d.txt --plan --error 3") == CommandResult {
      stdout: """
        0000-0006 pose a.png
        0007-0008 move g.txt
        0009-0009 pose b.png
        0010-0010 pose c.png
        0011-0011 move h.txt
        12 frames, looping.

        """,
    }
  })
}

test "a plan leaves the folder alone" with scenarios {
  with_tool(() => {
    write_file("lobby.txt", lobby)
    write_file("out/frame-0007.png", "earlier")
    expect run_command("--dance lobby.txt --plan -o out -e 1").exit_code == 0
    expect names_in("out") == ["frame-0007.png"]
  })
}

test "a bad step is refused by its file and line" with scenarios {
  with_tool(() => {
    expect plan_of("pose 5000: a.png\nmove 5000: g.txt\npose 1: b.png\nmove 0: g.txt\n")
      == refusal("show/d.txt: line 3: this step takes the dance past 10,000 frames")
    expect plan_of("pose 2: a.png\nmove 5 ease-in ease-out: g.txt\npose 2: b.png\n")
      == refusal("show/d.txt: line 2: a move can have one of ease, ease-in and ease-out, and back")
    expect plan_of("# The opening\nmove 5: g.txt\npose 2: a.png\n")
      == refusal("show/d.txt: line 2: the first step has to be a pose")
    expect plan_of("\n\npose 1: a.png\n# That's all.\n")
      == refusal("show/d.txt: line 3: a dance needs at least 2 frames")
    expect plan_of("") == refusal("show/d.txt: there are no steps in it")
    expect run_command("--dance x --plan") == refusal("x: no such file or folder")
  })
}

test "options that are missing or don't go together are refused" with scenarios {
  with_tool(() => {
    write_file("lobby.txt", lobby)
    for extra in ["--frames 49", "a.png", "a.png b.png slide"] {
      expect run_command("--dance lobby.txt --plan {extra}")
        == refusal("--dance can't be given with pictures, guides or --frames (see --help)")
    }

    expect run_command("a.png b.png slide -o out --plan")
      == refusal("--plan needs --dance (see --help)")
    expect run_command("a.png b.png slide") == refusal("--out is needed (see --help)")
    expect run_command("a.png b.png -o out")
      == refusal("too few arguments for FIRST SECOND GUIDES: expected 3 (see --help)")
  })
}

test "a bad file is refused by the earliest step that names one, and the folder is left alone"
    with scenarios {
  with_tool(() => {
    write_file("small.png", plain.encode(Png { picture: plain.noise(12, 8, 0).picture() }, 3))
    write_file("cut.png", plain.encode(pose(1), 3)[..60])
    write_file("typo", "\narm: 2,2 2,7 -> 6,2\n")
    write_file("out/frame-0007.png", "earlier")
    for (step, reason) in [
      ("pose 1: x", "x: no such file or folder"),
      ("move 1: x", "x: no such file or folder"),
      ("pose 1: out", "out: it's a folder"),
      ("pose 1: slide", "slide: it isn't a PNG file"),
      ("pose 1: cut.png", "cut.png: the PNG file is cut short"),
      ("move 1: typo", "typo: line 2: expected NAME: X,Y X,Y -> X,Y X,Y"),
      ("move 1: a.png", "a.png: it isn't UTF-8 text"),
      (
        "pose 1: small.png",
        "small.png: the pictures have to be the same size, but they're 12x9 and 12x8",
      ),
    ] {
      expect play("pose 2: a.png\nmove 2: slide\n\npose 1: b.png\n{step}\npose 1: y\nmove 1: z")
        == refusal("d.txt: line 5: {reason}")
    }

    expect names_in("out") == ["frame-0007.png"]
  })
}

test "the dance file's own mistake comes before any bad file" with scenarios {
  with_tool(() => {
    expect play("pose 2: missing.png\n\n# there and back\nmove 5: g.txt\nmove 5 back: g.txt\n")
      == refusal("d.txt: line 5: two moves need a pose between them")
  })
}

test "a bad file is named from the dance file's folder" with scenarios {
  with_tool(() => {
    write_file("show/d.txt", "pose 2: art/a.png\n")
    write_file("show/art/a.png", "These are words.\n")
    expect run_command("--dance show/d.txt --out frames")
      == refusal("show/d.txt: line 1: show/art/a.png: it isn't a PNG file")
  })
}

test "a dance won't remove its own file, or one that a step names" with scenarios {
  (dance_file, text) = each(
    ("out/folds-0009.png", "pose 2: ../a.png"),
    ("d.txt", "pose 1: a.png\npose 1: ./out/../out/folds-0009.png"),
    ("d.txt", "pose 1: a.png\nmove 1: out/folds-0009.png"),
  )

  with_tool(() => {
    write_file("out/frame-0000.png", "earlier")
    copied = read_file_bytes(if text.contains("move") { "slide" } else { "b.png" })
    write_file("out/folds-0009.png", copied else panic("it's there"))
    write_file(dance_file, text)
    expect run_command("--dance {dance_file} -o out")
      == refusal("folds-0009.png is an input, so --out has to be another folder")
    expect names_in("out") == ["folds-0009.png", "frame-0000.png"]
  })
}

test "a dance and another run at once don't mix their frames" with scenarios {
  with_tool(() => {
    write_file("d.txt", "pose 2: a.png\nmove 1: slide")
    check_concurrent("--dance d.txt -o out", "b.png a.png slide -o out -n 2")
  })
}

test "a fold that's been mended is gone from both folders" with scenarios {
  with_tool(() => {
    expect run_command("a.png b.png cross -o out -n 4 --folds checks").exit_code == 0
    expect run_command("a.png b.png cross -o out -n 4").exit_code == 0
    expect files_in("checks").size == 2
    expect run_command("a.png b.png slide -o out -n 2 --folds checks").exit_code == 0
    expect names_in("out") == ["frame-0000.png", "frame-0001.png"] and files_in("checks").is_empty()
  })
}

test "a plan ignores --folds" with scenarios {
  with_tool(() => {
    write_file(
      "lobby.txt",
      "pose 4: a.png\nmove 6 ease: g.txt\npose 2: b.png\nmove 6 ease back: g.txt\n",
    )
    before = everything()
    expect run_command("--dance lobby.txt --plan --out screen --folds checks") == CommandResult {
      stdout: """
        0000-0003 pose a.png
        0004-0009 move g.txt
        0010-0011 pose b.png
        0012-0017 move g.txt
        18 frames, looping.

        """,
    }

    expect everything() == before
    expect run_command("--dance checks --plan") == refusal("checks: no such file or folder")
  })
}

test "bad input makes and changes neither folder" with scenarios {
  with_tool(() => {
    write_file("lobby.txt", round_trip)
    write_file("d.txt", "# The opening\npose 2: missing.png\n")
    write_file("words.png", "These are words.\n")
    if each(false, true) {
      for folder in ["screen", "checks"] { write_file("{folder}/folds-0001.png", "earlier") }
    }

    before = everything()
    for (command, message) in [
      (
        "--dance d.txt --out screen --folds work/checks",
        "d.txt: line 2: missing.png: no such file or folder",
      ),
      ("--dance lobby.txt --folds checks", "--out is needed (see --help)"),
      ("words.png b.png slide --folds checks --out screen", "words.png: it isn't a PNG file"),
      ("a.png b.png x --folds checks --out screen", "x: no such file or folder"),
      ("--dance lobby.txt --out screen --folds ''", "--folds: the path is empty (see --help)"),
      (
        "--dance lobby.txt --out screen --folds",
        "--folds needs a value after it: FOLDER (see --help)",
      ),
    ] {
      expect run_command(command) == refusal(message) and everything() == before
    }

    expect run_command("--dance work --plan") == refusal("work: no such file or folder")
  })
}

test "a --folds that can't be made ends the run with 3, and the screen keeps its frames"
    with scenarios {
  with_tool(() => {
    write_file("out/frame-0007.png", "earlier")
    expect run_command("a.png b.png cross -o out --folds {each("slide", "slide/x")}").exit_code == 3
    expect names_in("out") == ["frame-0007.png"]
  })
}

test "the help has --folds" with scenarios {
  with_tool(() => {
    expect run_command("--help").stdout.contains("--folds FOLDER")
  })
}

test "something of mine among the folds is refused, and --out isn't made or cleared"
    with scenarios {
  thing =
    each(("folds-0009.png", "is an input"), ("folds-0003.png/layers.txt", "isn't a plain file"))
  with_tool(() => {
    write_file("checks/folds-0001.png", "earlier")
    write_file("checks/{thing.0}", plain.encode(pose(2), 3))
    if each(false, true) { write_file("out/frame-0000.png", "earlier") }
    second = if thing.0.contains("/") { "b.png" } else { "checks/{thing.0}" }
    write_file("d.txt", "pose 1: a.png\npose 1: {second}")
    before = everything()
    for inputs in ["a.png {second} cross", "--dance d.txt"] {
      expect run_command("{inputs} -o out --folds checks")
        == refusal("{thing.0[..14]} {thing.1}, so --folds has to be another folder")
      expect everything() == before
    }
  })
}

test "something of mine among the frames is refused, and --folds isn't made or cleared"
    with scenarios {
  with_tool(() => {
    write_file("out/frame-0007.png/layers.txt", "mine")
    if each(false, true) { write_file("checks/folds-0001.png", "earlier") }
    before = everything()
    expect run_command("a.png b.png cross -o out --folds {each("checks", "out/checks")}")
      == refusal("frame-0007.png isn't a plain file, so --out has to be another folder")
    expect everything() == before
  })
}

test "on a disk that ignores case, only a name like a fold's is in the way of the folds"
    with scenarios {
  with_tool(() => {
    main_host().edit_disk(disk => { disk.ignores_case = true })
    command = "a.png b.png cross -o out -n 3 --folds checks"
    write_file("checks/Frame-0001.png", "mine")
    expect run_command(command).exit_code == 0
    write_file("checks/Folds-0002.png", "mine")
    before = everything()
    expect run_command(command).exit_code == 2 and everything() == before
  })
}

test "a folder that would be in the other's way is refused before it's made" with scenarios {
  with_tool(() => {
    if each(false, true) { write_file("out/frame-0000.png", "earlier") }
    before = everything()
    for (folders, name, option) in [
      ("-o out --folds out/frame-0001.png", "frame-0001.png", "--out"),
      ("-o out/ --folds ./out/folds-0001.png/checks", "folds-0001.png", "--out"),
      ("-o out/folds-0001.png --folds out", "folds-0001.png", "--folds"),
    ] {
      expect run_command("a.png b.png cross -n 3 {folders}")
        == refusal("{name} isn't a plain file, so {option} has to be another folder")
      expect everything() == before
    }

    // These are in nobody's way.
    for folders in [
      "-o out --folds out/checks/folds-0001.png",
      "-o checks/frame-0001.png --folds checks",
      "-o frame-0001.png --folds frame-0001.png",
    ] {
      expect run_command("a.png b.png cross -n 3 {folders}").exit_code == 0
    }
  })
}

test "two runs that share a folder take turns, whichever option names it" with scenarios {
  set_time_limit(120s)
  folders = each("-o other --folds checks", "-o checks", "-o checks --folds out")
  with_tool(() => {
    check_concurrent(
      "a.png b.png cross -n 4 -o out --folds checks",
      "b.png a.png cross -n 4 {folders}",
    )
  })
}

test "a --folds that can't be written ends the run with 3" with scenarios {
  with_tool(() => {
    write_file("checks/notes.txt", "mine")
    main_host().edit_disk(disk => { disk.denied = ["checks"] })
    expect run_command("a.png b.png cross -o out -n 4 --folds checks").exit_code == 3
    expect files_in("out").all((name, _) => name.starts_with("frame-"))
  })
}

// As `ln -sfn target name` does.
fn link(target: Path, name: Path) {
  main_host().run_function(() => {
    io.remove(name, durable: false)
    file_details.make_symlink(target, name)
  })
}

fn rename(from: Path, to: Path) {
  main_host().run_function(() => io.rename(from, to, durable: false))
}

test "a link that's turned to a finished dance during a run doesn't lead the run there"
    with scenarios {
  folders = each("-o screen", "-o out --folds screen")
  with_tool(() => {
    write_file("d.txt", round_trip)
    expect run_command("--dance d.txt -o b").exit_code == 0
    finished = files_in("b")
    write_file("a/notes.txt", "mine")
    link("a", "screen")

    set_disk_fault(:slow(100ms))
    run = start_command("a.png b.png cross -n 200 {folders}")
    scenarios.wait_for(10s, () => folds_of("a", 1) is not none)
    link("b", "screen")
    expect run.wait_for_exit(60s) == 0 and files_in("b") == finished
    expect folds_of("a", 198) is not none
  })
}

test "a run whose folder is put aside doesn't mix its frames with the next one's" with scenarios {
  with_tool(() => {
    set_disk_fault(:slow(100ms))
    run = start_command("a.png b.png slide -o out -n 200")
    scenarios.wait_for(10s, () => frame("out", 1) is not none)
    rename("out", "old")
    main_host().run_function(() => io.make_folders("out", durable: false))
    expect frame("old", 198) is none
    expect run_command("b.png a.png slide -o out -n 2").exit_code == 0
    expect run.wait_for_exit(60s) == 0
    expect names_in("out") == ["frame-0000.png", "frame-0001.png"] and files_in("old").size == 200
  })
}

// The ways that a folder's name can come to lead to "theirs".
type Switch = link_turned | replaced | replaced_by_link | parent_replaced

// Returns the name of a folder that's ready for the switch.
fn Switch.set_up(self) -> Text {
  if self is :parent_replaced {
    write_file("lobby/screen/notes.txt", "mine")
    return "lobby/screen"
  }

  write_file(if self is :link_turned { "old/screen/notes.txt" } else { "screen/notes.txt" }, "mine")
  write_file("old/notes.txt", "mine")
  if self is :link_turned { link("old/screen", "screen") }
  "screen"
}

// Afterward, the first folder is old/screen. Returns where theirs is.
fn Switch.make(self) -> Text {
  if self is :parent_replaced {
    rename("lobby", "old")
    rename("theirs", "lobby")
    return "lobby/screen"
  }

  if self is not :link_turned { rename("screen", "old/screen") }
  if self is :replaced {
    rename("theirs/screen", "screen")
    return "screen"
  }

  link("theirs/screen", "screen")
  "theirs/screen"
}

type Tenths = Int where 0 <= it <= 15

test "wherever a folder's name comes to lead, and whenever, a run changes only the one it checked" (
  switch: Switch,
  is_folds: Bool,
  is_dance: Bool,
  tenths: Tenths,
) with scenarios {
  set_time_limit(120s)
  inputs = if is_dance { "--dance d.txt" } else { "a.png b.png cross -n 30" }
  with_tool(() => {
    write_file("d.txt", round_trip)
    expect run_command("{inputs} -o whole").exit_code == 0
    expect run_command("b.png a.png cross -n 4 -o theirs/screen").exit_code == 0
    theirs = files_in("theirs/screen")
    screen = switch.set_up()
    folders = if is_folds { "-o out --folds {screen}" } else { "-o {screen}" }
    expect run_command("b.png b.png cross -n 4 {folders}").exit_code == 0

    // Another run holds the folder at first, so the switch may come while this one waits its turn.
    set_disk_fault(:slow(100ms), optional: true)
    ahead = start_command("b.png b.png slide -n 2 {folders}")
    _ = tasks.sleep(250ms)
    run = start_command("{inputs} {folders}")
    _ = tasks.sleep(10ms + 100ms * tenths)
    theirs_now = switch.make()
    exit_code = run.wait_for_exit(60s)
    expect ahead.wait_for_exit(60s) == 0 and files_in(theirs_now) == theirs

    var expected = files_in("whole"), found = files_in("old/screen")
    expect found.swap_remove("notes.txt") == "mine".bytes.list()
    if is_folds { expected.retain((name, _) => name.starts_with("folds-")) }
    if exit_code == 0 {
      expect found == expected
    } else {
      // It gave up before it had changed anything.
      expect exit_code == 3 and found.size == if is_folds { 0 } else { 2 }
    }
  })
}

test "nor does it take up another folder if the switch comes while it reads its inputs"
    with scenarios {
  switch = each(Switch.all)
  with_tool(() => {
    expect run_command("b.png a.png cross -n 4 -o theirs/screen").exit_code == 0
    screen = switch.set_up()
    folders = each("-o {screen}", "-o out --folds {screen}", "-o {screen} --folds {screen}/checks")
    set_disk_fault(:stalled("slide"))
    run = start_command("a.png b.png slide -n 2 {folders}")
    _ = tasks.sleep(1s)
    _ = switch.make()
    before = everything()
    set_disk_fault(:ok)
    expect run.wait_for_exit(60s) == 3 and everything() == before
    expect run.stderr() == "inbetween: {screen}: it was renamed or replaced during the run\n"
  })
}

fn time_of(command: Str) -> Duration {
  start = Clock.monotonic()
  expect run_command(command).exit_code == 0
  Clock.monotonic() - start
}

test "on a slow disk, clearing a run's pictures is quicker than drawing them was" with scenarios {
  folders = each("-o out", "-o out --folds checks")
  with_tool(() => {
    set_disk_fault(:slow(10ms))
    drawing = time_of("a.png b.png cross -n 100 {folders}")
    expect time_of("a.png b.png slide -n 2 {folders}") < drawing
    expect names_in("out") == ["frame-0000.png", "frame-0001.png"] and files_in("checks").is_empty()
  })
}

type FileLimit = Int where 24 <= it <= 100

// The simulated machine doesn't enforce the limit, so the files are counted. A real process has
// eight more: its standard streams, and those for its first core and for signals.
test "however slow the disk, a run has no more files open than it's allowed" (
  limit: FileLimit,
  is_dance: Bool,
) with scenarios {
  inputs = if is_dance { "--dance d.txt" } else { "a.png b.png cross -n 40" }
  with_tool(() => {
    write_file("d.txt", "pose 20: a.png\nmove 20: cross")

    // The run asks at its start, and again for its move.
    for _ in 0..2 { Process.resource_limit.answer_next(:ok(limit, limit)) }
    set_disk_fault(:slow(100ms))
    run = start_command("{inputs} -o out --folds checks")
    while run.exit_code() is none {
      expect main_host().edit_disk(disk => disk.open_count()) + 8 <= limit
      _ = tasks.sleep(50ms)
    }

    expect run.exit_code() == 0 and files_in("out").size == 40
  })
}
