// What a run removes from its folders, and what it refuses to remove.
import server/scenarios { main_host, read_file, read_file_bytes, run_command, write_file }
import ../plain
import ./machine { everything, files_in, names_in, pose, refusal, saved, with_tool }

test "a run clears out an earlier one's pictures, and nothing else" with scenarios {
  others = [
    "notes.txt", "frame-001.png", "frame-00001.png", "frame-000a.png", "frame-0001.jpg",
    ".frame-0001.png", ".frame-0001.png.swp", ".notes.txt.7d8b860bdca7eb27.saving~",
  ]

  with_tool(() => {
    expect run_command("a.png b.png cross -o out -n 4").exit_code == 0
    for name in others { write_file("out/{name}", "mine") }
    expect run_command("a.png b.png slide -o out -n 3").exit_code == 0
    expect saved("out/frame-0002.png") == pose(2)
    expect saved("out/frame-0003.png") is none and saved("out/folds-0001.png") is none
    for name in others { expect read_file("out/{name}") == "mine" }
  })
}

test "a run clears out the unfinished files of one that was killed" with scenarios {
  with_tool(() => {
    write_file("out/.frame-0007.png.7d8b860bdca7eb27.saving~", "half")
    write_file("out/.folds-0001.png.37bc9931cc96c670.saving~", "")
    expect run_command("a.png b.png slide -o out -n 2").exit_code == 0
    expect names_in("out") == ["frame-0000.png", "frame-0001.png"]
  })
}

test "a fold that's been mended is gone from both folders" with scenarios {
  with_tool(() => {
    expect run_command("a.png b.png cross -o out -n 4 --folds checks").exit_code == 0
    expect run_command("a.png b.png cross -o out -n 4").exit_code == 0
    expect files_in("checks").size == 2
    expect run_command("a.png b.png slide -o out -n 2 --folds checks").exit_code == 0
    expect names_in("out") == ["frame-0000.png", "frame-0001.png"] and files_in("checks").is_empty()
  })
}

test "an earlier frame can't be morphed into its own folder, where it would be lost"
    with scenarios {
  with_tool(() => {
    expect run_command("a.png b.png slide -o out -n 2").exit_code == 0
    expect run_command("a.png ./out/frame-0001.png slide -o out -n 3")
      == refusal("frame-0001.png is an input, so --out has to be another folder")
    expect saved("out/frame-0000.png") == pose(1) and saved("out/frame-0001.png") == pose(2)
    expect run_command("a.png out/frame-0001.png slide -o . -n 2").exit_code == 0
  })
}

test "a dance won't remove its own file, or one that a step names" with scenarios {
  (dance_file, text) = each(
    ("out/folds-0009.png", "pose 2: ../a.png"),
    ("d.txt", "pose 1: a.png\npose 1: ./out/../out/folds-0009.png"),
    ("d.txt", "pose 1: a.png\nmove 1: out/folds-0009.png"),
  )

  with_tool(() => {
    write_file("out/frame-0000.png", "earlier")
    copied = read_file_bytes(if text.contains("move") { "slide" } else { "b.png" })
    write_file("out/folds-0009.png", copied else panic("it's there"))
    write_file(dance_file, text)
    expect run_command("--dance {dance_file} -o out")
      == refusal("folds-0009.png is an input, so --out has to be another folder")
    expect names_in("out") == ["folds-0009.png", "frame-0000.png"]
  })
}

test "a folder with a frame's name isn't removed, and the earlier frames aren't either"
    with scenarios {
  with_tool(() => {
    expect run_command("a.png b.png slide -o out -n 2").exit_code == 0
    write_file("out/frame-0007.png/layers.txt", "mine")
    result = run_command("a.png b.png slide -o out -n 2")
    expect saved("out/frame-0000.png") == pose(1)
    expect result.exit_code == 2
  })
}

test "something of mine among the frames is refused, and --folds isn't made or cleared"
    with scenarios {
  with_tool(() => {
    write_file("out/frame-0007.png/layers.txt", "mine")
    if each(false, true) { write_file("checks/folds-0001.png", "earlier") }
    before = everything()
    expect run_command("a.png b.png cross -o out --folds {each("checks", "out/checks")}")
      == refusal("frame-0007.png isn't a plain file, so --out has to be another folder")
    expect everything() == before
  })
}

test "something of mine among the folds is refused, and --out isn't made or cleared"
    with scenarios {
  thing =
    each(("folds-0009.png", "is an input"), ("folds-0003.png/layers.txt", "isn't a plain file"))
  with_tool(() => {
    write_file("checks/folds-0001.png", "earlier")
    write_file("checks/{thing.0}", plain.encode(pose(2), 3))
    if each(false, true) { write_file("out/frame-0000.png", "earlier") }
    second = if thing.0.contains("/") { "b.png" } else { "checks/{thing.0}" }
    write_file("d.txt", "pose 1: a.png\npose 1: {second}")
    before = everything()
    for inputs in ["a.png {second} cross", "--dance d.txt"] {
      expect run_command("{inputs} -o out --folds checks")
        == refusal("{thing.0[..14]} {thing.1}, so --folds has to be another folder")
      expect everything() == before
    }
  })
}

test "a folder that would be in the other's way is refused before it's made" with scenarios {
  with_tool(() => {
    if each(false, true) { write_file("out/frame-0000.png", "earlier") }
    before = everything()
    for (folders, name, option) in [
      ("-o out --folds out/frame-0001.png", "frame-0001.png", "--out"),
      ("-o out/ --folds ./out/folds-0001.png/checks", "folds-0001.png", "--out"),
      ("-o out/folds-0001.png --folds out", "folds-0001.png", "--folds"),
    ] {
      expect run_command("a.png b.png cross -n 3 {folders}")
        == refusal("{name} isn't a plain file, so {option} has to be another folder")
      expect everything() == before
    }

    // These are in nobody's way.
    for folders in [
      "-o out --folds out/checks/folds-0001.png",
      "-o checks/frame-0001.png --folds checks",
      "-o frame-0001.png --folds frame-0001.png",
    ] {
      expect run_command("a.png b.png cross -n 3 {folders}").exit_code == 0
    }
  })
}

test "a picture whose name differs from a frame's only in case isn't written over" with scenarios {
  with_tool(() => {
    main_host().edit_disk(disk => { disk.ignores_case = true })
    write_file("out/Frame-0000.png", plain.encode(pose(2), 3))
    result = run_command("a.png out/Frame-0000.png slide -o out -n 2")
    expect saved("out/Frame-0000.png") == pose(2)
    expect result.exit_code == 2
  })
}

test "on a disk that ignores case, only a name like a fold's is in the way of the folds"
    with scenarios {
  with_tool(() => {
    main_host().edit_disk(disk => { disk.ignores_case = true })
    command = "a.png b.png cross -o out -n 3 --folds checks"
    write_file("checks/Frame-0001.png", "mine")
    expect run_command(command).exit_code == 0
    write_file("checks/Folds-0002.png", "mine")
    before = everything()
    expect run_command(command).exit_code == 2 and everything() == before
  })
}

type Spelling = exact | capital | upper_extension

type Contents = file | empty_folder | full_folder

// Something of the user's in the output folder.
data Thing { spelling: Spelling, contents: Contents }

// Returns its path.
fn Thing.put(self, stem: Str) -> Text {
  path = match @spelling {
    :exact => "out/f{stem}.png"
    :capital => "out/F{stem}.png"
    :upper_extension => "out/f{stem}.PNG"
  }

  match @contents {
    :file => write_file(path, "mine")
    :empty_folder => main_host().edit_disk(disk => { disk.folders[path] = true })
    :full_folder => write_file("{path}/layers.txt", "mine")
  }

  path
}

fn Thing.is_at(self, path: Str) -> Bool {
  match @contents {
    :file => read_file_bytes(path) == "mine".bytes.list()
    :empty_folder => main_host().edit_disk(disk => disk.is_folder(path))
    :full_folder => read_file("{path}/layers.txt") == "mine"
  }
}

test "whatever is in the folder, only an earlier run's files are lost, and none if it's refused" (
  things: [Thing?; 4],
  ignores_case: Bool,
) with scenarios {
  stems = ["rame-0000", "rame-0001", "olds-0001", "rame-0007"]
  with_tool(() => {
    main_host().edit_disk(disk => { disk.ignores_case = ignores_case })
    var placed = List<(Thing, Text)>()
    for i, place in things {
      if place is some(thing) { placed.push((thing, thing.put(stems[i]))) }
    }

    exit_code = run_command("a.png b.png cross -o out -n 3").exit_code
    earlier = Thing { spelling: :exact, contents: :file }
    for (thing, path) in placed {
      expect thing.is_at(path) == (thing != earlier or exit_code != 0)
    }

    is_in_the_way = placed.any(((thing, _)) => {
      thing != earlier and (thing.spelling is :exact or ignores_case)
    })

    expect exit_code == if is_in_the_way { 2 } else { 0 }
  })
}
