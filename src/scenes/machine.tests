// The simulated machine on which this folder's tests run the real main, and ways to look at its
// disk. Each of the other files tests one subject.
import server/scenarios { CommandResult, main_host, read_file_bytes, run_command, write_file }
import ../main
import ../plain
import ../png { Png }

pub fn pose(seed: u8) -> Png { Png { picture: plain.noise(12, 9, seed).picture() } }

// Runs a test's commands on a machine that has two pictures and two sets of guides.
pub fn with_tool(scene: fn()) {
  files: List<(Str, [u8])> = [
    ("slide", "2,2 2,7 -> 6,2 6,7\n"),
    ("cross", "fan: 2,-9 2,19 -> 9,-9 9,19\n9,-9 9,19 -> 2,-9 2,19\nfar: 90,0 90,1 -> 90,0 90,1\n"),
  ]

  scenarios.run(main.main, autostart: false, files: files, () => {
    write_file("a.png", plain.encode(pose(1), 3))
    write_file("b.png", plain.encode(pose(2), 4))
    scene()
  })
}

// A dance whose files aren't on the machine, which is enough for a plan.
pub const lobby = """
  pose 12: fan down.png
  move 23 ease: raise.txt
  pose 6: fan up.png
  move 23 ease back: raise.txt
  """

// It has 13 frames. The moves' all fold, but for the one where the guides lie on each other.
pub const round_trip = "pose 6: a.png\nmove 3 ease: cross\npose 2: b.png\nmove 2 back: cross"

pub fn play(text: Str) -> CommandResult {
  write_file("d.txt", text)
  run_command("--dance d.txt -o out")
}

pub fn plan_of(text: Str) -> CommandResult {
  write_file("show/d.txt", text)
  run_command("--dance show/d.txt --plan")
}

pub fn refusal(message: Str) -> CommandResult {
  CommandResult { exit_code: 2, stderr: "inbetween: {message}\n" }
}

pub fn saved(path: Str) -> Png? { plain.decode(try read_file_bytes(path)) }

pub fn frame(folder: Str, number: Int) -> Png? { saved("{folder}/frame-{number.zero_pad(4)}.png") }

pub fn folds_of(folder: Str, number: Int) -> Png? {
  saved("{folder}/folds-{number.zero_pad(4)}.png")
}

// The files that are in a folder or below it, by their paths from there.
pub fn files_in(folder: Str) -> Map<Text, List<u8>> {
  var found = Map<Text, List<u8>>()
  for path, contents in main_host().edit_disk(disk => disk.files) {
    if path.strip_prefix("{folder}/") is some(name) { found[name] = contents }
  }

  found
}

pub fn names_in(folder: Str) -> List<Text> { files_in(folder).keys().sorted() }

// All the files and folders, for seeing that a run has changed none.
pub fn everything() -> (Map<Text, List<u8>>, Map<Text, Bool>) {
  main_host().edit_disk(disk => (disk.files, disk.folders))
}
