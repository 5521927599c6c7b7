// A run on a disk that fails or is slow, and one that's stopped by a signal.
import server/scenarios {
  main_host, read_file_bytes, run_command, set_disk_fault, start_command, write_file,
}
import tasks
import unix
import ./machine { files_in, names_in, round_trip, with_tool }

test "a folder that can't be written ends the run with 3" with scenarios {
  with_tool(() => {
    expect run_command("a.png b.png slide -o slide/out").exit_code == 3
  })
}

test "a --folds that can't be made ends the run with 3, and the screen keeps its frames"
    with scenarios {
  with_tool(() => {
    write_file("out/frame-0007.png", "earlier")
    expect run_command("a.png b.png cross -o out --folds {each("slide", "slide/x")}").exit_code == 3
    expect names_in("out") == ["frame-0007.png"]
  })
}

test "a --folds that can't be written ends the run with 3" with scenarios {
  with_tool(() => {
    write_file("checks/notes.txt", "mine")
    main_host().edit_disk(disk => { disk.denied = ["checks"] })
    expect run_command("a.png b.png cross -o out -n 4 --folds checks").exit_code == 3
    expect files_in("out").all((name, _) => name.starts_with("frame-"))
  })
}

fn folder_options(is_apart: Bool) -> Str {
  if is_apart { "-o out --folds checks" } else { "-o out" }
}

// Each file is a picture that a finished run saves too, in "whole", and is in the folder for its
// kind.
fn expect_only_whole_pictures(is_apart: Bool) {
  for folder in ["out", "checks"] {
    for name, contents in files_in(folder) {
      expect read_file_bytes("whole/{name}") == contents
      expect (folder == "checks") == (is_apart and name.starts_with("folds-"))
    }
  }
}

// Several tasks are waiting for each core's grid when one of them fails.
test "a run that the disk fails partway ends with 3, and the next one finishes the work"
    with scenarios {
  (inputs, picture_count) = each(("a.png b.png cross -n 12", 22), ("--dance d.txt", 17))
  is_apart = each(false, true)
  command = "{inputs} {folder_options(is_apart)}"

  // Making a folder and clearing it take a sync each, and each picture takes two.
  sync_count = 2 * (if is_apart { 2 } else { 1 }) + 2 * picture_count
  with_tool(() => {
    write_file("d.txt", round_trip)
    expect run_command("{inputs} -o whole").exit_code == 0
    set_disk_fault(:error_after(each(0..sync_count)))
    expect run_command(command).exit_code == 3
    expect not (is_apart and names_in("out").any(name => name.contains("folds")))
    set_disk_fault(:ok)
    expect run_command(command).exit_code == 0
    expect names_in("out").size + names_in("checks").size == picture_count
    expect_only_whole_pictures(is_apart)
  })
}

test "a signal at any time leaves only whole pictures, each in its own folder" with scenarios {
  (inputs, interval) = each(("a.png b.png cross -n 40", 50ms), ("--dance d.txt", 110ms))
  is_apart = each(false, true)
  with_tool(() => {
    write_file("d.txt", [round_trip; 3].join("\n"))
    expect run_command("{inputs} -o whole").exit_code == 0
    set_disk_fault(:slow(100ms))
    run = start_command("{inputs} {folder_options(is_apart)}")
    _ = tasks.sleep(interval * each(1..20))
    run.signal(:term)
    expect run.wait_for_exit(4s) == 143 and run.stderr() == ""
    expect_only_whole_pictures(is_apart)
  })
}

fn time_of(command: Str) -> Duration {
  start = Clock.monotonic()
  expect run_command(command).exit_code == 0
  Clock.monotonic() - start
}

test "on a slow disk, clearing a run's pictures is quicker than drawing them was" with scenarios {
  folders = each("-o out", "-o out --folds checks")
  with_tool(() => {
    set_disk_fault(:slow(10ms))
    drawing = time_of("a.png b.png cross -n 100 {folders}")
    expect time_of("a.png b.png slide -n 2 {folders}") < drawing
    expect names_in("out") == ["frame-0000.png", "frame-0001.png"] and files_in("checks").is_empty()
  })
}

type FileLimit = Int where 24 <= it <= 100

// The simulated machine doesn't enforce the limit, so the files are counted. A real process has
// eight more: its standard streams, and those for its first core and for signals.
test "however slow the disk, a run has no more files open than it's allowed" (
  limit: FileLimit,
  is_dance: Bool,
) with scenarios {
  inputs = if is_dance { "--dance d.txt" } else { "a.png b.png cross -n 40" }
  with_tool(() => {
    write_file("d.txt", "pose 20: a.png\nmove 20: cross")

    // The run asks at its start, and again for its move.
    for _ in 0..2 { Process.resource_limit.answer_next(:ok(limit, limit)) }
    set_disk_fault(:slow(100ms))
    run = start_command("{inputs} -o out --folds checks")
    while run.exit_code() is none {
      expect main_host().edit_disk(disk => disk.open_count()) + 8 <= limit
      _ = tasks.sleep(50ms)
    }

    expect run.exit_code() == 0 and files_in("out").size == 40
  })
}
