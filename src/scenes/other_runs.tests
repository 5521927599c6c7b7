// A run never mixes its pictures with another's, even if its folder's name comes to lead elsewhere.
import file_details
import io
import server/scenarios {
  check_concurrent, main_host, run_command, set_disk_fault, start_command, write_file,
}
import tasks
import ./machine { everything, files_in, folds_of, frame, names_in, round_trip, with_tool }

test "two runs at once don't mix their frames" with scenarios {
  with_tool(
    () => check_concurrent("a.png b.png slide -o out -n 3", "b.png a.png slide -o out -n 2")
  )
}

test "a dance and another run at once don't mix their frames" with scenarios {
  with_tool(() => {
    write_file("d.txt", "pose 2: a.png\nmove 1: slide")
    check_concurrent("--dance d.txt -o out", "b.png a.png slide -o out -n 2")
  })
}

test "two runs that share a folder take turns, whichever option names it" with scenarios {
  set_time_limit(120s)
  folders = each("-o other --folds checks", "-o checks", "-o checks --folds out")
  with_tool(() => {
    check_concurrent(
      "a.png b.png cross -n 4 -o out --folds checks",
      "b.png a.png cross -n 4 {folders}",
    )
  })
}

// As `ln -sfn target name` does.
fn link(target: Path, name: Path) {
  main_host().run_function(() => {
    io.remove(name, durable: false)
    file_details.make_symlink(target, name)
  })
}

fn rename(from: Path, to: Path) {
  main_host().run_function(() => io.rename(from, to, durable: false))
}

test "a link that's turned to a finished dance during a run doesn't lead the run there"
    with scenarios {
  folders = each("-o screen", "-o out --folds screen")
  with_tool(() => {
    write_file("d.txt", round_trip)
    expect run_command("--dance d.txt -o b").exit_code == 0
    finished = files_in("b")
    write_file("a/notes.txt", "mine")
    link("a", "screen")

    set_disk_fault(:slow(100ms))
    run = start_command("a.png b.png cross -n 200 {folders}")
    scenarios.wait_for(10s, () => folds_of("a", 1) is not none)
    link("b", "screen")
    expect run.wait_for_exit(60s) == 0 and files_in("b") == finished
    expect folds_of("a", 198) is not none
  })
}

test "a run whose folder is put aside doesn't mix its frames with the next one's" with scenarios {
  with_tool(() => {
    set_disk_fault(:slow(100ms))
    run = start_command("a.png b.png slide -o out -n 200")
    scenarios.wait_for(10s, () => frame("out", 1) is not none)
    rename("out", "old")
    main_host().run_function(() => io.make_folders("out", durable: false))
    expect frame("old", 198) is none
    expect run_command("b.png a.png slide -o out -n 2").exit_code == 0
    expect run.wait_for_exit(60s) == 0
    expect names_in("out") == ["frame-0000.png", "frame-0001.png"] and files_in("old").size == 200
  })
}

// The ways that a folder's name can come to lead to "theirs".
type Switch = link_turned | replaced | replaced_by_link | parent_replaced

// Returns the name of a folder that's ready for the switch.
fn Switch.set_up(self) -> Text {
  if self is :parent_replaced {
    write_file("lobby/screen/notes.txt", "mine")
    return "lobby/screen"
  }

  write_file(if self is :link_turned { "old/screen/notes.txt" } else { "screen/notes.txt" }, "mine")
  write_file("old/notes.txt", "mine")
  if self is :link_turned { link("old/screen", "screen") }
  "screen"
}

// Afterward, the first folder is old/screen. Returns where theirs is.
fn Switch.make(self) -> Text {
  if self is :parent_replaced {
    rename("lobby", "old")
    rename("theirs", "lobby")
    return "lobby/screen"
  }

  if self is not :link_turned { rename("screen", "old/screen") }
  if self is :replaced {
    rename("theirs/screen", "screen")
    return "screen"
  }

  link("theirs/screen", "screen")
  "theirs/screen"
}

type Tenths = Int where 0 <= it <= 15

test "wherever a folder's name comes to lead, and whenever, a run changes only the one it checked" (
  switch: Switch,
  is_folds: Bool,
  is_dance: Bool,
  tenths: Tenths,
) with scenarios {
  set_time_limit(120s)
  inputs = if is_dance { "--dance d.txt" } else { "a.png b.png cross -n 30" }
  with_tool(() => {
    write_file("d.txt", round_trip)
    expect run_command("{inputs} -o whole").exit_code == 0
    expect run_command("b.png a.png cross -n 4 -o theirs/screen").exit_code == 0
    theirs = files_in("theirs/screen")
    screen = switch.set_up()
    folders = if is_folds { "-o out --folds {screen}" } else { "-o {screen}" }
    expect run_command("b.png b.png cross -n 4 {folders}").exit_code == 0

    // Another run holds the folder at first, so the switch may come while this one waits its turn.
    set_disk_fault(:slow(100ms), optional: true)
    ahead = start_command("b.png b.png slide -n 2 {folders}")
    _ = tasks.sleep(250ms)
    run = start_command("{inputs} {folders}")
    _ = tasks.sleep(10ms + 100ms * tenths)
    theirs_now = switch.make()
    exit_code = run.wait_for_exit(60s)
    expect ahead.wait_for_exit(60s) == 0 and files_in(theirs_now) == theirs

    var expected = files_in("whole"), found = files_in("old/screen")
    expect found.swap_remove("notes.txt") == "mine".bytes.list()
    if is_folds { expected.retain((name, _) => name.starts_with("folds-")) }
    if exit_code == 0 {
      expect found == expected
    } else {
      // It gave up before it had changed anything.
      expect exit_code == 3 and found.size == if is_folds { 0 } else { 2 }
    }
  })
}

test "nor does it take up another folder if the switch comes while it reads its inputs"
    with scenarios {
  switch = each(Switch.all)
  with_tool(() => {
    expect run_command("b.png a.png cross -n 4 -o theirs/screen").exit_code == 0
    screen = switch.set_up()
    folders = each("-o {screen}", "-o out --folds {screen}", "-o {screen} --folds {screen}/checks")
    set_disk_fault(:stalled("slide"))
    run = start_command("a.png b.png slide -n 2 {folders}")
    _ = tasks.sleep(1s)
    _ = switch.make()
    before = everything()
    set_disk_fault(:ok)
    expect run.wait_for_exit(60s) == 3 and everything() == before
    expect run.stderr() == "inbetween: {screen}: it was renamed or replaced during the run\n"
  })
}
