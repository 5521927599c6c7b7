import file_details
import system { FakeDisk }
import tasks

fn only_out() -> Places { Places { out: "out" } }

test "a link with a frame's name is in the way, wherever it leads"
    with Fs, Disk, FileInfo, FileControl = FakeDisk.new() {
  Fs.files["poster.png"] = []
  Fs.files["out/frame-0000.png"] = []
  file_details.make_symlink(each("../poster.png", "frame-0000.png", "gone"), "out/frame-0001.png")
  expect Output.prepare(only_out(), []) fails InTheWay { reason: :not_a_file, .. }
  expect io.list_names("out") == ["frame-0000.png", "frame-0001.png"]
}

test "an earlier frame is in the way if any input leads to it"
    with Fs, Disk, FileInfo, FileControl = FakeDisk.new() {
  for path in ["poster.png", "out/frame-0000.png", "out/frame-0001.png"] { Fs.files[path] = [] }
  file_details.make_symlink("out/frame-0001.png", "link.png")
  inputs: List<Path> = ["poster.png", "gone.png", "link.png"]
  expect Output.prepare(only_out(), inputs) fails InTheWay {
    role: :out,
    name: "frame-0001.png",
    reason: :input,
  }

  _ = Output.prepare(only_out(), inputs[..2])
  expect io.list_names("out").is_empty()
}

fn apart() -> Places { Places { out: "out", folds: "checks" } }

test "a folder of its own gets the folds, and is cleared of nothing else"
    with Fs, Disk, FileInfo, FileControl = FakeDisk.new() {
  others: List<Text> = [
    ".frame-0001.png.7d8b860bdca7eb27.saving~", "folds-001.png", "frame-0001.png", "notes.txt",
  ]

  for name in others + [".folds-0001.png.37bc9931cc96c670.saving~", "folds-9999.png"] {
    Fs.files["checks/{name}"] = []
  }

  for name in ["frame-0007.png", "folds-0007.png"] { Fs.files["out/{name}"] = [] }
  output = Output.prepare(apart(), ["checks/frame-0001.png"])
  expect io.list_names("checks") == others
  for kind in Kind.all { output.save(kind, 2, write => write("picture")) }
  expect io.list_names("out") == ["frame-0002.png"]
  expect io.list_names("checks") == (others + ["folds-0002.png"]).sorted()
}

test "a link among the folds is in the way, and then neither folder is cleared"
    with Fs, Disk, FileInfo, FileControl = FakeDisk.new() {
  for path in ["out/frame-0000.png", "checks/folds-0000.png"] { Fs.files[path] = [] }
  file_details.make_symlink("folds-0000.png", "checks/folds-0001.png")
  expect Output.prepare(apart(), []) fails InTheWay {
    role: :folds,
    name: "folds-0001.png",
    reason: :not_a_file,
  }

  expect io.list_names("out") == ["frame-0000.png"] and io.list_names("checks").size == 2
}

test "both folders are locked" with Fs, Disk, FileInfo, FileControl = FakeDisk.new() {
  _output = Output.prepare(apart(), [])
  expect io.lock("out/", 0s) fails io.Error { reason: :busy, .. }
  expect io.lock("checks/", 0s) fails io.Error { reason: :busy, .. }
}

// Returns whether a run that's waiting for "out" holds "checks" meanwhile.
fn holds_checks_while_waiting_for_out(one: Path, other: Path) -> Bool {
  _held = io.lock("out/")
  (reason, is_held) = tasks.race(
    () => {
      {
        (out, folds) = (io.Folder.open_to_edit(one), io.Folder.open_to_edit(other))
        _ = lock_all(with_roles(out, folds))
      } catch e {
        return e.reason
      }

      panic("it can't get both")
    },
    () => {
      _ = tasks.sleep(1s)
      _ = io.lock("checks/", 0s) catch e { return e.reason is :busy }
      false
    },
  )

  expect reason is :canceled
  is_held
}

test "two runs that have each other's folders lock them in the same order"
    with Fs, Disk, FileInfo, FileControl = FakeDisk.new() {
  for name in each(["out", "checks"], ["checks", "out"]) { io.make_folders("./{name}") }
  expect holds_checks_while_waiting_for_out("out", "checks")
    == holds_checks_while_waiting_for_out("checks", "out")
}

// The power is cut at each change in turn, and what wasn't synced is lost in ten ways.
test "a power cut never leaves an earlier run's pictures among new ones"
    with Fs, Disk, FileInfo, FileControl = FakeDisk.new() {
  places = each(only_out(), apart())
  checks = places.folds else places.out
  earlier: List<Path> = ["out/frame-0001.png", "out/frame-0002.png", "{checks}/folds-0001.png"]
  for path in earlier { Fs.files[path.display()] = "old".bytes.list() }

  // A run that was killed may have removed them, and not yet have synced.
  if each(false, true) {
    for path in earlier { io.remove(path, durable: false) }
  }

  Disk.power_loss_after = each(0..20)
  {
    output = Output.prepare(places, [])
    for kind in Kind.all { output.save(kind, 0, write => write("new")) }
  } catch _ {}

  Disk.restart(each(0..10))
  has_new = io.exists("out/frame-0000.png") or io.exists("{checks}/folds-0000.png")
  expect not (has_new and earlier.any(path => io.exists(path)))
}

test "a disk that can't sync a folder is still cleared"
    with Fs, Disk, FileInfo, FileControl = FakeDisk.new() {
  Fs.can_sync_folders = false
  Fs.files["out/frame-0007.png"] = []
  _ = Output.prepare(apart(), [])
  expect io.list_names("out").is_empty()
}
