import file_details
import system { FakeDisk }

test "every name that's written is known as an output" {
  for kind in Kind.all {
    for number in 0..=9999 { expect is_output_name(file_name(kind, number)) }
  }
}

test "a link with a frame's name is in the way, wherever it leads"
    with Fs, Disk, FileInfo, FileControl = FakeDisk.new() {
  Fs.files["poster.png"] = []
  Fs.files["out/frame-0000.png"] = []
  file_details.make_symlink(each("../poster.png", "frame-0000.png", "gone"), "out/frame-0001.png")
  expect Folder.prepare("out", []) fails InTheWay { reason: :not_a_file, .. }
  expect io.list_names("out") == ["frame-0000.png", "frame-0001.png"]
}

test "an earlier frame is in the way if any input leads to it"
    with Fs, Disk, FileInfo, FileControl = FakeDisk.new() {
  for path in ["poster.png", "out/frame-0000.png", "out/frame-0001.png"] { Fs.files[path] = [] }
  file_details.make_symlink("out/frame-0001.png", "link.png")
  inputs: List<Path> = ["poster.png", "gone.png", "link.png"]
  expect Folder.prepare("out", inputs) fails InTheWay { name: "frame-0001.png", reason: :input }
  _ = Folder.prepare("out", inputs[..2])
  expect io.list_names("out").is_empty()
}
