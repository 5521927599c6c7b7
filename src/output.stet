// The folder that frames are written to. It may hold other files, which are left alone.
import file_details
import file_trees
import io
import tasks

pub type Kind = frame | folds

// Frames are numbered with four digits, so that their names sort in order.
pub const max_frames = 10_000

pub type FrameCount = Int where 2 <= it <= max_frames

// Something of the user's has the name of an output, and would be lost.
pub data InTheWay { name: Text, reason: Reason }

pub table Reason | message: Str {
  input          | "is an input"
  not_a_file     | "isn't a plain file"
  other_case     | "has an output's name on a disk that ignores case"
}

// Other runs are kept out of the folder until this is dropped.
pub type Folder { path: Path, _lock: io.Lock }

pub fn file_name(kind: Kind, number: Int) -> Text {
  require 0 <= number <= 9999
  claim looks_like_output(result.bytes)

  "{kind.name}-{number.zero_pad(4)}.png"
}

// No two pictures share a name.
pub proof fn names_differ(kind: Kind, number: Int, other_kind: Kind, other_number: Int) {
  require 0 <= number <= 9999, 0 <= other_number <= 9999
  require kind != other_kind or number != other_number
  claim file_name(kind, number) != file_name(other_kind, other_number)
}

fn is_output_name(name: [u8]) -> Bool {
  claim result == looks_like_output(name)

  (name.starts_with("frame-") or name.starts_with("folds-"))
    and name.size == 14
    and name.ends_with(".png")
    and name[6..10].all(byte => byte.is_digit())
}

// frame-NNNN.png or folds-NNNN.png
spec fn looks_like_output(name: [u8]) -> Bool {
  name.size == 14
    and (name[..6] == "frame-".bytes or name[..6] == "folds-".bytes)
    and (every i in 6..10 { '0' <= name[i] <= '9' })
    and name[10..] == ".png".bytes
}

// A picture is written to a hidden file first, which stays if the run is killed.
fn is_unfinished_output(name: [u8]) -> Bool {
  name.size > 16
    and name[0] == '.'
    and is_output_name(name[1..15])
    and name[15] == '.'
    and file_trees.is_unfinished(name)
}

// Such as .frame-0001.png.7d8b860bdca7eb27.saving~
spec fn looks_unfinished(name: [u8]) -> Bool {
  name.size > 16
    and name[0] == '.'
    and looks_like_output(name[1..15])
    and name[15] == '.'
    and file_trees.is_unfinished(name)
}

// Makes or opens the folder, and removes an earlier run's pictures from it. Otherwise the screen
// would play the end of a longer morph, and folds that have been mended would still be shown. With
// the lock held, no other run can be writing an unfinished one.
pub fn Folder.prepare(path: Path, inputs: [Path]) -> Folder {
  claim before remove(folder, removed) {
    folder == path and (looks_like_output(removed.bytes) or looks_unfinished(removed.bytes))
  }

  claim if fails InTheWay(_) { remove never called }
  claim never uses files except [files.read, io.make_folders, io.lock, remove]

  io.make_folders(path)
  lock = io.lock("{path}/")
  names = io.list_names(path)
  earlier = names.filter(name => is_output_name(name) or is_unfinished_output(name))
  input_ids =
    Set.of(inputs.filter_map(input => io.stat(input).map(stat => (stat.device, stat.inode))))
  for name in earlier { check_is_removable(path, name, input_ids) }
  check_case(path, names)

  for name in earlier { remove(path, name) }
  Folder { path, _lock: lock }
}

// A run writes only plain files, so a link or a folder is the user's. An input is known by its
// device and inode, however its path is spelled.
fn check_is_removable(folder: Path, name: Str, input_ids: Set<(Int, Int)>) {
  found = file_details.metadata(path_in(folder, name), follow: false) else return
  if found.kind is not :file { fail InTheWay { name, reason: :not_a_file } }
  if input_ids.has((found.device, found.inode)) { fail InTheWay { name, reason: :input } }
}

// If frame-0001.png exists and isn't listed, the disk takes it for a name such as Frame-0001.png.
fn check_case(folder: Path, names: [Text]) {
  listed = Set.of(names)
  for name in names {
    lower = name.lower_ascii()
    if is_output_name(lower) and not listed.has(lower) and io.exists(path_in(folder, lower)) {
      fail InTheWay { name, reason: :other_case }
    }
  }
}

fn remove(folder: Path, name: Str) {
  claim before io.remove(removed, _) { removed == path_in(folder, name) }
  claim never uses files except [io.remove]

  io.remove(path_in(folder, name))
}

fn path_in(folder: Path, name: Str) -> Path { "{folder}/{name}" }

pub fn Folder.path_of(self, kind: Kind, number: Int) -> Path {
  path_in(@path, file_name(kind, number))
}

// Saves a picture, whole or not at all, from the pieces that `fill` passes to its function.
pub fn Folder.save(
  self,
  kind: Kind,
  number: Int,
  fill: fn(fn([u8]) fails io.Error) fails io.Error,
) {
  claim never uses files except [io.save_with]

  @stop_if_canceled()
  io.save_with(@path_of(kind, number), write => fill(write))
}

// A signal is noticed only at a wait, so long work has to call this often. Otherwise the run would
// be killed with its files unfinished.
pub fn Folder.stop_if_canceled(self) fails io.Error {
  if not tasks.yield_now() { fail @canceled() }
}

pub fn Folder.canceled(self) -> io.Error { io.error(@path, :canceled) }
