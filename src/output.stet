// The folder that frames are written to, and any other for the pictures of their folds. They may
// hold other files, which are left alone.
import file_details
import file_trees
import io
import tasks

pub type Kind = frame | folds

// Frames are numbered with four digits, so that their names sort in order.
pub const max_frames = 10_000

pub type FrameCount = Int where 2 <= it <= max_frames

// The folders that the user named. `folds` may be another name for `out`.
pub data Places { out: Path, folds: Path? = none }

// Which of them a folder is. If it's both, it's `out`.
pub type Role = out | folds

// Something of the user's has the name of an output, and would be lost.
pub data InTheWay { role: Role, name: Text, reason: Reason }

pub table Reason | message: Str {
  input          | "is an input"
  not_a_file     | "isn't a plain file"
  other_case     | "has an output's name on a disk that ignores case"
}

// `folds_path` is `path`, unless the folds are kept apart. Other runs are kept out of both until
// this is dropped.
pub type Folder { path: Path, folds_path: Path, _locks: List<io.Lock> }

pub fn file_name(kind: Kind, number: Int) -> Text {
  require 0 <= number <= 9999
  claim looks_like_output(result.bytes)

  "{kind.name}-{number.zero_pad(4)}.png"
}

// No two pictures share a name.
pub proof fn names_differ(kind: Kind, number: Int, other_kind: Kind, other_number: Int) {
  require 0 <= number <= 9999, 0 <= other_number <= 9999
  require kind != other_kind or number != other_number
  claim file_name(kind, number) != file_name(other_kind, other_number)
}

fn is_output_name(name: [u8]) -> Bool {
  claim result == looks_like_output(name)

  (name.starts_with("frame-") or name.starts_with("folds-"))
    and name.size == 14
    and name.ends_with(".png")
    and name[6..10].all(byte => byte.is_digit())
}

// frame-NNNN.png or folds-NNNN.png
spec fn looks_like_output(name: [u8]) -> Bool {
  name.size == 14
    and (name[..6] == "frame-".bytes or name[..6] == "folds-".bytes)
    and (every i in 6..10 { '0' <= name[i] <= '9' })
    and name[10..] == ".png".bytes
}

// Whether a folder's files of this name are taken for an earlier run's.
fn Role.owns(self, name: [u8]) -> Bool {
  is_output_name(name) and (self is :out or name.starts_with("folds-"))
}

// A picture is written to a hidden file first, which stays if the run is killed.
fn Role.owns_unfinished(self, name: [u8]) -> Bool {
  name.size > 16
    and name[0] == '.'
    and @owns(name[1..15])
    and name[15] == '.'
    and file_trees.is_unfinished(name)
}

// Such as .frame-0001.png.7d8b860bdca7eb27.saving~
spec fn looks_unfinished(name: [u8]) -> Bool {
  name.size > 16
    and name[0] == '.'
    and looks_like_output(name[1..15])
    and name[15] == '.'
    and file_trees.is_unfinished(name)
}

// Of a name that's an output's, whether it's finished or not.
spec fn is_of_folds(name: [u8]) -> Bool {
  name.starts_with("folds-") or name.starts_with(".folds-")
}

// Makes or opens the folders, and removes an earlier run's pictures from them. Otherwise the screen
// would play the end of a longer morph, and folds that have been mended would still be shown. With
// the locks held, no other run can be writing an unfinished one.
pub fn Folder.prepare(places: Places, inputs: [Path]) -> Folder {
  claim before remove(folder, removed) {
    (folder == places.out or (folder == places.folds and is_of_folds(removed.bytes)))
      and (looks_like_output(removed.bytes) or looks_unfinished(removed.bytes))
  }

  // The folds go with the frames only if no other folder was named.
  claim if succeeds {
    result.path == places.out and match places.folds {
      none => result.folds_path == places.out
      some(named) => any io.is_same_file(one, other) returned is_same {
        one == named
          and other == places.out
          and result.folds_path == if is_same { places.out } else { named }
      }
    }
  }

  claim if fails InTheWay(_) { remove never called }
  claim never uses files except [
    files.read,
    io.make_folders,
    io.Folder.open_to_edit,
    io.Folder.lock,
    remove,
  ]

  path = places.out
  if places.folds is some(other) {
    check_before_making(:out, path, other, inputs)
    check_before_making(:folds, other, path, inputs)
  }

  io.make_folders(path)
  apart = make_folds_folder(places)
  folds_path = apart else path
  locks = if apart is none { [lock(path)] } else { lock_both(path, folds_path) }
  earlier = find_earlier(:out, path, inputs)
  earlier_folds = if apart is none { [] } else { find_earlier(:folds, folds_path, inputs) }

  // The screen plays the frames, so they stay if the folds can't be removed.
  for name in earlier_folds { remove(folds_path, name) }
  for name in earlier { remove(path, name) }
  Folder { path, folds_path, _locks: locks }
}

// A run that's refused over one folder mustn't have made the other. This holds just one lock, and
// only for a moment, so the folder has to be checked again before it's cleared.
fn check_before_making(role: Role, folder: Path, other: Path, inputs: [Path]) {
  if io.stat(folder)?.kind == :folder {
    _lock = lock(folder)
    _ = find_earlier(role, folder, inputs)
  }

  for name in other.display().split('/') {
    if role.owns(name) and io.is_within(other, path_in(folder, name)) {
      fail InTheWay { role, name, reason: :not_a_file }
    }
  }
}

// Returns none if the folds go with the frames. The folders are compared only once both exist,
// since a run that took one for two would wait forever for its own lock.
fn make_folds_folder(places: Places) -> Path? {
  path = try places.folds
  io.make_folders(path)
  if io.is_same_file(path, places.out) { return none }
  path
}

// `io.lock` needs a slash after a folder, which makes a path such as "screen/." invalid.
fn lock(folder: Path) -> io.Lock { io.Folder.open_to_edit(folder).lock() }

// Every run takes its locks in the same order. Otherwise two that have each other's folders could
// wait for each other forever.
fn lock_both(one: Path, other: Path) -> List<io.Lock> {
  one_id = id_of(one) else fail io.error(one, :missing)
  other_id = id_of(other) else fail io.error(other, :missing)
  if one_id < other_id { [lock(one), lock(other)] } else { [lock(other), lock(one)] }
}

// A file or folder is known by its device and inode, however its path is spelled.
fn id_of(path: Path) -> (Int, Int)? { io.stat(path).map(stat => (stat.device, stat.inode)) }

// Returns the names of an earlier run's files, or fails if something of the user's is in the way.
fn find_earlier(role: Role, folder: Path, inputs: [Path]) -> List<Text> {
  names = io.list_names(folder)
  earlier = names.filter(name => role.owns(name) or role.owns_unfinished(name))
  input_ids = Set.of(inputs.filter_map(input => id_of(input)))
  for name in earlier { check_is_removable(role, folder, name, input_ids) }
  check_case(role, folder, names)
  earlier
}

// A run writes only plain files, so a link or a folder is the user's.
fn check_is_removable(role: Role, folder: Path, name: Str, input_ids: Set<(Int, Int)>) {
  found = file_details.metadata(path_in(folder, name), follow: false) else return
  if found.kind is not :file { fail InTheWay { role, name, reason: :not_a_file } }
  if input_ids.has((found.device, found.inode)) { fail InTheWay { role, name, reason: :input } }
}

// If frame-0001.png exists and isn't listed, the disk takes it for a name such as Frame-0001.png.
fn check_case(role: Role, folder: Path, names: [Text]) {
  listed = Set.of(names)
  for name in names {
    lower = name.lower_ascii()
    if role.owns(lower) and not listed.has(lower) and io.exists(path_in(folder, lower)) {
      fail InTheWay { role, name, reason: :other_case }
    }
  }
}

fn remove(folder: Path, name: Str) {
  claim before io.remove(removed, _) { removed == path_in(folder, name) }
  claim never uses files except [io.Folder.remove]

  io.remove(path_in(folder, name))
}

fn path_in(folder: Path, name: Str) -> Path { "{folder}/{name}" }

pub fn Folder.path_of(self, kind: Kind, number: Int) -> Path {
  claim if kind is :frame { result == path_in(@path, file_name(:frame, number)) }
  claim if kind is :folds { result == path_in(@folds_path, file_name(:folds, number)) }

  path_in(if kind is :folds { @folds_path } else { @path }, file_name(kind, number))
}

// Saves a picture, whole or not at all, from the pieces that `fill` passes to its function.
pub fn Folder.save(
  self,
  kind: Kind,
  number: Int,
  fill: fn(fn([u8]) fails io.Error) fails io.Error,
) {
  // A path could lead to another folder by now, so only an open folder will do.
  claim never uses files except [io.Folder.save_with]

  @stop_if_canceled()
  io.save_with(@path_of(kind, number), write => fill(write))
}

// A signal is noticed only at a wait, so long work has to call this often. Otherwise the run would
// be killed with its files unfinished.
pub fn Folder.stop_if_canceled(self) fails io.Error {
  if not tasks.yield_now() { fail @canceled() }
}

pub fn Folder.canceled(self) -> io.Error { io.error(@path, :canceled) }
