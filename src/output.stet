// The folder that frames are written to, and any other for the pictures of their folds. They may
// hold other files, which are left alone.
//
// A folder's name can come to lead elsewhere at any time. So each is opened once, and is locked,
// checked, cleared and written only through that.
import file_details
import io
import ./cancel { stop_if_canceled }
import ./file_names { Kind, Role, file_name, is_of_folds, looks_like_output, looks_unfinished }
import ./links

// The folders that the user named. `folds` may be another name for `out`. `at_start` has what each
// name led to when the run began, if anything.
pub data Places { out: Path, folds: Path? = none, at_start: List<(Path, Id)> = [] }

// A file or folder is known by its device and inode, however its path is spelled.
pub type Id = (Int, Int)

// A name no longer leads to the folder that it did.
pub data Moved { path: Path }

// Something of the user's has the name of an output, and would be lost.
pub data InTheWay { role: Role, name: Text, reason: Reason }

pub table Reason | message: Str {
  input          | "is an input"
  not_a_file     | "isn't a plain file"
  other_case     | "has an output's name on a disk that ignores case"
}

// `folds` is none unless they're kept apart. Other runs are kept out of both until this is dropped.
pub type Folder { frames: io.Folder, folds: io.Folder?, _locks: List<io.Lock> }

// Call this first, since reading the inputs and waiting for another run can both take long.
pub fn Places.new(out: Path, folds: Path?) -> Places {
  claim result.out == out and result.folds == folds

  // A name that can't be looked up is reported when its folder is opened, after any bad input.
  places = Places { out, folds }
  at_start = places.paths().filter_map(path => (path, try (id_at(path) catch _ { none })))
  Places { ..places, at_start }
}

fn Places.paths(self) -> List<Path> {
  if @folds is some(other) { [@out, other] } else { [@out] }
}

fn Places.check_unmoved(self) {
  for (path, id) in @at_start { check_leads_to(path, id) }
}

fn check_leads_to(path: Path, id: Id) {
  if id_at(path) != id { fail Moved { path } }
}

fn id_at(path: Path) -> Id? { io.stat(path).map(stat => (stat.device, stat.inode)) }

fn id_of(folder: io.Folder) -> Id {
  found = file_details.metadata_of(folder)
  (found.device, found.inode)
}

// Makes or opens the folders, and removes an earlier run's pictures from them. Otherwise the screen
// would play the end of a longer morph, and folds that have been mended would still be shown. With
// the locks held, no other run can be writing an unfinished one.
pub fn Folder.prepare(places: Places, inputs: [Path]) -> Folder {
  claim before io.Folder.remove(folder, removed) {
    (looks_like_output(removed.bytes) or looks_unfinished(removed.bytes))
      and any io.Folder.open_to_edit(path) returned opened {
        identical(opened, folder)
          and (path == places.out or (path == places.folds and is_of_folds(removed.bytes)))
      }
  }

  // The folders that the pictures go to are the ones that were named, and that were checked.
  claim if succeeds {
    (any io.Folder.open_to_edit(path) returned opened {
      path == places.out and identical(opened, result.frames)
    })
      and any find_earlier(role, checked, _) returned _ {
        role is :out and identical(checked, result.frames)
      }
  }

  claim if succeeds and result.folds is some(apart) {
    (any io.Folder.open_to_edit(path) returned opened {
      path == places.folds and identical(opened, apart)
    }) and any find_earlier(_, checked, _) returned _ { identical(checked, apart) }
  }

  // The folds go with the frames only if no other folder was named.
  claim if succeeds {
    match places.folds {
      none => result.folds is none
      some(named) => any io.Folder.open_to_edit(path) returned opened {
        path == named and any is_same(one, other) returned same {
          identical(one, opened)
            and identical(other, result.frames)
            and (result.folds is none) == same
        }
      }
    }
  }

  // However many pictures there are, clearing waits for the disk just once for each folder.
  claim before io.Folder.remove(_, _, durable) { not durable }
  claim io.Folder.sync.calls.size <= 2

  // A power cut can't bring back what was removed, once the run has begun to save.
  claim if succeeds {
    after io.Folder.remove(folder) returned _ {
      any io.Folder.sync(synced, path) returned _ { identical(synced, folder) and path == "" }
    }
  }

  claim if fails InTheWay(_) { io.Folder.remove never called }
  claim never uses files except [
    files.read,
    io.make_folders,
    io.Folder.open_to_edit,
    io.Folder.lock,
    io.Folder.remove,
    io.Folder.sync,
  ]

  if places.folds is some(other) {
    check_before_making(:out, places.out, other, inputs)
    check_before_making(:folds, other, places.out, inputs)
  }

  places.check_unmoved()
  links.check(places.paths())
  frames = make_and_open(places.out)
  folds = open_apart(places.folds, frames)
  locks = if folds is some(other) { lock_both(frames, other) } else { [frames.lock()] }
  earlier = find_earlier(:out, frames, inputs)
  earlier_folds = if folds is some(other) { find_earlier(:folds, other, inputs) } else { [] }

  // A folder that was put aside while this run waited for it is one that the user wants to keep.
  places.check_unmoved()
  check_leads_to(places.out, id_of(frames))
  if places.folds is some(path) { check_leads_to(path, id_of(folds else frames)) }

  // The screen plays the frames, so they stay if the folds can't be removed.
  if folds is some(other) { clear(other, earlier_folds) }
  clear(frames, earlier)
  Folder { frames, folds, _locks: locks }
}

// A run that's refused over one folder mustn't have made the other. This holds just one lock, and
// only for a moment, so the folder has to be checked again before it's cleared.
fn check_before_making(role: Role, path: Path, other: Path, inputs: [Path]) {
  if io.stat(path)?.kind == :folder {
    folder = io.Folder.open_to_read(path)
    _lock = folder.lock(shared: true)
    _ = find_earlier(role, folder, inputs)
  }

  for name in other.display().split('/') {
    if role.owns(name) and io.is_within(other, "{path}/{name}") {
      fail InTheWay { role, name, reason: :not_a_file }
    }
  }
}

fn make_and_open(path: Path) -> io.Folder {
  io.make_folders(path)
  io.Folder.open_to_edit(path)
}

// Returns none if the folds go with the frames. The folders are compared once both are open, since
// a run that took one for two would wait forever for its own lock.
fn open_apart(path: Path?, frames: io.Folder) -> io.Folder? {
  folder = make_and_open(try path)
  if is_same(folder, frames) { return none }
  folder
}

fn is_same(one: io.Folder, other: io.Folder) -> Bool { id_of(one) == id_of(other) }

// Every run takes its locks in the same order. Otherwise two that have each other's folders could
// wait for each other forever.
fn lock_both(one: io.Folder, other: io.Folder) -> List<io.Lock> {
  if id_of(one) < id_of(other) { [one.lock(), other.lock()] } else { [other.lock(), one.lock()] }
}

// Returns the names of an earlier run's files, or fails if something of the user's is in the way.
fn find_earlier(role: Role, folder: io.Folder, inputs: [Path]) -> List<Text> {
  names = folder.list_names()
  earlier = names.filter(name => role.owns(name) or role.owns_unfinished(name))
  input_ids = Set.of(inputs.filter_map(input => id_at(input)))
  for name in earlier { check_is_removable(role, folder, name, input_ids) }
  check_case(role, folder, names)
  earlier
}

// A run writes only plain files, so a link or a folder is the user's.
fn check_is_removable(role: Role, folder: io.Folder, name: Str, input_ids: Set<Id>) {
  found = folder.stat(name) else return
  if found.kind is not :file { fail InTheWay { role, name, reason: :not_a_file } }
  if input_ids.has((found.device, found.inode)) { fail InTheWay { role, name, reason: :input } }
}

// If frame-0001.png exists and isn't listed, the disk takes it for a name such as Frame-0001.png.
fn check_case(role: Role, folder: io.Folder, names: [Text]) {
  listed = Set.of(names)
  for name in names {
    lower = name.lower_ascii()
    if role.owns(lower) and not listed.has(lower) and folder.exists(lower) {
      fail InTheWay { role, name, reason: :other_case }
    }
  }
}

// It syncs even with nothing to remove, since a killed run's removals may not be on the disk yet.
fn clear(folder: io.Folder, names: [Text]) {
  for name in names {
    stop_if_canceled()
    folder.remove(name, durable: false)
  }

  folder.sync()
}

// Whether a picture belongs in that folder, under that name.
pub spec fn Folder.is_place_of(
  self,
  kind: Kind,
  number: Int,
  holder: io.Folder,
  name: Str,
) -> Bool {
  name == file_name(kind, number) and match (kind, @folds) {
    (:folds, some(apart)) => identical(holder, apart)
    else => identical(holder, @frames)
  }
}

// Saves a picture, whole or not at all, from the pieces that `fill` passes to its function.
pub fn Folder.save(
  self,
  kind: Kind,
  number: Int,
  fill: fn(fn([u8]) fails io.Error) fails io.Error,
) {
  // A path could lead to another folder by now, so only an open folder will do.
  claim never uses files except [io.Folder.save_with]

  stop_if_canceled()
  holder = if kind is :folds and @folds is some(apart) { apart } else { @frames }
  holder.save_with(file_name(kind, number), write => fill(write))
}
