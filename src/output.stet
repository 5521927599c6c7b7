// The folder that frames are written to, and any other for the pictures of their folds. They may
// hold other files, which are left alone.
//
// A folder's name can come to lead elsewhere at any time. So each is opened once, and is locked,
// checked, cleared and written only through that.
import io
import ./cancel { stop_if_canceled }
import ./clearing { InTheWay, find_earlier }
import ./file_names { Kind, Role, file_name, is_of_folds, looks_like_output, looks_unfinished }
import ./links
import ./places { Places, id_of }

// A run's one or two folders, open and cleared. `folds` is none unless they're kept apart. Other
// runs are kept out of both until this is dropped.
pub type Output { out: io.Folder, folds: io.Folder?, _locks: List<io.Lock> }

// Makes or opens the folders, and removes an earlier run's pictures from them. Otherwise the screen
// would play the end of a longer morph, and folds that have been mended would still be shown. With
// the locks held, no other run can be writing an unfinished one.
pub fn Output.prepare(places: Places, inputs: [Path]) -> Output {
  claim before io.Folder.remove(folder, removed) {
    (looks_like_output(removed.bytes) or looks_unfinished(removed.bytes))
      and any io.Folder.open_to_edit(path) returned opened {
        identical(opened, folder)
          and (path == places.out or (path == places.folds and is_of_folds(removed.bytes)))
      }
  }

  // The folders that the pictures go to are the ones that were named, and that were checked.
  claim if succeeds {
    (any io.Folder.open_to_edit(path) returned opened {
      path == places.out and identical(opened, result.out)
    })
      and any find_earlier(role, checked, _) returned _ {
        role is :out and identical(checked, result.out)
      }
  }

  claim if succeeds and result.folds is some(apart) {
    (any io.Folder.open_to_edit(path) returned opened {
      path == places.folds and identical(opened, apart)
    }) and any find_earlier(_, checked, _) returned _ { identical(checked, apart) }
  }

  // The folds go with the frames only if no other folder was named.
  claim if succeeds {
    match places.folds {
      none => result.folds is none
      some(named) => any io.Folder.open_to_edit(path) returned opened {
        path == named and any is_same(one, other) returned same {
          identical(one, opened) and identical(other, result.out) and (result.folds is none) == same
        }
      }
    }
  }

  // However many pictures there are, clearing waits for the disk just once for each folder.
  claim before io.Folder.remove(_, _, durable) { not durable }
  claim io.Folder.sync.calls.size <= 2

  // A power cut can't bring back what was removed, once the run has begun to save.
  claim if succeeds {
    after io.Folder.remove(folder) returned _ {
      any io.Folder.sync(synced, path) returned _ { identical(synced, folder) and path == "" }
    }
  }

  claim if fails InTheWay(_) { io.Folder.remove never called }
  claim never uses files except [
    files.read,
    io.make_folders,
    io.Folder.open_to_edit,
    io.Folder.lock,
    io.Folder.remove,
    io.Folder.sync,
  ]

  // 1. Refuse what can be refused before any folder is made.
  clearing.check_before_making(places, inputs)
  places.check_as_at_start()
  links.check(places.paths())

  // 2. Open the folders, and wait for any other run that has one of them.
  out = make_and_open(places.out)
  folds = open_apart(places.folds, out)
  folders = with_roles(out, folds)
  locks = lock_all(folders)

  // 3. Check them all before anything is removed from one. A folder that was put aside during the
  // wait is one that the user wants to keep.
  earlier = folders.map(each => find_earlier(each.role, each.folder, inputs))
  places.check_as_at_start()
  places.check_as_opened(out, folds else out)

  // 4. Clear `out` last. The screen plays the frames, so they stay if the folds can't be removed.
  for i, each in reverse folders { clearing.clear(each.folder, earlier[i]) }
  Output { out, folds, _locks: locks }
}

fn make_and_open(path: Path) -> io.Folder {
  io.make_folders(path)
  io.Folder.open_to_edit(path)
}

// Returns none if the folds go with the frames. The folders are compared once both are open, since
// a run that took one for two would wait forever for its own lock.
fn open_apart(path: Path?, out: io.Folder) -> io.Folder? {
  folder = make_and_open(try path)
  if is_same(folder, out) { return none }
  folder
}

fn is_same(one: io.Folder, other: io.Folder) -> Bool { id_of(one) == id_of(other) }

// One of the run's folders.
data Opened { role: Role, folder: read io.Folder }

// Lists each folder once, with `out` first.
fn with_roles(out: io.Folder, folds: io.Folder?) -> List<Opened> {
  first = Opened { role: :out, folder: out }
  if folds is some(folder) { [first, Opened { role: :folds, folder }] } else { [first] }
}

// Every run takes its locks in the same order. Otherwise two that have each other's folders could
// wait for each other forever.
fn lock_all(folders: [Opened]) -> List<io.Lock> {
  ids = folders.map(each => id_of(each.folder))
  ids.sorted_indexes((a, b) => a < b).map(i => folders[i].folder.lock())
}

// Whether a picture belongs in that folder, under that name.
pub spec fn Output.is_place_of(
  self,
  kind: Kind,
  number: Int,
  holder: io.Folder,
  name: Str,
) -> Bool {
  name == file_name(kind, number) and match (kind, @folds) {
    (:folds, some(apart)) => identical(holder, apart)
    else => identical(holder, @out)
  }
}

// Saves a picture, whole or not at all, from the pieces that `fill` passes to its function.
pub fn Output.save(
  self,
  kind: Kind,
  number: Int,
  fill: fn(fn([u8]) fails io.Error) fails io.Error,
) {
  // A path could lead to another folder by now, so only an open folder will do.
  claim never uses files except [io.Folder.save_with]

  stop_if_canceled()
  holder = if kind is :folds and @folds is some(apart) { apart } else { @out }
  holder.save_with(file_name(kind, number), write => fill(write))
}
