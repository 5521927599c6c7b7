// The folder that frames are written to, and any other for the pictures of their folds. They may
// hold other files, which are left alone.
//
// A folder's name can come to lead elsewhere at any time. So each is opened once, and is locked,
// checked, cleared and written only through that.
import io
import ./cancel { stop_if_canceled }
import ./clearing { InTheWay, check_before_making, clear, find_earlier }
import ./file_names { Kind, file_name, is_of_folds, looks_like_output, looks_unfinished }
import ./links
import ./places { Places, check_leads_to, id_of }

// A run's one or two folders, open and cleared. `folds` is none unless they're kept apart. Other
// runs are kept out of both until this is dropped.
pub type Output { out: io.Folder, folds: io.Folder?, _locks: List<io.Lock> }

// Makes or opens the folders, and removes an earlier run's pictures from them. Otherwise the screen
// would play the end of a longer morph, and folds that have been mended would still be shown. With
// the locks held, no other run can be writing an unfinished one.
pub fn Output.prepare(places: Places, inputs: [Path]) -> Output {
  claim before io.Folder.remove(folder, removed) {
    (looks_like_output(removed.bytes) or looks_unfinished(removed.bytes))
      and any io.Folder.open_to_edit(path) returned opened {
        identical(opened, folder)
          and (path == places.out or (path == places.folds and is_of_folds(removed.bytes)))
      }
  }

  // The folders that the pictures go to are the ones that were named, and that were checked.
  claim if succeeds {
    (any io.Folder.open_to_edit(path) returned opened {
      path == places.out and identical(opened, result.out)
    })
      and any find_earlier(role, checked, _) returned _ {
        role is :out and identical(checked, result.out)
      }
  }

  claim if succeeds and result.folds is some(apart) {
    (any io.Folder.open_to_edit(path) returned opened {
      path == places.folds and identical(opened, apart)
    }) and any find_earlier(_, checked, _) returned _ { identical(checked, apart) }
  }

  // The folds go with the frames only if no other folder was named.
  claim if succeeds {
    match places.folds {
      none => result.folds is none
      some(named) => any io.Folder.open_to_edit(path) returned opened {
        path == named and any is_same(one, other) returned same {
          identical(one, opened) and identical(other, result.out) and (result.folds is none) == same
        }
      }
    }
  }

  // However many pictures there are, clearing waits for the disk just once for each folder.
  claim before io.Folder.remove(_, _, durable) { not durable }
  claim io.Folder.sync.calls.size <= 2

  // A power cut can't bring back what was removed, once the run has begun to save.
  claim if succeeds {
    after io.Folder.remove(folder) returned _ {
      any io.Folder.sync(synced, path) returned _ { identical(synced, folder) and path == "" }
    }
  }

  claim if fails InTheWay(_) { io.Folder.remove never called }
  claim never uses files except [
    files.read,
    io.make_folders,
    io.Folder.open_to_edit,
    io.Folder.lock,
    io.Folder.remove,
    io.Folder.sync,
  ]

  if places.folds is some(other) {
    check_before_making(:out, places.out, other, inputs)
    check_before_making(:folds, other, places.out, inputs)
  }

  places.check_unmoved()
  links.check(places.paths())
  out = make_and_open(places.out)
  folds = open_apart(places.folds, out)
  locks = if folds is some(other) { lock_both(out, other) } else { [out.lock()] }
  earlier = find_earlier(:out, out, inputs)
  earlier_folds = if folds is some(other) { find_earlier(:folds, other, inputs) } else { [] }

  // A folder that was put aside while this run waited for it is one that the user wants to keep.
  places.check_unmoved()
  check_leads_to(places.out, id_of(out))
  if places.folds is some(path) { check_leads_to(path, id_of(folds else out)) }

  // The screen plays the frames, so they stay if the folds can't be removed.
  if folds is some(other) { clear(other, earlier_folds) }
  clear(out, earlier)
  Output { out, folds, _locks: locks }
}

fn make_and_open(path: Path) -> io.Folder {
  io.make_folders(path)
  io.Folder.open_to_edit(path)
}

// Returns none if the folds go with the frames. The folders are compared once both are open, since
// a run that took one for two would wait forever for its own lock.
fn open_apart(path: Path?, out: io.Folder) -> io.Folder? {
  folder = make_and_open(try path)
  if is_same(folder, out) { return none }
  folder
}

fn is_same(one: io.Folder, other: io.Folder) -> Bool { id_of(one) == id_of(other) }

// Every run takes its locks in the same order. Otherwise two that have each other's folders could
// wait for each other forever.
fn lock_both(one: io.Folder, other: io.Folder) -> List<io.Lock> {
  if id_of(one) < id_of(other) { [one.lock(), other.lock()] } else { [other.lock(), one.lock()] }
}

// Whether a picture belongs in that folder, under that name.
pub spec fn Output.is_place_of(
  self,
  kind: Kind,
  number: Int,
  holder: io.Folder,
  name: Str,
) -> Bool {
  name == file_name(kind, number) and match (kind, @folds) {
    (:folds, some(apart)) => identical(holder, apart)
    else => identical(holder, @out)
  }
}

// Saves a picture, whole or not at all, from the pieces that `fill` passes to its function.
pub fn Output.save(
  self,
  kind: Kind,
  number: Int,
  fill: fn(fn([u8]) fails io.Error) fails io.Error,
) {
  // A path could lead to another folder by now, so only an open folder will do.
  claim never uses files except [io.Folder.save_with]

  stop_if_canceled()
  holder = if kind is :folds and @folds is some(apart) { apart } else { @out }
  holder.save_with(file_name(kind, number), write => fill(write))
}
