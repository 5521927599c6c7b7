// Finds and removes an earlier run's pictures, and refuses a folder in which something of the
// user's would be lost with them.
import io
import ./cancel { stop_if_canceled }
import ./file_names { Role, is_of_folds, looks_like_output, looks_unfinished }
import ./places { Id, Places, id_at }

// Something of the user's has the name of an output, and would be lost.
pub data InTheWay { role: Role, name: Text, reason: Reason }

pub table Reason | message: Str {
  input          | "is an input"
  not_a_file     | "isn't a plain file"
  other_case     | "has an output's name on a disk that ignores case"
}

// A run that's refused over one of two folders mustn't have made the other. This holds just one
// lock, and only for a moment, so each folder has to be checked again before it's cleared.
pub fn check_before_making(places: Places, inputs: [Path]) {
  folds = places.folds else return
  check_one_of_two(:out, places.out, folds, inputs)
  check_one_of_two(:folds, folds, places.out, inputs)
}

// The other folder may be inside this one, and so be in its way.
fn check_one_of_two(role: Role, path: Path, other: Path, inputs: [Path]) {
  if io.stat(path)?.kind == :folder {
    folder = io.Folder.open_to_read(path)
    _lock = folder.lock(shared: true)
    _ = find_earlier(role, folder, inputs)
  }

  for name in other.display().split('/') {
    if role.owns(name) and io.is_within(other, "{path}/{name}") {
      fail InTheWay { role, name, reason: :not_a_file }
    }
  }
}

// Returns the names of an earlier run's files, or fails if something of the user's is in the way.
pub fn find_earlier(role: Role, folder: io.Folder, inputs: [Path]) -> List<Text> {
  claim if succeeds {
    every name in result {
      (looks_like_output(name.bytes) or looks_unfinished(name.bytes))
        and (role is :out or is_of_folds(name.bytes))
    }
  }

  names = folder.list_names()
  earlier = names.filter(name => role.owns(name) or role.owns_unfinished(name))
  input_ids = Set.of(inputs.filter_map(input => id_at(input)))
  for name in earlier { check_is_removable(role, folder, name, input_ids) }
  check_case(role, folder, names)
  earlier
}

// A run writes only plain files, so a link or a folder is the user's.
fn check_is_removable(role: Role, folder: io.Folder, name: Str, input_ids: Set<Id>) {
  found = folder.stat(name) else return
  if found.kind is not :file { fail InTheWay { role, name, reason: :not_a_file } }
  if input_ids.has((found.device, found.inode)) { fail InTheWay { role, name, reason: :input } }
}

// If frame-0001.png exists and isn't listed, the disk takes it for a name such as Frame-0001.png.
fn check_case(role: Role, folder: io.Folder, names: [Text]) {
  listed = Set.of(names)
  for name in names {
    lower = name.lower_ascii()
    if role.owns(lower) and not listed.has(lower) and folder.exists(lower) {
      fail InTheWay { role, name, reason: :other_case }
    }
  }
}

// It syncs even with nothing to remove, since a killed run's removals may not be on the disk yet.
pub fn clear(folder: io.Folder, names: [Text]) {
  for name in names {
    stop_if_canceled()
    folder.remove(name, durable: false)
  }

  folder.sync()
}
