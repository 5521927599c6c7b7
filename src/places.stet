// The names of a run's folders, and whether they still lead where they did.
import file_details
import io

// The folders that the user named. `folds` may be another name for `out`. `at_start` has what each
// name led to when the run began, if anything.
pub data Places { out: Path, folds: Path? = none, at_start: List<(Path, Id)> = [] }

// A file or folder is known by its device and inode, however its path is spelled.
pub type Id = (Int, Int)

// A name no longer leads to the folder that it did.
pub data Moved { path: Path }

// Call this first, since reading the inputs and waiting for another run can both take long.
pub fn Places.new(out: Path, folds: Path?) -> Places {
  claim result.out == out and result.folds == folds

  // A name that can't be looked up is reported when its folder is opened, after any bad input.
  places = Places { out, folds }
  at_start = places.paths().filter_map(path => (path, try (id_at(path) catch _ { none })))
  Places { ..places, at_start }
}

pub fn Places.paths(self) -> List<Path> {
  if @folds is some(other) { [@out, other] } else { [@out] }
}

// Sees that each name that led somewhere when the run began still leads there. Only this notices a
// folder that was replaced before the run opened it.
pub fn Places.check_as_at_start(self) {
  for (path, id) in @at_start { check_leads_to(path, id) }
}

// Sees that the names lead to the folders that were opened by them. Only this notices the move of a
// folder that wasn't there at the start, or a name that led elsewhere just as it was opened.
pub fn Places.check_as_opened(self, out: io.Folder, folds: io.Folder) {
  check_leads_to(@out, id_of(out))
  if @folds is some(path) { check_leads_to(path, id_of(folds)) }
}

fn check_leads_to(path: Path, id: Id) {
  if id_at(path) != id { fail Moved { path } }
}

pub fn id_at(path: Path) -> Id? { io.stat(path).map(stat => (stat.device, stat.inode)) }

pub fn id_of(folder: io.Folder) -> Id {
  found = file_details.metadata_of(folder)
  (found.device, found.inode)
}
