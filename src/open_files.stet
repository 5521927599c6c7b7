// Keeps a run within the system's limit on open files, by doing less at once if it has to.
import cores
import unix

// The standard streams, three for signals, two folders and their locks, and six to spare for any
// that the run inherits.
const for_the_run = 16

// A core keeps two for its waits, and opens two more for a moment as it saves.
const for_each_core = 4

// A frame and the picture of its folds each have a file and a folder open until they're synced.
const for_each_frame = 4

// How many may be open if each core is saving this many frames.
spec fn needed(core_count: Int, frames_each: Int) -> Int {
  for_the_run + core_count * (for_each_core + frames_each * for_each_frame)
}

// Call this before any core is started, since one keeps its files from then on.
pub fn limit_cores() { cores.at_most(max_cores(limit())) }

// How many frames each core may be saving at once.
pub fn frames_per_core() -> Int { max_frames_each(limit(), cores.count()) }

// A system that won't say is taken to have none.
fn limit() -> Int {
  if Process.resource_limit(:files) is :ok(soft, _) { soft } else { unix.unlimited }
}

// Under a limit that's too low even for one, the run still tries, since it may not need them all.
fn max_cores(allowed: Int) -> Int {
  claim result >= 1 and needed(result + 1, 1) > allowed
  claim needed(result, 1) <= allowed or needed(1, 1) > allowed

  max((allowed - for_the_run) / (for_each_core + for_each_frame), 1)
}

fn max_frames_each(allowed: Int, core_count: Int) -> Int {
  require core_count >= 1
  claim result >= 1 and needed(core_count, result + 1) > allowed
  claim needed(core_count, result) <= allowed or needed(core_count, 1) > allowed

  max(((allowed - for_the_run) / core_count - for_each_core) / for_each_frame, 1)
}
