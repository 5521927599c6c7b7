// Shares a move's frames among the cores, within the limits on memory and on open files.
import cores
import tasks { Notify }
import ./cancel { canceled }
import ./grid { Grid }
import ./job { Job }
import ./open_files
import ./output { Output }
import ./report { FoldedFrame }

// Frames are drawn side by side, but only this many pixels at once, however many cores there are.
const max_pixels_at_once = 1 << 27

// A core goes on to its next frame while the disk syncs its last few. This many may be waiting in
// all, and this many on one core, if the limit on open files allows.
const max_unsynced = 32
const max_unsynced_per_core = 4

// How many cores draw, and how many frames each may be saving at once.
data Budget { cores: Int, frames_each: Int }

fn budget_for(job: Job) -> Budget {
  core_count = min(min(cores.count(), max_pixels_at_once / job.pixels_per_frame()), job.move.count)
  unsynced = (max_unsynced / core_count).clamp(1, max_unsynced_per_core)
  Budget { cores: core_count, frames_each: min(unsynced, open_files.frames_per_core()) }
}

// Saves each of the job's frames, and returns those that fold, in order.
pub fn save_frames(job: Job, output: Output) -> List<FoldedFrame> {
  budget = budget_for(job)
  with Progress = Tally { folded: List.filled<FoldedFrame?>(job.move.count, none) } {
    cores.each(budget.cores, _ => work_on_core(job, budget.frames_each, output))
    Progress.all_folded()
  }
}

fn work_on_core(job: Job, task_count: Int, output: Output) {
  with Spare = SpareGrid { returned: Notify.new().core_local() } {
    tasks.each_index(task_count, _ => save_until_none_is_left(job, output))
  }
}

fn save_until_none_is_left(job: Job, output: Output) {
  loop {
    index = Progress.next_index()
    if index >= job.move.count { return }
    :ok(grid) = Spare.on_return().wait_for_item(() => Spare.borrow()) else fail canceled()
    folded = job.save_frame(job.move.start + index, output, grid, Spare.give_back)
    if folded is some(frame) { Progress.report(index, frame) }
  }
}

// Each core keeps its grid's memory from one frame to the next. A grid can be very large, so a
// core has just one, and its tasks take turns to draw with it.
shared port Spare = SpareGrid { borrow, give_back, on_return }

type SpareGrid { grid: Grid? = Grid.empty(), returned: Notify }

fn SpareGrid.borrow(edit self) -> Grid? { @grid.take() }
fn SpareGrid.on_return(self) -> Notify { @returned }

fn SpareGrid.give_back(edit self, take grid: Grid) {
  @grid = grid
  @returned.wake_all()
}

// Deals out the frames to the cores, and gathers what they report.
locked port Progress = Tally { next_index, report, all_folded }

type Tally { folded: List<FoldedFrame?>, dealt: Size = 0 }

fn Tally.next_index(edit self) -> Size {
  @dealt += 1
  @dealt - 1
}

fn Tally.report(edit self, index: Int, take frame: FoldedFrame) { @folded[index] = frame }
fn Tally.all_folded(self) -> List<FoldedFrame> { @folded.filter_map(frame => frame) }
