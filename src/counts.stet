// How many frames there may be.

// Frames are numbered with four digits, so that their names sort in order.
pub const max_frames = 10_000

// How many frames a run has.
pub type FrameCount = Int where 2 <= it <= max_frames

// How many frames a step has.
pub type Count = Int where 1 <= it <= max_frames
