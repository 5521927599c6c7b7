// Words the report of a run that has saved its frames.
import printf
import ./counts { FrameCount }
import ./file_names { file_name }

pub data FoldedFrame {
  number: Int,
  pixel_count: Int,
  most_visible: (Int, Int),
  nearest_guides: List<Text>,
  guides_file: Text? = none,  // only in a dance, and safe to print
}

// Returns a line for each frame that folds, and one for the total.
pub fn lines(folded: [FoldedFrame], frame_count: FrameCount) -> List<Text> {
  claim result.size == folded.size + 1

  folded.map(frame => frame.line()) + ["Wrote {frame_count} frames, {folded.size} with folds."]
}

fn FoldedFrame.line(self) -> Text {
  (x, y) = @most_visible
  count = @pixel_count.with_noun("pixel", "pixels")
  names = printf.replace_control_chars(@nearest_guides.map(name => "\"{name}\"").join(" and "))
  line = "{file_name(:folds, @number)}: {count} folded, most visibly at {x},{y} near {names}"
  if @guides_file is some(file) { "{line} in {file}" } else { line }
}
