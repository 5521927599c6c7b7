// Makes an opaque copy of a frame that's washed out, with its folds in magenta, a row at a time.
import ./folds { Marks, no_marks }
import ./group { Group }
import ./picture { Channels, Extent }
import ./square { tile_area, tile_size }
import ./strip { Span, Strip }

pub type Highlight {
  channels: Channels,

  // For each tile of the strip: its marks, and how many there are.
  marks: List<Marks>,
  counts: List<Int>,

  // The last row that was made. Outside `changed`, it's the same all down the strip and above it.
  pub readonly row: List<u8>,
  pub readonly changed: List<Span> = [],
}

// `channels` says whether the frame may have pixels that aren't opaque.
pub fn Highlight.new(width: Extent, channels: Channels) -> Highlight {
  columns = width.ceil_div(tile_size)
  Highlight {
    channels,
    marks: List.filled(columns, no_marks),
    counts: List.filled(columns, 0),
    row: List.filled(4 * tile_size * columns, u8(0)),
  }
}

// Takes the `count` marks of the tile at `x`, which has just been drawn in the strip.
pub fn Highlight.add_tile(edit self, x: Int, marks: Marks, count: Int, strip: Strip) {
  column = x / tile_size
  if column == 0 { @changed.clear() }
  is_marked_as_above = count == @counts[column] and (count == 0 or count == tile_area)
  if strip.has_changed(x) or not is_marked_as_above { Span.add_tile(edit @changed, x) }
  (@marks[column], @counts[column]) = (marks, count)
}

// Makes `row` from a row of the strip.
pub simd fn Highlight.make_row(edit self, strip: Strip, y: Int) {
  pixels = strip.row(y)
  for span in @changed {
    for left in span.start..span.end by tile_size {
      marks = @marks[left / tile_size][y]
      for half in 0..2 {
        x = left + 16 * half
        var shown = group.load(pixels, x)
        if @channels == 4 { shown = over_white(shown) }
        for k in 0..64 { shown[k] = u8((u16(shown[k]) + 256) >> 1) }
        if marks != 0 { shown = with_magenta(shown, marks >> (16 * half)) }
        group.store(shown, 4, x, edit @row)
      }
    }
  }
}

inline fn over_white(pixels: Group) -> Group {
  var shown = group.premultiply(pixels)
  for k in 0..64 { shown[k] +%= ~pixels[k | 3] }
  shown
}

// Takes the marked pixels 11/16 of the way to magenta.
inline fn with_magenta(pixels: Group, marks: u32) -> Group {
  var shown = [u8(0); 64]
  for k in 0..16 {
    pixel = pixels.load_le32(4 * k)
    marked = picture.mix(pixel, 0xffff_00ff, 176)
    shown.store_le32(4 * k, if marks & (u32(1) << k) != 0 { marked } else { pixel })
  }

  shown
}
