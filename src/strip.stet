// A row of a frame's tiles.
import ./picture { Extent }
import ./square { tile_size }

pub data Strip { stride: u16, bytes: List<u8> }

// The pixels of a row from `start` up to `end`, which are at the edges of tiles.
pub data Span { start: u16, end: u16 }

pub fn Span.whole(width: Extent) -> Span { Span { start: 0, end: u16(width.round_up(tile_size)) } }

// Adds the tile that starts at `x` to spans that end at or before it. Spans never touch.
pub fn Span.add_tile(edit spans: List<Span>, x: Int) {
  if edit spans.last() is some(last) and last.end == x {
    last.end += tile_size
  } else {
    spans.push(Span { start: u16(x), end: u16(x + tile_size) })
  }
}
