// Pixels along the guides, where the grid is tested as well as at its cells' own test points.
//
// A guide's pull falls off so quickly that one between a cell's test points may not show at any of
// them, if a stronger guide is near. Its pull is greatest on the guide itself.
import ./field { Field, Offsets }
import ./geometry { Segment }
import ./picture { Extent }
import ./points { Points }
import ./square { Square }

// The most pixels from one probe of a guide to the next.
const spacing = 8.0

pub data Probe { x: u16, y: u16, exact: Offsets }

// `pause` is called often, and may fail in order to stop the work.
pub fn along_guides<E>(
  field: Field,
  width: Extent,
  height: Extent,
  pause: fn() fails E,
) -> List<Probe> {
  pixels = field.pose.flat_map(guide => pixels_along(guide, width, height))
  var points = Points.empty()
  points.restart(field, pixels.size)
  for (x, y) in pixels { _ = points.add(x, y, 0, [0]) }
  points.compute_waiting(field, pause)
  List.filled_by(pixels.size, i => Probe {
    x: pixels[i].0,
    y: pixels[i].1,
    exact: points.get(u32(i)),
  })
}

// The frame's nearest pixels to the guide's ends, and to points evenly between them.
fn pixels_along(guide: Segment, width: Extent, height: Extent) -> List<(u16, u16)> {
  steps = 1 + ((guide.length() / spacing).floor().to_int() else panic("a guide's length is finite"))
  var pixels = List.filled_by(steps + 1, i => {
    share = F64(i) / F64(steps)
    x = (1.0 - share) * guide.start.x + share * guide.end.x
    y = (1.0 - share) * guide.start.y + share * guide.end.y
    (u16(x.round().to_int_clamped(0, width - 1)), u16(y.round().to_int_clamped(0, height - 1)))
  })

  pixels.dedup()
  pixels
}

// Whether interpolating the corners of a square that has the probe comes within `max_error` pixels
// of it, in both pictures.
pub fn Probe.is_met(self, square: Square, corners: [Offsets; 4], max_error: F32) -> Bool {
  (across, down) = (F32(@x - square.x) / F32(square.size), F32(@y - square.y) / F32(square.size))
  var squares = [F32(0); 4]
  for k in 0..4 {
    top = corners[0][k] + (corners[1][k] - corners[0][k]) * across
    bottom = corners[2][k] + (corners[3][k] - corners[2][k]) * across
    miss = top + (bottom - top) * down - @exact[k]
    squares[k] = miss * miss
  }

  max(squares[0] + squares[1], squares[2] + squares[3]) <= max_error * max_error
}
