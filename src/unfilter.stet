// Undoes the filter that a row of a PNG file is stored with.
import masks

// The ways that a row's bytes are stored, as differences from the bytes left of them and above.
pub table Filter {
  unfiltered
  sub
  up
  average
  paeth
}

// Each slice has this many bytes after the row, which may hold anything.
pub const spare_bytes = 64

// A row is undone in pieces of this many bytes, which is a whole number of pixels of any size.
const piece_size = 48

// `step` is how many bytes back the pixel to the left is. Those outside the picture count as 0.
pub simd fn row(filter: Filter, step: Int, stored: [u8], above: [u8], edit bytes: [u8]) {
  require stored.size == bytes.size, above.size == bytes.size, 1 <= step <= 4

  match filter {
    :unfiltered => bytes.copy_from(stored)
    :up => for i in 0..bytes.size { bytes[i] = stored[i] +% above[i] }
    :sub => from_left(:sub, step, stored, above, edit bytes)
    :average => from_left(:average, step, stored, above, edit bytes)
    :paeth => from_left(:paeth, step, stored, above, edit bytes)
  }
}

// Each pixel waits for the one to its left, so only its channels are done side by side. The lanes
// after those make bytes that the next pixel writes over.
inline fn from_left(filter: Filter, step: Int, stored: [u8], above: [u8], edit bytes: [u8]) {
  var left = [i16(0); 8], corner = [i16(0); 8]
  for start in 0..bytes.size - spare_bytes by piece_size {
    (differences, ups) = (stored[start..start + 64], above[start..start + 64])
    edit piece = bytes[start..start + 64]

    // If left and corner are the same, Paeth picks what's above. So it goes on doing that for as
    // long as there are no differences, which is most of the way across a flat drawing.
    if filter is :paeth
        and masks.bitmask_x64(k => differences[k] != 0) == 0
        and left[..step] == corner[..step] {
      for k in 0..64 { piece[k] = ups[k] }
      for k in 0..8 {
        (left[k], corner[k]) = (ups[piece_size - step + k], ups[piece_size - step + k])
      }

      continue
    }

    for at in 0..piece_size by step {
      for k in 0..8 {
        up = i16(ups[at + k])
        guess = match filter {
          :paeth => paeth(left[k], up, corner[k])
          :average => (left[k] +% up) >> 1
          :sub | :up | :unfiltered => left[k]
        }

        (left[k], corner[k]) = ((guess +% differences[at + k]) & 255, up)
      }

      for k in 0..8 { piece[at + k] = u8.wrap(left[k]) }
    }
  }
}

// Returns the one of three bytes that's nearest to left + above - corner.
inline fn paeth(left: i16, above: i16, corner: i16) -> i16 {
  (rise, run) = (above -% corner, left -% corner)
  (from_left, from_above, from_corner) = (magnitude(rise), magnitude(run), magnitude(rise +% run))
  nearer = if from_above <= from_corner { above } else { corner }
  if from_left <= min(from_above, from_corner) { left } else { nearer }
}

inline fn magnitude(n: i16) -> i16 { max(n, 0 -% n) }
