// 16 pixels side by side, or a run of 8, as one vector of bytes.
import masks
import ./picture { Channels }
import ./strip { Run, run_size }

pub type Group = [u8; 64]

// Loads the pixels from `x` on, from a row that has 4 bytes for each.
pub inline fn load(row: [u8], x: Int) -> Group {
  var group = [u8(0); 64]
  from = row[4 * x..4 * x + 64]
  for k in 0..64 { group[k] = from[k] }
  group
}

// With 3 channels this leaves out the alphas, and then writes 16 bytes that don't matter.
pub inline fn store(group: Group, channels: Channels, x: Int, edit row: [u8]) {
  claim if channels == 4 { row == (old row)[..4 * x] + group + (old row)[4 * x + 64..] }

  edit into = row[channels * x..channels * x + 64]
  if channels == 3 {
    for k in 0..64 { into[k] = group[(k + k / 3) % 64] }
  } else {
    for k in 0..64 { into[k] = group[k] }
  }
}

// The pixels to the left of a group's.
pub inline fn left_of(group: Group, before: Group) -> Group {
  var left = [u8(0); 64]
  for k in 0..64 {
    left[k] = if k < 4 { before[60 + k] } else { group[k - 4] }
  }

  left
}

// Whether each pixel is opaque or quite clear. Most are, even on a transparent ground.
inline fn is_solid_or_clear(run: Run) -> Bool {
  masks.bitmask_x32(k => run[k] -% 1 < 254) & 0x8888_8888 == 0
}

// Scales the colors by the alpha. Pixels are mixed in this form, so that the unseen color of a
// clear pixel can't leave a fringe around a figure.
pub inline fn premultiply(group: Group) -> Group {
  var scaled = [u8(0); 64]
  for k in 0..64 {
    product = u16(group[k]) * u16(group[k | 3]) + 128
    scaled[k] = if k % 4 == 3 { group[k] } else { u8((product + (product >> 8)) >> 8) }
  }

  scaled
}

// `picture.unpremultiply` of each pixel. The quotients are too small for an F32 to round them up to
// the next whole number.
pub inline fn unpremultiply(run: Run) -> Run {
  if is_solid_or_clear(run) { return run }
  var pixels = [u32(0); run_size], restored = [u32(0); run_size], bytes = [u8(0); 4 * run_size]
  for k in 0..run_size {
    pixels[k] = run.load_le32(4 * k)
    restored[k] = pixels[k] & 0xff00_0000
  }

  for shift in 0..24 by 8 {
    for k in 0..run_size {
      (color, alpha) = (i32((pixels[k] >> shift) & 255), i32(pixels[k] >> 24))
      quotient = F32(color * 255 + (alpha >> 1)) / F32(max(alpha, 1))
      restored[k] |= u32(quotient.to_int_clamped(0, 255)) << shift
    }
  }

  for k in 0..run_size { bytes.store_le32(4 * k, restored[k]) }
  bytes
}
