// Finds where a frame folds over, which is where it shows a part of either picture mirrored.
//
// That's where the Jacobian determinant of the warp is negative. It's taken from the patches and
// not from the exact field, so that what's flagged is what's drawn.
import masks
import ./group
import ./patches { Patch, is_tiling, tiling_has_pixel }
import ./picture { Extent }
import ./square { Square, tile_area, tile_size }
import ./strip { Strip }

// For each row of a tile, a bit for each pixel that folds. The lowest is the leftmost.
pub type Marks = [u32; tile_size]

pub const no_marks: Marks = [0; tile_size]

spec fn has_marks(marks: Marks) -> Bool {
  any row in 0..tile_size { marks[row] != 0 }
}

// Whether a pixel of the frame is in the tile, and marked.
spec fn is_marked(marks: Marks, tile: Square, x: Int, y: Int) -> Bool {
  tile.has(x, y) and tile.size == tile_size and has_bit32(marks[y - tile.y], x - tile.x)
}

// Marks the pixels of a tile that fold and are inside the frame, and says how many there are.
pub simd fn mark(tile: Square, patches: [Patch], width: Extent, height: Extent) -> (Marks, Int) {
  claim result.1 >= 0 and (result.1 > 0) == has_marks(result.0)

  var marks = copy no_marks, is_clean = true
  for patch in patches {
    areas = corner_areas(patch)
    if may_fold(areas) {
      is_clean = false
      mark_patch(patch.square, areas, edit marks)
    }
  }

  if is_clean { return (no_marks, 0) }
  columns = u32((1 << min(tile_size, width - tile.x)) - 1)
  var count = 0
  for row in 0..tile_size {
    invariant count >= 0 and (count > 0) == any i in 0..row { marks[i] != 0 }

    marks[row] &= if tile.y + row < height { columns } else { 0 }
    count += marks[row].count_ones()
  }

  (marks, count)
}

// The determinant at each corner of the patch, scaled by its area: in the first picture, and then
// in the second. It's the cross product of what the two edges there run along in the picture.
inline fn corner_areas(patch: Patch) -> [F64; 8] {
  side = F64(patch.square.size)
  var xs = [0.0; 8], ys = [0.0; 8], areas = [0.0; 8]
  for k in 0..8 {
    (xs[k], ys[k]) =
      (F64(patch.corners[k % 4][k / 4 * 2]), F64(patch.corners[k % 4][k / 4 * 2 + 1]))
  }

  for k in 0..8 {
    (across_x, across_y) = (side + xs[k | 1] - xs[k & 6], ys[k | 1] - ys[k & 6])
    (down_x, down_y) = (xs[k | 2] - xs[k & 5], side + ys[k | 2] - ys[k & 5])
    areas[k] = across_x * down_y - across_y * down_x
  }

  areas
}

// Whether the least value in the patch is negative. This is `Determinant.least`, for both pictures.
inline fn may_fold(areas: [F64; 8]) -> Bool {
  var drops = [0.0; 8], negative: u8 = 0
  for k in 0..8 {
    change = areas[k] - areas[k & 4]
    drops[k] = if change < 0.0 { change } else { 0.0 }
  }

  for k in 0..8 {
    least = areas[k & 4] + drops[(k & 4) + 1] + drops[(k & 4) + 2]
    negative |= if least < 0.0 { u8(1) << k } else { 0 }
  }

  negative != 0
}

// Across a bilinear patch, the determinant is linear in x and y.
data Determinant { at_corner: F64, per_x: F64, per_y: F64 }

// The least value in the square of the pixel at (x, y) in the patch.
inline fn Determinant.least(self, x: F64, y: F64) -> F64 {
  lowest_x = x + if @per_x < 0.0 { 1.0 } else { 0.0 }
  lowest_y = y + if @per_y < 0.0 { 1.0 } else { 0.0 }
  @at_corner + @per_x * lowest_x + @per_y * lowest_y
}

inline fn mark_patch(square: Square, areas: [F64; 8], edit marks: Marks) {
  (left, top, size) = (square.x & (tile_size - 1), square.y & (tile_size - 1), square.size)
  (fraction, last, whole_row) = (1.0 / F64(size), F64(size - 1), u32((1 << size) - 1))
  for at in [0, 4] {
    (per_x, per_y) =
      ((areas[at + 1] - areas[at]) * fraction, (areas[at + 2] - areas[at]) * fraction)
    determinant = Determinant { at_corner: areas[at], per_x, per_y }

    // The values only rise from one corner pixel to the opposite one.
    (low_x, low_y) = (if per_x < 0.0 { last } else { 0.0 }, if per_y < 0.0 { last } else { 0.0 })
    if determinant.least(low_x, low_y) >= 0.0 { continue }
    if determinant.least(last - low_x, last - low_y) < 0.0 {
      for edit row in marks[top..top + size] { row |= whole_row << left }
      return
    }

    for y in 0..size {
      folded = masks.bitmask_x32(x => determinant.least(F64(i32(x)), F64(y)) < 0.0)
      marks[top + y] |= (folded & whole_row) << left
    }
  }
}

// What has been found in a frame so far.
pub type Folds {
  pub readonly count: Int = 0,  // of the pixels that fold

  // The first of them where the frame has its sharpest edge. The largest folds are often in blank
  // background, where nobody would see them.
  pub readonly most_visible: (Int, Int)? = none,
  visibility: u32 = 0,
}
  // There's a spot just when a pixel is folded.
  claim @count >= 0 and (@most_visible is none) == (@count == 0)
  claim (@visibility == 0) == (@count == 0)

pub fn Folds.none_yet() -> Folds { Folds {} }

// Adds the `count` marks of a tile that has just been drawn in the strip.
pub fn Folds.add(
  edit self,
  tile: Square,
  patches: [Patch],
  marks: Marks,
  count: Int,
  strip: Strip,
) {
  proved require count > 0 and has_marks(marks)
  proved require tile.is_tile() and is_tiling(patches, tile)
  claim @count == old @count + count
  claim @most_visible == old @most_visible
    or (@most_visible is some((x, y)) and is_marked(marks, tile, x, y))

  @count += count
  var visibilities = [u32(0); tile_area]
  greatest = measure(tile, marks, strip, edit visibilities)
  if greatest <= @visibility { return }

  // The patches cover the tile, so one of them has the pixel.
  spec at = visibilities.find(greatest) else 0
  spec (spot_x, spot_y) = (tile.x + at % tile_size, tile.y + at / tile_size)
  proof tiling_has_pixel(patches, tile, spot_x, spot_y)
  for done, patch in patches {
    invariant every i in 0..done { not patches[i].square.has(spot_x, spot_y) }

    Square { x: left, y: top, size } = patch.square
    for y in top..top + size {
      invariant not (patch.square.has(spot_x, spot_y) and spot_y < y)

      if visibilities[(y - tile.y) * tile_size + left - tile.x..][..size].find(greatest)
          is some(i) {
        (@most_visible, @visibility) = ((left + i, y), greatest)
        return
      }
    }
  }
}

// A marked pixel's visibility is 1, plus how much it differs from those to its left and above.
// Returns the greatest.
simd fn measure(
  tile: Square,
  marks: Marks,
  strip: Strip,
  edit visibilities: [u32; tile_area],
) -> u32 {
  proved require every i in 0..tile_area { visibilities[i] == 0 }
  claim are_measured(visibilities, marks, tile_area)
  claim every i in 0..tile_area { visibilities[i] <= result }
  claim result == 0 or visibilities.has(result)

  var greatest = [u32(0); 16]
  for y in 0..tile_size {
    if marks[y] == 0 { continue }
    (row, row_above) = (strip.row(y), strip.row(if tile.y + y > 0 { y - 1 } else { y }))
    var before = [u8(0); 64]
    edge = row.load_le32(4 * max(tile.x - 1, 0))
    for k in 0..16 { before.store_le32(4 * k, edge) }
    for x in 0..tile_size by 16 {
      (now, above) = (group.load(row, tile.x + x), group.load(row_above, tile.x + x))
      left = group.left_of(now, before)
      var changes = [u16(0); 64]
      for k in 0..64 {
        changes[k] = u16(difference(now[k], left[k])) + u16(difference(now[k], above[k]))
      }

      for k in 0..16 {
        invariant are_measured(visibilities, marks, y * tile_size + x + k)
          and are_greatest(greatest, visibilities)

        contrast = u32(changes[4 * k])
          + u32(changes[4 * k + 1])
          + u32(changes[4 * k + 2])
          + u32(changes[4 * k + 3])
        visibility = if (marks[y] >> x) & (u32(1) << k) != 0 { 1 + contrast } else { 0 }
        visibilities[y * tile_size + x + k] = visibility
        greatest[k] = max(greatest[k], visibility)
      }

      before = copy now
    }
  }

  var most: u32 = 0
  for k in 0..16 { most = max(most, greatest[k]) }
  most
}

// Of the first `count` pixels, just those that are marked have a visibility. The rest have none
// yet.
spec fn are_measured(visibilities: [u32; tile_area], marks: Marks, count: Int) -> Bool {
  every i in 0..tile_area {
    (visibilities[i] > 0) == (i < count and has_bit32(marks[i / tile_size], i % tile_size))
  }
}

// Each lane has the greatest visibility of every 16th pixel.
spec fn are_greatest(greatest: [u32; 16], visibilities: [u32; tile_area]) -> Bool {
  (every i in 0..tile_area { visibilities[i] <= greatest[i % 16] })
    and every k in 0..16 { greatest[k] == 0 or visibilities.has(greatest[k]) }
}

inline fn difference(a: u8, b: u8) -> u8 { max(a, b) -% min(a, b) }
