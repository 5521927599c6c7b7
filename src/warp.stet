// How a frame is warped, and whether that folds it.
import ./field { Field }
import ./folds
import ./grid { Grid }
import ./patches { Patch }
import ./picture { Extent }
import ./square { Square, max_tiles, tile_size }

pub type Warp {
  pub readonly grid: Grid,
  pub readonly width: Extent,
  pub readonly height: Extent,
  pub readonly has_folds: Bool,
}
  claim @grid.is_valid()
  claim @grid.columns == @width.ceil_div(tile_size) and @grid.rows == @height.ceil_div(tile_size)
  claim @has_folds == folds_in_rows(@grid, @width, @height, 0, @height.ceil_div(tile_size))

// Whether a pixel folds in the rows of tiles from `start` up to `end`.
pub spec fn folds_in_rows(grid: Grid, width: Extent, height: Extent, start: Int, end: Int) -> Bool {
  any row in start..end {
    any column in 0..width.ceil_div(tile_size) { folds_in_tile(grid, width, height, column, row) }
  }
}

pub spec fn folds_in_tile(
  grid: Grid,
  width: Extent,
  height: Extent,
  column: Int,
  row: Int,
) -> Bool {
  0 <= column < max_tiles
    and 0 <= row < max_tiles
    and count_folded(grid, width, height, Square.tile(column, row)) is some(count)
    and count > 0
}

// It's optional so that claims can call it. To them it's none if it would panic.
fn count_folded(grid: Grid, width: Extent, height: Extent, tile: Square) -> Int? {
  folds.mark(tile, try patches.list_for_tile(grid, tile), width, height).1
}

// It takes over the memory of `grid`. `pause` is called often, and may fail in order to stop it.
pub fn Warp.new<E>(
  field: Field,
  width: Extent,
  height: Extent,
  max_error: F32,
  take grid: Grid,
  pause: fn() fails E,
) -> Warp {
  claim if succeeds { result.width == width and result.height == height }
  claim if succeeds {
    identical(result.grid.field(), some(field)) and result.grid.shape().follows(field, max_error)
  }

  grid.rebuild(field, width, height, max_error, pause)

  // It starts where the grid is finest, since a fold is likely to be near there.
  rows = height.ceil_div(tile_size)
  finest = min(grid.finest_row(), rows)
  has_folds = find_fold(grid, width, height, finest, rows, pause)
    or find_fold(grid, width, height, 0, finest, pause)
  Warp { grid, width, height, has_folds }
}

fn find_fold<E>(
  grid: Grid,
  width: Extent,
  height: Extent,
  start: Size,
  end: Size,
  pause: fn() fails E,
) -> Bool {
  require end <= max_tiles
  claim if succeeds { result == folds_in_rows(grid, width, height, start, end) }

  var tile_patches = List<Patch>()
  for row in start..end {
    invariant not folds_in_rows(grid, width, height, start, row)

    pause()
    for column in 0..width.ceil_div(tile_size) {
      invariant every i in 0..column { not folds_in_tile(grid, width, height, i, row) }

      tile = Square.tile(column, row)
      patches.fill_for_tile(grid, tile, edit tile_patches)
      (_, count) = folds.mark(tile, tile_patches, width, height)
      prove (count > 0) == folds_in_tile(grid, width, height, column, row)
      if count > 0 { return true }
    }
  }

  false
}

pub fn Warp.into_grid(take self) -> Grid { take @grid }
