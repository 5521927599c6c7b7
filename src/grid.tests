import ./geometry { Point }
import ./guides
import ./plain { Scene }

fn cells(grid: Grid) -> List<Square> { plain.cells(grid).map(((square, _)) => square) }

const passing_hands = "10,10 10,30 -> 14,30 14,50\n20,30 20,50 -> 22,10 22,30"

fn grid_of(text: Str, width: Size, height: Size, max_error: F32) -> Grid {
  plain.new_grid(Field(guides.parse(text), 0.5), width, height, max_error)
}

test "a warp that doesn't bend needs only whole tiles" {
  grid = grid_of("0,0 10,0 -> 5,5 5,25", 600, 33, 0.01)
  expect cells(grid) == plain.tiles(grid)
  expect plain.tiles(grid).size == 19 * 2
}

test "cells are small near the guides, and large far from them" {
  all = cells(grid_of(passing_hands, 320, 64, 0.25))
  expect all.any(cell => cell.size <= 2 and cell.x < 32)
  expect all.all(cell => cell.size == 32 or cell.x < 160)
}

test "a smaller error makes more cells" {
  counts = [8.0, 1.0, 0.1].map(error => cells(grid_of(passing_hands, 64, 64, F32(error))).size)
  expect counts[0] < counts[1] < counts[2]
}

test "no cell is left whole if a test point strays" (scene: Scene, tenths: u8) {
  max_error = 0.1 + F64(tenths % 20) / 10.0
  (all, time) = (scene.guides(), scene.time())
  for cell in cells(plain.new_grid(Field(all, time), 40, 20, F32(max_error))) {
    if cell.size == 1 { continue }
    at = [(0, 0), (2, 0), (0, 2), (2, 2), (1, 0), (0, 1), (2, 1), (1, 2), (1, 1)].map(((i, j)) => {
      x = F64(cell.x + i * cell.size / 2)
      y = F64(cell.y + j * cell.size / 2)
      plain.sources(all, time, Point { x, y })
    })

    // Each test point, with the corners whose average stands in for it.
    for (point, a, b, c, d) in [
      (4, 0, 1, 0, 1),
      (5, 0, 2, 0, 2),
      (6, 1, 3, 1, 3),
      (7, 2, 3, 2, 3),
      (8, 0, 1, 2, 3),
    ] {
      first = at[a].0.plus(at[b].0).plus(at[c].0).plus(at[d].0).divided_by(4.0)
      second = at[a].1.plus(at[b].1).plus(at[c].1).plus(at[d].1).divided_by(4.0)
      expect first.minus(at[point].0).length() <= max_error + plain.rounding
      expect second.minus(at[point].1).length() <= max_error + plain.rounding
    }
  }
}

test "no cell is more than twice the size of one beside it" (scene: Scene) {
  var sizes = [[0; 64]; 64]
  for cell in cells(plain.new_grid(Field(scene.guides(), scene.time()), 64, 64, 0.5)) {
    for y in cell.y..cell.y + cell.size { sizes[y][cell.x..cell.x + cell.size].fill(cell.size) }
  }

  for i in 0..64 {
    for j in 1..64 {
      for (a, b) in [(sizes[i][j - 1], sizes[i][j]), (sizes[j - 1][i], sizes[j][i])] {
        expect max(a, b) <= 2 * min(a, b)
      }
    }
  }
}

test "no point is computed twice" {
  grid = grid_of(passing_hands, 128, 64, 0.1)
  var seen = Map<(Int, Int), u32>()
  for node in grid.nodes[1..] {
    for i in 0..25 {
      point = node.point(i)
      place = (node.x + i % 5 * node.size / 4, node.y + i / 5 * node.size / 4)
      expect seen.get_or_insert(place, point) == point
    }
  }
}
