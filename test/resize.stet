// Resizes a map of 2,048 by 2,048 cells in the built package, with its vectors and its threads, and
// compares it with one whose cells were moved plainly and loaded afresh.

import terrain { Terrain, TileMap }
import ../bench/samples

const side = 2048
const fill: Terrain = 4

fn main() -> u8 {
  rules = samples.blob_set(5)
  var cells = samples.landscape(side, 5), width = side, height = side
  var map = TileMap(rules, side, side, cells, seed: 3)
  for (left, top, right, bottom) in [(1, 1, 1, 1), (-77, 300, 500, -33), (130, -1000, -900, 7)] {
    middle_row = map.row(1100)[200..1200].list()
    map.resize(fill, left, top, right, bottom)
    if map.row(1100 + top)[200 + left..1200 + left] != middle_row {
      Log.line("cells far from any edge changed their tiles, when they moved by ({left}, {top})")
      return 1
    }

    (across, down) = (width + left + right, height + top + bottom)
    cells = List.filled_by(across * down, at => {
      (x, y) = (at % across - left, at / across - top)
      if 0 <= x < width and 0 <= y < height { cells[y * width + x] } else { fill }
    })

    (width, height) = (across, down)
    rebuilt = TileMap(rules, width, height, cells, seed: 3, origin: map.origin())
    for y in 0..height {
      if map.row(y) != rebuilt.row(y) {
        Log.line("row {y} differs from the rebuilt map, at {width} by {height}")
        return 1
      }
    }
  }

  0
}
