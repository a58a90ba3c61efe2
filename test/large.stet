// Paints a map of 2,048 by 2,048 cells as an editor would, keeping its tiles only by the changes
// that each stroke returns, and compares them with a map that's built afresh.

import random
import terrain { Dab, TileMap }
import ../bench/samples

const side = 2048

fn main() -> u8 {
  rules = samples.blob_set(5)
  var cells = samples.landscape(side, 5), rng = random.new(1)
  var map = TileMap(rules, side, side, cells, seed: 3)
  var layer = List.filled_by(side, y => map.row(y))

  for _ in 0..300 {
    var stroke = List<Dab>()
    for _ in 0..5 {
      paint = u8(rng.below(5))
      (left, top) = (rng.between(-100, side), rng.between(-100, side))
      (width, height) = (rng.between(1, 700), rng.between(1, 120))
      stroke.push(Dab.rectangle(paint, left, top, width, height))
      for y in max(top, 0)..min(top + height, side) {
        for x in max(left, 0)..min(left + width, side) { cells[y * side + x] = paint }
      }
    }

    for change in map.paint(stroke) { layer[change.y][change.x] = change.choice }
  }

  rebuilt = TileMap(rules, side, side, cells, seed: 3)
  for y, row in layer {
    if row != rebuilt.row(y) {
      Log.line("row {y} differs from the rebuilt map")
      return 1
    }

    if row.has(none) {
      Log.line("row {y} has a cell with no tile, though the 47 blob tiles cover everything")
      return 1
    }
  }

  report = terrain.audit(rules)
  if not report.gaps.is_empty() or not report.unreachable.is_empty() {
    Log.line("the audit finds fault with the 47 blob tiles")
    return 1
  }

  0
}
