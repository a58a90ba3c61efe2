// Surveys a painted map of 2,048 by 2,048 cells in the built package, and compares the answer with
// that of the map loaded afresh, and with counting its cells plainly.

import random
import terrain { Dab, Rule, RuleSet, Terrain, TileMap }
import ../bench/samples

const side = 2048
const names: [Str] = ["t0", "t1", "t2", "t3"]

// Each terrain borders the next, and t3 has only a fallback.
fn rules() -> RuleSet {
  todo = Rule { name: "todo", pattern: "*", tiles: [9], is_fallback: true }
  written = names[..3].flat_map(name => samples.blob_of(name)) + [todo]
  RuleSet(names, written, [("t0", "t1"), ("t1", "t2"), ("t2", "t3")])
}

fn is_stray(cells: [Terrain], x: Int, y: Int) -> Bool {
  for v in max(y - 1, 0)..min(y + 2, side) {
    for u in max(x - 1, 0)..min(x + 2, side) {
      if (Int(cells[v * side + u]) - cells[y * side + x]).abs() > 1 { return true }
    }
  }

  false
}

fn main() -> u8 {
  var map = TileMap(rules(), side, side, samples.landscape(side, 4)), rng = random.new(1)
  for _ in 0..2000 {
    _ = map.paint([Dab.disc(u8(rng.below(4)), rng.below(side), rng.below(side), rng.below(40))])
  }

  cells = List.filled_by(side * side, at => map.terrain_at(at % side, at / side))
  found = terrain.survey(map, cells.size, :rotate_and_mirror)
  if found != terrain.survey(TileMap(rules(), side, side, cells), cells.size, :rotate_and_mirror) {
    Log.line("the survey differs from that of the map loaded afresh")
    return 1
  }

  bare = cells.count(each => each == 3)
  if found.bare_count != bare or found.groups.sum(group => group.count) != bare {
    Log.line("the survey doesn't count each of the {bare} bare cells once")
    return 1
  }

  strays = List.filled_by(cells.size, at => at).filter(at => is_stray(cells, at % side, at / side))
  if found.strays.map(cell => cell.y * side + cell.x) != strays {
    Log.line("the survey doesn't list the {strays.size} stray cells")
    return 1
  }

  0
}
