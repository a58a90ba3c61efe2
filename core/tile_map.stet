// A painted map, and the tiles that its rules choose.
//
// Only the terrain is stored. Tiles are worked out whenever they're asked for, so there's no copy
// of them here that could go stale.

import ./choices { Choice, Choices }
import ./matcher { Matcher, Winner }
import ./planes { Outside, Planes, Side }
import ./rules { RuleSet }
import ./terrain_set { Terrain }

pub type TileMap { planes: Planes, matcher: Matcher, choices: Choices }

pub type MapError = wrong_cell_count(Int) | unknown_terrain(Terrain)

pub MapError is Shown {
  fn text(self) -> Text {
    match self {
      :wrong_cell_count(count) => "{count} cells isn't the map's width times its height"
      :unknown_terrain(terrain) => "the rules have no terrain number {terrain}"
    }
  }
}

// `cells` has a terrain for each cell, row by row from the top. `seed` decides the decorative
// variants.
pub fn TileMap.new(
  rules: RuleSet,
  width: Side,
  height: Side,
  cells: [Terrain],
  outside: Outside = :nearest,
  seed: u64 = 0,
) -> TileMap fails MapError {
  count = rules.palette.count()
  if cells.size != width * height { fail :wrong_cell_count(cells.size) }
  if cells.max() is some(highest) and highest >= count { fail :unknown_terrain(highest) }
  if outside is :terrain(terrain) and terrain >= count { fail :unknown_terrain(terrain) }

  planes = Planes(width, height, cells, count, outside, rules.reach())
  TileMap { matcher: Matcher(rules, planes), choices: Choices(rules, seed), planes }
}

pub fn TileMap.width(self) -> Side { @planes.width }

pub fn TileMap.height(self) -> Side { @planes.height }

pub fn TileMap.terrain_at(self, x: Int, y: Int) -> Terrain {
  require 0 <= x < @width(), 0 <= y < @height()

  @planes.terrain_at(x, y)
}

// Returns the tiles of a row. A cell that no rule matches gets none.
pub fn TileMap.row(self, y: Int) -> List<Choice?> {
  require 0 <= y < @height()

  var tiles = List<Choice?>.filled(@width(), none)
  @write_row(y, edit tiles)
  tiles
}

// Does the same as `row`, into memory that the caller already has.
pub fn TileMap.write_row(self, y: Int, edit tiles: [Choice?]) {
  require 0 <= y < @height(), tiles.size == @width()

  var scratch = @matcher.scratch(), winners = [Winner(0); 64]
  for column in 0..@planes.columns() {
    @matcher.match_block(@planes, column, y, edit scratch, edit winners)
    left = column * 64
    for k in 0..min(64, tiles.size - left) {
      tiles[left + k] = @choices.pick(winners[k], left + k, y)
    }
  }
}
