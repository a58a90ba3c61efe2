// A painted map, and the tiles that its rules choose.
//
// Only the terrain is stored. Tiles are worked out whenever they're asked for, so there's no copy
// of them here that could go stale.

import masks
import ./brush { Dab }
import ./dirty
import ./choices { Choice, Choices }
import ./matcher { Matcher, Winner }
import ./planes { Block, Outside, Planes, Side }
import ./rules { RuleSet }
import ./terrain_set { Terrain }

pub type TileMap { planes: Planes, matcher: Matcher, choices: Choices, reach: Size }

// A cell's new tile.
pub data Change { x: Side, y: Side, choice: Choice? }

pub type MapError = wrong_cell_count(Int) | unknown_terrain(Terrain)

pub MapError is Shown {
  fn text(self) -> Text {
    match self {
      :wrong_cell_count(count) => "{count} cells isn't the map's width times its height"
      :unknown_terrain(terrain) => "the rules have no terrain number {terrain}"
    }
  }
}

// `cells` has a terrain for each cell, row by row from the top. `seed` decides the decorative
// variants.
pub fn TileMap.new(
  rules: RuleSet,
  width: Side,
  height: Side,
  cells: [Terrain],
  outside: Outside = :nearest,
  seed: u64 = 0,
) -> TileMap fails MapError {
  count = rules.palette.count()
  if cells.size != width * height { fail :wrong_cell_count(cells.size) }
  if cells.max() is some(highest) and highest >= count { fail :unknown_terrain(highest) }
  if outside is :terrain(terrain) and terrain >= count { fail :unknown_terrain(terrain) }

  reach = rules.reach()
  planes = Planes(width, height, cells, count, outside, reach)
  TileMap { matcher: Matcher(rules, planes), choices: Choices(rules, seed), planes, reach }
}

pub fn TileMap.width(self) -> Side { @planes.width }

pub fn TileMap.height(self) -> Side { @planes.height }

pub fn TileMap.terrain_at(self, x: Int, y: Int) -> Terrain {
  require 0 <= x < @width(), 0 <= y < @height()

  @planes.terrain_at(x, y)
}

// Returns the tiles of a row. A cell that no rule matches gets none.
pub fn TileMap.row(self, y: Int) -> List<Choice?> {
  require 0 <= y < @height()

  var tiles = List<Choice?>.filled(@width(), none)
  @write_row(y, edit tiles)
  tiles
}

// Does the same as `row`, into memory that the caller already has.
pub fn TileMap.write_row(self, y: Int, edit tiles: [Choice?]) {
  require 0 <= y < @height(), tiles.size == @width()

  winners = @winners_in(List.filled_by(@planes.columns(), column => Block { y, column }))
  for column, block in winners {
    left = column * 64
    @choices.pick_block(block, left, y, edit tiles[left..min(left + 64, tiles.size)])
  }
}

// Paints the dabs in order, and returns the cells whose choice is now different, in reading order.
// Whatever falls outside the map is left out.
pub fn TileMap.paint(edit self, stroke: [Dab]) -> List<Change> fails MapError {
  claim fails == stroke.any(dab => dab.terrain >= old @planes.terrain_count)
  claim if fails { identical(self, old self) }

  if stroke.first_where(dab => dab.terrain >= @planes.terrain_count) is some(bad) {
    fail :unknown_terrain(bad.terrain)
  }

  spans = stroke.map(dab => dab.spans(@width(), @height()))
  blocks = dirty.blocks_near(spans.flat_map(each => each), @reach, @width(), @height())
  before = @winners_in(blocks)
  for i, dab in stroke {
    for span in spans[i] { @planes.fill(span, dab.terrain) }
  }

  @changes_since(before, blocks)
}

fn TileMap.winners_in(self, blocks: [Block]) -> List<[Winner; 64]> {
  var winners = List.filled(blocks.size, [Winner(0); 64])
  @matcher.match_blocks(@planes, blocks, edit winners)
  winners
}

// Two winners differ in their rule or their orientation, and one winner always gives a cell the
// same variant. So a cell's choice has changed exactly when its winner has.
fn TileMap.changes_since(self, before: [[Winner; 64]], blocks: [Block]) -> List<Change> {
  after = @winners_in(blocks)
  var changes = List<Change>()
  for i, block in blocks {
    now = after[i]
    var changed =
      masks.bitmask_x64(k => now[k] != before[i][k]) & @planes.cells_on_map(block.column)
    while changed != 0 {
      k = masks.first_set_bit(changed)
      x = block.column * 64 + k
      changes.push(Change { x, y: block.y, choice: @choices.pick(now[k], x, block.y) })
      changed = masks.clear_first_set_bit(changed)
    }
  }

  changes
}
