// A painted map, and the tiles that its rules choose.
//
// Every tile is chosen when the map is loaded, and a stroke chooses again for the cells near it.

import ./brush { Dab }
import ./dirty
import ./choices { Choice, Choices }
import ./layer { Layer }
import ./matcher { Matcher, Winner }
import ./planes { Block, Outside, Planes, Side }
import ./rules { RuleSet }
import ./terrain_set { Terrain }

pub type TileMap { planes: Planes, matcher: Matcher, choices: Choices, layer: Layer, reach: Size }

// A cell's new tile.
pub data Change { x: Side, y: Side, choice: Choice? }

pub type MapError = wrong_cell_count(Int) | unknown_terrain(Terrain)

pub MapError is Shown {
  fn text(self) -> Text {
    match self {
      :wrong_cell_count(count) => "{count} cells isn't the map's width times its height"
      :unknown_terrain(terrain) => "the rules have no terrain number {terrain}"
    }
  }
}

// `cells` has a terrain for each cell, row by row from the top. `seed` decides the decorative
// variants.
pub fn TileMap.new(
  rules: RuleSet,
  width: Side,
  height: Side,
  cells: [Terrain],
  outside: Outside = :nearest,
  seed: u64 = 0,
) -> TileMap fails MapError {
  count = rules.palette.count()
  if cells.size != width * height { fail :wrong_cell_count(cells.size) }
  if cells.max() is some(highest) and highest >= count { fail :unknown_terrain(highest) }
  if outside is :terrain(terrain) and terrain >= count { fail :unknown_terrain(terrain) }

  reach = rules.reach()
  planes = Planes(width, height, cells, count, outside, reach)
  choices = Choices(rules, seed)
  layer = Layer(width, height, choices)
  var map = TileMap { matcher: Matcher(rules, planes), choices, layer, planes, reach }
  for y in 0..height {
    map.retile(List.filled_by(map.planes.columns(), column => Block { y, column }), (_, _, _) => {})
  }

  map
}

pub fn TileMap.width(self) -> Side { @planes.width }

pub fn TileMap.height(self) -> Side { @planes.height }

pub fn TileMap.terrain_at(self, x: Int, y: Int) -> Terrain {
  require 0 <= x < @width(), 0 <= y < @height()

  @planes.terrain_at(x, y)
}

// Returns the tiles of a row. A cell that no rule matches gets none.
pub fn TileMap.row(self, y: Int) -> List<Choice?> {
  require 0 <= y < @height()

  var tiles = List<Choice?>.filled(@width(), none)
  @write_row(y, edit tiles)
  tiles
}

// Does the same as `row`, into memory that the caller already has.
pub fn TileMap.write_row(self, y: Int, edit tiles: [Choice?]) {
  require 0 <= y < @height(), tiles.size == @width()

  @layer.write_row(y, @choices, edit tiles)
}

// Paints the dabs in order, and returns the cells whose choice is now different, in reading order.
// Whatever falls outside the map is left out.
pub fn TileMap.paint(edit self, stroke: [Dab]) -> List<Change> fails MapError {
  tested claim fails == stroke.any(dab => dab.terrain >= old @planes.terrain_count)
  tested claim if fails { identical(self, old self) }

  if stroke.first_where(dab => dab.terrain >= @planes.terrain_count) is some(bad) {
    fail :unknown_terrain(bad.terrain)
  }

  spans = stroke.map(dab => dab.spans(@width(), @height()))
  blocks = dirty.blocks_near(spans.flat_map(each => each), @reach, @width(), @height())
  for i, dab in stroke {
    for span in spans[i] { @planes.fill(span, dab.terrain) }
  }

  var changes = List<Change>()
  @retile(blocks, (x, y, choice) => changes.push(Change { x, y, choice }))
  changes
}

// Chooses the blocks' tiles again, and reports each one that's now different.
fn TileMap.retile(edit self, blocks: [Block], report: fn(Side, Side, Choice?)) {
  var winners = List.filled(blocks.size, [Winner(0); 64])
  @matcher.match_blocks(@planes, blocks, edit winners)
  for i, block in blocks {
    for x in block.column * 64..min(block.column * 64 + 64, @width()) {
      number = @choices.pick(winners[i][x % 64], x, block.y)
      if @layer.put(x, block.y, number) { report(x, block.y, @choices.all[number]) }
    }
  }
}
