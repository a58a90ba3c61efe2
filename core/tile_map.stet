// A painted map, and the tiles that its rules choose.
//
// Every tile is chosen when the map is loaded, and a stroke chooses again for the cells near it.

import ./brush { Dab }
import ./choices { Choice, Choices }
import ./layer { Change, Layer }
import ./matcher { Matcher, Workspace }
import ./planes { Frame, Outside, Planes, Side }
import ./rules { RuleSet }
import ./stroke as strokes
import ./terrain_set { Terrain }
import ./tiler { Layout, Tiler }

pub type TileMap {
  planes: Planes,
  matcher: Matcher,
  choices: Choices,
  layer: Layer,
  reach: Size,
  space: Workspace,
}

pub type MapError = wrong_cell_count(Int) | unknown_terrain(Terrain)

pub MapError is Shown {
  fn text(self) -> Text {
    match self {
      :wrong_cell_count(count) => "{count} cells isn't the map's width times its height"
      :unknown_terrain(terrain) => "the rules have no terrain number {terrain}"
    }
  }
}

// `cells` has a terrain for each cell, row by row from the top. `seed` decides the decorative
// variants.
pub fn TileMap.new(
  rules: RuleSet,
  width: Side,
  height: Side,
  cells: [Terrain],
  outside: Outside = :nearest,
  seed: u64 = 0,
) -> TileMap fails MapError {
  count = rules.palette.count()
  if cells.size != width * height { fail :wrong_cell_count(cells.size) }
  if outside is :terrain(terrain) and terrain >= count {
    fail :unknown_terrain(highest_unknown(cells, count) else terrain)
  }

  planes = Planes(Frame { width, height, outside }, cells, count) catch _ {
    fail :unknown_terrain(highest_unknown(cells, count) else panic("the planes found one"))
  }

  (matcher, choices) = (Matcher(rules), Choices(rules, seed))
  layer = Layer(Tiler { planes, matcher, choices, layout: Layout(planes.frame, choices) })
  TileMap { space: matcher.workspace(), planes, matcher, choices, layer, reach: rules.reach }
}

fn highest_unknown(cells: [Terrain], terrain_count: Size) -> Terrain? {
  highest = try cells.max()
  if highest >= terrain_count { highest } else { none }
}

pub fn TileMap.width(self) -> Side { @planes.frame.width }

pub fn TileMap.height(self) -> Side { @planes.frame.height }

pub fn TileMap.terrain_at(self, x: Int, y: Int) -> Terrain {
  require 0 <= x < @width(), 0 <= y < @height()

  @planes.terrain_at(x, y)
}

// Returns the tiles of a row. A cell that no rule matches gets none.
pub fn TileMap.row(self, y: Int) -> List<Choice?> {
  require 0 <= y < @height()

  var tiles = List<Choice?>()
  tiles.reserve_exact(@width())
  @layer.read_row(y, @width(), @choices.all, (_, tile) => tiles.push(tile))
  tiles
}

// Does the same as `row`, into memory that the caller already has.
pub fn TileMap.write_row(self, y: Int, edit tiles: [Choice?]) {
  require 0 <= y < @height(), tiles.size == @width()

  @layer.read_row(y, tiles.size, @choices.all, (x, tile) => { tiles[x] = tile })
}

// Paints the dabs in order, and returns the cells whose choice is now different, in reading order.
// Whatever falls outside the map is left out.
pub fn TileMap.paint(edit self, stroke: [Dab]) -> List<Change> fails MapError {
  claim fails == stroke.any(dab => dab.terrain >= old @planes.terrain_count)
  claim if fails { identical(self, old self) }

  if stroke.first_where(dab => dab.terrain >= @planes.terrain_count) is some(bad) {
    fail :unknown_terrain(bad.terrain)
  }

  regions = strokes.paint(edit @planes, stroke, @reach)
  tiler = Tiler { planes: @planes, matcher: @matcher, choices: @choices, layout: @layer.layout }
  @layer.repaint(tiler, regions, edit @space)
}
