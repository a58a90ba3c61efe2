// A painted map, and the tiles that its rules choose.
//
// Every tile is chosen when the map is loaded, and a stroke chooses again for the cells near it.

import ./brush { Dab }
import ./choices { Choice, Choices }
import ./layer { Change, Layer }
import ./matcher { Matcher, Workspace }
import ./patch { Cells }
import ./planes { Frame, Outside, Place, Planes, Side }
import ./rules { RuleSet }
import ./stroke as strokes
import ./terrain_set { Terrain }

pub type TileMap { planes: Planes, matcher: Matcher, choices: Choices, layer: Layer, reach: Size }

pub type MapError = wrong_cell_count(Int) | unknown_terrain(Terrain)

pub MapError is Shown {
  fn text(self) -> Text {
    match self {
      :wrong_cell_count(count) => "{count} cells isn't the map's width times its height"
      :unknown_terrain(terrain) => "the rules have no terrain number {terrain}"
    }
  }
}

// `cells` has a terrain for each cell, row by row from the top. `seed` decides the decorative
// variants.
pub fn TileMap.new(
  rules: RuleSet,
  width: Side,
  height: Side,
  cells: [Terrain],
  outside: Outside = :nearest,
  seed: u64 = 0,
) -> TileMap fails MapError {
  count = rules.palette.count()
  if cells.size != width * height { fail :wrong_cell_count(cells.size) }
  if cells.max() is some(highest) and highest >= count { fail :unknown_terrain(highest) }
  if outside is :terrain(terrain) and terrain >= count { fail :unknown_terrain(terrain) }

  frame = Frame { width, height, outside }
  choices = Choices(rules, seed)
  var map = TileMap {
    planes: Planes(frame, cells, count),
    matcher: Matcher(rules),
    layer: Layer(frame, choices),
    choices,
    reach: rules.reach(),
  }

  var space = map.matcher.workspace()
  for band in 0..frame.bands() {
    for column in 0..frame.columns() {
      place = Place { column, band }
      _ = map.retile(place, frame.cells_on_map(place), edit space)
    }
  }

  map
}

pub fn TileMap.width(self) -> Side { @planes.frame.width }

pub fn TileMap.height(self) -> Side { @planes.frame.height }

pub fn TileMap.terrain_at(self, x: Int, y: Int) -> Terrain {
  require 0 <= x < @width(), 0 <= y < @height()

  @planes.terrain_at(x, y)
}

// Returns the tiles of a row. A cell that no rule matches gets none.
pub fn TileMap.row(self, y: Int) -> List<Choice?> {
  require 0 <= y < @height()

  var tiles = List<Choice?>.filled(@width(), none)
  @write_row(y, edit tiles)
  tiles
}

// Does the same as `row`, into memory that the caller already has.
pub fn TileMap.write_row(self, y: Int, edit tiles: [Choice?]) {
  require 0 <= y < @height(), tiles.size == @width()

  @layer.write_row(y, @choices, edit tiles)
}

// Paints the dabs in order, and returns the cells whose choice is now different, in reading order.
// Whatever falls outside the map is left out.
pub fn TileMap.paint(edit self, stroke: [Dab]) -> List<Change> fails MapError {
  tested claim fails == stroke.any(dab => dab.terrain >= old @planes.terrain_count)
  tested claim if fails { identical(self, old self) }

  if stroke.first_where(dab => dab.terrain >= @planes.terrain_count) is some(bad) {
    fail :unknown_terrain(bad.terrain)
  }

  var regions = strokes.paint(edit @planes, stroke, @reach), space = @matcher.workspace()
  for edit region in regions {
    region.cells = @retile(region.place, region.cells, edit space)
  }

  @layer.changes_in(regions, @choices)
}

// Chooses these cells' tiles again, and returns the cells whose choice is now different.
fn TileMap.retile(edit self, place: Place, wanted: Cells, edit space: Workspace) -> Cells {
  @layer.prefetch(place, wanted)
  @matcher.match_patch(@planes, place, wanted, edit space)
  @layer.store(place, space.awards, @choices)
}
