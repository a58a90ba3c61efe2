// A painted map, and the tiles that its rules choose.
//
// Every tile is chosen when the map is loaded or resized, and a stroke chooses again for the cells
// near it.

part proofs/tile_map

import ./brush { Dab }
import ./choices { Choice, Choices, Origin, variant_at }
import ./layer { Change, Layer, are_in_reading_order, has_change }
import ./legend { Legend }
import ./matcher { Matcher, Workspace }
import ./palette { unknown_terrain_text }
import ./planes { Frame, Outside, Planes, Side, Spot }
import ./resize as resizing { Amounts, ResizeError }
import ./rules { RuleSet }
import ./square
import ./stroke as strokes { painted }
import ./terrain_set { Terrain }
import ./tiler { Tiler }

pub type TileMap {
  planes: Planes,
  matcher: Matcher,
  choices: Choices,
  layer: Layer,
  reach: Size,
  space: Workspace,
  internal readonly legend: Legend,
}
  claim identical(@matcher.rules, @choices.rules) and @reach == @choices.rules.reach
  claim @legend.is_of(@choices.rules)
  claim @tiler().is_ready() and @space.is_clean(@planes.terrain_count)

  // The tiles that are kept are never stale.
  claim @layer.is_up_to_date(@tiler())

// What the map was made with.
internal spec fn TileMap.rules(self) -> RuleSet { @choices.rules }

internal spec fn TileMap.seed(self) -> u64 { @choices.seed }

internal spec fn TileMap.frame(self) -> Frame { @planes.frame }

internal spec fn TileMap.spot(self, x: Int, y: Int) -> Spot { @planes.spot(x, y) }

// What `row` returns for a cell.
internal spec fn TileMap.tile(self, x: Int, y: Int) -> Choice? { @layer.choice(@choices.all, x, y) }

// It has no tile, or a fallback's.
internal spec fn TileMap.is_bare(self, x: Int, y: Int) -> Bool {
  choice = @tile(x, y) else return true
  @rules().rules.get(choice.rule) is some(art) and art.is_fallback
}

// It may not touch one of its eight neighbors, as patterns see them.
internal spec fn TileMap.is_stray(self, x: Int, y: Int) -> Bool {
  any at in square.around {
    not @rules().borders.may_touch(@spot(x, y).terrain(), @spot(x, y).sees(at))
  }
}

pub type MapError = wrong_cell_count(Int) | unknown_terrain(Terrain)

pub MapError is Shown {
  fn text(self) -> Text {
    match self {
      :wrong_cell_count(count) => "{count} cells isn't the map's width times its height"
      :unknown_terrain(terrain) => unknown_terrain_text(terrain)
    }
  }
}

// `cells` has a terrain for each cell, row by row from the top. `seed` and `origin` decide the
// decorative variants.
pub fn TileMap.new(
  rules: RuleSet,
  width: Side,
  height: Side,
  cells: [Terrain],
  outside: Outside = :nearest,
  seed: u64 = 0,
  origin: Origin = Origin {},
) -> TileMap fails MapError {
  claim succeeds
    == (cells.size == width * height
      and (every terrain in cells { terrain < rules.palette.count() })
      and not (outside is :terrain(beyond) and beyond >= rules.palette.count()))
  claim if succeeds {
    identical(result.rules(), rules)
      and result.seed() == seed
      and result.origin() == origin
      and result.frame() == Frame { width, height, outside }
  }

  claim if succeeds {
    every y in 0..height {
      every x in 0..width { result.spot(x, y).terrain() == cells[y * width + x] }
    }
  }

  count = rules.palette.count()
  if cells.size != width * height { fail :wrong_cell_count(cells.size) }
  if outside is :terrain(terrain) and terrain >= count {
    fail :unknown_terrain(highest_unknown(cells, count) else terrain)
  }

  planes = Planes(Frame { width, height, outside }, cells, count) catch _ {
    fail :unknown_terrain(highest_unknown(cells, count) else panic("the planes found one"))
  }

  prove every terrain in cells { terrain < count } by { cells_exist(planes, cells) }
  (matcher, choices) = (Matcher(rules), Choices(rules, seed, origin))
  layer = Layer(planes, matcher, choices)
  TileMap {
    space: matcher.workspace(),
    planes,
    matcher,
    choices,
    layer,
    reach: rules.reach,
    legend: Legend(rules),
  }
}

fn highest_unknown(cells: [Terrain], terrain_count: Size) -> Terrain? {
  highest = try cells.max()
  if highest >= terrain_count { highest } else { none }
}

pub fn TileMap.width(self) -> Side { @planes.frame.width }

pub fn TileMap.height(self) -> Side { @planes.frame.height }

// Returns the position that variants are counted from. Save it with the seed, to load the map again
// with the same look.
pub fn TileMap.origin(self) -> Origin { @choices.origin }

pub fn TileMap.terrain_at(self, x: Int, y: Int) -> Terrain {
  require 0 <= x < @width(), 0 <= y < @height()
  claim result == @spot(x, y).terrain()

  @planes.terrain_at(x, y)
}

// Returns what patterns see at any position, on the map or beyond its edge.
internal fn TileMap.seen_at(self, x: Int, y: Int) -> Terrain {
  require @width() > 0, @height() > 0
  claim result == @spot(x, y).terrain()

  is_on_map = 0 <= x < @width() and 0 <= y < @height()
  if not is_on_map and @planes.frame.outside is :terrain(beyond) { return beyond }
  @planes.terrain_at(x.clamp(0, @width() - 1), y.clamp(0, @height() - 1))
}

// Returns the tiles of a row. A cell that no rule matches gets none.
pub fn TileMap.row(self, y: Int) -> List<Choice?> {
  require 0 <= y < @height()
  claim result.size == @width() and every x, tile in result { tile == @tile(x, y) }

  var tiles = List<Choice?>()
  tiles.reserve_exact(@width())
  @layer.read_row(y, @width(), @choices.all, (x, tile) => {
    invariant tiles.size == x and every done in 0..x { tiles[done] == @tile(done, y) }

    tiles.push(tile)
  })

  tiles
}

// Does the same as `row`, into memory that the caller already has.
pub fn TileMap.write_row(self, y: Int, edit tiles: [Choice?]) {
  require 0 <= y < @height(), tiles.size == @width()
  claim every x, tile in tiles { tile == @tile(x, y) }

  @layer.read_row(y, tiles.size, @choices.all, (x, tile) => {
    invariant every done in 0..min(x, tiles.size) { tiles[done] == @tile(done, y) }

    tiles[x] = tile
  })
}

// Paints the dabs in order, and returns the cells whose choice is now different, in reading order.
// Whatever falls outside the map is left out.
pub fn TileMap.paint(edit self, stroke: [Dab]) -> List<Change> fails MapError {
  spec before = old self
  spec frame = before.frame()

  claim fails == stroke.any(dab => dab.terrain >= old @planes.terrain_count)
  claim if fails { identical(self, old self) }
  claim identical(@rules(), before.rules()) and @seed() == before.seed() and @frame() == frame
  claim @origin() == before.origin()

  // Each cell gets the terrain of the last dab that has it, if any does.
  claim if succeeds {
    every y in 0..frame.height {
      every x in 0..frame.width {
        @spot(x, y).terrain() == painted(stroke, frame, before.spot(x, y).terrain(), x, y)
      }
    }
  }

  // Each cell whose choice changed is reported once, with its new choice, and no other cell is.
  claim if succeeds {
    are_in_reading_order(result)
      and (every change in result {
        frame.has(change.x, change.y) and change.choice == @tile(change.x, change.y)
      })
      and every y in 0..frame.height {
        every x in 0..frame.width {
          has_change(result, x, y) == (@tile(x, y) != before.tile(x, y))
        }
      }
  }

  // A cell keeps its tile, and so its variant, unless something changes as far as the rules look.
  claim every y in 0..frame.height {
    every x in 0..frame.width {
      if before.spot(x, y).looks_like(@spot(x, y), @rules().reach) {
        @tile(x, y) == before.tile(x, y)
      }
    }
  }

  if stroke.first_where(dab => dab.terrain >= @planes.terrain_count) is some(bad) {
    fail :unknown_terrain(bad.terrain)
  }

  regions = strokes.paint(edit @planes, stroke, @reach)
  tiler = Tiler { planes: @planes, matcher: @matcher, choices: @choices, layout: @layer.layout }
  prove every y in 0..frame.height {
    every x in 0..frame.width {
      if before.spot(x, y).looks_like(@planes.spot(x, y), @reach) {
        tiler.due(x, y) == before.tiler().due(x, y)
      }
    }
  } by {
    same_view_same_winner(@choices.rules, before.spot(x, y), @planes.spot(x, y))
  }

  changes = @layer.repaint(tiler, regions, edit @space)
  prove every y in 0..frame.height {
    every x in 0..frame.width {
      (@tile(x, y) == before.tile(x, y)) == (@layer.number(x, y) == before.layer.number(x, y))
    }
  } by {
    numbers_tell_tiles_apart(before, self, x, y)
  }

  changes
}

// What a resize's limit goes by.
spec fn size_of(width: Int, height: Int) -> Int {
  if 1 <= width <= 63 { 64 * height } else { width * height }
}

// Adds columns or rows of `fill` on each side, or cuts them off where an amount is negative. The
// cell at (x, y) moves to (x + left, y + top), and so does the origin.
pub fn TileMap.resize(
  edit self,
  fill: Terrain,
  left: Int = 0,
  top: Int = 0,
  right: Int = 0,
  bottom: Int = 0,
) fails ResizeError {
  spec before = old self
  spec width = before.width() + left + right
  spec height = before.height() + top + bottom
  spec has_fill = fill < before.rules().palette.count()
  spec allowed = max(268_435_456, size_of(before.width(), before.height()))

  claim succeeds
    == (has_fill
      and 0 <= width < 1 << 31
      and 0 <= height < 1 << 31
      and size_of(width, height) <= allowed)

  // A map that fits in 16,384 by 16,384 never gets more cells than that, and any map can be trimmed
  // or shifted.
  claim if max(before.width(), before.height()) <= 16_384 {
    @width() * @height() <= 16_384 * 16_384
  }

  claim if has_fill and 0 <= width <= before.width() and 0 <= height <= before.height() { succeeds }
  claim if fails { identical(self, old self) }
  claim identical(@rules(), before.rules())
    and @seed() == before.seed()
    and @frame().outside == before.frame().outside
  claim if succeeds { @width() == width and @height() == height }

  // Each kept cell keeps its terrain, and every other cell has the fill.
  claim if succeeds {
    every y in 0..height {
      every x in 0..width {
        @spot(x, y).terrain()
          == if before.frame().has(x - left, y - top) {
            before.spot(x - left, y - top).terrain()
          } else {
            fill
          }
      }
    }
  }

  // A kept cell keeps its tile, and so its variant, unless something changes as far as the rules
  // look.
  claim if succeeds {
    every y in 0..before.height() {
      every x in 0..before.width() {
        if @frame().has(x + left, y + top)
            and before.spot(x, y).looks_like(@spot(x + left, y + top), @rules().reach) {
          @tile(x + left, y + top) == before.tile(x, y)
        }
      }
    }
  } by {
    moved_cell_keeps_its_tile(before, self, x, y, x + left, y + top)
  }

  count = @planes.terrain_count
  if fill >= count { fail :unknown_terrain(fill) }
  amounts = Amounts { left, top, right, bottom }
  frame = resizing.new_frame(@planes.frame, amounts)

  @planes = Planes(frame, resizing.new_cells(@planes, amounts, frame, fill), count) catch _ {
    panic("the rules have the old cells' terrains, and the fill")
  }

  @choices.move_origin(left, top)
  @layer = Layer(@planes, @matcher, @choices)
}

// Rule 1. Each cell gets the highest-priority rule that matches it, turned the way that it matched,
// and the variant for its position. It gets no tile only if no rule matches.
internal proof fn each_cell_gets_its_best_rule(map: TileMap, x: Int, y: Int) {
  spec set = map.rules()

  require 0 <= x < map.width(), 0 <= y < map.height()

  claim if map.tile(x, y) is some(choice) {
    set.is_best(choice.rule, choice.orientation, map.spot(x, y))
      and choice.tile
        == set.rules[choice.rule].tiles[
          variant_at(map.seed(), map.origin(), x, y, set.rules[choice.rule].tiles.size)
        ]
  } else {
    set.has_no_match(map.spot(x, y))
  }

  number_is_winners(map, x, y)
  rules.winner_is_best(set, map.spot(x, y))
}

// Rule 2. However a map has been painted or resized, loading its cells afresh with its seed and
// origin gives the same rows.
internal proof fn rebuilding_gives_the_same_tiles(map: TileMap, cells: [Terrain], y: Int) {
  spec frame = map.frame()

  require 0 <= y < frame.height, cells.size == frame.width * frame.height
  require every v in 0..frame.height {
    every u in 0..frame.width { cells[v * frame.width + u] == map.spot(u, v).terrain() }
  }

  claim if TileMap(
    map.rules(),
    frame.width,
    frame.height,
    cells,
    frame.outside,
    map.seed(),
    map.origin(),
  ) returns rebuilt {
    every x in 0..frame.width { rebuilt.tile(x, y) == map.tile(x, y) }
  }

  if TileMap(
    map.rules(),
    frame.width,
    frame.height,
    cells,
    frame.outside,
    map.seed(),
    map.origin(),
  ) returns rebuilt {
    prove every x in 0..frame.width { rebuilt.tile(x, y) == map.tile(x, y) } by {
      same_cells_same_tile(map, rebuilt, x, y)
    }
  }
}
