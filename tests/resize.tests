import terrain { Change, Choice, Dab, Cell, Orientation, Rule, RuleSet, TileMap, survey }
import ./helpers { map_of }

const grass: u8 = 0
const water: u8 = 1

fn rules() -> List<Rule> {
  [
    Rule { name: "lake", pattern: "water", tiles: [10] },
    Rule { name: "shore", pattern: "water / grass / *", symmetry: :rotate, tiles: [20] },
    Rule { name: "meadow", pattern: "grass", tiles: [30] },
  ]
}

fn rule_set(written: [Rule]) -> RuleSet { RuleSet(["grass", "water"], written) }

fn lakeside() -> RuleSet { rule_set(rules()) }

fn picture_of(map: TileMap) -> Text {
  letters: [Str] = ["g", "w"]
  rows = List.filled_by(
    map.height(),
    y => List.filled_by(map.width(), x => letters[map.terrain_at(x, y)]).join(""),
  )
  rows.join(" / ")
}

fn tiles_of(map: TileMap) -> List<List<u32>> {
  List.filled_by(map.height(), y => map.row(y).filter_map(choice => choice?.tile))
}

const lake = Choice { tile: 10, orientation: :upright, rule: 0 }
const meadow = Choice { tile: 30, orientation: :upright, rule: 2 }

fn shore(orientation: Orientation) -> Choice { Choice { tile: 20, orientation, rule: 1 } }

test "rows and strokes go by the new numbering" {
  var map = map_of(lakeside(), "gg / gg")
  map.resize(water, left: 1)
  expect picture_of(map) == "wgg / wgg"
  for y in 0..2 { expect map.row(y) == [lake, shore(:turned_270), meadow] }
  expect map.paint([Dab.cell(water, 2, 0)]) == [
    Change { x: 1, y: 0, choice: shore(:turned_90) },
    Change { x: 2, y: 0, choice: lake },
    Change { x: 2, y: 1, choice: shore(:upright) },
  ]
}

test "a survey goes by the new size and numbering" {
  var map = map_of(rule_set(rules()[..2]), "gg / gg")
  expect survey(map).bare_count == 4
  map.resize(water, left: 1)
  found = survey(map)
  expect found.bare_count == 2
  expect found.groups.map(group => (group.count, group.first)) == [(2, Cell { x: 2, y: 0 })]
}

test "patterns no longer see what was cut off" {
  var map = map_of(lakeside(), "wgg / wgg")
  map.resize(water, left: -1)
  expect picture_of(map) == "gg / gg" and tiles_of(map) == [[30, 30], [30, 30]]
}

test "what's outside the map moves to its new edge" {
  var map = map_of(lakeside(), "g", :terrain(water))
  expect tiles_of(map) == [[20]]
  map.resize(grass, left: 1, top: 1, right: 1, bottom: 1)
  expect picture_of(map) == "ggg / ggg / ggg"
  expect tiles_of(map) == [[20, 20, 20], [20, 30, 20], [20, 20, 20]]
}

test "one call can both add and cut" {
  var map = map_of(lakeside(), "wgg / gwg / ggw")
  map.resize(water, left: -1, top: 1, right: 1, bottom: -1)
  expect picture_of(map) == "www / ggw / wgw"
}

test "what's cut off doesn't come back" {
  var map = map_of(lakeside(), "gwg")
  map.resize(grass, right: -2)
  expect picture_of(map) == "g"
  map.resize(grass, right: 2)
  expect picture_of(map) == "ggg" and tiles_of(map) == [[30, 30, 30]]
}

test "a side can lose more than the map has, if the other gains enough" {
  var map = map_of(lakeside(), "ggg")
  map.resize(water, left: -5, right: 4)
  expect picture_of(map) == "ww"
}

test "a map can shrink to nothing, and grow again" {
  var map = map_of(lakeside(), "ggg")
  map.resize(water, left: -3)
  expect map.width() == 0 and map.height() == 1
  map.resize(water, right: 2, bottom: 1)
  expect picture_of(map) == "ww / ww"
}

test "a resize that's refused, or of nothing, leaves the map as it was" {
  var map = map_of(lakeside(), "ggg")
  match each(0..5) {
    0 => {
      expect map.resize(water, left: -2, right: -2) fails :negative_width
    }
    1 => { expect map.resize(water, top: -2) fails :negative_height }
    2 => {
      expect map.resize(water, right: 2_147_483_645) fails :too_wide
    }
    3 => { expect map.resize(2) fails :unknown_terrain(2) }
    else => map.resize(water)
  }

  expect picture_of(map) == "ggg" and tiles_of(map) == [[30, 30, 30]]
  expect map.origin() == terrain.Origin {}
}

test "a refusal is for the terrain first, then the width, then the height and then the size" {
  var map = map_of(lakeside(), "ggg")
  expect map.resize(2, left: -4, top: -2) fails :unknown_terrain(2)
  expect map.resize(water, left: -4, top: 1 << 31) fails :negative_width
  expect map.resize(water, left: 1 << 31, top: -2) fails :too_wide
  expect map.resize(2, right: 1_000_000, bottom: 1_000_000) fails :unknown_terrain(2)
  expect map.resize(water, right: 1_000_000, bottom: (1 << 31) - 1) fails :too_tall
}

test "a resize to a size that's over the limit is refused, and leaves the map as it was" {
  (right, bottom) =
    each((1_000_000, 1_000_000), (16_381, 16_382), (-2, 4_194_302), (-2, 2_000_000_000))
  var map = map_of(lakeside(), "wgg / gwg / ggg")
  before = tiles_of(map)
  expect map.resize(water, right: right, bottom: bottom) fails :too_large
  expect picture_of(map) == "wgg / gwg / ggg" and tiles_of(map) == before
}

test "a map with a side of 0 has no size, however long the other is" {
  var map = map_of(lakeside(), "ggg / ggg / ggg")
  map.resize(water, right: -3, bottom: 2_000_000_000)
  expect map.width() == 0 and map.height() == 2_000_000_003
  expect map.resize(water, right: 1) fails :too_large
}

test "a side can be as long as a loaded map's, and no longer" {
  longest = (1 << 31) - 1
  var map = map_of(lakeside(), "g")
  map.resize(water, left: longest - 1, top: -1)
  expect map.width() == longest and map.height() == 0
  expect map.resize(water, right: 1) fails :too_wide

  map.resize(water, right: -longest, bottom: longest)
  expect map.width() == 0 and map.height() == longest
  expect map.resize(water, top: 1) fails :too_tall

  map.resize(water, left: 1, top: 1 - longest)
  expect picture_of(map) == "w"
}

test "an amount can be any Int" {
  (least, most) = (Int.min_value(), Int.max_value())
  var map = map_of(lakeside(), "ggg / ggg / ggg")
  expect map.resize(water, left: most, right: most) fails :too_wide
  expect map.resize(water, left: least, right: least) fails :negative_width
  expect map.resize(water, top: most, bottom: most) fails :too_tall
  expect map.resize(water, top: least, bottom: least) fails :negative_height

  // Twice, so that the origin goes past the end of an Int.
  (before, after) = each((least, most), (most, least))
  for _ in 0..2 { map.resize(water, before, before, after, after) }
  expect picture_of(map) == "w" and tiles_of(map) == [[10]]
}

test "cells that move keep their variants, and so does a map that's saved with its origin" {
  varied: List<Rule> = [Rule { name: "meadow", pattern: "grass", tiles: [0, 1, 2, 3, 4] }]
  var map = map_of(rule_set(varied), "gggggggg / gggggggg / gggggggg")
  before = tiles_of(map)

  // Water has no tiles here.
  map.resize(water, left: 61, top: 2)
  expect tiles_of(map)[2..] == before
  map.resize(water, left: -64, top: -3)
  expect tiles_of(map) == before[1..].map(row => copy row[3..])
  expect map.origin() == terrain.Origin { x: -3, y: -1 }

  cells = List.filled(5 * 2, grass)
  expect tiles_of(TileMap(RuleSet(["grass"], varied), 5, 2, cells, origin: map.origin()))
    == tiles_of(map)

  map.resize(grass, left: 3, top: 1)
  expect tiles_of(map) == before
}
