// Why a stroke or a resize leaves every tile up to date.

part of tile_map

spec fn TileMap.tiler(self) -> Tiler {
  Tiler { planes: @planes, matcher: @matcher, choices: @choices, layout: @layer.layout }
}

proof fn cells_exist(loaded: Planes, cells: [Terrain]) {
  spec frame = loaded.frame

  require loaded.is_sound(), cells.size == frame.width * frame.height
  require every y in 0..frame.height {
    every x in 0..frame.width { loaded.seen(x, y) == cells[y * frame.width + x] }
  }

  claim every at in 0..cells.size { cells[at] < loaded.terrain_count } by {
    (x, y) = (at % frame.width, at / frame.width)
    prove y < frame.height and loaded.seen(x, y) == cells[at]
  }
}

proof fn same_view_same_winner(set: RuleSet, one: Spot, other: Spot) {
  claim if one.looks_like(other, set.reach) { set.winner(one) == set.winner(other) }
}

// Two winners never give a cell the same choice, since each has its own rule and orientation.
proof fn choices_differ(listed: Choices, a: Int, b: Int, x: Int, y: Int) {
  require 0 <= a <= listed.rules.candidates.size, 0 <= b <= listed.rules.candidates.size
  claim 0 <= listed.number(a, x, y) < listed.all.size
    and 0 <= listed.number(b, x, y) < listed.all.size
  claim a == b or listed.all[listed.number(a, x, y)] != listed.all[listed.number(b, x, y)]
}

// The number that's kept for a cell is its winner's.
proof fn number_is_winners(map: TileMap, x: Int, y: Int) {
  require map.frame().has(x, y)
  claim map.layer.number(x, y) == map.choices.number(map.rules().winner(map.spot(x, y)), x, y)

  unfold map.tiler().due(x, y)
}

proof fn numbers_tell_tiles_apart(a: TileMap, b: TileMap, x: Int, y: Int) {
  require identical(a.choices, b.choices), a.frame().has(x, y), b.frame().has(x, y)
  claim (a.tile(x, y) == b.tile(x, y)) == (a.layer.number(x, y) == b.layer.number(x, y))

  choices_differ(a.choices, a.rules().winner(a.spot(x, y)), a.rules().winner(b.spot(x, y)), x, y)
}

proof fn same_cells_same_tile(a: TileMap, b: TileMap, x: Int, y: Int) {
  spec frame = a.frame()

  require b.frame() == frame, identical(a.rules(), b.rules()), frame.has(x, y)
  require a.seed() == b.seed(), a.origin() == b.origin()
  require every v in 0..frame.height {
    every u in 0..frame.width { a.planes.seen(u, v) == b.planes.seen(u, v) }
  }

  claim a.tile(x, y) == b.tile(x, y)

  prove every v in y - a.reach..=y + a.reach {
    every u in x - a.reach..=x + a.reach { a.planes.seen(u, v) == b.planes.seen(u, v) }
  } by {
    planes.seen_beyond_the_edge(b.planes, u, v)
  }

  same_view_same_winner(a.rules(), a.spot(x, y), b.spot(x, y))
  number_is_winners(a, x, y)
}

internal proof fn tile_is_winners(map: TileMap, x: Int, y: Int) {
  spec set = map.rules()
  spec spot = map.spot(x, y)

  require map.frame().has(x, y)

  claim spot.terrain() < set.palette.count() and spot.is_of(spot.terrain(), set.palette.count())
  claim if map.tile(x, y) is some(choice) {
    set.candidates.get(set.winner(spot)) is some(won) and won.rule == choice.rule
  } else {
    set.winner(spot) == set.candidates.size
  }

  number_is_winners(map, x, y)
  planes.seen_terrain_exists(map.planes, x, y)
}

internal proof fn beyond_the_edge(map: TileMap, x: Int, y: Int) {
  spec frame = map.frame()
  spec seen = map.spot(x, y).terrain()

  require frame.has(0, 0)

  claim seen < map.rules().palette.count()
  claim seen
    == (frame.beyond(x, y)
      else map.spot(planes.nearest(x, frame.width), planes.nearest(y, frame.height)).terrain())

  planes.seen_terrain_exists(map.planes, x, y)
}

proof fn moved_cell_keeps_its_tile(a: TileMap, b: TileMap, x: Int, y: Int, u: Int, v: Int) {
  spec set = a.rules()

  require identical(set, b.rules()), a.frame().has(x, y), b.frame().has(u, v)
  require a.spot(x, y).looks_like(b.spot(u, v), set.reach)
  require every count: Int {
    variant_at(b.seed(), b.origin(), u, v, count) == variant_at(a.seed(), a.origin(), x, y, count)
  }

  claim b.tile(u, v) == a.tile(x, y)

  same_view_same_winner(set, a.spot(x, y), b.spot(u, v))

  // Each map keeps the number of that winner's variant,
  number_is_winners(a, x, y)
  number_is_winners(b, u, v)

  // and the choice that's listed under it before the resize
  choices.number_is_listed(a.choices, set.winner(a.spot(x, y)), x, y)

  // is the one that's listed after.
  choices.number_is_listed(b.choices, set.winner(a.spot(x, y)), u, v)
}
