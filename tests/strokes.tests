import random
import terrain { Change, Choice, Dab, Rule, RuleSet, TileMap }
import ./helpers { all_tiles }
import ./model { PlainMap }

// Makes a dab that's on the map or near it, and paints it on the plain map a cell at a time.
fn random_dab(edit rng: random.Rng, terrain_count: Int, edit plain: PlainMap) -> Dab {
  terrain = u8(rng.below(terrain_count))
  x = [0, 63, 64, plain.width - 1, rng.below(plain.width)][rng.below(5)] + rng.between(-2, 2)
  y = rng.between(-1, plain.height)
  width = [0, 1, 1, 2, 70][rng.below(5)]
  height = rng.between(1, 3)
  radius = rng.below(3)
  if rng.chance(0.3) {
    model.paint_disc(edit plain, terrain, x, y, radius)
  } else {
    model.paint_rectangle(edit plain, terrain, x, y, width, height)
  }
}

// Does the same anywhere on a larger map, with brushes of up to its size.
fn random_wide_dab(edit rng: random.Rng, terrain_count: Int, edit plain: PlainMap) -> Dab {
  terrain = u8(rng.below(terrain_count))
  size = [1, 4, 16, 40][rng.below(4)]
  (x, y) = (rng.between(-size, plain.width + size), rng.between(-size, plain.height + size))
  if rng.chance(0.6) {
    model.paint_disc(edit plain, terrain, x, y, rng.between(0, size))
  } else {
    model.paint_rectangle(
      edit plain,
      terrain,
      x - size,
      y - size,
      rng.below(4 * size),
      rng.below(3 * size),
    )
  }
}

// Says whether a cell's surroundings are the same in two maps.
fn looks_the_same(a: PlainMap, b: PlainMap, x: Int, y: Int, reach: Int) -> Bool {
  for near_y in y - reach..=y + reach {
    for near_x in x - reach..=x + reach {
      if model.terrain_at(a, near_x, near_y) != model.terrain_at(b, near_x, near_y) { return false }
    }
  }

  true
}

// Paints four strokes, whose dabs come from `next_dab`.
fn expect_exact_strokes(
  edit rng: random.Rng,
  rules: RuleSet,
  reach: Int,
  take plain: PlainMap,
  seed: u64,
  next_dab: fn(edit random.Rng, edit PlainMap) -> Dab,
) {
  var map = TileMap(rules, plain.width, plain.height, plain.cells, plain.outside, seed)
  for _ in 0..4 {
    plain_before = copy plain
    before = all_tiles(map)
    stroke = List.filled_by(rng.below(4), _ => next_dab(edit rng, edit plain))
    changes = map.paint(stroke)

    rebuilt = all_tiles(TileMap(rules, plain.width, plain.height, plain.cells, plain.outside, seed))
    expect all_tiles(map) == rebuilt

    var differences = List<Change>()
    for at, choice in rebuilt {
      (x, y) = (at % plain.width, at / plain.width)
      expect map.terrain_at(x, y) == plain.cells[at]
      if choice != before[at] {
        differences.push(Change { x, y, choice })

        // No variant changes unless its neighborhood does.
        expect not looks_the_same(plain_before, plain, x, y, reach)
      }
    }

    expect changes == differences
  }
}

test "repainting gives the tiles that rebuilding would, and reports just what changed" (seed: u64) {
  var rng = random.new(seed)
  terrain_count = rng.between(2, 4)
  reach = rng.between(1, 2)
  plain_rules =
    List.filled_by(rng.between(1, 8), _ => model.random_rule(edit rng, terrain_count, reach))
  rules = model.rule_set(plain_rules, terrain_count)
  plain = model.random_map(edit rng, terrain_count)
  expect_exact_strokes(edit rng, rules, reach, plain, seed, (edit dice, edit painted) => {
    random_dab(edit dice, terrain_count, edit painted)
  })
}

test "so does repainting a tall map with wide brushes" (seed: u64) {
  set_time_limit(120s)
  var rng = random.new(seed)
  terrain_count = rng.between(2, 5)
  reach = rng.between(1, 5)
  plain_rules = List.filled_by(
    rng.below(20),
    _ => model.random_border_rule(edit rng, terrain_count),
  ) + List.filled_by(rng.below(6), _ => model.random_rule(edit rng, terrain_count, reach))
  rules = model.rule_set(plain_rules, terrain_count)
  plain = model.random_landscape(edit rng, terrain_count)
  expect_exact_strokes(edit rng, rules, reach, plain, seed, (edit dice, edit painted) => {
    random_wide_dab(edit dice, terrain_count, edit painted)
  })
}

test "strokes are exact when there are more tiles than fit in two bytes" {
  many = List.filled_by(70_000, i => u32(i))
  rules = RuleSet(
    ["grass", "water"],
    [
      Rule { name: "shore", pattern: "water / grass / *", tiles: many },
      Rule { name: "meadow", pattern: "grass", tiles: many[..65_536] },
      Rule { name: "lake", pattern: "water", tiles: many[..65_536] },
    ],
  )

  var rng = random.new(each(0..3))
  expect_exact_strokes(
    edit rng,
    rules,
    1,
    model.random_landscape(edit rng, 2),
    1,
    (edit dice, edit painted) => { random_wide_dab(edit dice, 2, edit painted) },
  )
}

// Past 128 patches, the bands are shared out among the cores.
test "a stroke that's large enough to be shared out is exact" {
  set_time_limit(120s)
  var rng = random.new(1)
  rules = model.rule_set(List.filled_by(12, _ => model.random_border_rule(edit rng, 2)), 2)
  (width, height) = (62, 1100)
  cells = List.filled_by(width * height, at => u8(at % 7 / 5))
  var map = TileMap(rules, width, height, cells), layer = all_tiles(map)
  changes = map.paint([Dab.rectangle(1, 59, 20, 2, 500), Dab.rectangle(0, 57, 560, 9, 600)])
  expect changes.is_sorted_by(change => (change.y, change.x))
  for change in changes {
    expect layer[change.y * width + change.x] != change.choice
    layer[change.y * width + change.x] = change.choice
  }

  painted = List.filled_by(cells.size, at => map.terrain_at(at % width, at / width))
  expect layer == all_tiles(TileMap(rules, width, height, painted))
}

fn field(width: Int, height: Int) -> TileMap {
  rules = RuleSet(
    ["grass", "water"],
    [
      Rule { name: "shore", pattern: "water / grass / *", symmetry: :rotate, tiles: [1, 2] },
      Rule { name: "meadow", pattern: "grass", tiles: [3, 4, 5] },
      Rule { name: "lake", pattern: "water", tiles: [6, 7] },
    ],
  )

  TileMap(rules, width, height, List.filled(width * height, u8(0)))
}

test "a puddle changes its cell and the four beside it, and filling it brings the old variants back" {
  var map = field(70, 3)
  before = all_tiles(map)
  changes = map.paint([Dab.cell(1, 64, 1)])
  expect changes.map(change => (change.x, change.y))
    == [(64, 0), (63, 1), (64, 1), (65, 1), (64, 2)]
  expect map.paint([Dab.cell(0, 64, 1)]).size == 5
  expect all_tiles(map) == before
}

test "a stroke that ends where it began changes nothing" {
  var map = field(9, 9)
  expect map.paint([Dab.disc(1, 4, 4, 2), Dab.rectangle(0, 0, 0, 9, 9)]).is_empty()
}

test "a cell is reported if its rule changes, and not if only its terrain does" {
  rules = RuleSet(
    ["a", "b", "c"],
    [
      Rule { name: "either", pattern: "a|b", tiles: [7] },
      Rule { name: "other", pattern: "c", tiles: [7] },
    ],
  )

  var map = TileMap(rules, 1, 1, [0])
  expect map.paint([Dab.cell(1, 0, 0)]).is_empty()
  expect map.terrain_at(0, 0) == 1
  expect map.paint([Dab.cell(2, 0, 0)])
    == [Change { x: 0, y: 0, choice: Choice { tile: 7, orientation: :upright, rule: 1 } }]
}

test "a stroke with an unknown terrain paints none of its dabs" {
  var map = field(3, 3)
  expect map.paint([Dab.cell(1, 0, 0), Dab.cell(2, 1, 1)]) fails :unknown_terrain(2)
  expect all_tiles(map) == all_tiles(field(3, 3))
}

test "an empty map can be painted" {
  (width, height) = each((0, 0), (0, 3), (3, 0))
  var map = field(width, height)
  expect map.paint([Dab.disc(1, 0, 0, 5)]).is_empty()
}

test "a stroke changes cells that are more than a word away, if a rule looks that far" {
  pattern = "water " + "* ".repeat(69) + "grass" + " *".repeat(70)
  rules = RuleSet(["grass", "water"], [Rule { name: "view", pattern, tiles: [1] }])
  var map = TileMap(rules, 200, 1, List.filled(200, u8(0)))
  expect map.paint([Dab.cell(1, 60, 0)]).map(change => change.x) == [130]

  // The first cell is also everything to its left.
  expect map.paint([Dab.cell(1, 0, 0)]).size == 69
}
