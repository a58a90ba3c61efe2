import random
import terrain { Choice, Origin, Rule, RuleSet, TileMap }
import ../bench/samples
import ./model { PlainMap, PlainRule }

pub fn expect_agreement(rules: [PlainRule], terrain_count: Int, plain: PlainMap) {
  set = model.rule_set(rules, terrain_count)
  map = TileMap(set, plain.width, plain.height, plain.cells, plain.outside, 5, plain.origin)
  expected = model.choices(rules, plain, 5)
  var written = List<Choice?>.filled(plain.width, none)
  for y in 0..plain.height {
    map.write_row(y, edit written)
    expect map.row(y) == written
    for x, choice in written {
      expect map.terrain_at(x, y) == model.terrain_at(plain, x, y)
      expect choice == expected[y * plain.width + x]
    }
  }
}

test "each cell gets the highest-priority rule that matches it" (seed: u64) {
  var rng = random.new(seed)
  terrain_count = rng.between(1, 5)
  rules = List.filled_by(rng.between(0, 8), _ => model.random_rule(edit rng, terrain_count, 2))
  expect_agreement(rules, terrain_count, model.random_map(edit rng, terrain_count))
}

test "a tall map gets the right tiles from a set of border rules" (seed: u64) {
  set_time_limit(120s)
  var rng = random.new(seed)
  terrain_count = rng.between(2, 4)
  var rules = List.filled_by(rng.below(24), _ => model.random_border_rule(edit rng, terrain_count))
  for _ in 0..rng.below(3) { rules.push(model.random_rule(edit rng, terrain_count, 4)) }
  expect_agreement(rules, terrain_count, model.random_landscape(edit rng, terrain_count))
}

test "each of the 512 neighborhoods can have a rule of its own" {
  var rng = random.new(1)
  rules = List.filled_by(512, n => PlainRule {
    grid: List.filled_by(3, y => List.filled_by(3, x => [u8((n >> (3 * y + x)) & 1)])),
    priority: 0,
    symmetry: :fixed,
    tiles: List.filled_by(1 + n % 3, i => u32(i)),
  })

  cells = List.filled_by(40 * 12, _ => u8(rng.below(2)))
  expect_agreement(rules, 2, PlainMap { width: 40, height: 12, cells, outside: :nearest })
}

test "a rule can have more variants than fit in a byte, or in two" {
  tiles = List.filled_by(each(255, 256, 257, 16_383, 16_384, 70_000), i => u32(i))
  shore = PlainRule { grid: [[[1], [0], [0, 1]]], priority: 0, symmetry: :rotate, tiles }
  lake = PlainRule { grid: [[[1]]], priority: 0, symmetry: :fixed, tiles: [1, 2, 3] }
  var rng = random.new(1)
  cells = List.filled_by(70 * 4, _ => u8(rng.below(2)))
  expect_agreement([shore, lake], 2, PlainMap { width: 70, height: 4, cells, outside: :nearest })
}

test "variants are counted from the origin, with narrow or wide tile numbers" {
  tiles = List.filled_by(each(5, 70_000), i => u32(i))
  (x, y) = each((3, 1), (-7, -20), (1 << 32, 1 << 32), (Int.min_value(), Int.max_value()))
  meadow = PlainRule { grid: [[[0]]], priority: 0, symmetry: :fixed, tiles }
  cells = List.filled(70 * 3, u8(0))
  expect_agreement([meadow], 1, PlainMap {
    width: 70,
    height: 3,
    cells,
    outside: :nearest,
    origin: Origin { x, y },
  })
}

test "an editor's rules give the right tiles on its landscape" {
  set_time_limit(120s)
  rules = samples.editor_rules(6).map(rule => PlainRule {
    grid: model.read_grid(rule.pattern, 6),
    priority: rule.priority,
    symmetry: rule.symmetry,
    tiles: rule.tiles,
  })

  cells = samples.landscape(64, 6)[..64 * 18].list()
  expect_agreement(rules, 6, PlainMap { width: 64, height: 18, cells, outside: :terrain(0) })
}

// Patches are built 64 at a time.
test "a row can have more patches than are built at once" {
  var rng = random.new(each(0..4))
  rules = List.filled_by(8, _ => model.random_rule(edit rng, 3, 1))
  width = 75 * 64 + 5
  cells = List.filled_by(2 * width, _ => u8(if rng.chance(0.02) { rng.below(3) } else { 0 }))
  expect_agreement(rules, 3, PlainMap { width, height: 2, cells, outside: :nearest })
}

test "all 256 terrains can be used" {
  var rng = random.new(each(0..4))
  rules = List.filled_by(4, _ => model.random_rule(edit rng, 256, 1))
  cells = List.filled_by(256, i => u8(i))
  expect_agreement(rules, 256, PlainMap { width: 128, height: 2, cells, outside: :terrain(255) })
}

test "a pattern can look further than a word" {
  reach = each(63, 64, 65, 128)
  var row = List<List<u8>>.filled(2 * reach + 1, [0, 1]), rng = random.new(reach)
  row[0] = [1]
  rule = PlainRule { grid: [row], priority: 0, symmetry: :rotate, tiles: [0] }
  cells = List.filled_by(140, _ => u8(rng.below(2)))
  (width, height) = each((140, 1), (1, 140))
  expect_agreement([rule], 2, PlainMap { width, height, cells, outside: :nearest })
}

fn shore() -> RuleSet {
  RuleSet(
    ["grass", "water"],
    [
      Rule { name: "meadow", pattern: "grass", tiles: [2] },
      Rule {
        name: "shore",
        pattern: "water / grass / *",
        symmetry: :rotate,
        tiles: [1],
        priority: 1,
      },
    ],
  )
}

test "the shore faces the water, and a cell with no rule gets no tile" {
  expect TileMap(shore(), 4, 1, [0, 0, 1, 0]).row(0) == [
    Choice { tile: 2, orientation: :upright, rule: 0 },
    Choice { tile: 1, orientation: :turned_90, rule: 1 },
    none,
    Choice { tile: 1, orientation: :turned_270, rule: 1 },
  ]
}

test "a pattern's lines can end in a carriage return alone" {
  rule = Rule { name: "shore", pattern: "* water *\r* grass *\r* * *", tiles: [1] }
  map = TileMap(RuleSet(["grass", "water"], [rule]), 1, 2, [1, 0])
  expect map.row(1) == [Choice { tile: 1, orientation: :upright, rule: 0 }]
}

test "a map can be empty" {
  expect TileMap(shore(), 0, 3, []).row(2).is_empty()
  expect TileMap(shore(), 3, 0, []).height() == 0
}

expect TileMap(shore(), 2, 2, [0, 0, 0]) fails :wrong_cell_count(3)
expect TileMap(shore(), 2, 1, [0, 2]) fails :unknown_terrain(2)
expect TileMap(shore(), 1, 1, [0], :terrain(2)) fails :unknown_terrain(2)
expect TileMap(shore(), 3, 1, [2, 9, 0], :terrain(20)) fails :unknown_terrain(9)
expect TileMap(shore(), 0, 0, [], :terrain(2)) fails :unknown_terrain(2)
