import terrain { Origin, Rule, RuleSet, TileMap }

fn meadow(tiles: [u32], width: Int, height: Int, seed: u64) -> TileMap {
  rules = RuleSet(["grass"], [Rule { name: "meadow", pattern: "grass", tiles: copy tiles }])
  TileMap(rules, width, height, List.filled(width * height, u8(0)), seed: seed)
}

fn tiles_in_row(map: TileMap, y: Int) -> List<u32> { map.row(y).filter_map(choice => choice?.tile) }

// These were worked out separately, in Python.
test "a saved map keeps its look in later versions" {
  expect tiles_in_row(meadow([0, 1, 2, 3, 4], 12, 3, 7), 2) == [1, 0, 4, 4, 0, 1, 4, 2, 1, 2, 4, 3]
}

test "the look moves with the origin" {
  rules = RuleSet(["grass"], [Rule { name: "meadow", pattern: "grass", tiles: [0, 1, 2, 3, 4] }])
  map = TileMap(rules, 15, 4, List.filled(60, u8(0)), seed: 7, origin: Origin { x: 3, y: 1 })
  expect map.origin() == Origin { x: 3, y: 1 }
  expect tiles_in_row(map, 3)[3..] == [1, 0, 4, 4, 0, 1, 4, 2, 1, 2, 4, 3]
}

test "a tile that's listed three times is three times as common" {
  map = meadow([1, 1, 1, 2], 200, 100, each(u64(0), 1))
  rare = List.filled_by(100, y => tiles_in_row(map, y).count(tile => tile == 2)).sum()
  expect 4_800 <= rare <= 5_200
}

test "variants don't repeat from row to row, block to block or seed to seed" {
  map = meadow([0, 1], 1064, 2, 0)
  first = tiles_in_row(map, 0)
  other = match each(0..4) {
    0 => tiles_in_row(map, 1)
    1 => copy first[1..]
    2 => copy first[64..]
    else => tiles_in_row(meadow([0, 1], 1064, 1, 1), 0)
  }

  expect 440 <= List.filled_by(1000, x => first[x] == other[x]).count(is_same => is_same) <= 560
}

test "growing the map, or adding a rule for other cells, leaves the variants alone" (seed: u64) {
  rules = RuleSet(
    ["grass", "water"],
    [
      Rule { name: "lake", pattern: "water", tiles: [8, 9], priority: 1 },
      Rule { name: "meadow", pattern: "grass", tiles: [0, 1, 2] },
    ],
  )

  larger = TileMap(rules, 70, 3, List.filled(210, u8(0)), seed: seed)
  expect tiles_in_row(larger, 1)[..40] == tiles_in_row(meadow([0, 1, 2], 40, 2, seed), 1)
}
