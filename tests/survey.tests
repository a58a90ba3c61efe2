import random
import terrain { Cell, Dab, TileMap, survey }
import ./coast
import ./model

const bay = "wsssw / sssss / sssss / sssss"
const lawn = "gggg / gggg / gggg"

fn cell(x: Int, y: Int) -> Cell { Cell { x, y } }

test "a cell is bare if it has a fallback's tile, or none" {
  left_out: List<Str> = if each(true, false) { ["corner"] } else { ["corner", "todo"] }
  found = survey(coast.map(coast.bordered(coast.without(left_out)), bay))
  expect found.bare_count == 2 and found.stray_count == 0 and found.strays.is_empty()
}

test "a stroke that breaks the borders is accepted, and leaves stray cells" {
  var map = coast.map(coast.bordered(coast.without(["corner"])), bay)
  _ = map.paint([Dab.cell(2, 1, 0)])
  found = survey(map)
  expect found.strays == [cell(0, 0), cell(1, 0)] and found.stray_count == 2
  expect found.bare_count == 3 and not found.has_more_strays
}

test "what's beyond the edge counts as a neighbor" {
  rules = coast.bordered(coast.rules())
  inland = survey(coast.map(rules, lawn))
  expect inland.bare_count == 0 and inland.stray_count == 0

  island = survey(coast.map(rules, lawn, :terrain(0)))
  expect island.bare_count == 10 and island.stray_count == 10
  expect island.strays.size == 10 and island.strays.all(each => each.y != 1 or each.x is 0 | 3)
}

test "a limit shortens the lists, and changes no count" {
  found = survey(coast.map(coast.bordered(coast.rules()), lawn, :terrain(0)), 1)
  expect found.bare_count == 10 and found.stray_count == 10
  expect found.strays == [cell(0, 0)] and found.has_more_strays
}

test "a map with no cells has nothing to find" {
  (width, height) = each((0, 0), (0, (1 << 31) - 1), ((1 << 31) - 1, 0))
  found = survey(TileMap(coast.bordered([]), width, height, [], :terrain(0)), 0)
  expect found.bare_count == 0 and found.stray_count == 0 and not found.has_more_strays
}

test "the survey agrees with looking at one cell at a time" (seed: u64) {
  set_time_limit(120s)
  var rng = random.new(seed)
  count = [1, 2, 3, 5][rng.below(4)]
  var rules = List.filled_by(rng.below(5), _ => model.random_rule(edit rng, count, 2))
  model.mark_fallbacks(edit rng, edit rules)
  borders = model.random_borders(edit rng, count)
  plain = model.random_map(edit rng, count)
  set = model.rule_set(rules, count, borders)
  map = TileMap(set, plain.width, plain.height, plain.cells, plain.outside)

  (bare, strays) = (model.bare_cells(rules, plain), model.stray_cells(borders, plain))
  limit = [0, 1, 3, strays.size, 1000][rng.below(5)]
  found = survey(map, limit)
  expect found.bare_count == bare.size and found.stray_count == strays.size
  expect found.strays == strays.first_items(limit)
    and found.has_more_strays == (strays.size > limit)
}
