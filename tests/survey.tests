import random
import terrain { BareGroup, Cell, Dab, Rule, RuleSet, Symmetry, TileMap, audit, survey }
import ./coast
import ./helpers { map_of }
import ./model

const bay = "wsssw / sssss / sssss / sssss"
const lawn = "gggg / gggg / gggg"

fn cell(x: Int, y: Int) -> Cell { Cell { x, y } }

test "a cell is bare if it has a fallback's tile, or none" {
  left_out: List<Str> = if each(true, false) { ["corner"] } else { ["corner", "todo"] }
  map = map_of(coast.bordered(coast.without(left_out)), bay)
  found = survey(map)
  expect found.bare_count == 2 and found.stray_count == 0 and found.strays.is_empty()

  left = BareGroup {
    count: 1,
    first: cell(1, 1),
    pattern: "water sand sand / sand sand sand / sand sand sand",
    is_legal: true,
  }

  right = BareGroup {
    ..left,
    first: cell(3, 1),
    pattern: "sand sand water / sand sand sand / sand sand sand",
  }

  expect found.groups == [left, right] and not found.has_more_groups
  expect survey(map, symmetry: :rotate).groups == [BareGroup { ..left, count: 2 }]
}

test "a group's pattern can be pasted into a rule that fills its cells" {
  rules = coast.without(["corner"])
  group = survey(map_of(coast.bordered(rules), bay), symmetry: :rotate).groups[0]
  pasted = Rule { name: "corner", pattern: group.pattern, symmetry: :rotate, tiles: [1] }
  expect "{survey(map_of(coast.bordered(rules + [pasted]), bay))}" == "0 bare cells, 0 stray cells"
}

test "a group's pattern names the only terrain, where a gap's has stars" {
  rules = RuleSet(["a"], [])
  expect audit(rules).gaps.map(gap => gap.pattern) == ["* * * / * * * / * * *"]
  expect survey(TileMap(rules, 2, 1, [0, 0])).groups
    == [BareGroup { count: 2, first: cell(0, 0), pattern: "a a a / a a a / a a a", is_legal: true }]
}

test "a stroke that breaks the borders is accepted, and leaves stray cells" {
  var map = map_of(coast.bordered(coast.without(["corner"])), bay)
  _ = map.paint([Dab.cell(2, 1, 0)])
  found = survey(map)
  expect found.strays == [cell(0, 0), cell(1, 0)] and found.stray_count == 2
  expect found.bare_count == 3 and not found.has_more_strays

  // The second isn't stray, but two of its neighbors are.
  expect found.groups.map(group => (group.count, group.first, group.is_legal))
    == [(1, cell(1, 0), false), (1, cell(1, 1), false), (1, cell(3, 1), true)]
}

test "what's beyond the edge counts as a neighbor" {
  rules = coast.bordered(coast.rules())
  inland = survey(map_of(rules, lawn))
  expect inland.bare_count == 0 and inland.stray_count == 0

  island = survey(map_of(rules, lawn, :terrain(0)), symmetry: :rotate)
  expect island.bare_count == 10 and island.stray_count == 10
  expect island.strays.size == 10 and island.strays.all(each => each.y != 1 or each.x is 0 | 3)
  expect island.groups.map(group => (group.count, group.first, group.is_legal))
    == [(6, cell(1, 0), false), (4, cell(0, 0), false)]
  expect island.groups[0].pattern == "water water water / grass grass grass / grass grass grass"
}

test "a limit shortens the lists, and changes no count" {
  found = survey(map_of(coast.bordered(coast.rules()), lawn, :terrain(0)), 1, :rotate)
  expect found.bare_count == 10 and found.stray_count == 10
  expect found.strays == [cell(0, 0)] and found.has_more_strays
  expect found.groups.map(group => group.count) == [6] and found.has_more_groups
  expect "{found}" == """
    10 bare cells, 10 stray cells
    bare: 6 cells from (1, 0), illegal: water water water / grass grass grass / grass grass grass
    there are more groups of bare cells, past the limit
    stray: (0, 0)
    there are more stray cells, past the limit
    """
}

test "each list stops at 100, unless the caller says" {
  var rng = random.new(1)
  found = survey(TileMap(coast.bordered([]), 20, 20, List.filled_by(400, _ => u8(rng.below(3)))))
  expect found.groups.size == 100 and found.has_more_groups and found.bare_count == 400
  expect found.strays.size == 100 and found.has_more_strays
}

test "a map with no cells has nothing to find" {
  (width, height) = each((0, 0), (0, (1 << 31) - 1), ((1 << 31) - 1, 0))
  found = survey(TileMap(coast.bordered([]), width, height, [], :terrain(0)), 0)
  expect found.bare_count == 0 and found.stray_count == 0 and not found.has_more_strays
}

test "the survey agrees with looking at one cell at a time" (seed: u64) {
  set_time_limit(120s)
  var rng = random.new(seed)
  count = [1, 2, 3, 5][rng.below(4)]
  var rules = List.filled_by(rng.below(5), _ => model.random_rule(edit rng, count, 2))
  model.mark_fallbacks(edit rng, edit rules)
  borders = model.random_borders(edit rng, count)
  plain = model.random_map(edit rng, count)
  set = model.rule_set(rules, count, borders)
  map = TileMap(set, plain.width, plain.height, plain.cells, plain.outside)

  (bare, strays) = (model.bare_cells(rules, plain), model.stray_cells(borders, plain))
  symmetry = Symmetry.all[rng.below(Symmetry.all.size)]
  groups = model.groups(bare, plain, borders, symmetry)
  limit = [0, 1, 3, strays.size, groups.size, 1000][rng.below(6)]
  found = survey(map, limit, symmetry)
  expect found.groups == groups.first_items(limit)
    and found.has_more_groups == (groups.size > limit)
  expect found.bare_count == bare.size and found.stray_count == strays.size
  expect found.strays == strays.first_items(limit)
    and found.has_more_strays == (strays.size > limit)
}
