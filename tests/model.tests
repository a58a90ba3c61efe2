// A slow and plain version of the spec, which looks at one cell at a time. It shares only types
// with the package, and turns a pattern by rewriting its grid.

import random
import terrain {
  BareGroup, Cell, Choice, Dab, Orientation, Origin, Outside, Rule, RuleSet, Symmetry, Terrain,
}

// For each row and column of a pattern, the terrains that it accepts.
pub type Grid = List<List<List<Terrain>>>

pub data PlainRule {
  grid: Grid,
  priority: Int,
  symmetry: Symmetry,
  tiles: List<u32>,
  is_fallback: Bool = false,
}

pub type PlainBorders = List<(Terrain, Terrain)>?

pub data PlainMap {
  width: Int,
  height: Int,
  cells: List<Terrain>,
  outside: Outside,
  origin: Origin = Origin {},
}

pub fn terrain_at(map: PlainMap, x: Int, y: Int) -> Terrain {
  is_on_map = 0 <= x < map.width and 0 <= y < map.height
  if not is_on_map and map.outside is :terrain(beyond) { return beyond }
  map.cells[y.clamp(0, map.height - 1) * map.width + x.clamp(0, map.width - 1)]
}

// Paints a disc, and returns the dab that should do the same to a real map.
pub fn paint_disc(edit map: PlainMap, terrain: Terrain, x: Int, y: Int, radius: Int) -> Dab {
  for at in 0..map.cells.size {
    (dx, dy) = (at % map.width - x, at / map.width - y)
    if F64(dx * dx + dy * dy).sqrt() < F64(radius) + 0.5 { map.cells[at] = terrain }
  }

  Dab.disc(terrain, x, y, radius)
}

// Does the same for a rectangle.
pub fn paint_rectangle(
  edit map: PlainMap,
  terrain: Terrain,
  x: Int,
  y: Int,
  width: Int,
  height: Int,
) -> Dab {
  for at in 0..map.cells.size {
    (dx, dy) = (at % map.width - x, at / map.width - y)
    if 0 <= dx < width and 0 <= dy < height { map.cells[at] = terrain }
  }

  Dab.rectangle(terrain, x, y, width, height)
}

fn size_of(width: Int, height: Int) -> Int {
  height * if width is 1..=63 { 64 } else { width }
}

// Fills a map of the new size, and moves each old cell onto it. It's none if that size is refused.
pub fn resized(
  map: PlainMap,
  fill: Terrain,
  left: Int,
  top: Int,
  right: Int,
  bottom: Int,
) -> PlainMap? {
  (width, height) = (map.width + left + right, map.height + top + bottom)
  if width < 0 or height < 0 { return none }
  size = size_of(width, height)
  if size > 268_435_456 and size > size_of(map.width, map.height) { return none }

  var cells = List.filled(width * height, fill)
  for at, terrain in map.cells {
    (x, y) = (at % map.width + left, at / map.width + top)
    if 0 <= x < width and 0 <= y < height { cells[y * width + x] = terrain }
  }

  origin = Origin { x: map.origin.x + left, y: map.origin.y + top }
  PlainMap { width, height, cells, outside: map.outside, origin }
}

pub fn may_touch(borders: PlainBorders, a: Terrain, b: Terrain) -> Bool {
  list = borders else return true
  a == b or list.has((a, b)) or list.has((b, a))
}

// `cells` is three by three, row by row.
pub fn is_legal(cells: [Terrain], borders: PlainBorders) -> Bool {
  for a in 0..9 {
    for b in 0..a {
      are_touching = (a % 3 - b % 3).abs() <= 1 and (a / 3 - b / 3).abs() <= 1
      if are_touching and not may_touch(borders, cells[a], cells[b]) { return false }
    }
  }

  true
}

fn turned_clockwise(grid: Grid) -> Grid {
  List.filled_by(grid[0].size, x => grid.reversed().map(row => row[x]))
}

// Returns each form of the pattern that the rule's symmetry allows.
pub fn forms(rule: PlainRule) -> List<(Orientation, Grid)> {
  a = rule.grid
  b = turned_clockwise(a)
  c = turned_clockwise(b)
  d = turned_clockwise(c)
  e = a.map(row => row.reversed())
  f = turned_clockwise(e)
  g = a.reversed()
  h = turned_clockwise(g)
  match rule.symmetry {
    :fixed => [(:upright, a)]
    :rotate => [(:upright, a), (:turned_90, b), (:turned_180, c), (:turned_270, d)]
    :mirror_x => [(:upright, a), (:mirrored, e)]
    :mirror_y => [(:upright, a), (:mirrored_180, g)]
    :mirror_xy => [(:upright, a), (:turned_180, c), (:mirrored, e), (:mirrored_180, g)]
    :rotate_and_mirror => List.filled_by(8, i => (Orientation.all[i], [a, b, c, d, e, f, g, h][i]))
  }
}

pub fn orientations_of(grid: Grid, symmetry: Symmetry) -> List<Grid> {
  forms(PlainRule { grid, priority: 0, symmetry, tiles: [] }).map(((_, form)) => form)
}

pub fn matches(grid: Grid, map: PlainMap, x: Int, y: Int) -> Bool {
  for down, row in grid {
    for across, accepted in row {
      if not accepted.has(terrain_at(map, x + across - row.size / 2, y + down - grid.size / 2)) {
        return false
      }
    }
  }

  true
}

// Returns the rule and the orientation for each cell, row by row.
pub fn winners(rules: [PlainRule], map: PlainMap) -> List<(Int, Orientation)?> {
  var best = List<(Int, Orientation)?>.filled(map.cells.size, none)
  for index, rule in rules {
    for (orientation, grid) in forms(rule) {
      for at in 0..best.size {
        if best[at] is some((held, _)) and rules[held].priority >= rule.priority { continue }
        if matches(grid, map, at % map.width, at / map.width) { best[at] = (index, orientation) }
      }
    }
  }

  best
}

// Returns what to draw in each cell, row by row.
pub fn choices(rules: [PlainRule], map: PlainMap, seed: u64) -> List<Choice?> {
  won = winners(rules, map)
  List.filled_by(won.size, at => won[at].map(((rule, orientation)) => {
    tiles = rules[rule].tiles
    (x, y) = (at % map.width -% map.origin.x, at / map.width -% map.origin.y)
    tile = tiles[variant(seed, x, y, tiles.size)]
    Choice { tile, orientation, rule: u32(rule) }
  }))
}

// Returns the three by three around a cell, row by row.
pub fn neighborhood(map: PlainMap, cell: Cell) -> List<Terrain> {
  List.filled_by(9, i => terrain_at(map, cell.x + i % 3 - 1, cell.y + i / 3 - 1))
}

fn cells_of(map: PlainMap) -> List<Cell> {
  List.filled_by(map.cells.size, at => Cell { x: at % map.width, y: at / map.width })
}

pub fn bare_cells(rules: [PlainRule], map: PlainMap) -> List<Cell> {
  won = winners(rules, map)
  cells_of(map).filter(cell => {
    (rule, _) = won[cell.y * map.width + cell.x] else return true
    rules[rule].is_fallback
  })
}

pub fn stray_cells(borders: PlainBorders, map: PlainMap) -> List<Cell> {
  cells_of(map).filter(cell => {
    own = terrain_at(map, cell.x, cell.y)
    neighborhood(map, cell).any(other => not may_touch(borders, own, other))
  })
}

// Puts each cell in the first group whose neighborhood can be turned into its own.
pub fn groups(
  cells: [Cell],
  map: PlainMap,
  borders: PlainBorders,
  symmetry: Symmetry,
) -> List<BareGroup> {
  var found = List<BareGroup>(), turns = List<List<Grid>>()
  for cell in cells {
    if turns.find_where(grids => grids.any(grid => matches(grid, map, cell.x, cell.y))) is some(i) {
      found[i].count += 1
      continue
    }

    around = neighborhood(map, cell)
    grid: Grid = around.chunks(3).map(row => row.map(terrain => List.filled(1, terrain)))
    found.push(BareGroup {
      count: 1,
      first: cell,
      pattern: grid_text(grid),
      is_legal: is_legal(around, borders),
    })

    turns.push(orientations_of(grid, symmetry))
  }

  found.sorted_by(group => (-group.count, group.first.y, group.first.x))
}

// This is the hash that maps were decorated with in the first version.
fn variant(seed: u64, x: Int, y: Int, count: Int) -> Int {
  key = scrambled(scrambled(seed) +% u64.wrap(y))
  a = (u32.wrap(x) +% u32.wrap(key)) *% 0x9e37_79b1
  b = (a ^ (a >> 16) ^ u32(key >> 32)) *% 0x7feb_352d
  (Int((b ^ (b >> 15)) *% 0x846c_a68b) * count) >> 32
}

fn scrambled(word: u64) -> u64 {
  a = (word ^ (word >> 30)) *% 0xbf58_476d_1ce4_e5b9
  b = (a ^ (a >> 27)) *% 0x94d0_49bb_1331_11eb
  b ^ (b >> 31)
}

// Writes the rules out as an artist would, with terrains named t0, t1 and so on.
pub fn rule_set(rules: [PlainRule], terrain_count: Int, borders: PlainBorders = none) -> RuleSet {
  names = List.filled_by(terrain_count, i => "t{i}")
  written = rules.map(rule => Rule {
    name: "a rule",
    pattern: grid_text(rule.grid),
    tiles: rule.tiles,
    priority: rule.priority,
    symmetry: rule.symmetry,
    is_fallback: rule.is_fallback,
  })

  pairs = borders.map(list => list.map(((a, b)) => (names[a][..], names[b][..])))
  RuleSet(names.map(name => name[..]), written, pairs) catch e {
    panic("the rules were refused: {e}")
  }
}

fn grid_text(grid: Grid) -> Text {
  grid.map(row => row.map(cell => cell_text(cell)).join(" ")).join(" / ")
}

fn cell_text(accepted: [Terrain]) -> Text { accepted.map(each => "t{each}").join("|") }

// Reads a pattern, whose terrains are named t0, t1 and so on.
pub fn read_grid(pattern: Str, terrain_count: Int) -> Grid {
  pattern.split('/').map(row => row.words().map(word => {
    names = word.trim_prefix("!").split('|').list()
    List
      .filled_by(terrain_count, i => u8(i))
      .filter(i => word == "*" or names.has("t{i}") != word.starts_with("!"))
  }))
}

// Makes a rule that cares about only a few cells, so that it matches now and then.
pub fn random_rule(edit rng: random.Rng, terrain_count: Int, reach: Int) -> PlainRule {
  everything = List.filled_by(terrain_count, i => u8(i))
  width = 2 * rng.between(0, reach) + 1
  height = 2 * rng.between(0, reach) + 1
  var grid = List.filled(height, List.filled(width, everything))
  for i in 0..rng.between(1, 5) {
    (x, y) = if i == 0 { (width / 2, height / 2) } else { (rng.below(width), rng.below(height)) }
    grid[y][x] = rng.sample(everything, rng.between(1, max(terrain_count - 1, 1)))
  }

  PlainRule {
    grid,
    priority: rng.between(-1, 1),
    symmetry: Symmetry.all[rng.below(Symmetry.all.size)],
    tiles: List.filled_by(rng.between(1, 3), _ => u32(rng.below(1000))),
  }
}

// Returns the rules' positions, in the order in which they're tried.
pub fn order_of(rules: [PlainRule]) -> List<Int> {
  List.filled_by(rules.size, i => i).sorted_by(i => -rules[i].priority)
}

// Marks up to three of the rules that are tried last as fallbacks.
pub fn mark_fallbacks(edit rng: random.Rng, edit rules: [PlainRule]) {
  order = order_of(rules)
  for i in order.last_items(rng.below(4)) { rules[i].is_fallback = true }
}

// Makes no list, or one that may be empty or have repeats.
pub fn random_borders(edit rng: random.Rng, terrain_count: Int) -> PlainBorders {
  if rng.chance(0.25) { return none }
  List.filled_by(rng.below(2 * terrain_count), _ => {
    (u8(rng.below(terrain_count)), u8(rng.below(terrain_count)))
  })
}

// Makes a map that's anything from noise to nearly solid, and often ends near the end of a word.
pub fn random_map(edit rng: random.Rng, terrain_count: Int) -> PlainMap {
  width = [1, 2, 7, 63, 64, 65, 128, 131][rng.below(8)]
  height = rng.between(1, 5)
  noise = [1.0, 0.3, 0.02][rng.below(3)]
  ground = rng.below(terrain_count)
  cells = List.filled_by(
    width * height,
    _ => u8(if rng.chance(noise) { rng.below(terrain_count) } else { ground }),
  )
  outside: Outside = if rng.chance(0.5) { :nearest } else { :terrain(u8(rng.below(terrain_count))) }
  PlainMap { width, height, cells, outside }
}

// Makes a rule like one of a real tile set's, where most neighbors either are or aren't the
// middle's terrain.
pub fn random_border_rule(edit rng: random.Rng, terrain_count: Int) -> PlainRule {
  everything = List.filled_by(terrain_count, i => u8(i))
  inside = u8(rng.below(terrain_count))
  others = everything.filter(terrain => terrain != inside)
  border = rng.sample(others, if rng.chance(0.5) { 1 } else { others.size })
  cells: List<List<Terrain>> = [[inside], [inside], [inside], border, border, everything]
  var grid = List.filled_by(3, _ => List.filled_by(3, _ => cells[rng.below(cells.size)]))
  grid[1][1] = [inside]
  PlainRule { ..random_rule(edit rng, terrain_count, 0), grid }
}

// Makes a map that's tall as well as wide, out of overlapping boxes, with specks on some maps.
pub fn random_landscape(edit rng: random.Rng, terrain_count: Int) -> PlainMap {
  (width, height) =
    [(3, 67), (59, 15), (60, 16), (61, 17), (122, 18), (30, 33), (123, 35)][rng.below(7)]
  var cells = List.filled(width * height, u8(rng.below(terrain_count)))
  for _ in 0..rng.below(12) {
    (left, top, terrain) = (rng.below(width), rng.below(height), u8(rng.below(terrain_count)))
    right = rng.between(left + 1, width)
    for y in top..rng.between(top + 1, height) {
      cells[y * width + left..y * width + right].fill(terrain)
    }
  }

  for _ in 0..[0, 10, 1000][rng.below(3)] {
    cells[rng.below(cells.size)] = u8(rng.below(terrain_count))
  }

  outside: Outside = if rng.chance(0.5) { :nearest } else { :terrain(u8(rng.below(terrain_count))) }
  PlainMap { width, height, cells, outside }
}
