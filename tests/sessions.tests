// What borders, fallbacks and the survey have to keep true while a map is painted and resized.

import random
import terrain { Dab, Symmetry, TileMap, audit, survey }
import ./helpers { all_tiles }
import ./model { PlainMap, PlainRule }

fn load(set: terrain.RuleSet, plain: PlainMap) -> TileMap {
  TileMap(set, plain.width, plain.height, plain.cells, plain.outside)
}

// Makes a stroke, which may hang over the edge, and paints it on the plain map.
fn random_stroke(edit rng: random.Rng, terrain_count: Int, edit plain: PlainMap) -> List<Dab> {
  List.filled_by(rng.between(1, 3), _ => {
    paint = u8(rng.below(terrain_count))
    (left, top) = (rng.between(-2, plain.width), rng.between(-2, plain.height))
    model.paint_rectangle(edit plain, paint, left, top, rng.below(12), rng.below(12))
  })
}

// An amount for one side of a map, which is often near a patch's size, and may cut off everything.
fn random_amount(edit rng: random.Rng, patch_size: Int) -> Int {
  [0, 0, 1, 2, 3, patch_size - 1, patch_size, patch_size + 1][rng.below(8)] * [1, -1][rng.below(2)]
}

fn random_rules(edit rng: random.Rng, terrain_count: Int) -> List<PlainRule> {
  var rules =
    List.filled_by(rng.below(8), _ => model.random_rule(edit rng, terrain_count, rng.between(1, 2)))
  model.mark_fallbacks(edit rng, edit rules)
  rules
}

test "after any strokes, a survey is that of the map loaded afresh" (seed: u64) {
  set_time_limit(120s)
  var rng = random.new(seed)
  count = [2, 4, 70][rng.below(3)]
  borders = model.random_borders(edit rng, count)
  set = model.rule_set(random_rules(edit rng, count), count, borders)
  symmetry = Symmetry.all[rng.below(Symmetry.all.size)]
  var plain = model.random_landscape(edit rng, count), map = load(set, plain)
  for _ in 0..5 { _ = map.paint(random_stroke(edit rng, count, edit plain)) }

  found = survey(map, plain.cells.size, symmetry)
  expect found == survey(load(set, plain), plain.cells.size, symmetry)
  expect found.groups.sum(group => group.count) == found.bare_count
  expect found.strays == model.stray_cells(borders, plain)
}

test "borders and fallback marks change no tile, no stroke's changes and no verdict" (seed: u64) {
  set_time_limit(120s)
  var rng = random.new(seed)
  count = rng.between(2, 4)
  rules = random_rules(edit rng, count)
  marked = model.rule_set(rules, count, model.random_borders(edit rng, count))
  unmarked = model.rule_set(rules.map(rule => PlainRule { ..rule, is_fallback: false }), count)

  (report, usual) =
    (audit(marked, 5, Symmetry.all[rng.below(Symmetry.all.size)]), audit(unmarked, 5))
  expect report.unreachable == usual.unreachable and report.not_audited == usual.not_audited

  var plain = model.random_map(edit rng, count)
  var one = load(marked, plain)
  var other = load(unmarked, plain)
  for _ in 0..5 {
    stroke = random_stroke(edit rng, count, edit plain)
    expect one.paint(stroke) == other.paint(stroke)
  }

  for y in 0..plain.height { expect one.row(y) == other.row(y) }
}

test "once every gap is pasted in, a map with no stray cell has no bare cell" (seed: u64) {
  set_time_limit(120s)
  var rng = random.new(seed)
  count = rng.between(3, 6)
  borders = model.random_borders(edit rng, count)
  var rules = random_rules(edit rng, count)
  report =
    audit(model.rule_set(rules, count, borders), 10_000, Symmetry.all[rng.below(Symmetry.all.size)])
  for gap in report.gaps {
    rules.push(PlainRule {
      grid: model.read_grid(gap.pattern, count),
      priority: 2,
      symmetry: gap.symmetry,
      tiles: [1],
    })
  }

  set = model.rule_set(rules, count, borders)
  mended = audit(set)
  expect mended.gaps.is_empty() and not mended.has_more_gaps

  // Starts from one terrain, and keeps each dab that its neighbors allow.
  ground = u8(rng.below(count))
  var plain = PlainMap {
    width: 9,
    height: 7,
    cells: List.filled(63, ground),
    outside: if rng.chance(0.5) { :nearest } else { :terrain(ground) },
  }

  for _ in 0..300 {
    (at, paint) = (rng.below(63), u8(rng.below(count)))
    around = model.neighborhood(plain, terrain.Cell { x: at % 9, y: at / 9 })
    if around.all(other => model.may_touch(borders, paint, other)) { plain.cells[at] = paint }
  }

  expect "{survey(load(set, plain))}" == "0 bare cells, 0 stray cells"
}

test "resizes and strokes in any order give the plain version's cells, tiles and changes" (
  seed: u64,
) {
  set_time_limit(120s)
  var rng = random.new(seed)
  count = rng.between(2, 4)
  rules = List.filled_by(rng.below(4), _ => model.random_rule(edit rng, count, rng.between(1, 3)))
  set = model.rule_set(rules, count, model.random_borders(edit rng, count))
  var plain = model.random_map(edit rng, count)
  var map = TileMap(set, plain.width, plain.height, plain.cells, plain.outside, seed)
  for _ in 0..3 {
    fill = u8(rng.below(count))
    (left, right) = (random_amount(edit rng, 60), random_amount(edit rng, 60))
    (top, bottom) = (random_amount(edit rng, 16), random_amount(edit rng, 4))
    if model.resized(plain, fill, left, top, right, bottom) is some(next) {
      map.resize(fill, left, top, right, bottom)
      plain = next
    } else {
      expect map.resize(fill, left, top, right, bottom) fails :negative_width | :negative_height
    }

    expect map.width() == plain.width and map.height() == plain.height
    expect map.origin() == plain.origin
    for at, cell in plain.cells {
      expect map.terrain_at(at % plain.width, at / plain.width) == cell
    }

    var tiles = all_tiles(map)
    for change in map.paint(random_stroke(edit rng, count, edit plain)) {
      expect tiles[change.y * plain.width + change.x] != change.choice
      tiles[change.y * plain.width + change.x] = change.choice
    }

    expect tiles == all_tiles(map)
  }

  expect all_tiles(map) == model.choices(rules, plain, seed)
  expect survey(map) == survey(load(set, plain))
}

test "a resize changes no tile whose neighborhood it leaves alone" (seed: u64) {
  set_time_limit(120s)
  var rng = random.new(seed)
  anything = PlainRule { grid: [[[0, 1]]], priority: -2, symmetry: :fixed, tiles: [1, 2, 3, 4, 5] }
  rules = List.filled_by(3, _ => model.random_rule(edit rng, 2, 1)) + [anything]
  plain = model.random_map(edit rng, 2)
  var map =
    TileMap(model.rule_set(rules, 2), plain.width, plain.height, plain.cells, plain.outside, seed)
  before = all_tiles(map)

  (left, top) = (random_amount(edit rng, 60), rng.between(-2, 17))
  (right, bottom) = (rng.below(3) - min(left, 0), rng.below(3) - min(top, 0))
  grown = model.resized(plain, 1, left, top, right, bottom) else panic("neither side got shorter")
  map.resize(1, left, top, right, bottom)
  after = all_tiles(map)
  for at, tile in before {
    cell = terrain.Cell { x: at % plain.width, y: at / plain.width }
    if cell.x + left < 0 or cell.y + top < 0 { continue }
    moved = terrain.Cell { x: cell.x + left, y: cell.y + top }
    if model.neighborhood(plain, cell) == model.neighborhood(grown, moved) {
      expect after[moved.y * grown.width + moved.x] == tile
    }
  }
}
