// What borders, fallbacks and the survey have to keep true while a map is painted.

import random
import terrain { Dab, Symmetry, TileMap, audit, survey }
import ./model { PlainMap, PlainRule }

fn load(set: terrain.RuleSet, plain: PlainMap) -> TileMap {
  TileMap(set, plain.width, plain.height, plain.cells, plain.outside)
}

// Makes a stroke, which may hang over the edge, and paints it on the plain map.
fn random_stroke(edit rng: random.Rng, terrain_count: Int, edit plain: PlainMap) -> List<Dab> {
  var stroke = List<Dab>()
  for _ in 0..rng.between(1, 3) {
    paint = u8(rng.below(terrain_count))
    (left, top) = (rng.between(-2, plain.width), rng.between(-2, plain.height))
    (width, height) = (rng.below(12), rng.below(12))
    stroke.push(Dab.rectangle(paint, left, top, width, height))
    for y in max(top, 0)..min(top + height, plain.height) {
      for x in max(left, 0)..min(left + width, plain.width) {
        plain.cells[y * plain.width + x] = paint
      }
    }
  }

  stroke
}

fn random_rules(edit rng: random.Rng, terrain_count: Int) -> List<PlainRule> {
  var rules =
    List.filled_by(rng.below(8), _ => model.random_rule(edit rng, terrain_count, rng.between(1, 2)))
  model.mark_fallbacks(edit rng, edit rules)
  rules
}

test "after any strokes, a survey is that of the map loaded afresh" (seed: u64) {
  set_time_limit(120s)
  var rng = random.new(seed)
  count = [2, 4, 70][rng.below(3)]
  borders = model.random_borders(edit rng, count)
  set = model.rule_set(random_rules(edit rng, count), count, borders)
  symmetry = Symmetry.all[rng.below(Symmetry.all.size)]
  var plain = model.random_landscape(edit rng, count), map = load(set, plain)
  for _ in 0..5 { _ = map.paint(random_stroke(edit rng, count, edit plain)) }

  found = survey(map, plain.cells.size, symmetry)
  expect found == survey(load(set, plain), plain.cells.size, symmetry)
  expect found.groups.sum(group => group.count) == found.bare_count
  expect found.strays == model.stray_cells(borders, plain)
}

test "borders and fallback marks change no tile, no stroke's changes and no verdict" (seed: u64) {
  set_time_limit(120s)
  var rng = random.new(seed)
  count = rng.between(2, 4)
  rules = random_rules(edit rng, count)
  marked = model.rule_set(rules, count, model.random_borders(edit rng, count))
  unmarked = model.rule_set(rules.map(rule => PlainRule { ..rule, is_fallback: false }), count)

  (report, usual) =
    (audit(marked, 5, Symmetry.all[rng.below(Symmetry.all.size)]), audit(unmarked, 5))
  expect report.unreachable == usual.unreachable and report.not_audited == usual.not_audited

  var plain = model.random_map(edit rng, count)
  var one = load(marked, plain)
  var other = load(unmarked, plain)
  for _ in 0..5 {
    stroke = random_stroke(edit rng, count, edit plain)
    expect one.paint(stroke) == other.paint(stroke)
  }

  for y in 0..plain.height { expect one.row(y) == other.row(y) }
}

test "once every gap is pasted in, a map with no stray cell has no bare cell" (seed: u64) {
  set_time_limit(120s)
  var rng = random.new(seed)
  count = rng.between(3, 6)
  borders = model.random_borders(edit rng, count)
  var rules = random_rules(edit rng, count)
  report =
    audit(model.rule_set(rules, count, borders), 10_000, Symmetry.all[rng.below(Symmetry.all.size)])
  for gap in report.gaps {
    rules.push(PlainRule {
      grid: model.read_grid(gap.pattern, count),
      priority: 2,
      symmetry: gap.symmetry,
      tiles: [1],
    })
  }

  set = model.rule_set(rules, count, borders)
  mended = audit(set)
  expect mended.gaps.is_empty() and not mended.has_more_gaps

  // Starts from one terrain, and keeps each dab that its neighbors allow.
  ground = u8(rng.below(count))
  var plain = PlainMap {
    width: 9,
    height: 7,
    cells: List.filled(63, ground),
    outside: if rng.chance(0.5) { :nearest } else { :terrain(ground) },
  }

  for _ in 0..300 {
    (at, paint) = (rng.below(63), u8(rng.below(count)))
    around = model.neighborhood(plain, terrain.Cell { x: at % 9, y: at / 9 })
    if around.all(other => model.may_touch(borders, paint, other)) { plain.cells[at] = paint }
  }

  expect "{survey(load(set, plain))}" == "0 bare cells, 0 stray cells"
}
