import random
import terrain { Audit, Rule, RuleSet, Symmetry, TileMap, audit, survey }
import ./helpers { rule }
import ./model { Grid, PlainBorders, PlainMap }

// Returns every three-by-three map of these terrains.
fn all_neighborhoods(terrain_count: Int) -> List<PlainMap> {
  List.filled_by(terrain_count.pow(9), n => PlainMap {
    width: 3,
    height: 3,
    cells: List.filled_by(9, i => u8(n / terrain_count.pow(i) % terrain_count)),
    outside: :nearest,
  })
}

fn is_all_uncovered(grid: Grid, uncovered: [PlainMap]) -> Bool {
  var size = 1
  for row in grid {
    for accepted in row { size *= accepted.size }
  }

  uncovered.count(map => model.matches(grid, map, 1, 1)) == size
}

// No neighbor of a gap could accept another terrain, without meeting a rule.
fn expect_widest(grid: Grid, terrain_count: Int, uncovered: [PlainMap]) {
  for at in [0, 1, 2, 3, 5, 6, 7, 8] {
    for terrain in 0..terrain_count {
      if grid[at / 3][at % 3].has(u8(terrain)) { continue }
      var wider = copy grid
      wider[at / 3][at % 3].push(u8(terrain))
      expect not is_all_uncovered(wider, uncovered)
    }
  }
}

fn expect_exact_gaps(
  report: Audit,
  terrain_count: Int,
  uncovered: [PlainMap],
  borders: PlainBorders,
  symmetry: Symmetry,
) {
  // What the gaps so far stand for.
  var listed = List<Grid>()
  for gap in report.gaps {
    grid = model.read_grid(gap.pattern, terrain_count)
    expect is_all_uncovered(grid, uncovered)

    example = PlainMap { width: 3, height: 3, cells: copy gap.example[..], outside: :nearest }
    expect model.matches(grid, example, 1, 1) and grid[1][1] == [gap.terrain]
    expect model.is_legal(gap.example, borders)
    expect_widest(grid, terrain_count, uncovered)

    can_carry = model.orientations_of(grid, symmetry).all(form => is_all_uncovered(form, uncovered))
    expect gap.symmetry == if can_carry { symmetry } else { :fixed }
    expect not listed.any(earlier => model.matches(earlier, example, 1, 1))
    listed.append(model.orientations_of(grid, gap.symmetry))
  }

  expect report.has_more_gaps == uncovered.any(map => {
    model.is_legal(map.cells, borders) and not listed.any(grid => model.matches(grid, map, 1, 1))
  })
}

fn expect_exact_audit(edit rng: random.Rng, terrain_count: Int, borders: PlainBorders) {
  var rules = List.filled_by(rng.between(0, 10), _ => model.random_rule(edit rng, terrain_count, 1))
  model.mark_fallbacks(edit rng, edit rules)
  forms = rules.map(rule => model.forms(rule).map(((_, grid)) => grid))
  order = model.order_of(rules)

  // For each rule, the rules that come before it somewhere that it matches.
  var ahead = List.filled(rules.size, Set<Int>())
  var winners = Set<Int>()
  var uncovered = List<PlainMap>()
  for map in all_neighborhoods(terrain_count) {
    matching = order.filter(i => forms[i].any(grid => model.matches(grid, map, 1, 1)))
    if matching.first() is some(winner) { _ = winners.add(winner) }
    if matching.all(i => rules[i].is_fallback) { uncovered.push(map) }
    for place, i in matching { ahead[i].extend(matching[..place]) }
  }

  limit = [0, 2, 20_000, 20_000][rng.below(4)]
  symmetry = Symmetry.all[rng.below(Symmetry.all.size)]
  report = audit(model.rule_set(rules, terrain_count, borders), limit, symmetry)
  expect_exact_gaps(report, terrain_count, uncovered, borders, symmetry)
  counts = List.filled_by(terrain_count, i => report.gaps.count(gap => gap.terrain == i))
  expect counts.all(count => count <= limit) and (counts.has(limit) or not report.has_more_gaps)
  expect report.not_audited.is_empty()
  expect report.unreachable.map(each => each.rule.index)
    == order.sorted().filter(i => not winners.has(i))
  for hidden in report.unreachable {
    expect hidden.hidden_by.map(each => each.index)
      == order.filter(i => ahead[hidden.rule.index].has(i))
  }
}

test "the audit agrees with trying all 512 neighborhoods of two terrains" (seed: u64) {
  set_time_limit(120s)
  var rng = random.new(seed)
  borders = model.random_borders(edit rng, 2)
  expect_exact_audit(edit rng, 2, borders)
}

test "the audit agrees with trying all 19,683 neighborhoods of three terrains" {
  set_time_limit(120s)
  var rng = random.new(each(0..8))
  expect_exact_audit(edit rng, 3, none)
}

test "the audit agrees with trying them all, when two of the three terrains may not touch" {
  set_time_limit(120s)
  var rng = random.new(each(8..16))
  between = rng.below(3)
  borders: PlainBorders = [
    (u8(between), u8((between + 1) % 3)),
    (u8((between + 2) % 3), u8(between)),
  ]
  expect_exact_audit(edit rng, 3, borders)
}

fn two_terrains(rules: [Rule]) -> RuleSet { RuleSet(["grass", "water"], rules) }

test "a rule can be hidden by several that each cover part of it" {
  report = audit(two_terrains([
    rule("lake", "water"),
    rule("shore", "water / grass / *"),
    rule("inland", "grass / grass / *"),
    rule("meadow", "grass"),
  ]))

  expect report.gaps.is_empty() and report.unreachable.size == 1
  expect report.unreachable[0].rule.name == "meadow"
  expect report.unreachable[0].hidden_by.map(each => each.name) == ["shore", "inland"]
}

test "a rule that can't match is unreachable, with nothing to blame" {
  report = audit(two_terrains([rule("lake", "water"), rule("never", "!grass|water * *")]))
  expect report.unreachable.map(each => (each.rule.name, each.hidden_by.size)) == [("never", 0)]
}

test "a wider rule is named, and covers nothing, unless its extra cells accept anything" {
  report = audit(two_terrains([rule("view", "water * grass * *"), rule("lake", "* * water * *")]))
  expect report.not_audited.map(each => each.name) == ["view"]
  expect report.gaps.map(gap => gap.pattern) == ["* * * / * grass * / * * *"]
  expect report.unreachable.is_empty()
}

test "wider rules fill a map's cells, but close no gap and hide no rule" {
  var rules: List<Rule> = [rule("one", "* * a * a"), rule("two", "* * a * b"), rule("sea", "b")]
  draft = RuleSet(["a", "b"], rules)
  report = audit(draft)
  expect report.gaps.map(gap => gap.pattern) == ["* * * / * a * / * * *"]
  expect report.not_audited.map(each => each.name) == ["one", "two"]
  expect survey(TileMap(draft, 3, 1, [0, 0, 1])).bare_count == 0

  rules.push(rule("rest", "a"))
  mended = audit(RuleSet(["a", "b"], rules))
  expect mended.gaps.is_empty() and not mended.has_more_gaps and mended.unreachable.is_empty()
}

test "a rule that wins only illegal neighborhoods isn't unreachable, since a map can have them" {
  rules = RuleSet(["a", "b"], [rule("shore", "b / a / *"), rule("land", "a"), rule("sea", "b")], [])
  expect "{audit(rules)}" == "no gaps"

  map = TileMap(rules, 1, 2, [1, 0])
  expect map.row(1)[0]?.rule == 0
  found = survey(map)
  expect found.bare_count == 0 and found.stray_count == 2
}

test "with no rules, each of 256 terrains is one gap" {
  report = audit(model.rule_set([], 256))
  expect report.gaps.map(gap => gap.pattern) == List.filled_by(256, i => "* * * / * t{i} * / * * *")
}

test "a missing inner corner is reported as patterns that close the gap" {
  var rules: List<Rule> = [
    rule("lake", "water"),
    Rule { ..rule("shore", "water / grass / *"), symmetry: :rotate },
    rule("meadow", "grass grass grass / grass grass grass / grass grass grass"),
  ]

  report = audit(two_terrains(rules))
  expect report.gaps.map(gap => gap.pattern).sorted() == [
    "* grass * / grass grass grass / * grass water",
    "* grass * / grass grass grass / water grass *",
    "* grass water / grass grass grass / * grass *",
    "water grass * / grass grass grass / * grass *",
  ]

  for gap in report.gaps { rules.push(rule("inner corner", gap.pattern)) }
  expect "{audit(two_terrains(rules))}" == "no gaps"
}

test "the report reads as text" {
  rules = two_terrains([
    rule("ends", "grass water water"),
    rule("ends again", "grass water water"),
    rule("never", "!grass|water"),
    rule("view", "water * grass * *"),
  ])

  expect "{audit(rules, 1)}" == """
    gap: * * * / * grass * / * * *
    gap: * * * / water water * / * * *
    there are more gaps, past max_gaps_per_terrain
    unreachable: "ends again" is hidden by "ends"
    unreachable: "never" matches nothing
    not audited: "view" is larger than three by three
    """
}
