import random
import terrain { Rule, RuleSet, audit }
import ./model { Grid, PlainMap, PlainRule }

// Returns every three-by-three map of these terrains.
fn all_neighborhoods(terrain_count: Int) -> List<PlainMap> {
  List.filled_by(terrain_count.pow(9), n => PlainMap {
    width: 3,
    height: 3,
    cells: List.filled_by(9, i => u8(n / terrain_count.pow(i) % terrain_count)),
    outside: :nearest,
  })
}

fn expect_exact_audit(edit rng: random.Rng, terrain_count: Int) {
  rules = List.filled_by(rng.between(0, 10), _ => model.random_rule(edit rng, terrain_count, 1))
  forms = rules.map(rule => model.forms(rule).map(((_, grid)) => grid))
  order = List.filled_by(rules.size, i => i).sorted_by(i => -rules[i].priority)

  // For each rule, the rules that come before it somewhere that it matches.
  var ahead = List.filled(rules.size, Set<Int>())
  var winners = Set<Int>()
  var uncovered = List<PlainMap>()
  for map in all_neighborhoods(terrain_count) {
    matching = order.filter(i => forms[i].any(grid => model.matches(grid, map, 1, 1)))
    if matching.first() is some(winner) { _ = winners.add(winner) } else { uncovered.push(map) }
    for place, i in matching { ahead[i].extend(matching[..place]) }
  }

  report = audit(model.rule_set(rules, terrain_count))
  expect report.uncovered == uncovered.size and report.not_audited.is_empty()
  expect report.unreachable.map(each => each.rule.index)
    == order.sorted().filter(i => not winners.has(i))
  for hidden in report.unreachable {
    expect hidden.hidden_by.map(each => each.index)
      == order.filter(i => ahead[hidden.rule.index].has(i))
  }
}

test "the audit agrees with trying all 512 neighborhoods of two terrains" (seed: u64) {
  set_time_limit(120s)
  var rng = random.new(seed)
  expect_exact_audit(edit rng, 2)
}

test "the audit agrees with trying all 19,683 neighborhoods of three terrains" {
  set_time_limit(120s)
  var rng = random.new(each(0..8))
  expect_exact_audit(edit rng, 3)
}

fn rule(name: Str, pattern: Str) -> Rule { Rule { name, pattern, tiles: [1] } }

fn two_terrains(rules: [Rule]) -> RuleSet { RuleSet(["grass", "water"], rules) }

test "a rule can be hidden by several that each cover part of it" {
  report = audit(two_terrains([
    rule("lake", "water"),
    rule("shore", "water / grass / *"),
    rule("inland", "grass / grass / *"),
    rule("meadow", "grass"),
  ]))

  expect report.uncovered == 0 and report.unreachable.size == 1
  expect report.unreachable[0].rule.name == "meadow"
  expect report.unreachable[0].hidden_by.map(each => each.name) == ["shore", "inland"]
}

test "a rule that can't match is unreachable, with nothing to blame" {
  report = audit(two_terrains([rule("lake", "water"), rule("never", "!grass|water * *")]))
  expect report.unreachable.map(each => (each.rule.name, each.hidden_by.size)) == [("never", 0)]
}

test "a wider rule is named, and covers nothing, unless its extra cells accept anything" {
  report = audit(two_terrains([rule("view", "water * grass * *"), rule("lake", "* * water * *")]))
  expect report.not_audited.map(each => each.name) == ["view"]
  expect report.uncovered == 256 and report.unreachable.is_empty()
}

test "with no rules, all 2^72 neighborhoods of 256 terrains are uncovered" {
  expect audit(model.rule_set([], 256)).uncovered == (i128(u64.max_value()) + 1) * 256
}
