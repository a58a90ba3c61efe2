// The audit's work. These tests set no time limit, so each is held to the steps that any test gets.

import random
import terrain { Rule, RuleSet, Terrain, audit }
import ../bench/samples
import ./helpers { rule }
import ./model { PlainRule }

// Makes a rule from each shape for each terrain but the first, which is in the middle. In a shape,
// `#` is that first terrain and `.` is the other.
fn for_each_other(terrain_count: Int, shapes: [Str]) -> List<Rule> {
  others = List.filled_by(terrain_count - 1, i => "t{i + 1}")
  shapes.flat_map(shape => others.flat_map(other => samples.shaped_rules("t0", other, [shape])))
}

test "a few special tiles for each of 64 terrains don't stall the audit of the usual 47" {
  special = ["* * . / * # * / . * *", "* . * / * # * / * . *", "* . * / * # . / * * *"]
  rules = for_each_other(64, special) + samples.blob_of("t0")
  report = audit(samples.rule_set(64, rules))
  expect report.gaps.map(gap => gap.pattern)
    == List.filled_by(63, i => "* * * / * t{i + 1} * / * * *")
  expect report.unreachable.is_empty() and not report.has_more_gaps
}

// Makes a shape that asks about two to four neighbors, of which at least one is the other terrain.
fn random_shape(edit rng: random.Rng) -> Text {
  var cells: List<Text> = ["*", "*", "*", "*", "#", "*", "*", "*", "*"]
  for i, at in rng.sample([0, 1, 2, 3, 5, 6, 7, 8], rng.between(2, 4)) {
    cells[at] = if i == 0 { "." } else { [".", ".", ".", "#", "!#", "!."][rng.below(6)] }
  }

  cells.chunks(3).map(row => row.join(" ")).join(" / ")
}

// Each of these leaves no gap around the first terrain.
type Base = blob | sides | pairs_of_sides

fn Base.rules(self, terrain_count: Int) -> List<Rule> {
  match self {
    :blob => samples.blob_of("t0")
    :sides => List.filled_by(terrain_count, i => rule("side", "t{i} / t0 / *"))
    :pairs_of_sides => List.filled_by(terrain_count * terrain_count, i => {
      rule("two sides", "* * * / t{i / terrain_count} t0 * / * t{i % terrain_count} *")
    })
  }
}

// The seeds are fixed, since any search has some rules that it's slow for.
test "special tiles of any shape don't stall the audit of a complete tile set" {
  (base, count) = each((Base.blob, 64), (Base.sides, 32), (Base.pairs_of_sides, 24))
  var rng = random.new(each(0..8))
  shapes = List.filled_by(4, _ => random_shape(edit rng))
  special = for_each_other(count, shapes.map(shape => shape[..]))
  report = audit(samples.rule_set(count, special + base.rules(count) + [rule("spare", "t0")]))
  expect report.gaps.map(gap => gap.terrain) == List.filled_by(count - 1, i => u8(i + 1))
  expect report.unreachable.last()?.rule.index == special.size + base.rules(count).size
}

test "an artist who raises the limit gets 10,000 gaps without a long wait" {
  draft = for_each_other(8, [
    "* . * / * # * / * . *",
    "* * . / * # * / . * *",
    "* . * / * # . / * * *",
    "* # . / * # # / * * *",
  ])

  report = audit(samples.rule_set(8, draft), 10_000)
  expect report.gaps.count(gap => gap.terrain == 0) == 10_000 and report.has_more_gaps
}

test "thousands of gaps are listed without a stall, whatever shapes a draft has" {
  count = each(6, 16)
  var rng = random.new(each(0..6))
  shapes = List.filled_by(4, _ => random_shape(edit rng))
  report = audit(samples.rule_set(count, for_each_other(count, shapes.map(each => each[..]))), 4000)
  patterns = report.gaps.filter(gap => gap.terrain == 0).map(gap => gap.pattern)
  expect Set.of(patterns).size == patterns.size
  expect if report.has_more_gaps { patterns.size == 4000 } else { patterns.size <= 4000 }
}

// Each of 64 terrains borders only the next, and has a beach, a shore and a corner by the one
// before.
fn terraces(without_corner: Int?) -> RuleSet {
  names = List.filled_by(64, i => "t{i}")
  var rules: List<Rule> = [rule("sea", "t0")]
  for i in 1..64 {
    (low, own) = (names[i - 1], names[i])
    dry = names[i..min(i + 2, 64)].join("|")
    rules.push(rule("beach", "{dry} {dry} {dry} / {dry} {own} {dry} / {dry} {dry} {dry}"))
    rules.push(Rule { ..rule("shore", "{low} / {own} / *"), symmetry: :rotate })
    if without_corner != i {
      rules.push(Rule { ..rule("corner", "{low} * * / * {own} * / * * *"), symmetry: :rotate })
    }
  }

  borders = List.filled_by(63, i => (names[i][..], names[i + 1][..]))
  RuleSet(names.map(name => name[..]), rules, borders)
}

test "64 terrains that each border the next have no gaps, and one for a corner that's left out" {
  expect "{audit(terraces(none))}" == "no gaps"

  terrain = each(1, 31, 63)
  report = audit(terraces(terrain), symmetry: :rotate)
  expect report.gaps.map(gap => (gap.terrain, gap.symmetry)) == [(u8(terrain), :rotate)]
  expect not report.has_more_gaps
}

// For each terrain, a rule has it at one neighbor, and accepts only what may touch it at some of
// those next to that. So the rules leave many gaps, but no legal one.
test "rules that rely on the borders don't stall the audit, around a terrain that touches all" {
  var rng = random.new(each(0..24))
  all = List.filled_by(64, i => u8(i))
  (hub, density) = (all[rng.below(all.size)], [0.0, 0.1, 0.5, 0.9][rng.below(4)])
  var borders = List<(Terrain, Terrain)>(), near = all.map(a => all.filter(b => b == a))
  for a in all {
    for b in all[..a] {
      if a != hub and b != hub and not rng.chance(density) { continue }
      borders.push((a, b))
      near[a].push(b)
      near[b].push(a)
    }
  }

  (at, next_to): (Int, List<Int>) = if rng.chance(0.5) { (7, [3, 5, 6, 8]) } else { (8, [5, 7]) }
  strict = rng.sample(next_to, rng.between(1, next_to.size))
  rules = all.map(terrain => {
    var cells = List.filled(9, all)
    (cells[4], cells[at]) = ([hub], [terrain])
    for place in strict { cells[place] = near[terrain] }
    PlainRule {
      grid: cells.chunks(3).map(row => copy row),
      priority: 0,
      symmetry: :rotate,
      tiles: [1],
    }
  })

  report = audit(model.rule_set(rules, all.size, borders))
  expect report.gaps.map(gap => gap.terrain) == all.filter(terrain => terrain != hub)
  expect not report.has_more_gaps
}

// What an artist lists after the layers.
type Finish = nothing | plain_edges | plain_edges_over_t0 | middles | middles_and_plain_edges

// Returns the rules, and how many of the last are unreachable. Layers leave only the cells that
// have no later terrain beside them, so they hide each edge that's drawn over just earlier
// terrains.
fn Finish.rules(self, count: Size) -> (List<Rule>, Int) {
  match self {
    :nothing => ([], 0)
    :plain_edges => (samples.plain_edges(count), 3)
    :plain_edges_over_t0 => (samples.plain_edges(count, "t0")[3..].list(), 3 * (count - 1))
    :middles => (samples.layer_middles(count), 0)
    :middles_and_plain_edges =>
      (samples.layer_middles(count) + samples.plain_edges(count), 3 * count)
  }
}

test "layers don't stall the audit, in any order and however their terrains are numbered" {
  (count, finish) = (32, each(Finish.all))
  var rng = random.new(each(0..3))
  var layers = samples.layers(count), names = List.filled_by(count, i => "t{i}")
  rng.shuffle(edit layers)
  rng.shuffle(edit names)
  (rest, hidden) = finish.rules(count)
  rules = layers + rest

  report = audit(RuleSet(names.map(name => name[..]), rules), 10)
  expect report.unreachable.map(each => each.rule.index)
    == List.filled_by(hidden, i => rules.size - hidden + i)
  expect report.gaps.is_empty() == (finish is :middles | :middles_and_plain_edges)
}

// Gives a tile to each way that four corners can be, whatever is in the middle.
fn corner_tiles(count: Int) -> List<Rule> {
  List.filled_by(count.pow(4), i => {
    corners = List.filled_by(4, place => "t{i / count.pow(place) % count}")
    rule("corners", "{corners[0]} * {corners[1]} / * * * / {corners[2]} * {corners[3]}")
  })
}

// No two rules of either set match the same neighborhood. One has a terrain in each rule's middle,
// and the other doesn't.
type LargeSet = pairs | corners

fn LargeSet.rules(self, count: Size) -> List<Rule> {
  match self {
    :pairs => samples.pairs(count)
    :corners => corner_tiles(count)
  }
}

// A catch-all hides all the rules. If they're listed twice, each original hides its copy.
type Hider = catch_all | originals

test "a large set that's hidden doesn't stall the audit, in any order and whatever hides it" {
  // The search compares the reachable rules that share a middle, so those are kept to 6,561.
  (kind, count, hider) = each(
    (LargeSet.pairs, 40, Hider.catch_all),
    (LargeSet.pairs, 40, Hider.originals),
    (LargeSet.corners, 13, Hider.catch_all),
    (LargeSet.corners, 9, Hider.originals),
  )

  large = kind.rules(count)
  var rng = random.new(1), order = List.filled_by(large.size, i => i)
  rng.shuffle(edit order)

  first: List<Rule> = if hider is :originals { large } else { [rule("todo", "*")] }
  report = audit(samples.rule_set(count, first + order.map(i => large[i])), 1)
  expect report.unreachable.size == large.size
  for i, hidden in report.unreachable {
    expect hidden.rule.index == first.size + i
    expect hidden.hidden_by.map(other => other.index)
      == [if hider is :originals { order[i] } else { 0 }]
  }
}

test "a side and two corners for each pair of 80 terrains don't stall the audit" {
  shapes: [Str] = ["* . * / . # * / * * *", "* . * / * # * / * * *", ". * * / * # * / * * *"]
  var rules = List<Rule>()
  for inside in 0..80 {
    for other in 0..80 {
      if other != inside {
        rules.append(samples.shaped_rules("t{inside}", "t{other}", shapes))
      }
    }
  }

  report = audit(samples.rule_set(80, rules))
  expect report.gaps.map(gap => gap.example) == List.filled_by(80, i => [u8(i); 9])
  expect report.unreachable.is_empty() and not report.has_more_gaps
}
