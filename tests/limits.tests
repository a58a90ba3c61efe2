// Tries both sides of each limit at which the package changes its way of working.

import random
import terrain { Dab, Rule, RuleSet, TileMap, audit }
import ./model { PlainMap, PlainRule }
import ./rows { expect_agreement }

fn numbered_terrains(count: Int, rules: [Rule]) -> RuleSet {
  names = List.filled_by(count, i => "t{i}")
  RuleSet(names.map(name => name[..]), rules)
}

fn rule(name: Str, pattern: Str) -> Rule { Rule { name, pattern, tiles: [1] } }

// A set of terrains takes another word after each 64.
test "the audit sees the last terrain, however many there are" {
  count = each(2, 63, 64, 65, 100, 128, 129, 192, 193, 256)
  last = "t{count - 1}"
  var rules: List<Rule> = [rule("inland", "* * !{last}")]
  report = audit(numbered_terrains(count, rules))
  expect report.gaps.map(gap => gap.pattern)
    == List.filled_by(count, i => "* * * / * t{i} {last} / * * *")
  expect report.gaps.all(gap => gap.example[5] == count - 1)

  rules.append([rule("shore", "* * {last}"), rule("spare", "{last} * *")])
  mended = audit(numbered_terrains(count, rules))
  expect mended.gaps.is_empty()
  expect mended.unreachable.map(each => (each.rule.name, each.hidden_by.map(other => other.name)))
    == [("spare", ["inland", "shore"])]
}

// A patch is 60 by 16 cells, and only has a plane for the terrains that are within two cells of it.
test "a rule sees a lone cell across a seam, from each distance" {
  (distance, depth) = (each(1..=4), each(0..4))
  var row = List<List<u8>>.filled(2 * distance + 1, [0, 1])
  row[0] = [1]
  view = PlainRule { grid: [row], priority: 0, symmetry: :rotate, tiles: [1] }
  for (width, height, at) in [
    (70, 1, 59 - depth),
    (70, 1, 60 + depth),
    (1, 24, 15 - depth),
    (1, 24, 16 + depth),
  ] {
    var cells = List.filled(width * height, u8(0))
    var map = TileMap(model.rule_set([view], 2), width, height, cells, :terrain(0))
    cells[at] = 1
    expect_agreement([view], 2, PlainMap { width, height, cells, outside: :terrain(0) })

    changes = map.paint([Dab.cell(1, at % width, at / width)])
    expect changes.map(change => change.y * width + change.x) == [at - distance, at + distance]
  }
}

// Tiles are numbered in 16 bits while they fit, and "no tile" takes a number too.
test "a cell that no rule matches gets no tile, when there are about 65,536 tiles" {
  tiles = List.filled_by(each(65_534..=65_537), i => u32(i))
  meadow = PlainRule { grid: [[[0]]], priority: 0, symmetry: :fixed, tiles }
  var rng = random.new(1)
  cells = List.filled_by(70 * 2, _ => u8(rng.below(2)))
  expect_agreement([meadow], 2, PlainMap { width: 70, height: 2, cells, outside: :nearest })
}
