// Tries both sides of each limit at which the package changes its way of working.

import random
import terrain { Change, Dab, Rule, TileMap, audit }
import ../bench/samples
import ./helpers { rule }
import ./model { PlainMap, PlainRule }
import ./rows { expect_agreement }

// A set of terrains takes another word after each 64.
test "the audit sees the last terrain, however many there are" {
  count = each(2, 63, 64, 65, 100, 128, 129, 192, 193, 256)
  last = "t{count - 1}"
  var rules: List<Rule> = [rule("inland", "* * !{last}")]
  report = audit(samples.rule_set(count, rules))
  expect report.gaps.map(gap => gap.pattern)
    == List.filled_by(count, i => "* * * / * t{i} {last} / * * *")
  expect report.gaps.all(gap => gap.example[5] == count - 1)

  rules.append([rule("shore", "* * {last}"), rule("spare", "{last} * *")])
  mended = audit(samples.rule_set(count, rules))
  expect mended.gaps.is_empty()
  expect mended.unreachable.map(each => (each.rule.name, each.hidden_by.map(other => other.name)))
    == [("spare", ["inland", "shore"])]
}

// A patch is 60 by 16 cells, and only has a plane for the terrains that are within two cells of it.
test "a rule sees a lone cell across a seam, from each distance" {
  (distance, depth) = (each(1..=4), each(0..4))
  var row = List<List<u8>>.filled(2 * distance + 1, [0, 1])
  row[0] = [1]
  view = PlainRule { grid: [row], priority: 0, symmetry: :rotate, tiles: [1] }
  for (width, height, at) in [
    (70, 1, 59 - depth),
    (70, 1, 60 + depth),
    (1, 24, 15 - depth),
    (1, 24, 16 + depth),
  ] {
    var cells = List.filled(width * height, u8(0))
    var map = TileMap(model.rule_set([view], 2), width, height, cells, :terrain(0))
    cells[at] = 1
    expect_agreement([view], 2, PlainMap { width, height, cells, outside: :terrain(0) })

    changes = map.paint([Dab.cell(1, at % width, at / width)])
    expect changes.map(change => change.y * width + change.x) == [at - distance, at + distance]
  }
}

// Tiles are numbered in 16 bits while they fit, and "no tile" takes a number too.
test "a cell that no rule matches gets no tile, when there are about 65,536 tiles" {
  tiles = List.filled_by(each(65_534..=65_537), i => u32(i))
  meadow = PlainRule { grid: [[[0]]], priority: 0, symmetry: :fixed, tiles }
  var rng = random.new(1)
  cells = List.filled_by(70 * 2, _ => u8(rng.below(2)))
  expect_agreement([meadow], 2, PlainMap { width: 70, height: 2, cells, outside: :nearest })
}

// From 128 patches on, a stroke's bands are shared out among the cores.
test "a stroke is exact on either side of being shared out, with narrow or wide tile numbers" {
  set_time_limit(120s)
  (patches, tile_count) = (each(127, 128, 129), each(3, 70_000))
  tiles = List.filled_by(tile_count, i => u32(i))
  shore = PlainRule { grid: [[[1], [0], [0, 1]]], priority: 0, symmetry: :mirror_x, tiles }

  // The first band and every third one are left alone, and the last is short.
  bands = List.filled_by(patches, i => 1 + i + i / 2)
  height = 16 * bands[patches - 1] + 9
  var plain = PlainMap {
    width: 3,
    height,
    cells: List.filled(3 * height, u8(0)),
    outside: :nearest,
  }

  var map = TileMap(model.rule_set([shore], 2), 3, height, plain.cells)
  changes = map.paint(bands.map(band => Dab.cell(1, band % 3, 16 * band + 5)))
  for band in bands { plain.cells[3 * (16 * band + 5) + band % 3] = 1 }

  var expected = List<Change>()
  for at, choice in model.choices([shore], plain, 0) {
    expect map.row(at / 3)[at % 3] == choice
    if choice is not none { expected.push(Change { x: at % 3, y: at / 3, choice }) }
  }

  expect changes == expected
}

// A patch's awards are stored 64 at a time.
test "a patch can have just under or over 64 winners, when it's loaded or painted" {
  count = each(63, 64, 65, 128, 129)
  rules = List.filled_by(count, i => PlainRule {
    grid: [[[u8(i)]]],
    priority: 0,
    symmetry: :fixed,
    tiles: [u32(i), 1000],
  })

  cells = List.filled_by(50 * 3, at => u8(at % count))
  plain = PlainMap { width: 50, height: 3, cells, outside: :nearest }
  expect_agreement(rules, count, plain)

  var map = TileMap(model.rule_set(rules, count), 50, 3, List.filled(cells.size, u8(0)))
  changes = map.paint(List.filled_by(cells.size, at => Dab.cell(cells[at], at % 50, at / 50)))
  expect changes.map(change => change.choice)
    == model.choices(rules, plain, 0).filter(choice => choice?.rule != 0)
}

// Patches are read 64 at a time.
test "an unknown terrain is refused, whichever job reads it" {
  var cells = List.filled(130 * 60, u8(0))
  cells[60 * each(0, 63, 64, 129) + 30] = 2
  expect TileMap(samples.rule_set(2, []), cells.size, 1, cells) fails :unknown_terrain(2)
}

// A resized map's patches are read 64 at a time too, which is 1,024 rows of a narrow one.
test "a resize is exact on either side of being shared out" {
  (top, height) = (each(-1, 5), each(1023, 1024, 1025, 2049))
  var rng = random.new(1)
  cells = List.filled_by(3 * 2000, _ => u8(rng.below(3)))
  var map = TileMap(samples.rule_set(4, []), 3, 2000, cells)
  map.resize(3, -1, top, 1, height - 2000 - top)
  expect List.filled_by(3 * height, at => map.terrain_at(at % 3, at / 3))
    == model.resized(
      PlainMap { width: 3, height: 2000, cells, outside: :nearest },
      3,
      -1,
      top,
      1,
      height - 2000 - top,
    )?.cells
}

// The two patches below spell out each cell's column and row, and the rules look that far.
test "each of a patch's 960 cells can have its own winner, with one terrain in the middle" {
  set_time_limit(120s)
  gap = "* / ".repeat(15)
  rules = List.filled_by(960, at => Rule {
    name: "cell {at}",
    pattern: "* / ".repeat(32) + "t0 / {gap}t{1 + at % 60} / {gap}t{1 + at / 60}",
    tiles: [u32(at)],
  })

  cells = List.filled_by(3 * 960, at => u8([0, 1 + at % 60, 1 + at % 960 / 60][at / 960]))
  map = TileMap(samples.rule_set(61, rules), 60, 48, cells)
  for y in 0..16 {
    expect map.row(y).filter_map(choice => choice?.tile) == List.filled_by(60, x => u32(60 * y + x))
  }
}
