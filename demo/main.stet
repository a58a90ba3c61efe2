// A tiny level editor. It audits a draft of its rules, draws an island, and then cuts a bay into
// it.

import terrain { Choice, Dab, Rule, RuleSet, Symmetry, Terrain, TileMap }

const names: [Str] = ["water", "grass", "cliff"]
const water: Terrain = 0
const grass: Terrain = 1
const cliff: Terrain = 2

// The tileset. A real editor would turn a sprite, and this one has four characters for each tile.
table Art      | turns: Str {
  sea          | "    "
  wave         | "~~~~"
  lawn         | "...."
  flower       | "****"
  shore        | "─│─│"
  outer_corner | "╭╮╯╰"
  inner_corner | "╯╰╭╮"
  rock         | "▓▓▓▓"
  ledge        | "▄▌▀▐"
  crag         | "▗▖▘▝"
}

fn rule(name: Str, priority: Int, pattern: Str, symmetry: Symmetry, art: [Art]) -> Rule {
  Rule { name, priority, pattern, symmetry, tiles: art.map(each => u32(Int(each))) }
}

fn rules(corner_priority: Int) -> List<Rule> {
  [
    rule("sea", 0, "water", :fixed, [:sea, :sea, :sea, :sea, :sea, :sea, :sea, :wave]),
    rule("rock", 0, "cliff", :fixed, [:rock]),
    rule("ledge", 1, "!cliff / cliff / *", :rotate, [:ledge]),
    rule("crag", 2, "* !cliff * / !cliff cliff * / * * *", :rotate, [:crag]),
    rule("shore", 1, "water / grass / *", :rotate, [:shore]),
    rule("outer corner", corner_priority, "* water * / water grass * / * * *", :rotate, [
      :outer_corner,
    ]),
    rule(
      "meadow",
      0,
      "!water !water !water / !water grass !water / !water !water !water",
      :fixed,
      meadow,
    ),
  ]
}

const meadow: List<Art> = [:lawn, :lawn, :lawn, :lawn, :lawn, :lawn, :lawn, :flower]

fn glyph(cell: Choice?) -> Char {
  choice = cell else return '?'
  Art.all[choice.tile].turns.char_list()[choice.orientation.quarter_turns]
}

fn draw(layer: [List<Choice?>]) {
  for row in layer {
    Console.print(row.map(cell => "{glyph(cell)}").join("").trim_end())
  }
}

fn main() {
  Console.print("A draft of the rules:\n{terrain.audit(RuleSet(names, rules(0)))}\n")

  // The audit showed that inner corners are missing, and that outer ones need a higher priority.
  inner =
    rule("inner corner", 0, "water !water * / !water grass * / * * *", :rotate, [:inner_corner])
  mended = RuleSet(names, rules(2) + [inner])
  Console.print("The mended rules:\n{terrain.audit(mended)}\n")

  var map = TileMap(mended, 56, 15, List.filled(56 * 15, water), seed: 7)
  _ = map.paint([
    Dab.disc(grass, 11, 7, 6),
    Dab.rectangle(grass, 11, 3, 30, 10),
    Dab.disc(grass, 42, 7, 6),
    Dab.rectangle(cliff, 8, 5, 8, 4),
  ])

  // The editor keeps its own layer of tiles, and from here on only updates what a stroke changes.
  var layer = List.filled_by(map.height(), y => map.row(y))
  draw(layer)

  changes = map.paint([Dab.disc(water, 27, 12, 4), Dab.disc(water, 42, 7, 2)])
  for change in changes { layer[change.y][change.x] = change.choice }
  Console.print("\nA bay and a pond change {changes.size} of {56 * 15} tiles:")
  draw(layer)
}
