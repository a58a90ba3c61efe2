# terrain
A Stet package for level editors. It chooses edge and corner tiles for a painted map, says which cells each brush stroke changes, and tells artists which neighborhoods their rules fail to cover. It keeps one bit plane for each terrain, and compiles the rules into shifts and masks that match 64 cells to a word.

Add it to a program with `stet add PATH/TO/THIS/FOLDER local/terrain`.

```stet
import local/terrain { Dab, Rule, RuleSet, TileMap }

fn main() {
  // Terrains are numbered in the order of their names, so grass is 0 and water is 1.
  rules = RuleSet(["grass", "water"], [
    Rule { name: "lake", pattern: "water", tiles: [10] },
    Rule { name: "shore", pattern: "* water * / * grass * / * * *", symmetry: :rotate, tiles: [20] },
    Rule { name: "meadow", pattern: "grass", tiles: [30, 30, 31], priority: -1 },
  ])

  Console.print("{terrain.audit(rules)}")

  var map = TileMap(rules, 3, 1, [0, 0, 0])
  Console.print("{map.row(0).size} cells")
  for change in map.paint([Dab.cell(1, 2, 0)]) {
    choice = change.choice else continue  // It's none if no rule matches.
    Console.print("x = {change.x}: tile {choice.tile}, {choice.orientation.name}")
  }
}
```
```text
no gaps
3 cells
x = 1: tile 20, turned_90
x = 2: tile 10, upright
```

demo/main.stet audits a faulty draft, mends it, and draws an island in the terminal. Build it with `stet build demo/main.stet -o tmp/demo`, and run tmp/demo.

## Rules
A pattern is a grid of any odd width and height, whose middle is the cell that gets the tile. Spaces separate cells, and a `/` or a new line ends a row.

| A cell | Accepts |
|-|-|
| `*` | anything |
| `water` | water |
| `water\|cliff` | either |
| `!water\|cliff` | anything but those two |

- **`priority`:** the highest wins, and among equals, the rule that's listed first.
- **`symmetry`:** `:fixed` (the default), `:rotate`, `:mirror_x` (left to right), `:mirror_y`, `:mirror_xy` or `:rotate_and_mirror`.
- **`tiles`:** your own number for each decorative variant. Repeat one to make it more common. A cell's variant comes from its position and the map's seed.

A `Choice` has the `tile`, the `rule` that won (its position in your list) and an `orientation`. To draw it, mirror the art left to right if `orientation.is_mirrored`, and then turn it clockwise by `orientation.quarter_turns`.

## Calls
| Call | What it does |
|-|-|
| `RuleSet(names, rules)` | Checks the rules, for up to 256 terrains. `rules.terrain(name)` gives a terrain's number. |
| `TileMap(rules, width, height, cells)` | Loads a map from a byte for each cell, row by row from the top. `seed: 7` gives other variants. Beyond the edge, patterns see the nearest cell, or with `outside: :terrain(1)`, that terrain. |
| `map.row(y)` | Returns a row's tiles. `map.write_row(y, edit tiles)` fills a slice of yours. |
| `map.paint(dabs)` | Paints a stroke of `Dab.cell`, `Dab.rectangle` and `Dab.disc`, and returns the cells whose choice changed, in reading order. Dabs may hang over the edge. |
| `map.terrain_at(x, y)` | Returns what's painted in a cell. |
| `audit(rules)` | Returns the `gaps`, the `unreachable` rules with those that hide them, and the rules that were `not_audited`. It prints as a report. |

The map stores only terrain, and works tiles out when you ask. So read the rows once into your own layer, and then apply each stroke's changes to it. Asking for a row or a cell that's off the map panics.

## The audit
This is the demo's draft. Each gap is a pattern that can be pasted into a new rule.
```text
gap: water !water * / !water grass !water / * !water *
gap: * !water * / !water grass !water / water !water *
gap: * !water * / !water grass !water / * !water water
gap: * !water water / !water grass !water / * !water *
unreachable: "outer corner" is hidden by "shore"
```
The audit only looks at rules that fit in three by three. It names the larger ones, and doesn't count them as filling a gap or hiding a rule. It lists up to `max_gaps_per_terrain` gaps (100 unless you say), and sets `has_more_gaps` if there are more.

## Speed
bench/main.stet, on 4,096 by 4,096 cells and one core of a shared server:

| Rules and map | Load | Every row | A dab of radius 8 |
|-|-:|-:|-:|
| 3 terrains with 47 tiles each, solid | 5 ms | 45 ms | 10 µs |
| The same, in winding bands | 5 ms | 90 ms | 20 µs |
| The same, as noise | 5 ms | 200 ms | 40 µs |
| 12 terrains with 46 tiles for each pair, in bands | 10 ms | 290 ms | 70 µs |
| 256 terrains with 47 tiles each, in bands | 130 ms | 220 ms | 35 µs |

A map takes one bit for each cell and terrain. While it runs, a stroke also needs 8 bytes for each cell that's near it. Auditing those rule sets takes from under 1 ms to 120 ms, and 14,000 rules for 32 terrains take 2 seconds. Thousands of irregular rules can take longer.

## What's proved, and what's tested
**Proved:**
- A stroke is refused exactly when it has a terrain that the map doesn't, and then the map is left as it was.
- The part of a dab that's kept for painting is inside the map.
- Some small parts are right: the shift that brings a neighbor across a word's boundary, the mask for a run of cells, adding to and combining sets of terrains, that a variant's number is less than their count, and that turning a pattern doesn't change how far it looks.

**Only tested,** on generated rules, maps and strokes:
- Each cell gets the highest-priority rule that matches it, in the right orientation. That's compared with a plain version that looks at one cell at a time.
- Repainting gives the same tiles as rebuilding, and a stroke returns exactly the cells that differ.
- A cell's variant stays the same unless its neighborhood changes.
- The audit's gaps and unreachable rules are the ones found by trying every neighborhood of two or three terrains.

Indexes and arithmetic that aren't proved safe are checked at run time.
