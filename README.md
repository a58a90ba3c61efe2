# terrain
A Stet package for level editors. It chooses edge and corner tiles for a painted map, says which cells each brush stroke changes, and tells artists which neighborhoods their rules fail to cover. It keeps one bit plane for each terrain, and compiles the rules into shifts and masks over them. A word holds 64 cells, which are 60 to match and a margin of two on each side, and 16 rows are matched at once.

Add it to a program with `stet add PATH/TO/THIS/FOLDER local/terrain`.

```stet
import local/terrain { Dab, Rule, RuleSet, TileMap }

fn main() {
  // Terrains are numbered in the order of their names, so grass is 0 and water is 1.
  rules = RuleSet(["grass", "water"], [
    Rule { name: "lake", pattern: "water", tiles: [10] },
    Rule { name: "shore", pattern: "* water * / * grass * / * * *", symmetry: :rotate, tiles: [20] },
    Rule { name: "meadow", pattern: "grass", tiles: [30, 30, 31], priority: -1 },
  ])

  Console.print("{terrain.audit(rules)}")

  var map = TileMap(rules, 3, 1, [0, 0, 0])
  Console.print("{map.row(0).size} cells")
  for change in map.paint([Dab.cell(1, 2, 0)]) {
    choice = change.choice else continue  // It's none if no rule matches.
    Console.print("x = {change.x}: tile {choice.tile}, {choice.orientation.name}")
  }
}
```
```text
no gaps
3 cells
x = 1: tile 20, turned_90
x = 2: tile 10, upright
```

demo/main.stet audits a faulty draft, mends it, and draws an island in the terminal. Build it with `stet build demo/main.stet -o tmp/demo`, and run tmp/demo.

## Rules
A pattern is a grid of any odd width and height, whose middle is the cell that gets the tile. Spaces separate cells, and a `/` or a new line ends a row.

| A cell | Accepts |
|-|-|
| `*` | anything |
| `water` | water |
| `water\|cliff` | either |
| `!water\|cliff` | anything but those two |

- **`priority`:** the highest wins, and among equals, the rule that's listed first.
- **`symmetry`:** `:fixed` (the default), `:rotate`, `:mirror_x` (left to right), `:mirror_y`, `:mirror_xy` or `:rotate_and_mirror`.
- **`tiles`:** your own number for each decorative variant. Repeat one to make it more common. A cell's variant comes from its position and the map's seed.

A `Choice` has the `tile`, the `rule` that won (its position in your list) and an `orientation`. To draw it, mirror the art left to right if `orientation.is_mirrored`, and then turn it clockwise by `orientation.quarter_turns`.

## Calls
| Call | What it does |
|-|-|
| `RuleSet(names, rules)` | Checks the rules, for up to 256 terrains. `rules.terrain(name)` gives a terrain's number. |
| `TileMap(rules, width, height, cells)` | Loads a map from a byte for each cell, row by row from the top. `seed: 7` gives other variants. Beyond the edge, patterns see the nearest cell, or with `outside: :terrain(1)`, that terrain. |
| `map.row(y)` | Returns a row's tiles. `map.write_row(y, edit tiles)` fills a slice of yours. |
| `map.paint(dabs)` | Paints a stroke of `Dab.cell`, `Dab.rectangle` and `Dab.disc`, and returns the cells whose choice changed, in reading order. Dabs may hang over the edge. |
| `map.terrain_at(x, y)` | Returns what's painted in a cell. |
| `audit(rules)` | Returns the `gaps`, the `unreachable` rules with those that hide them, and the rules that were `not_audited`. It prints as a report. |

The map chooses every tile when it's loaded, and keeps them up to date as you paint. So you can read a row whenever you need it, or keep your own layer and apply each stroke's changes to it. Loading a large map and painting a large stroke use all the cores, and give the same answers on any number. Asking for a row or a cell that's off the map panics.

## The audit
This is the demo's draft. Each gap is a pattern that can be pasted into a new rule.
```text
gap: water !water * / !water grass !water / * !water *
gap: * !water * / !water grass !water / water !water *
gap: * !water * / !water grass !water / * !water water
gap: * !water water / !water grass !water / * !water *
unreachable: "outer corner" is hidden by "shore"
```
The audit only looks at rules that fit in three by three. It names the larger ones, and doesn't count them as filling a gap or hiding a rule. It lists up to `max_gaps_per_terrain` gaps (100 unless you say), and sets `has_more_gaps` if there are more.

## Speed
These are for 4,096 by 4,096 cells, on four cores of a shared server with AVX-512. Its timings vary by tens of percent.

bench/day.stet is a level editor's day, with 12 terrains and 864 rotated rules. Its times include the caller's reading of every tile and change, which is about a quarter of the total.

| Work | Four cores | One core | Four, with AVX2 only |
|-|-:|-:|-:|
| Compile and audit the rules, 20 times | 19 ms | 19 ms | 21 ms |
| Load the map and read every row, 10 times | 430 ms | 610 ms | 660 ms |
| 20,000 short drags | 350 ms | 370 ms | 610 ms |
| 20 rectangles of 1,024 by 1,024 | 110 ms | 230 ms | 140 ms |

bench/main.stet tries other rules and maps:

| Rules and map | Load | Every row | A dab of radius 8 |
|-|-:|-:|-:|
| 3 terrains with 47 tiles each, solid | 7 ms | 11 ms | 3 µs |
| The same, in winding bands | 10 ms | 12 ms | 3 µs |
| The same, as noise | 28 ms | 22 ms | 6 µs |
| 12 terrains with 46 tiles for each pair, in bands | 12 ms | 17 ms | 6 µs |
| 256 terrains with 47 tiles each, in bands | 13 ms | 12 ms | 5 µs |

Patterns that are larger than five by five are several times slower to match. Auditing those rule sets takes from under 1 ms to 30 ms, and 14,000 rules for 32 terrains take 0.4 seconds. Thousands of irregular rules can take longer.

A map takes 2 bytes for each cell's tile, or 4 if the rules have over 65,535 tiles, counting each orientation. Each patch of 60 by 16 cells also takes 168 bytes for each terrain that's in it. That makes about 46 MB for the day's map. A stroke's result takes 32 bytes for each change, and the whole day peaks at about 118 MB.

## What's proved, and what's tested
**Proved:**
- A stroke is refused exactly when it has a terrain that the map doesn't, and then the map is left as it was.
- Some small parts are right: that a row of a dab, once it's clipped, is inside the map; the shift that brings a far neighbor across from the next patch; the mask for a run of cells; adding to and combining sets of terrains; that scaling a whole roll gives a variant that's less than their count; and that turning a pattern doesn't change how far it looks.

**Only tested,** on generated rules, maps and strokes:
- Each cell gets the highest-priority rule that matches it, in the right orientation and with the right variant. That's compared with a plain version that looks at one cell at a time, and covers the shortcut that picks most variants from half a roll.
- A dab paints the cells of its shape that are on the map, and no others.
- Repainting gives the same tiles as rebuilding, and a stroke returns exactly the cells that differ.
- A cell's variant stays the same unless its neighborhood changes.
- The audit's gaps and unreachable rules are the ones found by trying every neighborhood of two or three terrains.

test/editor.stet also checks that a built program, with its vectors and threads, returns the same tiles for one long session as the first version of this package did.

Indexes and arithmetic that aren't proved safe are checked at run time.
