# terrain
This is a Stet package for level editors. People paint terrains such as grass and water, and the package picks the edge or corner tile for each cell, by rules that an artist writes. It says which cells each brush stroke changes. It also tells the artist which neighborhoods the rules fail to cover, and where a level has them.

## Choosing tiles
In your program's folder, run `stet add PATH/TO/THIS/FOLDER local/terrain`. Then save this as src/main.stet, and run it with `stet run src/main.stet`.

```stet
import local/terrain { Dab, Rule, RuleSet, TileMap }

fn main() {
  // Terrains are numbered in the order of their names, so grass is 0 and water is 1.
  rules = RuleSet(["grass", "water"], [
    Rule { name: "lake", pattern: "water", tiles: [10] },
    Rule { name: "shore", pattern: "* water * / * grass * / * * *", symmetry: :rotate, tiles: [20] },
    Rule { name: "meadow", pattern: "grass", tiles: [30] },
  ])

  Console.print("{terrain.audit(rules)}")

  // Load one row of three grass cells, and then paint water at (2, 0).
  var map = TileMap(rules, 3, 1, [0, 0, 0])
  Console.print("{map.row(0).filter_map(choice => choice?.tile)}")
  for change in map.paint([Dab.cell(1, 2, 0)]) {
    choice = change.choice else continue  // It's none if no rule matches.
    Console.print("x = {change.x}: tile {choice.tile}, {choice.orientation.name}")
  }
}
```
```text
no gaps
[30, 30, 30]
x = 1: tile 20, turned_90
x = 2: tile 10, upright
```

A `Choice` has the `tile`, the `rule` that won (its position in your list) and an `orientation`. To draw it, mirror the art left to right if `orientation.is_mirrored`, and then turn it clockwise by `orientation.quarter_turns`.

For a longer example, run `stet run demo/main.stet` in this folder. It audits a faulty draft of some rules, mends it, and draws an island in the terminal.

## Writing rules
A pattern is a grid of any odd width and height, whose middle is the cell that gets the tile. Spaces separate cells, and a `/` or a new line ends a row.

| A cell | Accepts |
|-|-|
| `*` | anything |
| `water` | water |
| `water\|cliff` | either |
| `!water\|cliff` | anything but those two |

- The rule with the highest `priority` wins, and among equals, the one that's listed first.
- Its `symmetry` is `:fixed` (the default), `:rotate`, `:mirror_x` (left to right), `:mirror_y`, `:mirror_xy` or `:rotate_and_mirror`.
- Its `tiles` are your own numbers for its decorative variants. Repeat one to make it more common.
- `is_fallback` marks stand-in art, such as a catch-all, which chooses tiles but never fills a gap. The other rules are *ordinary*. A rule set is refused unless every fallback is tried after every ordinary rule.

A rule set can have up to 256 terrains, and `rules.terrain(name)` gives a terrain's number.

To say which terrains may touch, at a side or a corner, write `RuleSet(names, rules, borders: [("water", "sand"), ("sand", "grass")])`. A terrain may always touch itself, and with no list, everything may touch. A three-by-three neighborhood is *legal* if every two cells that touch in it may. Only the audit's gaps and the survey go by borders.

## Using a map
- `TileMap(rules, width, height, cells)` loads a map from a byte for each cell, row by row from the top. Pass `seed: 7` for other variants. Beyond the edge, patterns see the nearest cell, or with `outside: :terrain(1)`, that terrain.
- `map.row(y)` returns a row's tiles, and `map.write_row(y, edit tiles)` fills a slice of yours. `map.terrain_at(x, y)` returns what's painted in a cell.
- `map.paint(dabs)` paints a stroke of `Dab.cell`, `Dab.rectangle` and `Dab.disc`, and returns the cells whose choice changed. Dabs may hang over the edge.
- `map.resize(fill, left, top, right, bottom)` adds columns or rows of the `fill` terrain. Each amount is 0 unless you say, and a negative one cuts cells off for good. The cell at (x, y) moves to (x + left, y + top). No changes are listed, so read the rows again.

**Save `map.origin()` with a level's seed,** and pass it as `origin:` when you load the level. Variants are counted from the origin, which starts at (0, 0) and moves with the cells. Without it, a map that was resized at the left or the top loads with other variants.

## Finding missing art
`audit(rules)` finds the `gaps` in the rules, and the rules that are `unreachable`. For the demo's draft, `audit(rules, symmetry: :rotate)` prints as:
```text
gap (rotate): water !water * / !water grass !water / * !water *
unreachable: "outer corner" is hidden by "shore"
```
Paste a gap's `pattern` and `symmetry` into a new rule to close it. If you pass no symmetry, each of those four corners is listed separately. The audit lists up to `max_gaps_per_terrain` gaps (100 unless you say), and sets `has_more_gaps` if there are more. It names the rules that are larger than three by three as `not_audited`, and doesn't count them as filling a gap or hiding a rule.

`survey(map)` looks at a map as it's now painted. A cell is *bare* if it has no tile, or a fallback's. It's *stray* if it may not touch one of its eight neighbors. The survey's `groups` gather the bare cells by neighborhood, each with a `pattern` to paste, and `strays` lists the stray cells. It takes a `symmetry` too. Each list stops at `limit` (100 unless you say), but `bare_count` and `stray_count` are for the whole map.

## What's proved
These hold of the code that ships, for any rules, map, strokes and resizes.

**Tiles**
- Each cell gets the highest-priority rule that matches it, in the first orientation that does. It gets no tile only if no rule matches.
- Which of a rule's variants a cell gets depends only on the seed, the cell's position from the origin, and how many tiles the rule has.
- A stroke or a resize leaves a cell's tile alone, variant and all, unless a terrain changes in it or near it. Near means as far as the furthest rule looks, even beyond the map's edge.
- However a map has been painted or resized, loading its cells afresh gives the same tiles, if you pass the same rules, `outside`, seed and origin.

**Strokes and resizes**
- A stroke gives each cell the terrain of the last dab that covers it, and paints no other cell.
- A stroke returns each cell whose choice changed, once, in reading order and with its new choice, and no other cell.
- A resize gives the map its new size, and keeps its rules, its seed and its `outside`. Each kept cell keeps its terrain, and every other cell has the fill.

**Refusals**
- A load, a stroke or a resize is refused if it has a terrain that the rules don't. So is a load with the wrong number of cells, and a resize to a side that's negative or too long, or to a size that's over both the limit below and the map's present size. They're refused for nothing else, so any map can be trimmed or shifted.
- A stroke or a resize that's refused leaves the map as it was.
- In a rule set that's accepted, every fallback is tried after every ordinary rule, and two terrains may touch exactly when the borders allow it.

**The audit**
- It names every rule that's larger than three by three as not audited, and no other. The rest of this list goes by the audited rules alone.
- Every listed gap is real: no ordinary rule matches any of it, in any orientation that it carries. It carries the audit's symmetry whenever that would still be true.
- No gap is missed without warning. `has_more_gaps` is set exactly when some legal neighborhood that no ordinary rule matches is in no listed gap.
- Each gap's example is legal, and isn't in an earlier gap.
- A rule is called unreachable exactly when there's no neighborhood, legal or not, where it's the first to match. No cell of any map gets such a rule.
- If it lists no gaps and `has_more_gaps` isn't set, no cell with a legal neighborhood is bare, and a map with no stray cell has no bare cell.

**The survey**
- It counts exactly the bare cells and the stray ones, and lists the first stray ones in reading order.
- Two bare cells are in one group exactly when the symmetry turns one's neighborhood into the other's. The largest groups are listed, in order, each with its count, its first cell and whether it's legal.
- Each list stops at the limit, and says that there's more exactly when there is.

The claims to read are in core/tile_map.stet, core/audit.stet, core/survey.stet and core/rules.stet. `stet prove --list-claims` lists them, along with those on how a map is stored.

## What's only tested
- The proofs rule out a wrong answer, but not a panic, running out of memory or a long wait. Tests try both sides of the sizes where the code changes its way of working, and check that the audit is quick for some common kinds of tile set.
- The proofs start from a pattern that's been read, and stop before one is written. So only tests check how patterns and names are read, which rule sets are accepted, and the text of gaps, groups, reports and refusals, including which terrain or rule a refusal blames.
- The proofs would allow an audit that lists no gaps and only sets `has_more_gaps`. Tests check that the list goes up to the limit and stops there, and that each gap is as wide as it can be.
- Tests check which rules are said to hide another, the rules' names in an audit, and that `audit` and `survey` pass your limit and symmetry on.
- No claim compares a painted or resized map's survey with that of the map loaded afresh, or the tiles, changes and verdicts with and without borders and fallback marks. Tests find them the same.
- Tests check that variants are spread evenly and are those that earlier versions chose, and that a resize adds just `left` and `top` to the origin.

The tests also compare tiles, strokes, resizes and surveys with a plain version that looks at one cell at a time, and the audit with trying every neighborhood of two or three terrains. One long session in a built program has to give the same tiles as the package's first version did.

Two things are checked at run time, and would panic if they failed. One is that a stroke's changes exactly fill the list that was counted out for them, which the proof of that list relies on. The other is any index or arithmetic that isn't proved safe.

## Limits and warnings
Asking for a row or a cell that's off the map panics, and so does a slice for `write_row` that isn't the map's width. A value outside these ranges panics too:

| Value | From | To |
|-|-:|-:|
| A dab's position: `x`, `y`, `left` and `top` | -2^31 | 2^31 - 1 |
| A dab's `width`, `height` and `radius`, and a loaded map's sides | 0 | 2^31 - 1 |
| The audit's `max_gaps_per_terrain`, and the survey's `limit` | 0 | 2^56 |

**A resize has a limit on its size.** It's refused if the new size is over 268,435,456 (16,384 by 16,384) and also over the map's present size. A map's *size* is its width times its height, where a width of 1 to 63 counts as 64. Each new side also has to be from 0 to 2^31 - 1. Loading has no limit on size.

**Running out of memory ends the program,** and that limit doesn't promise that there's enough.
- A map takes 2 bytes for each cell's tile, or 4 if the rules have over 65,535 tiles, counting each orientation. A narrow row takes 64 cells' room. Each patch of 60 by 16 cells also takes 168 bytes for each terrain that's in it.
- A resize needs up to twice the map's memory. Resizing to 16,384 by 16,384 takes about 0.6 GB, and to the same size in a single row, 1.5 GB.
- A stroke's result takes 32 bytes for each change.
- A survey keeps a tally for every group, whatever its limit, which can take gigabytes on a large map of noise.

**Some work is slow.**
- Patterns that are larger than five by five are several times slower to match.
- A stroke pays for each dab's whole area, even where dabs overlap. Thousands of huge discs can take seconds and a gigabyte.
- An audit usually takes from milliseconds to two seconds, and about seven times as long in a development build. It can take half a minute or more with hundreds of layered terrains, a thousand unordered rules for one middle terrain, or a very high limit on gaps.

Large loads, resizes and strokes use all the cores, and give the same answers on any number. [bench/README.md](bench/README.md) has the timings, and the other audits that are known to be slow.

## Working on the package
`stet prove --thorough` proves the claims. `stet test` runs the tests in core/ and tests/. With `--scripts`, it also runs the programs in test/, which try large maps, threads and time limits in a built program. NOTES.md has the rules that must always hold, and the finer points of behavior.
