# terrain
A Stet package for level editors. It chooses edge and corner tiles for a painted map, says which cells each brush stroke changes, and tells artists which neighborhoods their rules fail to cover, and which of those a level has. It keeps one bit plane for each terrain, and compiles the rules into shifts and masks over them. A word holds 64 cells, which are 60 to match and a margin of two on each side, and 16 rows are matched at once.

Add it to a program with `stet add PATH/TO/THIS/FOLDER local/terrain`.

```stet
import local/terrain { Dab, Rule, RuleSet, TileMap }

fn main() {
  // Terrains are numbered in the order of their names, so grass is 0 and water is 1.
  rules = RuleSet(["grass", "water"], [
    Rule { name: "lake", pattern: "water", tiles: [10] },
    Rule { name: "shore", pattern: "* water * / * grass * / * * *", symmetry: :rotate, tiles: [20] },
    Rule { name: "meadow", pattern: "grass", tiles: [30, 30, 31], priority: -1 },
  ])

  Console.print("{terrain.audit(rules)}")

  var map = TileMap(rules, 3, 1, [0, 0, 0])
  Console.print("{map.row(0).size} cells")
  for change in map.paint([Dab.cell(1, 2, 0)]) {
    choice = change.choice else continue  // It's none if no rule matches.
    Console.print("x = {change.x}: tile {choice.tile}, {choice.orientation.name}")
  }
}
```
```text
no gaps
3 cells
x = 1: tile 20, turned_90
x = 2: tile 10, upright
```

demo/main.stet audits a faulty draft, mends it, and draws an island in the terminal. Build it with `stet build demo/main.stet -o tmp/demo`, and run tmp/demo.

## Rules
A pattern is a grid of any odd width and height, whose middle is the cell that gets the tile. Spaces separate cells, and a `/` or a new line ends a row.

| A cell | Accepts |
|-|-|
| `*` | anything |
| `water` | water |
| `water\|cliff` | either |
| `!water\|cliff` | anything but those two |

- **`priority`:** the highest wins, and among equals, the rule that's listed first.
- **`symmetry`:** `:fixed` (the default), `:rotate`, `:mirror_x` (left to right), `:mirror_y`, `:mirror_xy` or `:rotate_and_mirror`.
- **`tiles`:** your own number for each decorative variant. Repeat one to make it more common. A cell's variant comes from the map's seed and its position from the map's *origin*, which is (0, 0) until a resize moves it.
- **`is_fallback`:** marks stand-in art, such as a catch-all. A fallback chooses tiles like any rule, but never fills a gap. The other rules are *ordinary*. Every fallback has to be tried after every ordinary rule, or the rule set is refused, naming the first listed fallback that isn't.

A `Choice` has the `tile`, the `rule` that won (its position in your list) and an `orientation`. To draw it, mirror the art left to right if `orientation.is_mirrored`, and then turn it clockwise by `orientation.quarter_turns`.

## Borders
`RuleSet(names, rules, borders: [("water", "sand"), ("sand", "grass")])` says which terrains may touch, at a side or a corner. Order and repeats don't matter, and a terrain may always touch itself. With no list, everything may touch, and with an empty one, no two different terrains may. An unknown name is refused.

A three-by-three neighborhood is *legal* if every two cells that touch in it may, whether or not one is the middle. Only the audit's gaps and the survey go by borders. They change no tile, and never cause a map or a stroke to be refused.

## Calls
| Call | What it does |
|-|-|
| `RuleSet(names, rules)` | Checks the rules, for up to 256 terrains. `rules.terrain(name)` gives a terrain's number. |
| `TileMap(rules, width, height, cells)` | Loads a map from a byte for each cell, row by row from the top. `seed: 7` gives other variants, and `origin:` restores those of a map that was resized. Beyond the edge, patterns see the nearest cell, or with `outside: :terrain(1)`, that terrain. |
| `map.row(y)` | Returns a row's tiles. `map.write_row(y, edit tiles)` fills a slice of yours. |
| `map.paint(dabs)` | Paints a stroke of `Dab.cell`, `Dab.rectangle` and `Dab.disc`, and returns the cells whose choice changed, in reading order. Dabs may hang over the edge. |
| `map.resize(fill, left: 8, bottom: -2)` | Adds columns or rows of the `fill` terrain on any side, or cuts them off. |
| `map.terrain_at(x, y)` | Returns what's painted in a cell. |
| `audit(rules)` | Returns the `gaps`, the `unreachable` rules with those that hide them, and the rules that were `not_audited`. It prints as a report. |
| `survey(map)` | Returns the map's bare cells, in groups, and its stray ones. It prints as a report. |

The map chooses every tile when it's loaded or resized, and keeps them up to date as you paint. So you can read a row whenever you need it, or keep your own layer and apply each stroke's changes to it. Loading or resizing a large map and painting a large stroke use all the cores, and give the same answers on any number.

Asking for a row or a cell that's off the map panics, and so does a slice for `write_row` that isn't the map's width. A value outside these ranges panics too:

| Value | From | To |
|-|-:|-:|
| A dab's position: `x`, `y`, `left` and `top` | -2^31 | 2^31 - 1 |
| A dab's `width`, `height` and `radius`, and a loaded map's sides | 0 | 2^31 - 1 |
| The audit's `max_gaps_per_terrain`, and the survey's `limit` | 0 | 2^56 |

## Resizing
`map.resize(fill, left, top, right, bottom)` takes an amount for each side, which is 0 unless you say. A positive one adds that many columns or rows, and a negative one cuts them off for good. The cell at (x, y) moves to (x + left, y + top) if that's on the new map, and every other cell gets `fill`. The map keeps its rules, its seed and its `outside`, which applies at the new edge. No changes are listed, so read the rows again.

It fails with a `ResizeError`, and leaves the map as it was, if the rules don't have `fill`, or if the new width or height would be negative, or 2^31 or more. Either may be 0.

It also fails, with `:too_large`, if the new size is over 268,435,456 (16,384 by 16,384) and is also over the map's present size. So a larger map can still be trimmed or shifted, and loading has no such limit. A map's *size* is its width times its height, where a width of 1 to 63 counts as 64. With a side of 0, the size is 0.

The origin moves with the cells, so they keep their variants. **Save `map.origin()` with a level's seed,** and pass it when you load the level. Without it, a map that was resized at the left or the top loads with the same rules winning, but with other variants.
```stet
map.resize(water, left: 8, top: 2)
saved = map.origin()  // Origin { x: 8, y: 2 }
reloaded = TileMap(rules, map.width(), map.height(), cells, seed: 7, origin: saved)
```

## The audit
This is the demo's draft. Each gap is a pattern that can be pasted into a new rule.
```text
gap: water !water * / !water grass !water / * !water *
gap: * !water * / !water grass !water / water !water *
gap: * !water * / !water grass !water / * !water water
gap: * !water water / !water grass !water / * !water *
unreachable: "outer corner" is hidden by "shore"
```
The audit only looks at rules that fit in three by three. It names the larger ones, and doesn't count them as filling a gap or hiding a rule. It lists up to `max_gaps_per_terrain` gaps (100 unless you say), and sets `has_more_gaps` if there are more. Each gap has a legal `example`, though its pattern may take in illegal neighborhoods too.

`audit(rules, symmetry: :rotate)` lists those four corners as one, and any other symmetry works too:
```text
gap (rotate): water !water * / !water grass !water / * !water *
```
A gap carries the symmetry if no ordinary three-by-three rule matches anything in any of those orientations of it, and otherwise it's fixed. It stands for all that it carries, and counts once toward the limit. Paste its `pattern` and its `symmetry` into a rule.

## The survey
`survey(map)` looks at a map as it's now painted. A cell is *bare* if it has no tile, or a fallback's. It's *stray* if it may not touch one of its eight neighbors, which beyond the edge are what patterns see. This is a lawn with water outside it, by `survey(map, limit: 2, symmetry: :rotate)`:
```text
10 bare cells, 10 stray cells
bare: 6 cells from (1, 0), illegal: water water water / grass grass grass / grass grass grass
bare: 4 cells from (0, 0), illegal: water water water / water grass grass / water grass grass
stray: (0, 0)
stray: (1, 0)
there are more stray cells, past the limit
```
- **`groups`** has the bare cells, by their three-by-three neighborhoods. Those that the `symmetry` (fixed unless you say) turns into each other form one group. Each has its `count`, its `first` cell in reading order, that cell's neighborhood as a `pattern` to paste, and whether it `is_legal`. The largest comes first, with ties in reading order.
- **`strays`** has the stray cells, in reading order.
- Each list stops at `limit` (100 unless you say), and `has_more_groups` or `has_more_strays` says if there's more. `bare_count` and `stray_count` are always for the whole map.

## Speed
These are for 4,096 by 4,096 cells, on four cores of a shared server with AVX-512. Its timings vary by tens of percent.

bench/day.stet is a level editor's day, with 12 terrains and 864 rotated rules. Its times include the caller's reading of every tile and change, which is about a quarter of the total.

| Work | Four cores | One core | Four, with AVX2 only |
|-|-:|-:|-:|
| Compile and audit the rules, 20 times | 19 ms | 19 ms | 21 ms |
| Load the map and read every row, 10 times | 430 ms | 610 ms | 660 ms |
| 20,000 short drags | 350 ms | 370 ms | 610 ms |
| 20 rectangles of 1,024 by 1,024 | 110 ms | 230 ms | 140 ms |

bench/main.stet tries other rules and maps:

| Rules and map | Load | Every row | A dab of radius 8 |
|-|-:|-:|-:|
| 3 terrains with 47 tiles each, solid | 7 ms | 11 ms | 3 µs |
| The same, in winding bands | 10 ms | 12 ms | 3 µs |
| The same, as noise | 28 ms | 22 ms | 6 µs |
| 12 terrains with 46 tiles for each pair, in bands | 12 ms | 17 ms | 6 µs |
| 256 terrains with 47 tiles each, in bands | 13 ms | 12 ms | 5 µs |

Patterns that are larger than five by five are several times slower to match. A stroke pays for each dab's whole area, even where dabs overlap: 4,096 discs of radius 256 take 0.4 seconds, and of radius 1,000, 5 seconds and about 1 GB.

Auditing those rule sets takes from under 1 ms to 40 ms, and 14,000 rules for 32 terrains take 0.2 seconds. An audit uses one core, and takes about seven times as long in a development build. test/audit_time.sh times these larger ones, here on a slower server, where *layers* draw each terrain's edge over the earlier ones, and *pairs* have edges for each pair of terrains:

| Tile set | Terrains | Rules | Audit |
|-|-:|-:|-:|
| Layers, then three plain edges for each terrain | 32 | 530 | 0.2 s |
| The same | 64 | 1,074 | 0.7 s |
| The same | 100 | 1,686 | 2 s |
| Layers, then a middle for each terrain | 100 | 1,486 | 1 s |
| Layers, then plain edges that they hide | 64 | 1,071 | 0.7 s |
| Pairs, all hidden by a catch-all, or by 47 tiles for each terrain | 64 | about 57,000 | 0.3 s |
| Pairs, listed twice | 32 | 27,840 | 0.5 s |
| Pairs, of which plain edges hide nearly half | 64 | 56,704 | 2 s |

There's no time limit that holds for all rules. These can still be slow:
- **Layers for many more terrains.** With plain edges, 256 take about half a minute.
- **Several kinds of rule in one set,** where many accept a lot of terrains in the middle. For 64 terrains, any two of the kinds above took about 3 seconds at most, but mixes of three for 100 can take 10 seconds or more.
- **Many rules for one middle terrain.** A thousand with no order to them can take from milliseconds to over half a minute. Even in good order, the time grows with the square of how many are reachable, and tens of thousands take seconds.
- **Many rules that are each hidden by many others,** since `hidden_by` lists them all.
- **A high limit on gaps.** Listing 10,000 for one terrain takes from a few tenths of a second to several seconds, and 100,000 take from half a minute to several minutes.
- **Rules that rely on the borders,** around a terrain that may touch all the others. For 256 terrains, they can take seconds.

A resize takes up to about one and a half times as long as loading a map of the new size (bench/resize.stet), and a millisecond or two more to free a large old one. While it runs, it needs up to twice the map's memory. The limit on its size doesn't promise that there's enough: 16,384 by 16,384 takes about 0.6 GB, and the same size in a single row takes 1.5 GB.

A survey reads every cell on one core, and takes about a quarter of a second (bench/survey.stet). If every cell is bare, it takes 1 to 2 seconds. It keeps a tally for every group, whatever the limit, so noise of 256 terrains with no rules takes 8 seconds and about 2 GB.

A map takes 2 bytes for each cell's tile, or 4 if the rules have over 65,535 tiles, counting each orientation. Each patch of 60 by 16 cells also takes 168 bytes for each terrain that's in it. That makes about 46 MB for the day's map. A stroke's result takes 32 bytes for each change, and the whole day peaks at about 118 MB.

## What's proved, and what's tested
These are **proved** of the code that ships, for any rules, map, strokes and resizes.

**Tiles**
- Each cell gets the highest-priority rule that matches it, in the first orientation that does. It gets no tile only if no rule matches.
- Which of a rule's variants a cell gets depends only on the seed, the cell's position from the origin, and how many tiles the rule has.
- A stroke or a resize leaves a cell's tile alone, variant and all, unless a terrain changes in it or near it. Near means as far as the furthest rule looks, even beyond the map's edge.
- However a map has been painted or resized, loading its cells afresh gives the same tiles, if you pass the same rules, `outside`, seed and origin.

**Strokes and resizes**
- A stroke gives each cell the terrain of the last dab that covers it, and paints no other cell.
- A stroke returns each cell whose choice changed, once, in reading order and with its new choice, and no other cell.
- A resize gives the map its new size, and keeps its rules, its seed and its `outside`. Each kept cell keeps its terrain, and every other cell has the fill.

**Refusals**
- A load, a stroke or a resize is refused if it has a terrain that the rules don't. So is a load with the wrong number of cells, and a resize to a side that's negative or too long, or to a size that's over both the limit and the map's present size. They're refused for nothing else, so any map can be trimmed or shifted.
- A stroke or a resize that's refused leaves the map as it was.
- In a rule set that's accepted, every fallback is tried after every ordinary rule, and two terrains may touch exactly when the borders allow it.

**The audit**
- It names every rule that's larger than three by three as not audited, and no other. The rest of this list goes by the audited rules alone.
- Every listed gap is real: no ordinary rule matches any of it, in any orientation that it carries. It carries the audit's symmetry whenever that would still be true.
- No gap is missed without warning. `has_more_gaps` is set exactly when some legal neighborhood that no ordinary rule matches is in no listed gap.
- Each gap's example is legal, and isn't in an earlier gap.
- A rule is called unreachable exactly when there's no neighborhood, legal or not, where it's the first to match. No cell of any map gets such a rule.
- If it lists no gaps and `has_more_gaps` isn't set, no cell with a legal neighborhood is bare, and a map with no stray cell has no bare cell.

**The survey**
- It counts exactly the bare cells and the stray ones, and lists the first stray ones in reading order.
- Two bare cells are in one group exactly when the symmetry turns one's neighborhood into the other's. The largest groups are listed, in order, each with its count, its first cell and whether it's legal.
- Each list stops at the limit, and says that there's more exactly when there is.

The claims to read are in core/tile_map.stet, core/audit.stet, core/survey.stet and core/rules.stet. `stet prove --list-claims` lists them, along with those on how a map is stored.

**Where the proofs stop.** These are only tested:
- **That a call returns.** The proofs rule out a wrong answer, but not a panic, running out of memory or a long wait. tests/limits.tests tries both sides of the limits where the code changes its way of working, and tests/audit_work.tests and test/audit_time.sh check that the audit is quick for some common kinds of tile set.
- **Reading patterns and names.** The proofs start from a pattern that's been read. They don't say that it means what its text does, which number each terrain's name gets, or which rule sets are accepted.
- **Writing text:** a gap's `pattern`, a group's `pattern` and the reports. What's proved of a gap or a group is about its terrains, before they're written as text to paste.
- **How many gaps are listed.** The proofs would allow an audit that lists none and only sets `has_more_gaps`. They don't say that the list goes up to `max_gaps_per_terrain` and stops there, or that each gap is as wide as it can be.
- **Which rules are in `hidden_by`,** and the rules' names in an audit.
- **Passing on your limit and symmetry,** which `audit` and `survey` in terrain.stet do in one line each.
- **Comparing two runs:** that a painted or resized map's survey equals that of the map loaded afresh, and that borders and fallback marks change no tile, no stroke's changes and no verdict on a rule. What's proved above holds of each run, but no claim compares them.
- **That variants are spread evenly,** and are the ones that earlier versions of this package chose.
- **The origin's numbers:** that a resize adds just `left` and `top` to them.
- **What a refusal says,** such as which terrain or rule was at fault.

The tests also compare tiles, strokes, resizes and surveys with a plain version that looks at one cell at a time, and the audit with trying every neighborhood of two or three terrains. test/editor.stet checks that a built program, with its vectors and threads, returns the same tiles for one long session as the first version of this package did.

**Checked at run time:** that a stroke's changes exactly fill the list that was counted out for them, which the proof of that list relies on, and any index or arithmetic that isn't proved safe. Each would panic if it failed.
