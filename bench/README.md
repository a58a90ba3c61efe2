# Benchmarks
Build one from the package's top and run it, as in `stet build bench/day.stet -o tmp/day && tmp/day`. Don't time `stet run`, which doesn't optimize. samples.stet makes the rules and maps.

Unless they say otherwise, these times are for 4,096 by 4,096 cells, on four cores of a shared server with AVX-512. They vary by tens of percent.

## Loading and painting
The package keeps one bit plane for each terrain, and compiles the rules into shifts and masks over them. A word holds 64 cells, which are 60 to match and a margin of two on each side, and 16 rows are matched at once.

bench/day.stet is a level editor's day, with 12 terrains and 864 rotated rules. Its times include the caller's reading of every tile and change, which is about a quarter of the total.

| Work | Four cores | One core | Four, with AVX2 only |
|-|-:|-:|-:|
| Compile and audit the rules, 20 times | 19 ms | 19 ms | 21 ms |
| Load the map and read every row, 10 times | 430 ms | 610 ms | 660 ms |
| 20,000 short drags | 350 ms | 370 ms | 610 ms |
| 20 rectangles of 1,024 by 1,024 | 110 ms | 230 ms | 140 ms |

bench/main.stet tries other rules and maps:

| Rules and map | Load | Every row | A dab of radius 8 |
|-|-:|-:|-:|
| 3 terrains with 47 tiles each, solid | 7 ms | 11 ms | 3 µs |
| The same, in winding bands | 10 ms | 12 ms | 3 µs |
| The same, as noise | 28 ms | 22 ms | 6 µs |
| 12 terrains with 46 tiles for each pair, in bands | 12 ms | 17 ms | 6 µs |
| 256 terrains with 47 tiles each, in bands | 13 ms | 12 ms | 5 µs |

A stroke pays for each dab's whole area, even where dabs overlap: 4,096 discs of radius 256 take 0.4 seconds, and of radius 1,000, 5 seconds and about 1 GB.

## Auditing
Auditing bench/main.stet's rule sets takes from under 1 ms to 40 ms, and 14,000 rules for 32 terrains take 0.2 seconds. An audit uses one core, and takes about seven times as long in a development build. test/audit_time.sh times these larger ones, here on a slower server, where *layers* draw each terrain's edge over the earlier ones, and *pairs* have edges for each pair of terrains:

| Tile set | Terrains | Rules | Audit |
|-|-:|-:|-:|
| Layers, then three plain edges for each terrain | 32 | 530 | 0.2 s |
| The same | 64 | 1,074 | 0.7 s |
| The same | 100 | 1,686 | 2 s |
| Layers, then a middle for each terrain | 100 | 1,486 | 1 s |
| Layers, then plain edges that they hide | 64 | 1,071 | 0.7 s |
| Pairs, all hidden by a catch-all, or by 47 tiles for each terrain | 64 | about 57,000 | 0.3 s |
| Pairs, listed twice | 32 | 27,840 | 0.5 s |
| Pairs, of which plain edges hide nearly half | 64 | 56,704 | 2 s |

These are the slow cases that are known:
- **Layers for many more terrains.** With plain edges, 256 take about half a minute.
- **Several kinds of rule in one set,** where many accept a lot of terrains in the middle. For 64 terrains, any two of the kinds above took about 3 seconds at most, but mixes of three for 100 can take 10 seconds or more.
- **Many rules for one middle terrain.** A thousand with no order to them can take from milliseconds to over half a minute. Even in good order, the time grows with the square of how many are reachable, and tens of thousands take seconds.
- **Many rules that are each hidden by many others,** since `hidden_by` lists them all.
- **A high limit on gaps.** Listing 10,000 for one terrain takes from a few tenths of a second to several seconds, and 100,000 take from half a minute to several minutes.
- **Rules that rely on the borders,** around a terrain that may touch all the others. For 256 terrains, they can take seconds.

## Resizing
A resize takes up to about one and a half times as long as loading a map of the new size (bench/resize.stet), and a millisecond or two more to free a large old one.

## Surveying
A survey reads every cell on one core, and takes about a quarter of a second (bench/survey.stet). If every cell is bare, it takes 1 to 2 seconds. It keeps a tally for every group, whatever the limit, so noise of 256 terrains with no rules takes 8 seconds and about 2 GB.

## Memory
The day's map takes about 46 MB, and the whole day peaks at about 118 MB.
