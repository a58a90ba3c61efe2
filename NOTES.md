# Notes

## Rules that must always hold
Comments in the code cite these by number.

1. Each cell gets the highest-priority rule that matches it, with the art turned the way that the pattern matched.
2. After any strokes and resizes, a map has the same tiles and the same survey as if it were loaded afresh with its seed and origin.
3. A stroke paints the cells of its dabs' shapes that are on the map, and no others. It reports every cell whose tile choice changed, once, and no other cell.
4. A cell's decorative variant stays the same unless its neighborhood changes, which extends as far as the furthest rule looks. That holds of a cell that a resize moves, too.
5. Every legal neighborhood that no ordinary three-by-three rule matches is in what some listed gap stands for, unless the audit says that there are more. No such rule matches anything that a gap stands for. Each gap's example is legal, and isn't in what an earlier gap stands for. So if the audit finds no gaps, a map with no stray cell has no bare cell.
6. The audit never calls a rule unreachable if some map can use it, and finds each three-by-three rule that the other three-by-three rules hide.
7. Every fallback is tried after every ordinary rule.
8. The survey counts each bare cell in exactly one group.
9. Borders and fallback marks bear only on the audit's gaps and the survey. They decide no tile, no stroke's changes and no verdict on a rule, and never cause a map or a stroke to be refused.
10. After a resize, each kept cell has the terrain that it had, and every other cell has the fill terrain. The map's size is never over both 268,435,456 and what it was.
11. A stroke or a resize that's refused leaves the map as it was.
12. Each cell of a patch is in exactly one piece, and a patch's margin repeats the cells around it.

## Other rules that a user would notice
**Rule sets**
- A terrain's name can't be empty, blank or repeated, or have a space or any of `* ! | /`. A rule needs at least one tile.
- A pattern's line ends at LF, CR, CR LF or a form feed, and blank rows are skipped. Unicode's other line breaks don't end a row.
- The order of the borders, and of the two names in each, doesn't matter, and nor do repeats. With an empty list, no two different terrains may touch.
- A rule set with several faults is refused for its terrains' names first, then for its first rule with no tiles or a bad pattern (for the tiles, if it has both faults), then for the first listed fallback that's misplaced, and then for the first unknown name in its borders.

**Tiles, strokes and resizes**
- If a rule matches a cell in several orientations, the first wins, in the order upright, turned by 90, 180 and 270 degrees, and then the same four mirrored.
- Every version of the package has to pick variants by the same hash, so that a saved map keeps its look.
- A stroke is judged by each cell's choice before and after it. So a cell is reported if another rule or orientation now wins it, even with the same tile number. It isn't if it's painted and then painted back, or if its terrain changed and its choice didn't.
- A disc covers the cells that are less than its radius and a half from its center.
- A resize's amounts may be any Ints, since only the new sides and size are limited. The origin wraps around at the ends of an Int, which changes no variant.
- A resize with several faults is refused for its fill terrain first, then for its width, then for its height, and then for its size.

**The audit and the survey**
- A larger pattern whose outer cells all accept anything counts as three by three, and is audited.
- Each gap has one terrain in its middle, and gaps may overlap. They're listed by terrain. Their order within a terrain, and so which come before the limit, may change between versions.
- A gap's pattern may take in illegal neighborhoods. It's made as wide as the ordinary rules allow, whatever the borders and the audit's symmetry. Only then is it tried in the other orientations. If a rule matches any of those, even just illegal neighborhoods, the gap is fixed. Otherwise it carries the whole symmetry, and counts once toward the limit.
- Beyond the map's edge, the survey takes a cell's neighbors to be what patterns see.
- The survey's symmetry is fixed unless the caller says. A group's pattern is the neighborhood of its first cell in reading order, and groups of one size are listed in the order of those cells.
- A cell that a larger ordinary rule fills isn't bare, though the audit may list its neighborhood as a gap.
- A gap's pattern has `*` wherever it takes every terrain, so with only one terrain it's all `*`. A group's pattern names a terrain in each of its nine cells, even then.
