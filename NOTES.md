# Notes

## Open questions
None.

## Rules that must always hold
1. Each cell gets the highest-priority rule that matches it, with the art turned the way that the pattern matched.
2. Repainting a patch, or resizing, gives the same tiles as rebuilding the whole map with its seed and origin.
3. A stroke reports every cell whose tile choice changed, once, and no other cell.
4. A cell's decorative variant stays the same unless its neighborhood changes, which extends as far as the furthest rule looks. That holds of a cell that a resize moves, too.
5. Every legal neighborhood that no ordinary three-by-three rule matches is in what some listed gap stands for, unless the audit says that there are more. No such rule matches anything that a gap stands for. So if the audit finds no gaps, a map with no stray cell has no bare cell.
6. The audit never calls a rule unreachable if some map can use it, and finds each three-by-three rule that the other three-by-three rules hide.
7. A stroke or a resize that's refused leaves the map as it was.
8. A dab paints the cells of its shape that are on the map, and no others.
9. Each cell of a patch is in exactly one piece, and a patch's margin repeats the cells around it.
10. Each gap's example is legal, and isn't in what an earlier gap stands for.
11. Every fallback is tried after every ordinary rule.
12. The survey counts each bare cell in exactly one group, and after any strokes gives the same answer as on that map loaded afresh.
13. Borders and fallback marks change no tile, no stroke's changes, and no verdict on which rules are unreachable. Borders never cause a map or a stroke to be refused.
14. After a resize, each kept cell has the terrain that it had, and every other cell has the fill terrain.
15. A resize never takes a map's size over both 268,435,456 and what it was.

## Other rules that a user would notice
- If a rule matches a cell in several orientations, the first wins, in the order upright, turned by 90, 180 and 270 degrees, and then the same four mirrored.
- A stroke is judged by where it ends. A cell that's painted and then painted back isn't reported, and nor is one whose terrain changed but whose choice didn't.
- A cell is reported if another rule or orientation now wins it, even if its tile number is the same.
- A variant depends only on the seed, the cell's position from the origin and the length of the rule's list of tiles. So undoing a stroke or a resize brings the old variants back, and resizing at any edge doesn't reshuffle them. Later versions have to keep the same hash.
- A disc covers the cells that are less than its radius and a half from its center.
- A larger pattern whose outer cells all accept anything counts as three by three, and is audited.
- A cell that no rule matches gets no tile, and not a default one, which would hide the gap.
- Each gap has one terrain in its middle. Gaps may overlap, and a missing corner is listed once for each way that it can face, unless the gap carries a symmetry. They're listed by terrain. Their order within a terrain, and so which come before the limit, may change between versions.
- A gap is made as wide as the ordinary rules allow, whatever the borders and the audit's symmetry. Only then is it tried in the other orientations, and it carries all of the symmetry or none of it. A rule that matches only illegal neighborhoods there still makes it fixed.
- A rule that only wins illegal neighborhoods isn't unreachable, since a map can still have them.
- A rule set with several faults is refused for its terrains' names first, then for its first rule with no tiles or a bad pattern, then for a misplaced fallback, and then for the first unknown name in its borders.
- The survey goes by the tiles that the map has. So a cell that a larger ordinary rule fills isn't bare, though the audit may list its neighborhood as a gap.
- A group's pattern names a terrain in each of its nine cells, even if there's only one terrain.
- A pattern's line ends at LF, CR, CR LF or a form feed, and blank rows are skipped. Unicode's other line breaks don't end a row.
- A terrain's name can't be empty or blank, or have a space or any of `* ! | /`. A rule needs at least one tile.
- A map's sides are less than 2^31 cells, and may be 0.
- A resize's amounts may be any Ints, since only the new sides and size are limited. The origin wraps around at the ends of an Int, which changes no variant.
- A resize with several faults is refused for its fill terrain first, then for its width, then for its height, and then for its size.
