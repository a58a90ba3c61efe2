# Notes

## Open questions
- **Can a pattern be larger than three by three?** SPEC.md audits "the three-by-three rules", which suggests that there are others. So a pattern may have any odd width and height. The audit leaves out a rule that looks further than the eight neighbors, and names it.
- **Should the audit count the larger rules?** It doesn't. So it lists a gap that only larger rules fill, and says nothing of a three-by-three rule that only larger ones hide, such as `water` after `water * water * *` and `!water * water * *`. Counting them would need a search over more than eight neighbors.
- **Should the audit give up after some amount of work?** It doesn't, so unusual rules or a very high gap limit can keep an editor waiting.
- **Which of two rules with the same priority wins?** The one that's listed first.
- **What lies beyond the map's edge?** The caller chooses. By default, the nearest cell of the map continues outward, so that the edge itself gets no border art.
- **What does a cell get if no rule matches?** No tile, and not a default one, which would hide the gap.
- **Does "matching 64 cells together" mean exactly 64?** It's taken to mean a 64-bit word of cells for each operation. A word has 60 cells to match and 4 of margin, and 16 words are matched together. A terrain's plane is only stored where that terrain occurs.

## Rules that must always hold
1. Each cell gets the highest-priority rule that matches it, with the art turned the way that the pattern matched.
2. Repainting a patch gives the same tiles as rebuilding the whole map.
3. A stroke reports every cell whose tile choice changed, once, and no other cell.
4. A cell's decorative variant stays the same unless its neighborhood changes, which extends as far as the furthest rule looks.
5. The audit misses no gap in the three-by-three rules, and reports none that they cover.
6. The audit never calls a rule unreachable if some map can use it, and finds each three-by-three rule that the other three-by-three rules hide.
7. A stroke that's refused leaves the map as it was.
8. A dab paints the cells of its shape that are on the map, and no others.
9. Each cell of a patch is in exactly one piece, and a patch's margin repeats the cells around it.

## Other rules that a user would notice
- If a rule matches a cell in several orientations, the first wins, in the order upright, turned by 90, 180 and 270 degrees, and then the same four mirrored.
- A stroke is judged by where it ends. A cell that's painted and then painted back isn't reported, and nor is one whose terrain changed but whose choice didn't.
- A cell is reported if another rule or orientation now wins it, even if its tile number is the same.
- A variant depends only on the seed, the cell's position and the length of the rule's list of tiles. So undoing a stroke brings the old variants back, and growing the map rightward or downward doesn't reshuffle them. Later versions have to keep the same hash.
- A disc covers the cells that are less than its radius and a half from its center.
- A larger pattern whose outer cells all accept anything counts as three by three, and is audited.
- Each gap has one terrain in its middle. Gaps may overlap, and a missing corner is listed once for each way that it can face. They're listed by terrain. Their order within a terrain, and so which come before the limit, may change between versions.
- A pattern's line ends at LF, CR, CR LF or a form feed, and blank rows are skipped. Unicode's other line breaks don't end a row.
- A terrain's name can't be empty or blank, or have a space or any of `* ! | /`. A rule needs at least one tile.
- A map's sides are less than 2^31 cells, and may be 0.
