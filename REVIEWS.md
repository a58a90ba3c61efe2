# Reviews

## 2027-01-07, after resizing was added
One bug, which is a slow audit. I saw no wrong answer.

### Bug: an audit takes over a minute when most of a large rule set is unreachable
- **Input.** 64 terrains, with the rules that `pair_rules(64)` in bench/samples.stet makes: 14 rotating rules for each ordered pair of terrains and one for each alone, 56,512 in all. Add a catch-all that's tried first by mistake, `Rule { name: "todo", pattern: "*", tiles: [0], priority: 1 }`, and call `audit(rules)`.
- **Right answer.** 56,512 unreachable rules, each hidden by "todo" alone, in a second or so. With `priority: -1`, the same rules are audited in 0.3 seconds or less, and without the catch-all in 0.7. Finding a rule that hides others is what the audit is for.
- **What it did.** It gave a report of that size after 69 seconds in one built caller, and 108 in another. It took 15 seconds with 48 terrains, and 3 with the 32 for which README.md says 0.1. So it takes a large, generated set to hurt.
- **Other ways in.** Listing each terrain's usual 15 rules (`blob_of`) before those pairs took 60 seconds, and after them 0.5. Listing the pairs for 32 terrains twice took 8 seconds.

### For the owner to decide
README.md or NOTES.md gives each of these, so I don't count them as bugs. I tried each one.
- **A resize that's too large for memory ends the program,** and any unsaved level with it. Adding 1,000,000 at the right and the bottom of a 3 by 3 map does that, where a side of 2^31 is politely refused. Should there be a limit on the area?
- **A level that's saved without its origin is redecorated, with no warning.** After `resize(0, left: 1)`, a row had tiles 3 2 1 0 0, and reloaded with only its seed, 2 1 0 0 3. An editor that adds resizing and keeps its file format will meet this.
- **A rectangle with a negative width panics,** as from a drag to the left. README.md doesn't say that a dab at x = 2^31 does too, or a limit of -1 or `Int.max_value()` that's meant as "no limit".
- **The audit misses a rule that only larger rules hide.** With two terrains, `* * a * a` and `* * a * b` hide `a`, and the report only says that those two weren't audited.
- **A long drag with a huge brush is slow.** 4,096 discs of radius 2,000, on a map of 4,096 by 4,096, took 10 seconds and 1.3 GB.
- **A survey's memory ignores its limit.** Noise of 256 terrains at that size, with no rules and `limit: 1`, took 8 seconds and 2.1 GB.

### Tried, with no bug found
All of it went through a built program that imports the package by `stet add`.
- About 9,000 random sessions of loads, strokes, resizes and a survey, against a separate cell-by-cell model in Python, comparing every tile, variant, change, refusal and line of the survey. They had 1 to 256 terrains, empty maps, sizes around a patch's edge, patterns up to 131 wide, 70,000 variants, tied priorities, and the extremes of coordinates, radii, amounts and origins. Some ran on one core, and some under valgrind, without AVX-512.
- As many audits of up to three terrains, against trying every neighborhood. That covered what isn't proved: the gaps' text, their width, the limit and `hidden_by`.
- Odd names (accents, quotes, a byte order mark, a no-break space), mixed line endings, and malformed patterns, which were refused.
- The audit's time, on Wang sets of up to 20,736 rules, pair sets with borders for up to 128 terrains, and 500 generated sets with borders. Apart from the bug, the slowest took 12 seconds, for 29,456 rules.
- Maps of 2^31 - 1 by 1, 0 by 2^31 - 1 and 1 by 10 million, a stroke that changes 67 million cells, and one of 2 million dabs.
- A resize's time. It was up to about twice a load's, and 1.5 times or less in bench/resize.stet, apart from 2 ms to cut a large map to a tiny one.

## 2027-01-07, a second look
One more bug, which is another slow audit. I saw no wrong answer. The code hasn't changed since the review above, so its bug and its questions stand.

### Bug: an audit of 530 rules for 32 layered terrains takes over a minute
- **Input.** Terrains `t0` to `t31`, where a later one draws its edge over earlier ones, so a rule's middle accepts many terrains. Every rule has `symmetry: :rotate` and the default priority, and there are no borders. List these, and call `audit(rules)`:
  1. For each `ti` from `t1` on, the first 14 of `blob_shapes` in bench/samples.stet, with `.` as `ti`, and each `#`, the middle too, as all the earlier terrains (`t0|t1|t2` for `t3`). That's 434 rules.
  2. Then for each `ti` from `t0` on, a plain edge, outer corner and inner corner, with `.` as `ti` and each `#` as `!ti`. They're `* . * / # # # / * # *`, `* . * / . # # / * # #` and `. # # / # # # / # # #`. That's 96 rules.
- **Right answer.** The last three rules are unreachable and there are gaps, in a few seconds at most. The first part alone takes 0.25 seconds, the second 0.09, and both in the other order 1.9. README.md promises no limit for all rules, but says that 14,000 for 32 terrains take 0.1 seconds, and that a thousand for one middle terrain can take a second or two.
- **What it did.** It gave that answer after 79 seconds. With 16 terrains it took 1.3 seconds, with 24 it took 14, and with 40 (666 rules) 5 minutes. With 64 (1,074 rules) and a busier machine, I stopped it after 9 minutes. A limit of 0 gaps didn't help (81 seconds).
- **It isn't the bug above,** which needs tens of thousands of rules, most of them unreachable. Without the last three rules, none is unreachable, and it still took 61 seconds.
- **Other ways in.** The first part for 64 terrains, and then the second from `t1` on with only `t0` in the middle (1,071 rules), took 173 seconds. The first part for 100 terrains, and then a rule for each terrain among itself and earlier ones (1,486 rules), took 106 seconds to say "no gaps".

### Tried, with no other bug found
All of it went through built programs that import the package by `stet add`.
- The audit's time on 2,000 generated tile sets, of up to three families of edge shapes, with layers, categories, borders and missing rules. Of 1,500 with 8 to 32 terrains, the slowest took 10 seconds. Of 500 with 64 terrains, eight took over 20 seconds, and two of those led to the bug.
- 300 audits with 5 to 256 terrains, against sets in Python. Each of 114,601 printed gaps met no rule and was as wide as it could be, and each `hidden_by` was right. Pasting a complete list of gaps back as rules left no gaps, all 271 times.
- Sessions of strokes, resizes and copies of a map kept for undo, eight at once in tasks, in `cores.compute` and in `parallel`. They agreed with running one at a time. An audit of 256 terrains that was built to recurse deeply returned in each of those, too.
- The package built as JavaScript and as Wasm. Both gave the native build's tiles after strokes and resizes, and finished that deep audit, though much more slowly (37 seconds in Wasm, against 2).
- Whether variants repeat between cells at 13 offsets, between rows or between neighboring seeds. I saw no pattern.
- Loads and strokes with 200 patterns of up to 31 by 31, and with 3,584 rules that each accept 255 terrains in the middle. The slowest was 9 seconds, to load 1,024 by 1,024 cells of noise with the latter.
