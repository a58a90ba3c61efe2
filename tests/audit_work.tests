// The audit's work. These tests set no time limit, so each is held to the steps that any test gets.

import terrain { Rule, audit }
import ../bench/samples

// Makes a rule from each shape for each terrain but the first, which is in the middle. In a shape,
// `#` is that first terrain and `.` is the other.
fn for_each_other(terrain_count: Int, shapes: [Str]) -> List<Rule> {
  shapes.flat_map(shape => List.filled_by(terrain_count - 1, i => Rule {
    name: "by t{i + 1}",
    pattern: shape.replace("#", "t0").replace(".", "t{i + 1}"),
    tiles: [1],
    symmetry: :rotate,
  }))
}

test "a few special tiles for each of 64 terrains don't stall the audit of the usual 47" {
  special = ["* * . / * # * / . * *", "* . * / * # * / * . *", "* . * / * # . / * * *"]
  rules = for_each_other(64, special) + samples.blob_of("t0")
  report = audit(samples.rule_set(64, rules))
  expect report.gaps.map(gap => gap.pattern)
    == List.filled_by(63, i => "* * * / * t{i + 1} * / * * *")
  expect report.unreachable.is_empty() and not report.has_more_gaps
}
