import terrain { Rule, audit }
import ./coast

test "a meeting with no art is listed once for a side and once for a corner" {
  report = audit(coast.unbordered(coast.rules()), symmetry: :rotate)
  expect report.gaps.map(gap => (coast.names[gap.terrain], gap.symmetry))
    == [("grass", :rotate), ("grass", :rotate)]
  expect report.unreachable.is_empty() and not report.has_more_gaps
}

const missing_corners: [Str] = [
  "water !water * / !water sand !water / * !water *",
  "* !water water / !water sand !water / * !water *",
  "* !water * / !water sand !water / * !water water",
  "* !water * / !water sand !water / water !water *",
]

test "a missing corner is one gap, which counts once and is closed by one rotating rule" {
  rules = coast.without(["corner"])
  report = audit(coast.bordered(rules), each(1, 100), :rotate)
  expect report.gaps.size == 1 and not report.has_more_gaps

  gap = report.gaps[0]
  expect gap.symmetry == :rotate and missing_corners.has(gap.pattern)
  expect "{report}" == "gap (rotate): {gap.pattern}"

  pasted = Rule { name: "corner", pattern: gap.pattern, symmetry: gap.symmetry, tiles: [1] }
  expect "{audit(coast.bordered(rules + [pasted]))}" == "no gaps"
}

test "a gap stays fixed if a rule matches one of its turns" {
  rules = coast.changing("corner", corner => Rule { ..corner, symmetry: :fixed })
  report = audit(coast.bordered(rules), symmetry: :rotate)
  expect report.gaps.map(gap => gap.symmetry) == [:fixed, :fixed, :fixed]
  expect "{report}".count("gap: ") == 3
}

test "a mirror stands for only the corners that it reaches" {
  (symmetry, count) =
    each((terrain.Symmetry.mirror_x, 2), (:mirror_y, 2), (:mirror_xy, 1), (:rotate_and_mirror, 1))
  report = audit(coast.bordered(coast.without(["corner"])), symmetry: symmetry)
  expect report.gaps.map(gap => gap.symmetry) == List.filled(count, symmetry)
}
