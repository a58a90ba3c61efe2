import terrain { BadBorder, Rule, RuleSet, audit }
import ./coast

test "a meeting that the borders rule out is no gap" {
  expect "{audit(coast.bordered(coast.rules()))}" == "no gaps"
  expect audit(coast.bordered(coast.without(["corner"]))).gaps.size == 4
}

test "two neighbors have to be able to touch, even at a corner" {
  rules = coast.changing("shore", shore => Rule {
    ..shore,
    pattern: "* water * / !grass sand !grass / * * *",
  })

  expect "{audit(coast.bordered(rules))}" == "no gaps"
  expect audit(coast.unbordered(rules)).gaps.any(gap => coast.names[gap.terrain] == "sand")

  // Illegal neighborhoods don't count as more gaps either.
  expect not audit(coast.bordered(rules), 0).has_more_gaps
}

test "with an empty list of borders, no border needs art" {
  expect "{audit(RuleSet(coast.names, coast.without(["shore", "corner"]), []))}" == "no gaps"
}

test "a border with an unknown terrain is refused, by name" {
  expect RuleSet(coast.names, coast.rules(), [("sand", "lava")]) fails BadBorder { name: "lava" }
  expect "{BadBorder { name: "lava" }}" == "a border names \"lava\", and no terrain has that name"
}
