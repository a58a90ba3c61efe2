fn rule(pattern: Str, priority: Int = 0, symmetry: Symmetry = :fixed) -> Rule {
  Rule { name: "a rule", pattern, tiles: [1], priority, symmetry }
}

test "rules are tried by priority, and then as they're listed" {
  priorities = [0, Int.max_value(), -3, 0, Int.min_value(), 7, 7]
  set = RuleSet(["a"], priorities.map(priority => rule("a", priority)))
  expect set.candidates.map(each => each.rule) == [1, 5, 6, 0, 3, 2, 4]
}

fn orientations(pattern: Str, symmetry: Symmetry) -> List<Orientation> {
  RuleSet(["a", "b"], [rule(pattern, symmetry: symmetry)]).candidates.map(each => each.orientation)
}

test "an orientation that repeats an earlier one is left out" {
  expect orientations("a", :rotate_and_mirror) == [:upright]
  expect orientations("b a b", :rotate_and_mirror) == [:upright, :turned_90]
  expect orientations("b a *", :mirror_x) == [:upright, :mirrored]
  expect orientations("b a *", :mirror_y) == [:upright]
  expect orientations("b b * / * a * / * * *", :rotate_and_mirror).size == 8
}

test "a bad rule is named" {
  expect RuleSet(["a"], [rule("a"), Rule { ..rule("a"), tiles: [] }]) fails BadRule {
    rule: 1,
    problem: :no_tiles,
    ..,
  }

  expect RuleSet(["a"], [rule("a"), rule("a a", 9)]) fails BadRule {
    rule: 1,
    problem: :bad_pattern(:no_middle),
    ..,
  }

  _ = RuleSet(["a"], [rule("a"), rule("b", 9)]) catch e {
    expect "{e}" == "rule \"a rule\": no terrain is named \"b\""
    return
  }

  expect false
}

test "terrains are numbered in the order of their names" {
  set = RuleSet(["water", "grass"], [])
  expect set.terrain("water") == 0 and set.terrain("grass") == 1 and set.terrain("lava") is none
}
