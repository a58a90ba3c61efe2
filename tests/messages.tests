import terrain { BadBorder, BadRule, Border, Rule, RuleSet, TileMap }

fn refusal(names: [Str], pattern: Str, tiles: [u32], cells: [u8]) -> Text {
  rules = RuleSet(names, [Rule { name: "shore", pattern, tiles: copy tiles }]) catch e {
    return "{e}"
  }

  _ = TileMap(rules, 1, 1, cells) catch e { return "{e}" }
  "accepted"
}

test "a refusal says what's wrong" {
  expect refusal(["a"], "a", [1], [0]) == "accepted"
  expect refusal([], "a", [1], [0]) == "there are 0 terrains, and there have to be from 1 to 256"
  expect refusal(["a", "a"], "a", [1], [0]) == "two terrains are named \"a\""
  expect refusal(["a b"], "a", [1], [0])
    .starts_with("the terrain name \"a b\" is empty, or has a space")
  expect refusal(["a"], "a", [], [0]) == "rule \"shore\": it has no tiles"
  expect refusal(["a"], "a / a a", [1], [0]).ends_with("rows have different lengths")
  expect refusal(["a"], "a a", [1], [0]).ends_with("so that it has a middle")
  expect refusal(["a"], "a", [1], [0, 0]) == "2 cells isn't the map's width times its height"
  expect refusal(["a"], "a", [1], [4]) == "the rules have no terrain number 4"
}

test "a refusal names a fallback that comes too early" {
  sea = Rule { name: "sea", pattern: "a", tiles: [1] }
  _ = RuleSet(["a"], [Rule { ..sea, name: "todo", is_fallback: true }, sea]) catch e {
    expect "{e}" == "rule \"todo\": a fallback has to be tried after every ordinary rule"
    return
  }

  expect false
}

test "a rule set is refused for its names, then a rule, then a fallback and then a border" {
  borders: List<Border> = [("a", "lava")]
  var rules: List<Rule> = [
    Rule { name: "todo", pattern: "*", tiles: [1], is_fallback: true },
    Rule { name: "edge", pattern: "a a", tiles: [] },
  ]

  expect RuleSet(["a", "a"], rules, borders) fails :repeated_name("a")
  expect RuleSet(["a", "b"], rules, borders) fails BadRule { name: "edge", problem: :no_tiles, .. }

  rules[1].tiles = [1]
  expect RuleSet(["a", "b"], rules, borders) fails BadRule {
    name: "edge",
    problem: :bad_pattern(:no_middle),
    ..,
  }

  rules[1].pattern = "a"
  expect RuleSet(["a", "b"], rules, borders) fails BadRule {
    name: "todo",
    problem: :early_fallback,
    ..,
  }

  rules[0].is_fallback = false
  expect RuleSet(["a", "b"], rules, borders) fails BadBorder { name: "lava" }
}

fn resize_refusal(fill: u8, left: Int, top: Int) -> Text {
  var map = TileMap(RuleSet(["a"], []), 1, 1, [0])
  map.resize(fill, left, top) catch e { return "{e}" }
  "accepted"
}

test "a resize's refusal says what's wrong" {
  expect resize_refusal(0, -1, -1) == "accepted"
  expect resize_refusal(4, 0, 0) == "the rules have no terrain number 4"
  expect resize_refusal(0, -2, 0) == "the new width would be negative"
  expect resize_refusal(0, 0, -2) == "the new height would be negative"
  expect resize_refusal(0, 1 << 31, 0) == "the new width would be 2^31 cells or more"
  expect resize_refusal(0, 0, 1 << 31) == "the new height would be 2^31 cells or more"
  expect resize_refusal(0, 1 << 20, 1 << 20)
    == "the new size would be over 268,435,456 cells, and over the present size"
}
