fn four() -> Palette { Palette(["grass", "water", "cliff", "sand"]) }

fn accepted(word: Str) -> List<Terrain> { four().parse_set(word).list() }

test accepted {
  "*"            => [0, 1, 2, 3]
  "water"        => [1]
  "sand|grass"   => [0, 3]
  "!water"       => [0, 2, 3]
  "!water|cliff" => [0, 3]
}

expect accepted("lava") fails UnknownName { name: "lava" }
expect accepted("water|") fails UnknownName { name: "" }
expect accepted("!!water") fails UnknownName { name: "!water" }

test "a set reads back as it was written" {
  var set = TerrainSet.empty()
  for terrain in 0..4 {
    if each(false, true) { set.add(u8(terrain)) }
  }

  expect four().parse_set(four().set_text(set)) == set
}

test "a set is written in its shorter form" {
  word = each("*", "cliff", "!cliff", "grass|sand")
  expect four().set_text(four().parse_set(word)) == word
}

test "a name has to be usable in a pattern" {
  name = each("", "deep water", "a\nb", "*", "!a", "a|b", "a/b")
  expect Palette(["grass", name]) fails :bad_name(_)
}

// A pattern skips a row that has only these, so a terrain of that name would be silently dropped.
test "a name can't be only blanks, even if they aren't ASCII spaces" {
  expect Palette(["grass", each("\u{a0}", "\u{b}", "\u{3000}\u{a0}")]) fails :bad_name(_)
}

expect Palette(["grass", "water", "grass"]) fails :repeated_name("grass")

test "there are from 1 to 256 terrains" {
  names = List.filled_by(257, i => "t{i}")
  borrowed = names.map(name => name[..])
  expect Palette(borrowed[..0]) fails :wrong_count(0)
  expect Palette(borrowed[..256]).find("t255") == 255
  expect Palette(borrowed) fails :wrong_count(257)
}
