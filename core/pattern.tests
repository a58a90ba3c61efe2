import random

fn parse(text: Str) -> Pattern { Pattern.parse(text, Palette(["a", "b", "c"])) }

test "a pattern lists the neighbors that matter" {
  expect parse("* b * / * a * / !c * a|b|c") == Pattern {
    center: TerrainSet.only(0),
    neighbors: [
      Need { at: Offset { x: 0, y: -1 }, accepts: TerrainSet.only(1) },
      Need { at: Offset { x: -1, y: 1 }, accepts: TerrainSet.only(0).union(TerrainSet.only(1)) },
    ],
  }
}

expect parse("\n  * b *\r\n  * a *\r\n\t* * *\n") == parse("b/a/*")
expect parse("b / \u{a0} / a /\u{b}/ *") == parse("b/a/*")
expect parse("") fails :no_middle
expect parse("a b") fails :no_middle
expect parse("a / b") fails :no_middle
expect parse("a b c / a / a b c") fails :uneven_rows
expect parse("a d c") fails :unknown_terrain("d")

// Returns a cell's text, in any of its forms, and what it accepts.
fn random_cell(edit rng: random.Rng) -> (Text, TerrainSet) {
  if rng.chance(0.3) { return ("*", TerrainSet.all(3)) }

  named = rng.sample([0, 1, 2], rng.between(1, 3))
  is_negated = rng.chance(0.5)
  var accepts = TerrainSet.empty()
  for terrain in 0..3 {
    if named.has(terrain) != is_negated { accepts.add(u8(terrain)) }
  }

  names = named.map(terrain => "{["a", "b", "c"][terrain]}").join("|")
  (if is_negated { "!{names}" } else { names }, accepts)
}

// Returns a pattern's text, with uneven spacing, and what it means.
fn random_pattern(edit rng: random.Rng, row_end: Str) -> (Text, Pattern) {
  (across, down) = (rng.below(3), rng.below(3))
  var text = "", pattern = Pattern { center: TerrainSet.empty(), neighbors: [] }
  for y in -down..=down {
    for x in -across..=across {
      (word, accepts) = random_cell(edit rng)
      text.add([" ", "   ", "\t"][rng.below(3)] + word)
      if x == 0 and y == 0 {
        pattern.center = accepts
      } else if accepts.size() < 3 {
        pattern.neighbors.push(Need { at: Offset { x, y }, accepts })
      }
    }

    text.add(row_end)
  }

  (text, pattern)
}

// After the slash, these are all of Unicode's line breaks.
test "a pattern is read as it looks, or else refused for a rare line break" (seed: u64) {
  var rng = random.new(seed)
  for row_end in ["/", " /\n", "\n", "\r\n", "\r", "\u{c}"] {
    (text, pattern) = random_pattern(edit rng, row_end)
    expect parse(text) == pattern
  }

  for row_end in ["\u{b}", "\u{85}", "\u{2028}", "\u{2029}"] {
    expect parse(random_pattern(edit rng, row_end).0) fails :unknown_terrain(_)
  }
}

fn reach(text: Str) -> Size { parse(text).reach() }

test reach {
  "a"                         => 0
  "* * a b *"                 => 1
  "b * a * *"                 => 2
  "* / * / * / a / * / * / b" => 3
}

test "a pattern is mirrored left to right, and then turned clockwise" {
  (orientation, expected) = each(
    (Orientation.upright, "b c * / * a * / * * *"),
    (Orientation.turned_90, "* * b / * a c / * * *"),
    (Orientation.turned_180, "* * * / * a * / * c b"),
    (Orientation.turned_270, "* * * / c a * / b * *"),
    (Orientation.mirrored, "* c b / * a * / * * *"),
    (Orientation.mirrored_90, "* * * / * a c / * * b"),
    (Orientation.mirrored_180, "* * * / * a * / b c *"),
    (Orientation.mirrored_270, "b * * / c a * / * * *"),
  )

  expect parse("b c * / * a * / * * *").oriented(orientation) == parse(expected)
}
