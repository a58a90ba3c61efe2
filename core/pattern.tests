fn parse(text: Str) -> Pattern { Pattern.parse(text, Palette(["a", "b", "c"])) }

test "a pattern lists the neighbors that matter" {
  expect parse("* b * / * a * / !c * a|b|c") == Pattern {
    center: TerrainSet.only(0),
    neighbors: [
      Need { at: Offset { x: 0, y: -1 }, accepts: TerrainSet.only(1) },
      Need { at: Offset { x: -1, y: 1 }, accepts: TerrainSet.only(0).union(TerrainSet.only(1)) },
    ],
  }
}

expect parse("\n  * b *\r\n  * a *\r\n\t* * *\n") == parse("b/a/*")
expect parse("b / \u{a0} / a /\u{b}/ *") == parse("b/a/*")
expect parse("") fails :no_middle
expect parse("a b") fails :no_middle
expect parse("a / b") fails :no_middle
expect parse("a b c / a / a b c") fails :uneven_rows
expect parse("a d c") fails :unknown_terrain("d")

fn reach(text: Str) -> Size { parse(text).reach() }

test reach {
  "a"                         => 0
  "* * a b *"                 => 1
  "b * a * *"                 => 2
  "* / * / * / a / * / * / b" => 3
}

test "a pattern is mirrored left to right, and then turned clockwise" {
  (orientation, expected) = each(
    (Orientation.upright, "b c * / * a * / * * *"),
    (Orientation.turned_90, "* * b / * a c / * * *"),
    (Orientation.turned_180, "* * * / * a * / * c b"),
    (Orientation.turned_270, "* * * / c a * / b * *"),
    (Orientation.mirrored, "* c b / * a * / * * *"),
    (Orientation.mirrored_90, "* * * / * a c / * * b"),
    (Orientation.mirrored_180, "* * * / * a * / b c *"),
    (Orientation.mirrored_270, "b * * / c a * / * * *"),
  )

  expect parse("b c * / * a * / * * *").oriented(orientation) == parse(expected)
}
