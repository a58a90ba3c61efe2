// Returns the terrains that each of a, b and c may touch.
fn touching(list: [Border]?) -> List<List<Terrain>> {
  Borders(list, Palette(["a", "b", "c"])).touching.map(set => set.list())
}

test "with no list everything may touch, and with an empty one no two different terrains may" {
  expect touching(none) == [[0, 1, 2], [0, 1, 2], [0, 1, 2]]
  expect touching([]) == [[0], [1], [2]]
}

test "order and repeats don't matter, and a terrain may always touch itself" {
  expect touching([("a", "b"), ("b", "c")]) == [[0, 1], [0, 1, 2], [1, 2]]
  expect touching([("c", "b"), ("b", "a"), ("a", "b"), ("c", "c")]) == [[0, 1], [0, 1, 2], [1, 2]]
}

test "the first unknown name is refused" {
  expect touching([("a", "b"), ("b", "lava"), ("ice", "a")]) fails BadBorder { name: "lava" }
  expect touching([("ice", "lava")]) fails BadBorder { name: "ice" }

  // A border has plain names, and not the cells of a pattern.
  expect touching([("a", each("*", "b|c", "!b", ""))]) fails BadBorder { .. }
}
