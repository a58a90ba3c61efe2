fn near(x: Side, y: Side, reach: Size) -> List<(Int, Int)> {
  blocks_near([Span { y, from: x, to: x + 1 }], reach, 130, 3).map(block => (block.y, block.column))
}

test near {
  64, 1, 0  => [(1, 1)]
  62, 0, 1  => [(0, 0), (1, 0)]
  63, 0, 1  => [(0, 0), (0, 1), (1, 0), (1, 1)]
  64, 2, 1  => [(1, 0), (1, 1), (2, 0), (2, 1)]
  129, 1, 1 => [(0, 2), (1, 2), (2, 2)]
}

test "a diagonal stroke doesn't dirty its bounding box" {
  diagonal = List.filled_by(4096, i => Span { y: i, from: i, to: i + 1 })
  expect blocks_near(diagonal, 1, 4096, 4096).size < 4096 + 64 * 4
}
