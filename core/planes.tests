import random

test "the planes hold each cell, and what's beyond the edge" {
  (width, height, reach) = each((1, 1, 1), (63, 2, 0), (64, 2, 2), (65, 3, 1), (130, 1, 64))
  outside = each(Outside.nearest, Outside.terrain(2))
  var rng = random.new(1)
  cells = List.filled_by(width * height, _ => u8(rng.below(3)))
  planes = Planes(width, height, cells, 3, outside, reach)

  for y in -reach..height + reach {
    for x in -reach..width + reach {
      is_on_map = 0 <= x < width and 0 <= y < height
      nearest = cells[y.clamp(0, height - 1) * width + x.clamp(0, width - 1)]
      expect planes.terrain_at(x, y) == if is_on_map or outside is :nearest { nearest } else { 2 }
    }
  }

  for block in planes.words.chunks(3) { expect block.sum(word => word.count_ones()) == 64 }
}

test "only the last block of a row has cells that are off the map" {
  planes = Planes(67, 1, List.filled(67, u8(0)), 1, :nearest, 1)
  expect planes.columns() == 2
  expect planes.cells_on_map(0) == u64.max_value() and planes.cells_on_map(1) == 0b111
}

test "filling a span gives the planes that building them would, margins and all" (seed: u64) {
  var rng = random.new(seed)
  width = [1, 63, 64, 65, 130][rng.below(5)]
  height = rng.between(1, 3)
  reach = rng.below(3)
  outside: Outside = if rng.chance(0.5) { :nearest } else { :terrain(1) }
  var cells = List.filled_by(width * height, _ => u8(rng.below(3)))
  var planes = Planes(width, height, cells, 3, outside, reach)

  for _ in 0..6 {
    from = if rng.chance(0.3) { 0 } else { rng.below(width) }
    to = if rng.chance(0.3) { width } else { rng.between(from + 1, width) }
    y = rng.below(height)
    terrain = u8(rng.below(3))
    planes.fill(Span { y, from, to }, terrain)
    cells[y * width + from..y * width + to].fill(terrain)
    expect planes.words == Planes(width, height, cells, 3, outside, reach).words
  }
}
