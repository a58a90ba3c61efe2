import random
import ./planes { Outside }

fn grass(width: Int, height: Int) -> Planes {
  Planes(Frame { width, height, outside: :nearest }, List.filled(width * height, u8(0)), 2)
}

// Returns the band, the column and the number of cells of each region near one painted cell.
fn near(x: Int, y: Int, reach: Size) -> List<(Int, Int, Int)> {
  var map = grass(130, 20)
  paint(edit map, [Dab.cell(1, x, y)], reach).map(region => {
    (region.place.band, region.place.column, region.cells.sum(row => row.count_ones()))
  })
}

test near {
  60, 1, 0  => [(0, 1, 1)]
  58, 0, 1  => [(0, 0, 6)]
  59, 0, 1  => [(0, 0, 4), (0, 1, 2)]
  60, 16, 1 => [(0, 0, 1), (0, 1, 2), (1, 0, 2), (1, 1, 4)]
  129, 1, 2 => [(0, 2, 12)]
  57, 5, 3  => [(0, 0, 960), (0, 1, 960)]
}

test "a diagonal stroke doesn't touch its whole bounding box" {
  diagonal = List.filled_by(4096, i => Dab.cell(1, i, i))
  touched = touches(Frame { width: 4096, height: 4096, outside: :nearest }, diagonal, 1)
  expect Set.of(touched.map(touch => touch.patch)).size < 256 + 69 * 2
}

test "painting gives the planes that building them would, margins and all" (seed: u64) {
  var rng = random.new(seed)
  (width, height) = ([1, 59, 60, 61, 130][rng.below(5)], [1, 2, 3, 17][rng.below(4)])
  outside: Outside = if rng.chance(0.5) { :nearest } else { :terrain(1) }
  frame = Frame { width, height, outside }
  var cells = List.filled_by(width * height, _ => u8(rng.below(3)))
  var painted = Planes(frame, cells, 3)

  for _ in 0..6 {
    from = if rng.chance(0.3) { 0 } else { rng.below(width) }
    to = if rng.chance(0.3) { width } else { rng.between(from + 1, width) }
    (y, terrain) = (rng.below(height), u8(rng.below(3)))
    _ = paint(edit painted, [Dab.rectangle(terrain, from, y, to - from, 1)], rng.below(4))
    cells[y * width + from..y * width + to].fill(terrain)

    built = Planes(frame, cells, 3)
    for i in 0..frame.columns() * frame.bands() {
      place = Place { column: i % frame.columns(), band: i / frame.columns() }
      expect painted.patch_at(place).pieces.sorted_by(piece => piece.terrain)
        == built.patch_at(place).pieces.sorted_by(piece => piece.terrain)
    }
  }
}
