import random

test "the planes hold each cell, and what's beyond the edge" {
  (width, height) = each((1, 1), (59, 2), (60, 16), (61, 17), (64, 2), (65, 3), (130, 1), (122, 34))
  outside = each(Outside.nearest, Outside.terrain(2))
  var rng = random.new(1)
  cells = List.filled_by(width * height, _ => u8(rng.below(3)))
  frame = Frame { width, height, outside }
  planes = Planes(frame, cells, 3)

  for i, each_patch in planes.patches {
    place = Place { column: i % frame.columns(), band: i / frame.columns() }
    for r in 0..patch.padded_height {
      expect each_patch.pieces.sum(piece => piece.rows[r].count_ones()) == 64
      for x in -margin..patch.width + margin {
        expect each_patch.terrain_at(x, r - margin)
          == seen_at(frame, cells, place.left() + x, place.top() + r - margin)
      }
    }
  }
}

fn seen_at(frame: Frame, cells: [Terrain], x: Int, y: Int) -> Terrain {
  is_on_map = 0 <= x < frame.width and 0 <= y < frame.height
  if not is_on_map and frame.outside is :terrain(beyond) { return beyond }
  cells[y.clamp(0, frame.height - 1) * frame.width + x.clamp(0, frame.width - 1)]
}

test "a run of cells is read back, wherever it starts and ends among the patches" {
  var rng = random.new(1)
  cells = List.filled_by(130 * 17, _ => u8(rng.below(256)))
  planes = Planes(Frame { width: 130, height: 17, outside: :terrain(7) }, cells, 256)
  ends = [0, 1, 59, 60, 61, 119, 120, 121, 130]
  for y in [0, 15, 16] {
    for i, from in ends {
      for to in ends[i..] {
        var run = List.filled(to - from, u8(0))
        planes.read_run(from, y, edit run)
        expect run == cells[y * 130 + from..y * 130 + to]
      }
    }
  }
}

test "a patch can look any distance, on the map or beyond it" (seed: u64) {
  var rng = random.new(seed)
  (width, height) = ([1, 60, 61, 130][rng.below(4)], [1, 16, 17, 35][rng.below(4)])
  frame = Frame { width, height, outside: if rng.chance(0.5) { :nearest } else { :terrain(1) } }
  cells = List.filled_by(width * height, _ => u8(rng.below(3)))
  place = Place { column: rng.below(frame.columns()), band: rng.below(frame.bands()) }
  offset = Offset { x: rng.between(-130, 130), y: rng.between(-40, 40) }
  terrains = TerrainSet.only(u8(rng.below(3))).union(TerrainSet.only(u8(rng.below(3))))

  for r, row in Planes(frame, cells, 3).look_far(place, offset, terrains) {
    for k in 0..patch.width {
      seen = seen_at(frame, cells, place.left() + k + offset.x, place.top() + r + offset.y)
      expect ((row >> k) & 1 == 1) == terrains.has(seen)
    }
  }
}

test "only the last patches have cells that are off the map" {
  frame = Frame { width: 63, height: 17, outside: :nearest }
  expect frame.columns() == 2 and frame.bands() == 2
  expect frame.cells_on_map(Place { column: 0, band: 0 }).all(row => row == (1 << 60) - 1)
  expect frame.cells_on_map(Place { column: 1, band: 1 })[..2] == [0b111, 0]
}
