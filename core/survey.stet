// Finds the cells of a painted map that have no real art, and those that break the borders.

import ./neighborhood { Neighborhood }
import ./planes { Side }
import ./terrain_set { Terrain }
import ./tile_map { TileMap }

pub data Cell { x: Side, y: Side }

// A cell is bare if it has no tile, or a fallback's. It's stray if it may not touch one of its
// eight neighbors.
pub data Survey {
  bare_count: Size,
  stray_count: Size,
  strays: List<Cell>,  // In reading order, up to the limit.
  has_more_strays: Bool,
}

pub fn survey(map: TileMap, limit: Size) -> Survey {
  var bare_count = 0, stray_count = 0, strays = List<Cell>()
  visit_cells(map, (cell, hood, is_bare) => {
    if is_bare { bare_count += 1 }
    if hood.is_stray(map.legend.borders) {
      stray_count += 1
      if strays.size < limit { strays.push(cell) }
    }
  })

  Survey { bare_count, stray_count, strays, has_more_strays: stray_count > limit }
}

// Passes each cell to `visit` in reading order, with its neighborhood and whether it's bare.
inline fn visit_cells(map: TileMap, visit: fn(Cell, Neighborhood, Bool)) {
  if map.width() == 0 or map.height() == 0 { return }

  var above = padded_row(map, -1), level = padded_row(map, 0)
  for y in 0..map.height() {
    below = padded_row(map, y + 1)
    for x, tile in map.row(y) {
      (left, middle, right) = (x, x + 1, x + 2)
      hood = Neighborhood {
        center: level[middle],
        neighbors: [
          above[middle],
          above[right],
          level[right],
          below[right],
          below[middle],
          below[left],
          level[left],
          above[left],
        ],
      }

      visit(Cell { x, y }, hood, map.legend.is_bare(tile))
    }

    (above, level) = (level, below)
  }
}

// Returns what patterns see in a row, from one cell before the map to one after it.
fn padded_row(map: TileMap, y: Int) -> List<Terrain> {
  List.filled_by(map.width() + 2, at => map.seen_at(at - 1, y))
}
