// Finds the cells of a painted map that have no real art, and those that break the borders.

import arrays
import ./groups { Cell, Groups, Tally }
import ./neighborhood { Neighborhood, around }
import ./orientation { Symmetry }
import ./terrain_set { Terrain }
import ./tile_map { TileMap }

// Bare cells that have the same neighborhood, apart from how the survey's symmetry turns it.
// `pattern` is that of the first in reading order, and can be pasted into a new rule.
pub data BareGroup { count: Size, first: Cell, pattern: Text, is_legal: Bool }

// A cell is bare if it has no tile, or a fallback's. It's stray if it may not touch one of its
// eight neighbors. The lists stop at the limit, and the counts don't.
pub data Survey {
  bare_count: Size,
  stray_count: Size,
  groups: List<BareGroup>,  // The largest first, and ties in reading order.
  has_more_groups: Bool,
  strays: List<Cell>,  // In reading order.
  has_more_strays: Bool,
}

pub Survey is Shown {
  fn text(self) -> Text {
    (bare, stray) = (
      @bare_count.with_noun("bare cell", "bare cells"),
      @stray_count.with_noun("stray cell", "stray cells"),
    )
    var lines: List<Text> = ["{bare}, {stray}"]
    for group in @groups {
      cells = group.count.with_noun("cell", "cells")
      legality = if group.is_legal { "legal" } else { "illegal" }
      lines.push("bare: {cells} from {group.first}, {legality}: {group.pattern}")
    }

    if @has_more_groups {
      lines.push("there are more groups of bare cells, past the limit")
    }

    for cell in @strays { lines.push("stray: {cell}") }
    if @has_more_strays { lines.push("there are more stray cells, past the limit") }
    lines.join("\n")
  }
}

pub fn survey(map: TileMap, limit: Size, symmetry: Symmetry) -> Survey {
  var bare_count = 0, bare = Groups(symmetry), stray_count = 0, strays = List<Cell>()
  visit_cells(map, (cell, hood, is_bare) => {
    if is_bare {
      bare_count += 1
      bare.add(cell, hood)
    }

    if hood.is_stray(map.legend.borders) {
      stray_count += 1
      if strays.size < limit { strays.push(cell) }
    }
  })

  tallies = bare.largest_first()
  Survey {
    bare_count,
    stray_count,
    groups: tallies.first_items(limit).map(tally => describe(map, tally)),
    has_more_groups: tallies.size > limit,
    strays,
    has_more_strays: stray_count > limit,
  }
}

fn describe(map: TileMap, tally: Tally) -> BareGroup {
  Cell { x, y } = tally.first
  hood = Neighborhood {
    center: map.seen_at(x, y),
    neighbors: arrays.map(around, offset => map.seen_at(x + offset.x, y + offset.y)),
  }

  BareGroup {
    count: tally.count,
    first: tally.first,
    pattern: hood.pattern(map.legend.palette),
    is_legal: not hood.is_stray(map.legend.borders)
      and hood.clashing_side(map.legend.borders) is none,
  }
}

// Passes each cell to `visit` in reading order, with its neighborhood and whether it's bare.
inline fn visit_cells(map: TileMap, visit: fn(Cell, Neighborhood, Bool)) {
  if map.width() == 0 or map.height() == 0 { return }

  var above = padded_row(map, -1), level = padded_row(map, 0)
  for y in 0..map.height() {
    below = padded_row(map, y + 1)
    for x, tile in map.row(y) {
      (left, middle, right) = (x, x + 1, x + 2)
      hood = Neighborhood {
        center: level[middle],
        neighbors: [
          above[middle],
          above[right],
          level[right],
          below[right],
          below[middle],
          below[left],
          level[left],
          above[left],
        ],
      }

      visit(Cell { x, y }, hood, map.legend.is_bare(tile))
    }

    (above, level) = (level, below)
  }
}

// Returns what patterns see in a row, from one cell before the map to one after it.
fn padded_row(map: TileMap, y: Int) -> List<Terrain> {
  List.filled_by(map.width() + 2, at => map.seen_at(at - 1, y))
}
