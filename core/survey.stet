// Finds the cells of a painted map that have no real art, and those that break the borders.

part proofs/survey

import ./groups { Cell, Groups, Tally }
import ./neighborhood { Neighborhood }
import ./orientation { Symmetry }
import ./planes { Side }
import ./square { around }
import ./terrain_set { Terrain }
import ./tile_map { TileMap }

// Bare cells that have the same neighborhood, apart from how the survey's symmetry turns it.
// `pattern` is that of the first in reading order, and can be pasted into a new rule.
pub data BareGroup { count: Size, first: Cell, pattern: Text, is_legal: Bool }

// A cell is bare if it has no tile, or a fallback's. It's stray if it may not touch one of its
// eight neighbors. The lists stop at the limit, and the counts don't.
pub data Survey {
  bare_count: Size,
  stray_count: Size,
  groups: List<BareGroup>,  // The largest first, and ties in reading order.
  has_more_groups: Bool,
  strays: List<Cell>,  // In reading order.
  has_more_strays: Bool,
}

pub Survey is Shown {
  fn text(self) -> Text {
    (bare, stray) = (
      @bare_count.with_noun("bare cell", "bare cells"),
      @stray_count.with_noun("stray cell", "stray cells"),
    )
    var lines: List<Text> = ["{bare}, {stray}"]
    for group in @groups {
      cells = group.count.with_noun("cell", "cells")
      legality = if group.is_legal { "legal" } else { "illegal" }
      lines.push("bare: {cells} from {group.first}, {legality}: {group.pattern}")
    }

    if @has_more_groups {
      lines.push("there are more groups of bare cells, past the limit")
    }

    for cell in @strays { lines.push("stray: {cell}") }
    if @has_more_strays { lines.push("there are more stray cells, past the limit") }
    lines.join("\n")
  }
}

// The cells of a map that come before this position, in reading order.
spec fn cells_before(width: Side, x: Side, y: Side) -> [Cell] {
  decreases (y, x)
  claim if x <= width {
    every cell: Cell {
      result.has(cell) == (cell.x < width and cell.is_before(Cell { x, y }))
    }
  }

  claim if width == 0 and x == 0 { result.is_empty() }

  if x > 0 {
    cells_before(width, x - 1, y) + [Cell { x: x - 1, y }]
  } else if y > 0 {
    cells_before(width, width, y - 1)
  } else {
    []
  }
}

spec fn bare_among(cells: [Cell], map: TileMap) -> [Cell] {
  cells.filter(cell => map.is_bare(cell.x, cell.y))
}

spec fn strays_among(cells: [Cell], map: TileMap) -> [Cell] {
  cells.filter(cell => map.is_stray(cell.x, cell.y))
}

spec data Tallies { list: List<Tally> }

spec fn BareGroup.describes(self, tally: Tally, map: TileMap) -> Bool {
  hood = tally.first.neighborhood(map)
  @count == tally.count
    and @first == tally.first
    and @is_legal == hood.is_legal(map.rules().borders)
    and (hood.pattern(map.legend.palette) returns _
      and hood.pattern(map.legend.palette) == @pattern)
}

// The groups are the first of the tallies, up to the limit.
spec fn Survey.lists(self, tallies: [Tally], map: TileMap, limit: Int) -> Bool {
  @groups.size == min(tallies.size, limit)
    and @has_more_groups == (tallies.size > limit)
    and every i, group in @groups { group.describes(tallies[i], map) }
}

pub fn survey(map: TileMap, limit: Size, symmetry: Symmetry) -> Survey {
  spec cells = cells_before(map.width(), 0, map.height())
  spec all_bare = bare_among(cells, map)
  spec all_strays = strays_among(cells, map)

  claim result.bare_count == all_bare.size and result.stray_count == all_strays.size
  claim result.strays == all_strays[..min(all_strays.size, limit)]
    and result.has_more_strays == (all_strays.size > limit)

  // Rule 8. Each bare cell is counted in exactly one group, and the limit keeps the largest.
  claim any all: Tallies {
    groups.are_tallied(all.list, all_bare, map, symmetry) and result.lists(all.list, map, limit)
  }

  found = find(map, limit, symmetry)
  tallies = found.bare.largest_first()
  Survey {
    bare_count: found.bare_count,
    stray_count: found.stray_count,
    groups: tallies.first_items(limit).map(tally => describe(map, tally)),
    has_more_groups: tallies.size > limit,
    strays: found.strays,
    has_more_strays: found.stray_count > limit,
  }
}

data Findings { bare: Groups, bare_count: Size = 0, strays: List<Cell> = [], stray_count: Size = 0 }

// Looks at each cell in reading order, reading each row of terrains once.
fn find(map: TileMap, limit: Size, symmetry: Symmetry) -> Findings {
  claim result.are_of(cells_before(map.width(), 0, map.height()), map, limit, symmetry)

  var found = Findings { bare: Groups(proof_only(map), symmetry) }
  if map.width() == 0 or map.height() == 0 { return found }

  var above = padded_row(map, -1), level = padded_row(map, 0)
  for y in 0..map.height() {
    invariant found.are_of(cells_before(map.width(), 0, y), map, limit, symmetry)
    invariant is_padded_row(above, map, y - 1) and is_padded_row(level, map, y)

    below = padded_row(map, y + 1)
    for x, tile in map.row(y) {
      invariant found.are_of(cells_before(map.width(), x, y), map, limit, symmetry)

      (cell, hood) = (Cell { x, y }, neighborhood_in(above, level, below, x + 1))
      proof is_the_cells_own(hood, cell, map)
      if map.legend.is_bare(tile) {
        found.bare_count += 1
        found.bare.add(cell, hood)
      }

      if hood.is_stray(map.legend.borders) {
        found.stray_count += 1
        if found.strays.size < limit { found.strays.push(cell) }
      }
    }

    (above, level) = (level, below)
  }

  found
}

inline fn neighborhood_in(
  above: [Terrain],
  level: [Terrain],
  below: [Terrain],
  at: Size,
) -> Neighborhood {
  (left, right) = (at - 1, at + 1)
  neighbors = [
    above[at],
    above[right],
    level[right],
    below[right],
    below[at],
    below[left],
    level[left],
    above[left],
  ]
  Neighborhood { center: level[at], neighbors }
}

// Returns what patterns see in a row, from one cell before the map to one after it.
fn padded_row(map: TileMap, y: Int) -> List<Terrain> {
  claim is_padded_row(result, map, y)

  List.filled_by(map.width() + 2, at => map.seen_at(at - 1, y))
}

fn describe(map: TileMap, tally: Tally) -> BareGroup {
  claim result.describes(tally, map)

  Cell { x, y } = tally.first
  var hood = Neighborhood { center: map.seen_at(x, y), neighbors: [0; 8] }
  for i, offset in around { hood.neighbors[i] = map.seen_at(x + offset.x, y + offset.y) }

  proof is_the_cells_own(hood, tally.first, map)
  BareGroup {
    count: tally.count,
    first: tally.first,
    pattern: hood.pattern(map.legend.palette),
    is_legal: hood.keeps_to(map.legend.borders),
  }
}
