// A cell and the eight around it, and what the three-by-three rules make of them.

import ./borders { Borders }
import ./cover { Neighbors }
import ./orientation { Offset, Orientation }
import ./palette { Palette }
import ./pattern { Pattern }
import ./planes { Spot }
import ./rules { RuleSet }
import ./terrain_set { Terrain }

// The order of a Ring, which is clockwise from the top.
pub const around = [
  Offset { x: 0, y: -1 },
  Offset { x: 1, y: -1 },
  Offset { x: 1, y: 0 },
  Offset { x: 1, y: 1 },
  Offset { x: 0, y: 1 },
  Offset { x: -1, y: 1 },
  Offset { x: -1, y: 0 },
  Offset { x: -1, y: -1 },
]

// The other way around, for the cells of a square in reading order. The middle isn't in the ring.
pub const place_in_ring = [7, 0, 1, 6, -1, 2, 5, 4, 3]

pub const corners_first = [1, 3, 5, 7, 0, 2, 4, 6]

// Returns where in the ring an orientation takes a neighbor.
pub fn turned_place(place: Int, orientation: Orientation) -> Size {
  require 0 <= place < 8
  claim result < 8 and around[result] == orientation.apply(around[place])

  ((if orientation.is_mirrored { 8 - place } else { place }) + 2 * orientation.quarter_turns) % 8
}

// A neighbor touches the next one each way, and a side touches the next sides too.
pub fn are_touching(place: Int, other: Int) -> Bool {
  require 0 <= place < 8, 0 <= other < 8
  claim result == (place != other and are_near(around[place], around[other]))

  steps = (other + 8 - place) % 8
  steps is 1 | 7 or (place % 2 == 0 and steps is 2 | 6)
}

pub spec fn are_near(a: Offset, b: Offset) -> Bool {
  (a.x - b.x).abs() <= 1 and (a.y - b.y).abs() <= 1
}

// A cell's terrain, and those of the eight around it.
pub data Neighborhood { center: Terrain, neighbors: Neighbors }

pub spec fn neighborhood_of(spot: Spot) -> Neighborhood {
  opaque

  claim result.center == spot.terrain()
    and every i in 0..8 { result.neighbors[i] == spot.sees(around[i]) }

  var neighbors = [u8(0); 8]
  for i in 0..8 {
    invariant every j in 0..i { neighbors[j] == spot.sees(around[j]) }

    neighbors[i] = spot.sees(around[i])
  }

  Neighborhood { center: spot.terrain(), neighbors }
}

pub fn Neighborhood.row_by_row(self) -> [Terrain; 9] {
  var cells = [@center; 9]
  for i, offset in around { cells[4 + 3 * offset.y + offset.x] = @neighbors[i] }
  cells
}

// Writes the pattern that matches just this neighborhood.
pub fn Neighborhood.pattern(self, palette: Palette) -> Text {
  cells = @row_by_row()
  cells.chunks(3).map(row => row.map(terrain => palette.name(terrain)).join(" ")).join(" / ")
}

pub spec fn Neighborhood.exists(self, rules: RuleSet) -> Bool {
  @center < rules.palette.count()
    and every terrain in @neighbors { terrain < rules.palette.count() }
}

// Every two of its cells that touch may touch, whether or not one is the middle.
pub spec fn Neighborhood.is_legal(self, borders: Borders) -> Bool {
  opaque

  every i in 0..8 {
    borders.may_touch(@center, @neighbors[i]) and every j in 0..8 {
      if are_near(around[i], around[j]) { borders.may_touch(@neighbors[i], @neighbors[j]) }
    }
  }
}

// The middle may not touch one of its neighbors.
pub fn Neighborhood.is_stray(self, borders: Borders) -> Bool {
  @neighbors.any(terrain => not borders.may_touch(@center, terrain))
}

// Returns the place of a neighbor that touches another, and may not. One of any two is at a side.
pub fn Neighborhood.clashing_side(self, borders: Borders) -> Size? {
  claim if result is some(side) {
    side < 8 and not @is_legal(borders)
  } else {
    @is_legal(borders) == every terrain in @neighbors { borders.may_touch(@center, terrain) }
  }

  for side in [0, 2, 4, 6] {
    for other, terrain in @neighbors {
      if are_touching(side, other) and not borders.may_touch(@neighbors[side], terrain) {
        return side
      }
    }
  }

  none
}

// Says whether a candidate fits in three by three, and matches a neighborhood.
pub spec fn Neighborhood.is_matched_by(self, pattern: Pattern) -> Bool {
  opaque

  pattern.is_within(1) and pattern.center.has(@center) and every need in pattern.neighbors {
    every i in 0..8 {
      if around[i] == need.at { need.accepts.has(@neighbors[i]) }
    }
  }
}

// None of the first `count` candidates matches it.
pub spec fn Neighborhood.gets_past(self, rules: RuleSet, count: Int) -> Bool {
  every i in 0..min(count, rules.candidates.size) {
    not @is_matched_by(rules.candidates[i].pattern)
  }
}

pub spec fn Neighborhood.is_uncovered(self, rules: RuleSet) -> Bool {
  opaque

  @exists(rules) and every candidate in rules.candidates {
    rules.rules[candidate.rule].is_fallback or not @is_matched_by(candidate.pattern)
  }
}

// One of the rule's candidates is the first to match it.
pub spec fn Neighborhood.is_won_by(self, rules: RuleSet, rule: Int) -> Bool {
  @exists(rules) and any i, candidate in rules.candidates {
    candidate.rule == rule and @is_matched_by(candidate.pattern) and @gets_past(rules, i)
  }
}
