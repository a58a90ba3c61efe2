// A cell and the eight around it, and what the three-by-three rules make of them.

import ./borders { Borders }
import ./cover { Neighbors }
import ./orientation { Offset, Orientation }
import ./pattern { Pattern }
import ./planes { Spot }
import ./rules { RuleSet }
import ./terrain_set { Terrain }

// The order of a Ring, which is clockwise from the top.
pub const around = [
  Offset { x: 0, y: -1 },
  Offset { x: 1, y: -1 },
  Offset { x: 1, y: 0 },
  Offset { x: 1, y: 1 },
  Offset { x: 0, y: 1 },
  Offset { x: -1, y: 1 },
  Offset { x: -1, y: 0 },
  Offset { x: -1, y: -1 },
]

// The other way around, for the cells of a square in reading order. The middle isn't in the ring.
pub const place_in_ring = [7, 0, 1, 6, -1, 2, 5, 4, 3]

// Returns where in the ring an orientation takes a neighbor.
pub fn turned_place(place: Int, orientation: Orientation) -> Size {
  require 0 <= place < 8
  claim result < 8 and around[result] == orientation.apply(around[place])

  ((if orientation.is_mirrored { 8 - place } else { place }) + 2 * orientation.quarter_turns) % 8
}

// The neighbors that touch each other: each one and the next, and each side and the next side.
const touching_neighbors: [(Size, Size); 12] = [
  (0, 1),
  (1, 2),
  (2, 3),
  (3, 4),
  (4, 5),
  (5, 6),
  (6, 7),
  (7, 0),
  (0, 2),
  (2, 4),
  (4, 6),
  (6, 0),
]

// A cell's terrain, and those of the eight around it.
pub data Neighborhood { center: Terrain, neighbors: Neighbors }

pub spec fn neighborhood_of(spot: Spot) -> Neighborhood {
  opaque

  claim result.center == spot.terrain()
    and every i in 0..8 { result.neighbors[i] == spot.sees(around[i]) }

  var neighbors = [u8(0); 8]
  for i in 0..8 {
    invariant every j in 0..i { neighbors[j] == spot.sees(around[j]) }

    neighbors[i] = spot.sees(around[i])
  }

  Neighborhood { center: spot.terrain(), neighbors }
}

pub spec fn Neighborhood.exists(self, rules: RuleSet) -> Bool {
  @center < rules.palette.count()
    and every terrain in @neighbors { terrain < rules.palette.count() }
}

// Every two of its cells that touch may touch, whether or not one is the middle.
pub spec fn Neighborhood.is_legal(self, borders: Borders) -> Bool {
  every i in 0..8 {
    borders.may_touch(@center, @neighbors[i]) and every j in 0..8 {
      if (around[i].x - around[j].x).abs() <= 1 and (around[i].y - around[j].y).abs() <= 1 {
        borders.may_touch(@neighbors[i], @neighbors[j])
      }
    }
  }
}

// Returns the places of two neighbors that touch, and may not.
pub fn Neighborhood.clash(self, borders: Borders) -> (Size, Size)? {
  for (i, j) in touching_neighbors {
    if not borders.may_touch(@neighbors[i], @neighbors[j]) { return (i, j) }
  }

  none
}

// Says whether a candidate fits in three by three, and matches a neighborhood.
pub spec fn Neighborhood.is_matched_by(self, pattern: Pattern) -> Bool {
  opaque

  pattern.is_within(1) and pattern.center.has(@center) and every need in pattern.neighbors {
    every i in 0..8 {
      if around[i] == need.at { need.accepts.has(@neighbors[i]) }
    }
  }
}

// None of the first `count` candidates matches it.
pub spec fn Neighborhood.gets_past(self, rules: RuleSet, count: Int) -> Bool {
  every i in 0..min(count, rules.candidates.size) {
    not @is_matched_by(rules.candidates[i].pattern)
  }
}

pub spec fn Neighborhood.is_uncovered(self, rules: RuleSet) -> Bool {
  @exists(rules) and every candidate in rules.candidates {
    rules.rules[candidate.rule].is_fallback or not @is_matched_by(candidate.pattern)
  }
}

// One of the rule's candidates is the first to match it.
pub spec fn Neighborhood.is_won_by(self, rules: RuleSet, rule: Int) -> Bool {
  @exists(rules) and any i, candidate in rules.candidates {
    candidate.rule == rule and @is_matched_by(candidate.pattern) and @gets_past(rules, i)
  }
}
