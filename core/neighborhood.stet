// A cell and the eight around it, and what the three-by-three rules make of them.

import ./borders { Borders }
import ./palette { Palette }
import ./pattern { Pattern }
import ./planes { Spot }
import ./rules { RuleSet }
import ./square { are_near, are_touching, around }
import ./terrain_set { Terrain }

// The terrains of a cell's eight neighbors.
pub type Neighbors = [Terrain; 8]

// A cell's terrain, and those of the eight around it.
pub data Neighborhood { center: Terrain, neighbors: Neighbors }

pub spec fn neighborhood_of(spot: Spot) -> Neighborhood {
  opaque

  claim result.center == spot.terrain()
    and every i in 0..8 { result.neighbors[i] == spot.sees(around[i]) }

  var neighbors = [u8(0); 8]
  for i in 0..8 {
    invariant every j in 0..i { neighbors[j] == spot.sees(around[j]) }

    neighbors[i] = spot.sees(around[i])
  }

  Neighborhood { center: spot.terrain(), neighbors }
}

pub fn Neighborhood.row_by_row(self) -> [Terrain; 9] {
  claim Neighborhood.from_rows(result) == self

  square.row_by_row(@center, @neighbors)
}

pub fn Neighborhood.from_rows(cells: [Terrain; 9]) -> Neighborhood {
  var neighbors = [u8(0); 8]
  for place, at in around { neighbors[place] = cells[square.index_of(at)] }
  Neighborhood { center: cells[square.middle_index], neighbors }
}

// Writes the pattern that matches just this neighborhood.
pub fn Neighborhood.pattern(self, palette: Palette) -> Text {
  square.pattern_text(@row_by_row(), terrain => palette.name(terrain))
}

pub spec fn Neighborhood.exists(self, rules: RuleSet) -> Bool {
  @center < rules.palette.count()
    and every terrain in @neighbors { terrain < rules.palette.count() }
}

// Every two of its cells that touch may touch, whether or not one is the middle.
pub spec fn Neighborhood.is_legal(self, borders: Borders) -> Bool {
  opaque

  every i in 0..8 {
    borders.may_touch(@center, @neighbors[i]) and every j in 0..8 {
      if are_near(around[i], around[j]) { borders.may_touch(@neighbors[i], @neighbors[j]) }
    }
  }
}

pub fn Neighborhood.keeps_to(self, borders: Borders) -> Bool {
  claim result == @is_legal(borders)

  not @is_stray(borders) and @clashing_side(borders) is none
}

// The middle may not touch one of its neighbors.
pub fn Neighborhood.is_stray(self, borders: Borders) -> Bool {
  @neighbors.any(terrain => not borders.may_touch(@center, terrain))
}

// Returns the place of a neighbor that touches another, and may not. One of any two is at a side.
pub fn Neighborhood.clashing_side(self, borders: Borders) -> Size? {
  claim if result is some(side) {
    side < 8 and not @is_legal(borders)
  } else {
    @is_legal(borders) == every terrain in @neighbors { borders.may_touch(@center, terrain) }
  }

  for side in [0, 2, 4, 6] {
    for other, terrain in @neighbors {
      if are_touching(side, other) and not borders.may_touch(@neighbors[side], terrain) {
        return side
      }
    }
  }

  none
}

// Says whether a candidate fits in three by three, and matches a neighborhood.
pub spec fn Neighborhood.is_matched_by(self, pattern: Pattern) -> Bool {
  opaque

  pattern.is_within(1) and pattern.center.has(@center) and every need in pattern.neighbors {
    every i in 0..8 {
      if around[i] == need.at { need.accepts.has(@neighbors[i]) }
    }
  }
}

// None of the first `count` candidates matches it.
pub spec fn Neighborhood.gets_past(self, rules: RuleSet, count: Int) -> Bool {
  every i in 0..min(count, rules.candidates.size) {
    not @is_matched_by(rules.candidates[i].pattern)
  }
}

pub spec fn Neighborhood.is_uncovered(self, rules: RuleSet) -> Bool {
  opaque

  @exists(rules) and every candidate in rules.candidates {
    rules.rules[candidate.rule].is_fallback or not @is_matched_by(candidate.pattern)
  }
}

// One of the rule's candidates is the first to match it.
pub spec fn Neighborhood.is_won_by(self, rules: RuleSet, rule: Int) -> Bool {
  @exists(rules) and any i, candidate in rules.candidates {
    candidate.rule == rule and @is_matched_by(candidate.pattern) and @gets_past(rules, i)
  }
}
