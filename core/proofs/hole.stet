// Why a ring that's apart from the rules' rings is a real gap, however it's turned.

part of hole

// The rings cover what the ordinary candidates do, around one terrain.
pub spec fn cover_like_ordinary<n>(rings: [Ring<n>], center: Terrain, rules: RuleSet) -> Bool {
  opaque

  every neighbors: Neighbors {
    hood = Neighborhood { center, neighbors }
    is_covered(rings, neighbors) == (hood.exists(rules) and not hood.is_uncovered(rules))
  }
}

spec fn is_gap<n>(
  ring: Ring<n>,
  example: Neighbors,
  rings: [Ring<n>],
  anything: TerrainSet,
) -> Bool {
  ring.allows(example)
    and (every i in 0..8 {
      every t: Terrain {
        if ring.has(i, t) { anything.has(t) }
      }
    })
    and every other in rings { ring.is_apart_from(other) }
}

spec fn allows_turned<n>(ring: Ring<n>, turn: Orientation, neighbors: Neighbors) -> Bool {
  every i in 0..8 { ring.has(i, neighbors[turned_place(i, turn)]) }
}

proof fn turning_reaches_every_place(turn: Orientation) {
  claim every place in 0..8 {
    any i in 0..8 { turned_place(i, turn) == place }
  }
}

// None of the rings has anything that's in any of the symmetry's orientations of this one.
spec fn is_clear<n>(ring: Ring<n>, rings: [Ring<n>], symmetry: Symmetry) -> Bool {
  every turn: Orientation {
    if symmetry.allows(turn) { is_clear_turned(ring, rings, turn) }
  }
}

spec fn is_clear_turned<n>(ring: Ring<n>, rings: [Ring<n>], turn: Orientation) -> Bool {
  opaque

  every neighbors: Neighbors {
    not (allows_turned(ring, turn, neighbors) and is_covered(rings, neighbors))
  }
}

proof fn upright_is_clear<n>(ring: Ring<n>, rings: [Ring<n>]) {
  require every other in rings { ring.is_apart_from(other) }
  claim is_clear_turned(ring, rings, :upright)
}

spec fn are_forms<n>(forms: [Ring<n>], ring: Ring<n>, symmetry: Symmetry) -> Bool {
  opaque

  every neighbors: Neighbors {
    is_covered(forms, neighbors) == any turn: Orientation {
      symmetry.allows(turn) and allows_turned(ring, turn, neighbors)
    }
  }
}

spec fn Hole.is_like<n>(self, ring: Ring<n>) -> Bool {
  every i in 0..8 {
    every t: Terrain { @sets[i].has(t) == ring.has(i, t) }
  }
}

pub proof fn hole_is_uncovered<n>(
  hole: Hole,
  ring: Ring<n>,
  rings: [Ring<n>],
  rules: RuleSet,
  symmetry: Symmetry,
) {
  require hole.center < rules.palette.count(), cover_like_ordinary(rings, hole.center, rules)
  require hole.is_like(ring), every other in rings { ring.is_apart_from(other) }
  require every i in 0..8 {
    every t: Terrain {
      if ring.has(i, t) { t < rules.palette.count() }
    }
  }

  require hole.symmetry == if is_clear(ring, rings, symmetry) { symmetry } else { :fixed }
  claim hole.symmetry == if hole.can_carry(symmetry, rules) { symmetry } else { :fixed }
  claim every hood: Neighborhood {
    if hole.stands_for(hood) { hood.is_uncovered(rules) }
  }

  prove every turn: Orientation {
    every hood: Neighborhood {
      if hole.has_turned(turn, hood) {
        allows_turned(ring, turn, hood.neighbors)
          and hood.is_uncovered(rules) == not is_covered(rings, hood.neighbors)
      }
    }
  } by {
    turning_reaches_every_place(turn)
    prove if hole.has_turned(turn, hood) { hood.exists(rules) }
  }

  prove every turn: Orientation {
    every neighbors: Neighbors {
      if allows_turned(ring, turn, neighbors) {
        hole.has_turned(turn, Neighborhood { center: hole.center, neighbors })
      }
    }
  }

  prove hole.can_carry(symmetry, rules) == is_clear(ring, rings, symmetry)

  upright_is_clear(ring, rings)
}

pub proof fn forms_stand_for_hole<n>(hole: Hole, gap: Ring<n>, forms: [Ring<n>]) {
  require hole.is_like(gap), are_forms(forms, gap, hole.symmetry)
  claim every neighbors: Neighbors {
    is_covered(forms, neighbors) == hole.stands_for(Neighborhood { center: hole.center, neighbors })
  }

  claim every neighbors: Neighbors {
    if gap.allows(neighbors) { is_covered(forms, neighbors) }
  }

  prove every neighbors: Neighbors {
    allows_turned(gap, :upright, neighbors) == gap.allows(neighbors)
  }
}
