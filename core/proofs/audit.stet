// Why searching rings answers questions about the rules' own patterns.

part of audit

// The covers have what the ordinary candidates match.
spec fn are_ordinary<n>(covers: [Cover<n>], rules: RuleSet) -> Bool {
  opaque

  every hood: Neighborhood {
    is_in(covers, hood) == (hood.exists(rules) and not hood.is_uncovered(rules))
  }
}

// One of the first `count` entries is an ordinary rule's, and has it.
spec fn is_filled<n>(hood: Neighborhood, entries: [Entry<n>], count: Int, rules: RuleSet) -> Bool {
  any i, entry in entries {
    i < count
      and entry.cover.has(hood)
      and rules.rules.get(entry.rule) is some(art)
      and not art.is_fallback
  }
}

// What a rule that can't win matches, an earlier one does, and no fallback is before an ordinary
// one.
proof fn loser_fills_nothing<n>(entries: [Entry<n>], i: Int, rules: RuleSet) {
  require are_entries_of(entries, rules), 0 <= i < entries.size
  claim if not can_win(rules, entries[i].rule) {
    every hood: Neighborhood {
      is_filled(hood, entries, i + 1, rules) == is_filled(hood, entries, i, rules)
    }
  }

  earlier_entries_match(entries, rules)
  prove every entry in entries {
    rules.rules[entry.rule].is_fallback == (entry.position >= first_fallback(rules))
  }
}

proof fn entries_fill_what_rules_do<n>(entries: [Entry<n>], rules: RuleSet) {
  require are_entries_of(entries, rules)
  claim every hood: Neighborhood {
    is_filled(hood, entries, entries.size, rules)
      == (hood.exists(rules) and not hood.is_uncovered(rules))
  }
}

// The rings cover what the ordinary candidates do, around one terrain.
spec fn cover_like_ordinary<n>(rings: [Ring<n>], center: Terrain, rules: RuleSet) -> Bool {
  opaque

  every neighbors: Neighbors {
    hood = Neighborhood { center, neighbors }
    is_covered(rings, neighbors) == (hood.exists(rules) and not hood.is_uncovered(rules))
  }
}

// The position of the first fallback's candidate, or the one after the last.
spec fn first_fallback(rules: RuleSet) -> Int {
  opaque

  claim 0 <= result <= rules.candidates.size
  claim every i, candidate in rules.candidates {
    rules.rules[candidate.rule].is_fallback == (i >= result)
  }

  rules.candidates.find_where(candidate => rules.rules[candidate.rule].is_fallback)
    else rules.candidates.size
}

// The same as `has_gaps`, for the terrains before `end`.
spec fn Audit.has_gaps_below(
  self,
  holes: [Hole],
  rules: RuleSet,
  symmetry: Symmetry,
  end: Int,
) -> Bool {
  are_described(@gaps, holes, rules, symmetry)
    and (every hole in holes { hole.center < end })
    and @has_more_gaps
      == any hood: Neighborhood { hood.center < end and is_left_out(hood, holes, rules) }
}

spec fn is_gap<n>(
  ring: Ring<n>,
  example: Neighbors,
  covers: [Ring<n>],
  anything: TerrainSet,
) -> Bool {
  ring.allows(example)
    and (every i in 0..8 {
      every t: Terrain {
        if ring.has(i, t) { anything.has(t) }
      }
    })
    and every cover in covers { ring.is_apart_from(cover) }
}

spec fn allows_turned<n>(ring: Ring<n>, turn: Orientation, neighbors: Neighbors) -> Bool {
  every i in 0..8 { ring.has(i, neighbors[turned_place(i, turn)]) }
}

proof fn turning_reaches_every_place(turn: Orientation) {
  claim every place in 0..8 {
    any i in 0..8 { turned_place(i, turn) == place }
  }
}

// No cover has anything that's in any of the symmetry's orientations of the ring.
spec fn is_clear<n>(ring: Ring<n>, covers: [Ring<n>], symmetry: Symmetry) -> Bool {
  every turn: Orientation {
    if symmetry.allows(turn) { is_clear_turned(ring, covers, turn) }
  }
}

spec fn is_clear_turned<n>(ring: Ring<n>, covers: [Ring<n>], turn: Orientation) -> Bool {
  opaque

  every neighbors: Neighbors {
    not (allows_turned(ring, turn, neighbors) and is_covered(covers, neighbors))
  }
}

proof fn upright_is_clear<n>(ring: Ring<n>, covers: [Ring<n>]) {
  require every cover in covers { ring.is_apart_from(cover) }
  claim is_clear_turned(ring, covers, :upright)
}

spec fn are_forms<n>(forms: [Ring<n>], ring: Ring<n>, symmetry: Symmetry) -> Bool {
  opaque

  every neighbors: Neighbors {
    is_covered(forms, neighbors) == any turn: Orientation {
      symmetry.allows(turn) and allows_turned(ring, turn, neighbors)
    }
  }
}

spec fn Hole.is_like<n>(self, ring: Ring<n>) -> Bool {
  every i in 0..8 {
    every t: Terrain { @sets[i].has(t) == ring.has(i, t) }
  }
}

proof fn hole_is_uncovered<n>(
  hole: Hole,
  ring: Ring<n>,
  covers: [Ring<n>],
  rules: RuleSet,
  symmetry: Symmetry,
) {
  require hole.center < rules.palette.count(), cover_like_ordinary(covers, hole.center, rules)
  require hole.is_like(ring), every cover in covers { ring.is_apart_from(cover) }
  require every i in 0..8 {
    every t: Terrain {
      if ring.has(i, t) { t < rules.palette.count() }
    }
  }

  require hole.symmetry == if is_clear(ring, covers, symmetry) { symmetry } else { :fixed }
  claim hole.symmetry == if hole.can_carry(symmetry, rules) { symmetry } else { :fixed }
  claim every hood: Neighborhood {
    if hole.stands_for(hood) { hood.is_uncovered(rules) }
  }

  prove every turn: Orientation {
    every hood: Neighborhood {
      if hole.has_turned(turn, hood) {
        allows_turned(ring, turn, hood.neighbors)
          and hood.is_uncovered(rules) == not is_covered(covers, hood.neighbors)
      }
    }
  } by {
    turning_reaches_every_place(turn)
    prove if hole.has_turned(turn, hood) { hood.exists(rules) }
  }

  prove every turn: Orientation {
    every neighbors: Neighbors {
      if allows_turned(ring, turn, neighbors) {
        hole.has_turned(turn, Neighborhood { center: hole.center, neighbors })
      }
    }
  }

  prove hole.can_carry(symmetry, rules) == is_clear(ring, covers, symmetry)

  upright_is_clear(ring, covers)
}

// The covers have all that the rings do and that the holes stand for, and nothing else that's
// legal.
spec fn are_settled<n>(
  covers: Covers<n>,
  rings: [Ring<n>],
  holes: [Hole],
  center: Terrain,
  borders: Borders,
) -> Bool {
  every neighbors: Neighbors {
    hood = Neighborhood { center, neighbors }
    if hood.is_legal(borders) {
      covers.has(hood) == (is_covered(rings, neighbors) or is_listed(hood, holes))
    }
  }
}

// They have the same around every other terrain.
spec fn are_alike_beside<n>(center: Terrain, a: Covers<n>, b: Covers<n>) -> Bool {
  every hood: Neighborhood { hood.center == center or a.has(hood) == b.has(hood) }
}

proof fn nothing_is_listed(holes: [Hole], center: Terrain) {
  require every hole in holes { hole.center < center }
  claim every neighbors: Neighbors { not is_listed(Neighborhood { center, neighbors }, holes) }
}

proof fn forms_stand_for_hole<n>(hole: Hole, gap: Ring<n>, forms: [Ring<n>]) {
  require hole.is_like(gap), are_forms(forms, gap, hole.symmetry)
  claim every neighbors: Neighbors {
    is_covered(forms, neighbors) == hole.stands_for(Neighborhood { center: hole.center, neighbors })
  }

  claim every neighbors: Neighbors {
    if gap.allows(neighbors) { is_covered(forms, neighbors) }
  }

  prove every neighbors: Neighbors {
    allows_turned(gap, :upright, neighbors) == gap.allows(neighbors)
  }
}

proof fn illegal_means_stray(map: TileMap, x: Int, y: Int) {
  spec hood = neighborhood_of(map.spot(x, y))
  spec borders = map.rules().borders

  require map.frame().has(x, y)

  claim hood.is_legal(borders) or has_stray_cell(map)

  if not has_stray_cell(map) {
    prove every i in 0..8 {
      every j in 0..8 {
        if square.are_near(around[i], around[j]) {
          borders.may_touch(hood.neighbors[i], hood.neighbors[j])
        }
      }
    } by {
      neighbors_may_touch(map, x + around[i].x, y + around[i].y, x + around[j].x, y + around[j].y)
    }

    prove not map.is_stray(x, y)
  }
}

// With no stray cell, any two positions that touch may, even if they're beyond the edge.
proof fn neighbors_may_touch(map: TileMap, x: Int, y: Int, u: Int, v: Int) {
  spec frame = map.frame()

  require frame.has(0, 0), not has_stray_cell(map)

  claim if (x - u).abs() <= 1 and (y - v).abs() <= 1 {
    map.rules().borders.may_touch(map.spot(x, y).terrain(), map.spot(u, v).terrain())
  }

  tile_map.beyond_the_edge(map, x, y)
  tile_map.beyond_the_edge(map, u, v)
  if (x - u).abs() <= 1 and (y - v).abs() <= 1 {
    // One is a cell of the map, or else both are beyond it and show one terrain or two that touch.
    if frame.has(x, y) {
      cell_may_touch(map, x, y, u, v)
    } else if frame.has(u, v) {
      cell_may_touch(map, u, v, x, y)
    } else if frame.outside is :nearest {
      cell_may_touch(
        map,
        planes.nearest(x, frame.width),
        planes.nearest(y, frame.height),
        planes.nearest(u, frame.width),
        planes.nearest(v, frame.height),
      )
    }
  }
}

proof fn cell_may_touch(map: TileMap, x: Int, y: Int, u: Int, v: Int) {
  require map.frame().has(x, y), not map.is_stray(x, y), (x - u).abs() <= 1, (y - v).abs() <= 1
  claim map.rules().borders.may_touch(map.spot(x, y).terrain(), map.spot(u, v).terrain())

  if u != x or v != y {
    at = around[square.place_of(Offset { x: u - x, y: v - y })]
    prove at.x == u - x and at.y == v - y
  }
}

proof fn spot_has_a_neighborhood(rules: RuleSet, spot: Spot) {
  require spot.terrain() < rules.palette.count(), spot.is_of(spot.terrain(), rules.palette.count())
  claim if rules.candidates.get(rules.winner(spot)) is some(won) {
    (not is_small(rules, won.rule) or can_win(rules, won.rule))
      and (if rules.rules[won.rule].is_fallback { neighborhood_of(spot).is_uncovered(rules) })
  } else {
    neighborhood_of(spot).is_uncovered(rules)
  }

  (hood, winner) = (neighborhood_of(spot), rules.winner(spot))
  prove every candidate in rules.candidates {
    hood.is_matched_by(candidate.pattern)
      == (candidate.pattern.is_within(1) and candidate.pattern.matches(spot))
  }

  prove hood.exists(rules) and hood.gets_past(rules, winner)
  prove if winner >= first_fallback(rules) { hood.is_uncovered(rules) }
  if winner < rules.candidates.size { small_like_its_rule(rules, winner) }
}
