// Why searching rings answers questions about the rules' own patterns.

part of audit

spec fn Entry.stands_for(self, pattern: Pattern, rules: RuleSet) -> Bool {
  every hood: Neighborhood {
    if hood.center < rules.palette.count() {
      (@center.has(hood.center) and @ring.allows(hood.neighbors))
        == (hood.exists(rules) and hood.is_matched_by(pattern))
    }
  }
}

spec fn stand_for<n>(entries: [Entry<n>], rules: RuleSet) -> Bool {
  entries.size <= rules.candidates.size and every i, entry in entries {
    entry.rule == rules.candidates[i].rule and entry.stands_for(rules.candidates[i].pattern, rules)
  }
}

proof fn small_like_its_rule(rules: RuleSet, i: Int) {
  require 0 <= i < rules.candidates.size
  claim rules.candidates[i].pattern.is_within(1) == is_small(rules, rules.candidates[i].rule)
}

// The rings cover what the first `count` candidates do, around one terrain.
spec fn cover_like<n>(rings: [Ring<n>], center: Terrain, rules: RuleSet, count: Int) -> Bool {
  opaque

  every neighbors: Neighbors {
    hood = Neighborhood { center, neighbors }
    is_covered(rings, neighbors) == (hood.exists(rules) and not hood.gets_past(rules, count))
  }
}

// The rings cover what the ordinary candidates do, around one terrain.
spec fn cover_like_ordinary<n>(rings: [Ring<n>], center: Terrain, rules: RuleSet) -> Bool {
  opaque

  every neighbors: Neighbors {
    hood = Neighborhood { center, neighbors }
    is_covered(rings, neighbors) == (hood.exists(rules) and not hood.is_uncovered(rules))
  }
}

spec fn is_first_somewhere(rules: RuleSet, i: Int, center: Terrain) -> Bool {
  opaque

  rules.candidates.get(i) is some(candidate) and any neighbors: Neighbors {
    hood = Neighborhood { center, neighbors }
    hood.exists(rules) and hood.is_matched_by(candidate.pattern) and hood.gets_past(rules, i)
  }
}

spec fn wins_terrain(rules: RuleSet, rule: Int, center: Terrain) -> Bool {
  any i, candidate in rules.candidates {
    candidate.rule == rule and is_first_somewhere(rules, i, center)
  }
}

spec fn wins_below(rules: RuleSet, rule: Int, end: Int) -> Bool {
  any center: Terrain { center < end and wins_terrain(rules, rule, center) }
}

proof fn entry_is_tried<n>(
  entry: Entry<n>,
  rings: [Ring<n>],
  center: Terrain,
  rules: RuleSet,
  i: Int,
) {
  require 0 <= i < rules.candidates.size, center < rules.palette.count()
  require entry.stands_for(rules.candidates[i].pattern, rules), cover_like(rings, center, rules, i)
  claim cover_like(
    if entry.center.has(center) { rings + [entry.ring] } else { rings },
    center,
    rules,
    i + 1,
  )
  claim is_first_somewhere(rules, i, center)
    == (entry.center.has(center) and any neighbors: Neighbors {
      entry.ring.allows(neighbors) and not is_covered(rings, neighbors)
    })
}

proof fn wins_some_terrain(rules: RuleSet, rule: Int) {
  claim wins_below(rules, rule, rules.palette.count()) == can_win(rules, rule)
}

// The same as `has_gaps`, for the terrains before `end`.
spec fn Audit.has_gaps_below(
  self,
  holes: [Hole],
  rules: RuleSet,
  symmetry: Symmetry,
  end: Int,
) -> Bool {
  are_described(@gaps, holes, rules, symmetry)
    and (every hole in holes { hole.center < end })
    and @has_more_gaps
      == any hood: Neighborhood { hood.center < end and is_left_out(hood, holes, rules) }
}

spec fn is_gap<n>(
  ring: Ring<n>,
  example: Neighbors,
  covers: [Ring<n>],
  anything: TerrainSet,
) -> Bool {
  ring.allows(example)
    and (every i in 0..8 {
      every t: Terrain {
        if ring.has(i, t) { anything.has(t) }
      }
    })
    and every cover in covers { ring.is_apart_from(cover) }
}

proof fn hole_is_uncovered<n>(hole: Hole, ring: Ring<n>, covers: [Ring<n>], rules: RuleSet) {
  require hole.center < rules.palette.count(), cover_like_ordinary(covers, hole.center, rules)
  require every i in 0..8 {
    every t: Terrain { hole.sets[i].has(t) == ring.has(i, t) }
  }

  require every i in 0..8 {
    every t: Terrain {
      if ring.has(i, t) { t < rules.palette.count() }
    }
  }

  require every cover in covers { ring.is_apart_from(cover) }
  claim every hood: Neighborhood {
    if hole.has(hood) { hood.is_uncovered(rules) }
  } by {
    prove if hole.has(hood) {
      ring.allows(hood.neighbors) and not is_covered(covers, hood.neighbors)
    }
  }
}

proof fn spot_has_a_neighborhood(rules: RuleSet, spot: Spot) {
  require spot.terrain() < rules.palette.count(), spot.is_of(spot.terrain(), rules.palette.count())
  claim if rules.candidates.get(rules.winner(spot)) is some(won) {
    not is_small(rules, won.rule) or can_win(rules, won.rule)
  } else {
    neighborhood_of(spot).is_uncovered(rules)
  }

  (hood, winner) = (neighborhood_of(spot), rules.winner(spot))
  prove every candidate in rules.candidates {
    hood.is_matched_by(candidate.pattern)
      == (candidate.pattern.is_within(1) and candidate.pattern.matches(spot))
  } by {
    matches_agree(candidate.pattern, spot, rules.palette.count())
  }

  prove hood.exists(rules) and hood.gets_past(rules, winner)
  if winner < rules.candidates.size { small_like_its_rule(rules, winner) }
}

proof fn matches_agree(pattern: Pattern, spot: Spot, terrain_count: Int) {
  require pattern.is_well_formed(terrain_count)
  claim neighborhood_of(spot).is_matched_by(pattern)
    == (pattern.is_within(1) and pattern.matches(spot))
}
