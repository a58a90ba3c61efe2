// Why searching rings answers questions about the rules' own patterns.

part of audit

// The covers have what the ordinary candidates match.
spec fn are_ordinary<n>(covers: [Cover<n>], rules: RuleSet) -> Bool {
  opaque

  every hood: Neighborhood {
    is_in(covers, hood) == (hood.exists(rules) and not hood.is_uncovered(rules))
  }
}

// One of the first `count` entries is an ordinary rule's, and has it.
spec fn is_filled<n>(hood: Neighborhood, entries: [Entry<n>], count: Int, rules: RuleSet) -> Bool {
  any i, entry in entries {
    i < count
      and entry.cover.has(hood)
      and rules.rules.get(entry.rule) is some(art)
      and not art.is_fallback
  }
}

// What a rule that can't win matches, an earlier one does, and no fallback is before an ordinary
// one.
proof fn loser_fills_nothing<n>(entries: [Entry<n>], i: Int, rules: RuleSet) {
  require are_entries_of(entries, rules), 0 <= i < entries.size
  claim if not can_win(rules, entries[i].rule) {
    every hood: Neighborhood {
      is_filled(hood, entries, i + 1, rules) == is_filled(hood, entries, i, rules)
    }
  }

  earlier_entries_match(entries, rules)
  prove every entry in entries {
    rules.rules[entry.rule].is_fallback == (entry.position >= first_fallback(rules))
  }
}

proof fn entries_fill_what_rules_do<n>(entries: [Entry<n>], rules: RuleSet) {
  require are_entries_of(entries, rules)
  claim every hood: Neighborhood {
    is_filled(hood, entries, entries.size, rules)
      == (hood.exists(rules) and not hood.is_uncovered(rules))
  }
}

// The position of the first fallback's candidate, or the one after the last.
spec fn first_fallback(rules: RuleSet) -> Int {
  opaque

  claim 0 <= result <= rules.candidates.size
  claim every i, candidate in rules.candidates {
    rules.rules[candidate.rule].is_fallback == (i >= result)
  }

  rules.candidates.find_where(candidate => rules.rules[candidate.rule].is_fallback)
    else rules.candidates.size
}

// The same as `has_gaps`, for the terrains before `end`.
spec fn Audit.has_gaps_below(
  self,
  holes: [Hole],
  rules: RuleSet,
  symmetry: Symmetry,
  end: Int,
) -> Bool {
  are_described(@gaps, holes, rules, symmetry)
    and (every hole in holes { hole.center < end })
    and @has_more_gaps
      == any hood: Neighborhood { hood.center < end and is_left_out(hood, holes, rules) }
}

// The covers have all that the rings do and that the holes stand for, and nothing else that's
// legal.
spec fn are_settled<n>(
  covers: Covers<n>,
  rings: [Ring<n>],
  holes: [Hole],
  center: Terrain,
  borders: Borders,
) -> Bool {
  every neighbors: Neighbors {
    hood = Neighborhood { center, neighbors }
    if hood.is_legal(borders) {
      covers.has(hood) == (is_covered(rings, neighbors) or is_listed(hood, holes))
    }
  }
}

// They have the same around every other terrain.
spec fn are_alike_beside<n>(center: Terrain, a: Covers<n>, b: Covers<n>) -> Bool {
  every hood: Neighborhood { hood.center == center or a.has(hood) == b.has(hood) }
}

proof fn nothing_is_listed(holes: [Hole], center: Terrain) {
  require every hole in holes { hole.center < center }
  claim every neighbors: Neighbors { not is_listed(Neighborhood { center, neighbors }, holes) }
}

proof fn illegal_means_stray(map: TileMap, x: Int, y: Int) {
  spec hood = neighborhood_of(map.spot(x, y))
  spec borders = map.rules().borders

  require map.frame().has(x, y)

  claim hood.is_legal(borders) or has_stray_cell(map)

  if not has_stray_cell(map) {
    prove every i in 0..8 {
      every j in 0..8 {
        if square.are_near(around[i], around[j]) {
          borders.may_touch(hood.neighbors[i], hood.neighbors[j])
        }
      }
    } by {
      neighbors_may_touch(map, x + around[i].x, y + around[i].y, x + around[j].x, y + around[j].y)
    }

    prove not map.is_stray(x, y)
  }
}

// With no stray cell, any two positions that touch may, even if they're beyond the edge.
proof fn neighbors_may_touch(map: TileMap, x: Int, y: Int, u: Int, v: Int) {
  spec frame = map.frame()

  require frame.has(0, 0), not has_stray_cell(map)

  claim if (x - u).abs() <= 1 and (y - v).abs() <= 1 {
    map.rules().borders.may_touch(map.spot(x, y).terrain(), map.spot(u, v).terrain())
  }

  tile_map.beyond_the_edge(map, x, y)
  tile_map.beyond_the_edge(map, u, v)
  if (x - u).abs() <= 1 and (y - v).abs() <= 1 {
    // One is a cell of the map, or else both are beyond it and show one terrain or two that touch.
    if frame.has(x, y) {
      cell_may_touch(map, x, y, u, v)
    } else if frame.has(u, v) {
      cell_may_touch(map, u, v, x, y)
    } else if frame.outside is :nearest {
      cell_may_touch(
        map,
        planes.nearest(x, frame.width),
        planes.nearest(y, frame.height),
        planes.nearest(u, frame.width),
        planes.nearest(v, frame.height),
      )
    }
  }
}

proof fn cell_may_touch(map: TileMap, x: Int, y: Int, u: Int, v: Int) {
  require map.frame().has(x, y), not map.is_stray(x, y), (x - u).abs() <= 1, (y - v).abs() <= 1
  claim map.rules().borders.may_touch(map.spot(x, y).terrain(), map.spot(u, v).terrain())

  if u != x or v != y {
    at = around[square.place_of(Offset { x: u - x, y: v - y })]
    prove at.x == u - x and at.y == v - y
  }
}

proof fn spot_has_a_neighborhood(rules: RuleSet, spot: Spot) {
  require spot.terrain() < rules.palette.count(), spot.is_of(spot.terrain(), rules.palette.count())
  claim if rules.candidates.get(rules.winner(spot)) is some(won) {
    (not is_small(rules, won.rule) or can_win(rules, won.rule))
      and (if rules.rules[won.rule].is_fallback { neighborhood_of(spot).is_uncovered(rules) })
  } else {
    neighborhood_of(spot).is_uncovered(rules)
  }

  (hood, winner) = (neighborhood_of(spot), rules.winner(spot))
  prove every candidate in rules.candidates {
    hood.is_matched_by(candidate.pattern)
      == (candidate.pattern.is_within(1) and candidate.pattern.matches(spot))
  }

  prove hood.exists(rules) and hood.gets_past(rules, winner)
  prove if winner >= first_fallback(rules) { hood.is_uncovered(rules) }
  if winner < rules.candidates.size { small_like_its_rule(rules, winner) }
}
