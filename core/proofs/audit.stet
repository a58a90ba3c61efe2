// Why what the audit says of neighborhoods holds of a map's cells.

part of audit

proof fn illegal_means_stray(map: TileMap, x: Int, y: Int) {
  spec hood = neighborhood_of(map.spot(x, y))
  spec borders = map.rules().borders

  require map.frame().has(x, y)

  claim hood.is_legal(borders) or has_stray_cell(map)

  if not has_stray_cell(map) {
    prove every i in 0..8 {
      every j in 0..8 {
        if square.are_near(around[i], around[j]) {
          borders.may_touch(hood.neighbors[i], hood.neighbors[j])
        }
      }
    } by {
      neighbors_may_touch(map, x + around[i].x, y + around[i].y, x + around[j].x, y + around[j].y)
    }

    prove not map.is_stray(x, y)
  }
}

// With no stray cell, any two positions that touch may, even if they're beyond the edge.
proof fn neighbors_may_touch(map: TileMap, x: Int, y: Int, u: Int, v: Int) {
  spec frame = map.frame()

  require frame.has(0, 0), not has_stray_cell(map)

  claim if (x - u).abs() <= 1 and (y - v).abs() <= 1 {
    map.rules().borders.may_touch(map.spot(x, y).terrain(), map.spot(u, v).terrain())
  }

  tile_map.beyond_the_edge(map, x, y)
  tile_map.beyond_the_edge(map, u, v)
  if (x - u).abs() <= 1 and (y - v).abs() <= 1 {
    // One is a cell of the map, or else both are beyond it and show one terrain or two that touch.
    if frame.has(x, y) {
      cell_may_touch(map, x, y, u, v)
    } else if frame.has(u, v) {
      cell_may_touch(map, u, v, x, y)
    } else if frame.outside is :nearest {
      cell_may_touch(
        map,
        planes.nearest(x, frame.width),
        planes.nearest(y, frame.height),
        planes.nearest(u, frame.width),
        planes.nearest(v, frame.height),
      )
    }
  }
}

proof fn cell_may_touch(map: TileMap, x: Int, y: Int, u: Int, v: Int) {
  require map.frame().has(x, y), not map.is_stray(x, y), (x - u).abs() <= 1, (y - v).abs() <= 1
  claim map.rules().borders.may_touch(map.spot(x, y).terrain(), map.spot(u, v).terrain())

  if u != x or v != y {
    at = around[square.place_of(Offset { x: u - x, y: v - y })]
    prove at.x == u - x and at.y == v - y
  }
}

proof fn spot_has_a_neighborhood(rules: RuleSet, spot: Spot) {
  require spot.terrain() < rules.palette.count(), spot.is_of(spot.terrain(), rules.palette.count())
  claim if rules.candidates.get(rules.winner(spot)) is some(won) {
    (not is_small(rules, won.rule) or can_win(rules, won.rule))
      and (if rules.rules[won.rule].is_fallback { neighborhood_of(spot).is_uncovered(rules) })
  } else {
    neighborhood_of(spot).is_uncovered(rules)
  }

  (hood, winner) = (neighborhood_of(spot), rules.winner(spot))
  prove every candidate in rules.candidates {
    hood.is_matched_by(candidate.pattern)
      == (candidate.pattern.is_within(1) and candidate.pattern.matches(spot))
  }

  prove hood.exists(rules) and hood.gets_past(rules, winner)
  prove if winner >= first_fallback(rules) { hood.is_uncovered(rules) }
  if winner < rules.candidates.size { small_like_its_rule(rules, winner) }
}
