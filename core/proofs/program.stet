// Why a program's steps find the first candidate that matches.

part of program

// What a program is for.
pub spec data Goal { rules: RuleSet, center: Terrain }

pub spec fn Goal.covers(self, spot: Spot) -> Bool { spot.is_of(@center, @rules.palette.count()) }

proof fn stays_encoded(test: Test, terrain_count: Int, before: [Derived], now: [Derived]) {
  require test.is_encoded(terrain_count, before), before.is_prefix_of(now)
  claim test.is_encoded(terrain_count, now)
}

// A class that knows what the check is implied by can skip its test.
spec fn Check.is_fair(self, center: Terrain, terrain_count: Int) -> Bool {
  opaque

  every spot: Spot {
    is_implied = square_at(spot) & @implied_by.same != 0
      or square_at(spot) & @implied_by.different != @implied_by.different
    if spot.is_of(center, terrain_count) and is_implied { @test.need.is_met(spot) }
  }
}

spec fn are_checks_of(
  checks: [Check],
  pattern: Pattern,
  center: Terrain,
  terrain_count: Int,
) -> Bool {
  every check in checks {
    pattern.neighbors.has(check.test.need) and check.is_fair(center, terrain_count)
  }
}

spec fn has_check(checks: [Check], first: Int, need: Need) -> Bool {
  any i in max(first, 0)..checks.size { checks[i].test.need == need }
}

spec fn Entry.is_in(self, checks: [Check]) -> Bool {
  @first_check <= @end_check <= checks.size and checks[@first_check..@end_check] == @checks
}

spec fn Entry.allows(self, spot: Spot) -> Bool {
  @needs.fits(square_at(spot)) and are_near(@terrains, spot)
}

spec fn Entry.follows_from(self, pattern: Pattern, center: Terrain) -> Bool {
  every spot: Spot {
    if spot.terrain() == center and pattern.matches(spot) { @allows(spot) }
  }
}

// The entry passes wherever its candidate wins, and nowhere that only a later one does.
spec fn Entry.is_right(self, goal: Goal) -> Bool {
  opaque

  (every check in @checks { check.is_fair(goal.center, goal.rules.palette.count()) })
    and every spot: Spot {
      passes = every check in @checks { check.test.need.is_met(spot) }
      if goal.covers(spot) {
        (if passes { goal.rules.winner(spot) <= @winner })
          and (if goal.rules.winner(spot) == @winner { passes and @allows(spot) })
      }
    }
}

proof fn entry_is_right(entry: Entry, goal: Goal) {
  require entry.winner < goal.rules.candidates.size

  spec pattern = goal.rules.candidates[entry.winner].pattern

  require pattern.center.has(goal.center), entry.follows_from(pattern, goal.center)
  require are_checks_of(entry.checks, pattern, goal.center, goal.rules.palette.count())
  require every need in pattern.neighbors {
    any check in entry.checks { check.test.need == need }
  }

  claim entry.is_right(goal)

  prove every spot: Spot {
    if goal.covers(spot) {
      pattern.matches(spot) == every check in entry.checks { check.test.need.is_met(spot) }
    }
  }
}

spec fn are_ascending(entries: [Entry]) -> Bool {
  every j in 0..entries.size {
    every i in 0..j { entries[i].winner < entries[j].winner }
  }
}

// The winner of each spot that fits `known` is among the entries.
spec fn are_complete(entries: [Entry], goal: Goal, known: Split) -> Bool {
  opaque

  every spot: Spot {
    if goal.covers(spot) and known.fits(square_at(spot)) {
      any entry in entries { entry.winner == goal.rules.winner(spot) }
    }
  }
}

spec fn middle_need(center: Terrain) -> Need {
  Need { at: Offset { x: 0, y: 0 }, accepts: TerrainSet.only(center) }
}

spec fn Sources.planes(self) -> [Derived] { @derived.entry_list().map(entry => entry.key) }
