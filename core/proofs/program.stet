// Why a program's steps find the first candidate that matches.

part of program

// What a program is for.
pub spec data Goal { rules: RuleSet, center: Terrain }

pub spec fn Goal.covers(self, spot: Spot) -> Bool { spot.is_of(@center, @rules.palette.count()) }

// A class that knows what the check is implied by can skip its test.
spec fn Check.is_fair(self, center: Terrain, terrain_count: Int) -> Bool {
  opaque

  every spot: Spot {
    is_implied = square_at(spot) & @implied_by.same != 0
      or square_at(spot) & @implied_by.different != @implied_by.different
    if spot.is_of(center, terrain_count) and is_implied { @test.need.is_met(spot) }
  }
}

spec fn are_checks_of(
  checks: [Check],
  pattern: Pattern,
  center: Terrain,
  terrain_count: Int,
) -> Bool {
  every check in checks {
    pattern.neighbors.has(check.test.need) and check.is_fair(center, terrain_count)
  }
}

spec fn has_check(checks: [Check], first: Int, need: Need) -> Bool {
  any i in max(first, 0)..checks.size { checks[i].test.need == need }
}

spec fn Entry.is_in(self, checks: [Check]) -> Bool {
  @first_check <= @end_check <= checks.size and checks[@first_check..@end_check] == @checks
}

spec fn Entry.allows(self, spot: Spot) -> Bool {
  @needs.fits(square_at(spot)) and are_near(@terrains, spot)
}

spec fn Entry.follows_from(self, pattern: Pattern, center: Terrain) -> Bool {
  every spot: Spot {
    if spot.terrain() == center and pattern.matches(spot) { @allows(spot) }
  }
}

// The entry passes wherever its candidate wins, and nowhere that only a later one does.
spec fn Entry.is_right(self, goal: Goal) -> Bool {
  opaque

  (every check in @checks { check.is_fair(goal.center, goal.rules.palette.count()) })
    and every spot: Spot {
      passes = every check in @checks { check.test.need.is_met(spot) }
      if goal.covers(spot) {
        (if passes { goal.rules.winner(spot) <= @winner })
          and (if goal.rules.winner(spot) == @winner { passes and @allows(spot) })
      }
    }
}

proof fn entry_is_right(entry: Entry, goal: Goal) {
  require entry.winner < goal.rules.candidates.size

  spec pattern = goal.rules.candidates[entry.winner].pattern

  require pattern.center.has(goal.center), entry.follows_from(pattern, goal.center)
  require are_checks_of(entry.checks, pattern, goal.center, goal.rules.palette.count())
  require every need in pattern.neighbors {
    any check in entry.checks { check.test.need == need }
  }

  claim entry.is_right(goal)
}

spec fn are_ascending(entries: [Entry]) -> Bool {
  every j in 0..entries.size {
    every i in 0..j { entries[i].winner < entries[j].winner }
  }
}

// The winner of each spot that fits `known` is among the entries.
spec fn are_complete(entries: [Entry], goal: Goal, known: Split) -> Bool {
  opaque

  every spot: Spot {
    if goal.covers(spot) and known.fits(square_at(spot)) {
      any entry in entries { entry.winner == goal.rules.winner(spot) }
    }
  }
}

spec fn middle_need(center: Terrain) -> Need {
  Need { at: Offset { x: 0, y: 0 }, accepts: TerrainSet.only(center) }
}

spec fn Sources.planes(self) -> [Derived] { @derived.entry_list().map(entry => entry.key) }

spec fn are_ready(entries: [Entry], checks: [Check], goal: Goal, derived: [Derived]) -> Bool {
  goal.center < goal.rules.palette.count()
    and are_ascending(entries)
    and (every entry in entries { entry.is_in(checks) and entry.is_right(goal) })
    and every check in checks { check.test.is_encoded(goal.rules.palette.count(), derived) }
}

proof fn halves_are_complete(
  entries: [Entry],
  if_same: [Entry],
  if_different: [Entry],
  goal: Goal,
  known: Split,
  bit: Square,
) {
  require bit != 0, bit & (bit - 1) == 0, are_complete(entries, goal, known)
  require every entry in entries { entry.is_right(goal) }
  require every entry in entries {
    if entry.needs.different & bit == 0 { if_same.has(entry) }
  }

  require every entry in entries {
    if entry.needs.same & bit == 0 { if_different.has(entry) }
  }

  claim are_complete(if_same, goal, Split { ..known, same: known.same | bit })
  claim are_complete(if_different, goal, Split { ..known, different: known.different | bit })
}

spec fn is_among(test: Test, checks: [Check]) -> Bool {
  any check in checks { check.test == test }
}

// In its class, the step passes just where all of the entry's checks would.
spec fn Step.stands_for(self, entry: Entry, goal: Goal, known: Split) -> Bool {
  opaque

  @winner == entry.winner and @terrains == entry.terrains and every spot: Spot {
    if goal.covers(spot) and known.fits(square_at(spot)) {
      @passes(spot) == every check in entry.checks { check.test.need.is_met(spot) }
    }
  }
}

spec fn Step.is_sure(self, goal: Goal) -> Bool {
  every spot: Spot {
    if goal.covers(spot) { @passes(spot) }
  }
}

proof fn step_stands_for_entry(
  step: Step,
  entry: Entry,
  goal: Goal,
  known: Split,
  always_true: Test,
) {
  require step.winner == entry.winner, step.terrains == entry.terrains, entry.is_right(goal)
  require always_true.need == middle_need(goal.center)
  require every test in step.tests { test == always_true or is_among(test, entry.checks) }
  require every test in step.extras { is_among(test, entry.checks) }
  require every check in entry.checks {
    check.is_implied(known)
      or step.tests[0] == check.test
      or step.tests[1] == check.test
      or step.extras.has(check.test)
  }

  claim step.stands_for(entry, goal, known)

  prove every spot: Spot {
    every check in entry.checks {
      if goal.covers(spot) and known.fits(square_at(spot)) and check.is_implied(known) {
        check.test.need.is_met(spot)
      }
    }
  }
}

proof fn steps_find_winners(steps: [Step], entries: [Entry], goal: Goal, known: Split) {
  require are_ascending(entries),
    are_complete(entries, goal, known),
    every entry in entries { entry.is_right(goal) }
  require steps.size == entries.size
    or (0 < steps.size < entries.size and steps[steps.size - 1].is_sure(goal))
  require every i, step in steps { step.stands_for(entries[i], goal, known) }
  claim find_winners(steps, goal, known)

  prove every spot: Spot {
    if goal.covers(spot) and known.fits(square_at(spot)) {
      is_due(steps, 0, goal.rules.winner(spot), spot)
    }
  } by {
    winner = goal.rules.winner(spot)
    prove every i, step in steps {
      if step.passes(spot) { winner <= entries[i].winner }
    }

    if entries.find_where(entry => entry.winner == winner) is some(j) {
      prove steps[j].winner == winner
        and steps[j].passes(spot)
        and are_near(steps[j].terrains, spot)
    }
  }
}

pub spec fn Program.is_classed(self, square: Square) -> Bool {
  @classes.get(@class_of[square]) is some(class) and class.split.fits(square)
}

pub spec fn Program.has_right_classes(self, goal: Goal) -> Bool {
  (every step in @steps { step.is_in(@extras) })
    and every class in @classes { class.is_in(@steps) and class.is_right(goal, @derived) }
}

pub spec fn Class.is_in(self, steps: [Step]) -> Bool {
  @first_step <= @end_step <= steps.size and steps[@first_step..@end_step] == @steps
}

pub spec fn Class.is_right(self, goal: Goal, derived: [Derived]) -> Bool {
  @known == @split.same | @split.different
    and find_winners(@steps, goal, @split)
    and every step in @steps { step.is_encoded(goal.rules.palette.count(), derived) }
}

pub spec fn Step.is_in(self, extras: [Test]) -> Bool {
  @first_extra <= @end_extra <= extras.size and extras[@first_extra..@end_extra] == @extras
}

pub spec fn Step.is_encoded(self, terrain_count: Int, derived: [Derived]) -> Bool {
  opaque

  (every test in @tests { not test.is_far and test.is_encoded(terrain_count, derived) })
    and every test in @extras { test.is_encoded(terrain_count, derived) }
}

// Says whether the test reads the right plane in the right place, and so asks what its need does.
pub spec fn Test.is_encoded(self, terrain_count: Int, derived: [Derived]) -> Bool {
  opaque

  (plane, row) = (@at / patch.padded_height, @at % patch.padded_height)
  is_flipped = @flip == -1
  is_shifted = @need.at.x == @shift - margin and @need.at.y == row - margin
  if not (is_flipped or @flip == 0) or row > 2 * margin { return false }
  if plane < terrain_count {
    return not @is_far and is_shifted and every t: Terrain {
      if t < terrain_count { @need.accepts.has(t) == ((t == plane) != is_flipped) }
    }
  }

  source = derived.get(plane - terrain_count) else return false
  (if @is_far {
    source.far == @need.at and row == 0 and @shift == 0
  } else {
    source.far is none and is_shifted
  })
    and every t: Terrain {
      if t < terrain_count {
        @need.accepts.has(t) == (source.terrains.has(t) != is_flipped)
      }
    }
}

pub spec fn is_near(bit: Int, spot: Spot) -> Bool {
  opaque

  any at: Offset {
    -margin <= at.x <= margin and -margin <= at.y <= margin and spot.sees(at) % 64 == bit
  }
}

// Each of the presence bits is for a terrain that's within a margin of the spot.
pub spec fn are_near(terrains: u64, spot: Spot) -> Bool {
  every bit in 0..64 {
    if has_bit(terrains, bit) { is_near(bit, spot) }
  }
}

pub spec fn is_alike(spot: Spot, i: Int) -> Bool {
  spot.planes.seen(spot.x + i % 3 - 1, spot.y + i / 3 - 1) == spot.terrain()
}

// The cells around a spot that have its own terrain.
pub spec fn square_at(spot: Spot) -> Square {
  opaque

  claim every i in 0..9 { has_bit(result, i) == is_alike(spot, i) }

  var square: Square = 0
  for i in 0..9 {
    invariant every k in 0..9 { has_bit(square, k) == (k < i and is_alike(spot, k)) }

    if is_alike(spot, i) { square = square | (u16(1) << i) }
  }

  square
}
