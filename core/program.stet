// Compiles rules into shifts and masks.
//
// Each terrain has a program, for the candidates that accept it in the middle. A test answers one
// question for all the cells of a patch, such as "is the cell above water?", by shifting a plane.
//
// A program first sorts cells into classes, by which of their eight neighbors have their own
// terrain. Only a few candidates can match in each class, and those become its steps, in order of
// priority. A step ANDs together the tests that the class hasn't answered.

part proofs/program

import ./orientation { Offset }
import ./patch { margin }
import ./pattern { Need, Pattern }
import ./planes { Spot }
import ./rules { RuleSet }
import ./square { index_of }
import ./terrain_set { Terrain, TerrainSet }

// A position in the rule set's candidates. The position after the last one means that none matched.
pub type Winner = u32

// A program reads a list of padded planes. Each terrain's comes first, and then its own derived
// ones. A test reads a patch's height of words from `at`, shifts them down, and XORs them with
// `flip`, which is 0 or -1.
pub data Test { at: u32, shift: Shift, flip: i8, is_far: Bool = false, need: ProofOnly<Need> }
pub type Shift = u8 where it <= 2 * margin

// A plane that has to be worked out for each patch. It's the cells that have any of several
// terrains, or that have them at an offset which is beyond the margin.
pub data Derived { terrains: TerrainSet, far: Offset? }

// A step can't match in a patch that lacks one of its `terrains`, which are presence bits. Most
// steps have one or two tests, and any more are in the program's `extras`. So are far tests, which
// are slow and go last.
pub data Step {
  terrains: u64,
  tests: [Test; 2],
  first_extra: u32,
  end_extra: u32,
  winner: Winner,
  extras: ProofOnly<List<Test>>,
}

// Terrains that are 64 apart share a bit, which only means that a step is tried in vain.
pub fn presence_bit(terrain: Terrain) -> u64 { u64(1) << Int(terrain % 64) }

// Some cells of a three-by-three square, as a bit for each in reading order.
pub type Square = u16 where it < 512

// Neighbors that have the middle's terrain, and neighbors that don't.
pub data Split { same: Square = 0, different: Square = 0 }

pub spec fn Split.fits(self, square: Square) -> Bool {
  square & @same == @same and square & @different == 0
}

// The last of a class's steps takes every cell that's left.
pub data Class {
  known: Square,
  first_step: u32,
  end_step: u32,
  split: ProofOnly<Split>,
  steps: ProofOnly<List<Step>>,
}

// `class_of` is indexed by the cells of a square that have the middle's terrain.
pub data Program {
  derived: List<Derived>,
  class_of: [u8; 512] = [0; 512],
  classes: List<Class> = [],
  steps: List<Step> = [],
  extras: List<Test> = [],
}

// Each spot's square has a class, whose steps find the spot's winner.
pub spec fn Program.is_right(self, goal: Goal) -> Bool {
  opaque

  @has_right_classes(goal) and every square: Square {
    if has_bit(square, 4) { @is_classed(square) }
  }
}

// For each spot that fits `known`, the first step that passes is its winner's.
pub spec fn find_winners(steps: [Step], goal: Goal, known: Split) -> Bool {
  opaque

  every spot: Spot {
    if goal.covers(spot) and known.fits(square_at(spot)) {
      is_due(steps, 0, goal.rules.winner(spot), spot)
    }
  }
}

// From step `next` on, the first that passes is the winner's, and it won't be skipped.
pub spec fn is_due(steps: [Step], next: Int, winner: Int, spot: Spot) -> Bool {
  opaque

  next >= 0 and any j in next..steps.size {
    steps[j].winner == winner
      and steps[j].passes(spot)
      and are_near(steps[j].terrains, spot)
      and every i in next..j { not steps[i].passes(spot) }
  }
}

pub spec fn Step.passes(self, spot: Spot) -> Bool {
  opaque

  @tests[0].need.is_met(spot)
    and @tests[1].need.is_met(spot)
    and every test in @extras { test.need.is_met(spot) }
}

// A candidate, with what it needs and where its checks are.
data Entry {
  winner: Winner,
  needs: Split = Split {},
  terrains: u64 = 0,
  first_check: u32,
  end_check: u32,
  checks: ProofOnly<List<Check>> = proof_only([]),
}

// A test, and what a class could know that would make it needless.
data Check { test: Test, implied_by: Split }

pub fn Program.new(rules: RuleSet, center: Terrain) -> Program {
  require center < rules.palette.count()

  spec goal = Goal { rules, center }

  claim result.is_right(goal)

  var sources = Sources { anything: rules.palette.all(), terrain_count: rules.palette.count() }
  var entries = List<Entry>(), checks = List<Check>()
  for index, candidate in rules.candidates {
    invariant every entry in entries {
      entry.winner < index and entry.is_in(checks) and entry.is_right(goal)
    }

    invariant are_ascending(entries)
    invariant every i in 0..index {
      if rules.candidates[i].pattern.center.has(center) {
        any entry in entries { entry.winner == i }
      }
    }

    if not candidate.pattern.center.has(center) { continue }
    entries.push(Entry(candidate.pattern, u32(index), center, edit sources, edit checks))
    proof entry_is_right(entries[entries.size - 1], goal)
  }

  entries.push(Entry { winner: u32(rules.candidates.size), first_check: 0, end_check: 0 })
  prove entries[entries.size - 1].is_right(goal)
  var program = Program { derived: sources.derived.keys() }
  program.add_classes(entries, checks, Split { same: 1 << 4 }, center, proof_only(goal))
  program
}

// Adds a check for each of the pattern's neighbors.
fn Entry.new(
  pattern: Pattern,
  winner: Winner,
  center: Terrain,
  edit sources: Sources,
  edit checks: List<Check>,
) -> Entry {
  spec count = old sources.terrain_count

  proved require pattern.is_well_formed(count)
  proved require every check in checks { check.test.is_encoded(count, sources.planes()) }
  claim sources.terrain_count == count and (old checks).is_prefix_of(checks)
  claim every check in checks { check.test.is_encoded(count, sources.planes()) }
  claim result.winner == winner and result.is_in(checks)
  claim are_checks_of(result.checks, pattern, center, count)
    and result.follows_from(pattern, center)
  claim every need in pattern.neighbors {
    any check in result.checks { check.test.need == need }
  }

  only_center = TerrainSet.only(center)
  all_but_center = sources.anything.without(only_center)
  var entry = Entry { winner, first_check: u32(checks.size), end_check: u32(checks.size) }

  // A test for some other terrain is the likeliest to fail, so those go first.
  for pass, accepts_center in [false, true] {
    for i, need in pattern.neighbors {
      invariant every check in checks { check.test.is_encoded(count, sources.planes()) }
      invariant entry.winner == winner
        and entry.first_check == old checks.size
        and entry.follows_from(pattern, center)
      invariant are_checks_of(checks[entry.first_check..], pattern, center, count)
      invariant every j, other in pattern.neighbors {
        if Int(other.accepts.has(center)) < pass + Int(j < i) {
          has_check(checks, entry.first_check, other)
        }
      }

      if need.accepts.has(center) != accepts_center { continue }
      entry.narrow_to(need, center, only_center)
      test = sources.test_for(need)

      checks.push(Check(test, need, center, all_but_center, proof_only(count)))
    }
  }

  Entry { ..entry, end_check: u32(checks.size), checks: proof_only(checks[entry.first_check..]) }
}

// Notes what has to be true of a cell that meets this need.
inline fn Entry.narrow_to(edit self, need: Need, center: Terrain, only_center: TerrainSet) {
  proved require only_center == TerrainSet.only(center)
  claim @winner == old @winner and @first_check == old @first_check
  claim every spot: Spot {
    if spot.terrain() == center and need.is_met(spot) and (old self).allows(spot) { @allows(spot) }
  }

  bit = bit_of(need)
  if not need.accepts.has(center) { @needs.different |= bit }
  if need.accepts == only_center { @needs.same |= bit }
  if need.reach() <= margin and need.accepts.sole() is some(terrain) {
    @terrains |= presence_bit(terrain)
  }
}

inline fn Check.new(
  test: Test,
  need: Need,
  center: Terrain,
  all_but_center: TerrainSet,
  count: ProofOnly<Int>,
) -> Check {
  proved require test.need == need
  proved require every t: Terrain { all_but_center.has(t) == (t < count and t != center) }
  claim result.test == test and result.is_fair(center, count)

  bit = bit_of(need)
  same = if need.accepts.has(center) { bit } else { 0 }
  different = if need.accepts == all_but_center { bit } else { 0 }
  Check { test, implied_by: Split { same, different } }
}

// Returns the neighbor's bit, or 0 if it isn't one of the eight.
inline fn bit_of(need: Need) -> Square {
  claim every spot: Spot {
    square_at(spot) & result == if spot.sees(need.at) == spot.terrain() { result } else { 0 }
  }

  if need.reach() == 1 { u16(1) << index_of(need.at) } else { 0 }
}

// Divides up the cells that fit `known`. The entries are the candidates that could match there.
fn Program.add_classes(
  edit self,
  entries: [Entry],
  checks: [Check],
  known: Split,
  center: Terrain,
  goal: ProofOnly<Goal>,
) {
  proved require center == goal.center and known.same & known.different == 0
  proved require are_ready(entries, checks, goal, @derived) and are_complete(entries, goal, known)
  proved require @has_right_classes(goal)
  claim @derived == old @derived and @has_right_classes(goal)
  claim every square: Square {
    if known.fits(square) or (old self).is_classed(square) { @is_classed(square) }
  }

  bit = best_divider(entries, known) else return @add_class(entries, checks, known, center, goal)
  if_same = entries.filter(entry => entry.needs.different & bit == 0)
  if_different = entries.filter(entry => entry.needs.same & bit == 0)
  proof halves_are_complete(entries, if_same, if_different, goal, known, bit)

  // allow(may-not-terminate): each level settles one more of the eight neighbors.
  @add_classes(if_same, checks, Split { ..known, same: known.same | bit }, center, goal)

  // allow(may-not-terminate): as above.
  @add_classes(
    if_different,
    checks,
    Split { ..known, different: known.different | bit },
    center,
    goal,
  )
}

// An entry that doesn't care about a neighbor ends up on both sides. So dividing is only worth it
// where most entries do care, which also keeps a program from growing much larger than its rules.
fn best_divider(entries: [Entry], known: Split) -> Square? {
  claim if result is some(bit) {
    bit != 0 and bit & (bit - 1) == 0 and bit & (known.same | known.different) == 0
  }

  var caring = [0; 9]
  for entry in entries {
    invariant every i in 0..9 {
      if has_bit(known.same | known.different, i) { caring[i] == 0 }
    }

    open = (entry.needs.same | entry.needs.different) & ~(known.same | known.different)
    for i in 0..9 { caring[i] += Int((open >> i) & 1) }
  }

  best = try caring.find_max_by(count => count)
  if caring[best] > 1 and 3 * caring[best] >= 2 * (entries.size - 1) {
    u16(1) << best
  } else {
    none
  }
}

fn Program.add_class(
  edit self,
  entries: [Entry],
  checks: [Check],
  known: Split,
  center: Terrain,
  goal: ProofOnly<Goal>,
) {
  proved require center == goal.center and known.same & known.different == 0
  proved require are_ready(entries, checks, goal, @derived) and are_complete(entries, goal, known)
  proved require @has_right_classes(goal)
  claim @derived == old @derived and @has_right_classes(goal)
  claim every square: Square {
    if known.fits(square) or (old self).is_classed(square) { @is_classed(square) }
  }

  first_step = u32(@steps.size)
  steps =
    add_steps(edit @steps, edit @extras, entries, checks, known, center, goal, proof_only(@derived))
  number = u8(@classes.size)
  assign(edit @class_of, known, number)
  @classes.push(Class {
    known: known.same | known.different,
    first_step,
    end_step: u32(@steps.size),
    split: proof_only(known),
    steps,
  })
}

// Adds a step for each entry, up to the first that's sure to match, and returns those for proofs.
inline fn add_steps(
  edit steps: List<Step>,
  edit extras: List<Test>,
  entries: [Entry],
  checks: [Check],
  known: Split,
  center: Terrain,
  goal: ProofOnly<Goal>,
  derived: ProofOnly<List<Derived>>,
) -> ProofOnly<List<Step>> {
  spec first = old steps.size

  proved require center == goal.center
  proved require are_ready(entries, checks, goal, derived) and are_complete(entries, goal, known)
  proved require every step in steps { step.is_in(extras) }
  claim steps == old steps + result and every step in steps { step.is_in(extras) }
  claim find_winners(result, goal, known)
  claim every step in result { step.is_encoded(goal.rules.palette.count(), derived) }

  for done, entry in entries {
    invariant (old steps).is_prefix_of(steps) and steps.size == first + done

    (step, is_sure) = step_for(entry, checks, known, center, edit extras, goal, derived)
    steps.push(step)
    if is_sure { break }
  }

  proof steps_find_winners(steps[first..], entries, goal, known)
  proof_only(steps[first..])
}

// Leaves out the tests that the class has answered, and says whether that was all of them.
inline fn step_for(
  entry: Entry,
  checks: [Check],
  known: Split,
  center: Terrain,
  edit extras: List<Test>,
  goal: ProofOnly<Goal>,
  derived: ProofOnly<List<Derived>>,
) -> (Step, Bool) {
  spec terrain_count = goal.rules.palette.count()

  proved require center == goal.center
    and center < terrain_count
    and entry.is_in(checks)
    and entry.is_right(goal)
  proved require every check in checks { check.test.is_encoded(terrain_count, derived) }
  claim (old extras).is_prefix_of(extras) and result.0.is_in(extras)
  claim result.0.stands_for(entry, goal, known) and result.0.is_encoded(terrain_count, derived)
  claim if result.1 { result.0.is_sure(goal) }

  first_extra = u32(extras.size)
  always_true = near_test(center, Offset { x: 0, y: 0 }, false, proof_only(middle_need(center)))
  prove always_true.is_encoded(terrain_count, derived)
  var tests = [always_true; 2], count = 0, far_tests = List<Test>()
  for done, check in checks[entry.first_check..entry.end_check] {
    invariant every i in 0..done {
      test = entry.checks[i].test
      entry.checks[i].is_implied(known)
        or (count > 0 and tests[0] == test)
        or (count > 1 and tests[1] == test)
        or extras[first_extra..].has(test)
        or far_tests.has(test)
    }

    if check.is_implied(known) { continue }
    if check.test.is_far {
      far_tests.push(check.test)
    } else if count < 2 {
      tests[count] = check.test
      count += 1
    } else {
      extras.push(check.test)
    }
  }

  extras.append(far_tests)
  end_extra = u32(extras.size)
  step = Step {
    terrains: entry.terrains,
    tests,
    first_extra,
    end_extra,
    winner: entry.winner,
    extras: proof_only(extras[first_extra..]),
  }

  proof step_stands_for_entry(step, entry, goal, known, always_true)
  (step, count == 0 and first_extra == end_extra)
}

fn Check.is_implied(self, known: Split) -> Bool {
  (@implied_by.same & known.same) | (@implied_by.different & known.different) != 0
}

// Gives a class each square that fits `known`.
inline fn assign(edit class_of: [u8; 512], known: Split, class: u8) {
  proved require known.same & known.different == 0
  claim every square: Square {
    class_of[square] == if known.fits(square) { class } else { (old class_of)[square] }
  }

  // This counts down through the ways to fill in the neighbors that aren't known.
  unknown = 511 & ~(known.same | known.different)
  var filled = unknown
  loop {
    invariant filled & unknown == filled
    invariant every square: Square {
      class_of[square]
        == if known.fits(square) and square & unknown > filled {
          class
        } else {
          (old class_of)[square]
        }
    }

    class_of[known.same | filled] = class
    if filled == 0 { break }
    filled = (filled - 1) & unknown
  }
}

// Numbers the planes that a program reads.
type Sources { anything: TerrainSet, terrain_count: Size, derived: Map<Derived, Size> = Map() }
  claim every t: Terrain { @anything.has(t) == (t < @terrain_count) }
  claim every i, entry in @derived.entry_list() { entry.value == @terrain_count + i }

inline fn Sources.test_for(edit self, need: Need) -> Test {
  claim @terrain_count == old @terrain_count and (old self).planes().is_prefix_of(@planes())
  claim result.need == need
  claim if need.accepts.is_below(@terrain_count) { result.is_encoded(@terrain_count, @planes()) }

  // Each cell is in exactly one plane, so it's enough to read the others, if they're fewer.
  is_flipped = 2 * need.accepts.size() > @terrain_count
  terrains = if is_flipped { @anything.without(need.accepts) } else { need.accepts }
  if need.reach() > margin {
    plane = @number(Derived { terrains, far: need.at })
    return Test {
      ..near_test(plane, Offset { x: -margin, y: -margin }, is_flipped, proof_only(need)),
      is_far: true,
    }
  }

  plane = if terrains.sole() is some(terrain) {
    Int(terrain)
  } else {
    @number(Derived { terrains, far: none })
  }

  near_test(plane, need.at, is_flipped, proof_only(need))
}

fn Sources.number(edit self, derived: Derived) -> Size {
  claim @terrain_count == old @terrain_count and (old self).planes().is_prefix_of(@planes())
  claim @planes().get(result - @terrain_count) == derived

  @derived.get_or_insert(derived, @terrain_count + @derived.size)
}

fn near_test(plane: Size, offset: Offset, is_flipped: Bool, need: ProofOnly<Need>) -> Test {
  Test {
    at: u32(plane * patch.padded_height + margin + offset.y),
    shift: u8(margin + offset.x),
    flip: if is_flipped { -1 } else { 0 },
    need,
  }
}
