// Compiles rules into shifts and masks.
//
// Each terrain has a program, for the candidates that accept it in the middle. A test answers one
// question for all the cells of a patch, such as "is the cell above water?", by shifting a plane.
//
// A program starts with a tree of forks, each of which sorts the cells by whether one neighbor has
// their own terrain. That leaves a few candidates at each leaf, which become steps, in order of
// priority. A step ANDs together the tests that the forks haven't answered, and takes the cells
// that pass. A patch only visits the branches that some of its cells go down.

import masks { Lane64 }
import ./orientation { Offset, around }
import ./patch { margin }
import ./pattern { Need }
import ./rules { RuleSet }
import ./terrain_set { Terrain, TerrainSet }

// A position in the rule set's candidates. The position after the last one means that none matched.
pub type Winner = u32

// A program reads a list of padded planes. Each terrain's comes first, and then its own derived
// ones. A test reads a patch's height of words from `at`, shifts them down, and may flip them.
pub data Test { at: u32, shift: Lane64, flip: u64 }

// A plane that has to be worked out before a program runs. It's the cells that have any of several
// terrains, or that have them at an offset which is beyond the margin.
pub data Derived { terrains: TerrainSet, far: Offset? }

// Cells that pass a fork go on to the next node, and the others to `otherwise`. Cells that fail a
// step go on to the next node, and a leaf's last step has no tests.
pub type Node = fork(Fork) | step(Step)
pub data Fork { test: Test, otherwise: u32 }
pub data Step { winner: Winner, first_test: u32, end_test: u32 }

pub data Program { derived: List<Derived>, nodes: List<Node>, tests: List<Test> }

// Some of the eight neighbors, as a bit for each in the order of `around`.
type Neighbors = u8

// Neighbors that have the middle's terrain, and neighbors that don't.
data Split { same: Neighbors = 0, different: Neighbors = 0 }

// A candidate, with what it needs and where its checks are.
data Entry { winner: Winner, needs: Split, first_check: u32, end_check: u32 }

// A test, and the answers at forks that would make it needless.
data Check { test: Test, implied_by: Split }

pub fn Program.new(rules: RuleSet, center: Terrain) -> Program {
  anything = rules.palette.all()
  only_center = TerrainSet.only(center)
  var sources = Sources { anything, terrain_count: rules.palette.count() }
  var entries = List<Entry>(), checks = List<Check>()
  for index, candidate in rules.candidates {
    if not candidate.pattern.center.has(center) { continue }

    // A test for some other terrain is the likeliest to fail, so those go first.
    first_check = u32(checks.size)
    var needs = Split {}
    for need in candidate.pattern.neighbors.sorted_by(each => each.accepts.has(center)) {
      bit: Neighbors = if around.find(need.at) is some(i) { u8(1) << i } else { 0 }
      var implied_by = Split {}
      if need.accepts.has(center) { implied_by.same = bit } else { needs.different |= bit }
      if need.accepts == only_center { needs.same |= bit }
      if need.accepts == anything.without(only_center) { implied_by.different = bit }
      checks.push(Check { test: sources.test_for(need), implied_by })
    }

    entries.push(Entry { winner: u32(index), needs, first_check, end_check: u32(checks.size) })
  }

  // The last entry takes whatever is left.
  entries.push(Entry {
    winner: u32(rules.candidates.size),
    needs: Split {},
    first_check: 0,
    end_check: 0,
  })

  var program = Program { derived: sources.derived.keys(), nodes: [], tests: [] }
  program.add_tree(center, entries, checks, Split {})
  program
}

// The entries are those that agree with what's known from the forks above.
fn Program.add_tree(edit self, center: Terrain, entries: [Entry], checks: [Check], known: Split) {
  neighbor = best_fork(entries, known) else return @add_leaf(entries, checks, known)
  bit = u8(1) << neighbor
  test = near_test(center, around[neighbor], false)
  at = @nodes.size
  @nodes.push(:fork(Fork { test, otherwise: 0 }))

  // allow(may-not-terminate): each level settles one more of the eight neighbors.
  @add_tree(center, entries.filter(entry => entry.needs.different & bit == 0), checks, Split {
    ..known,
    same: known.same | bit,
  })

  @nodes[at] = :fork(Fork { test, otherwise: u32(@nodes.size) })

  // allow(may-not-terminate): as above.
  @add_tree(center, entries.filter(entry => entry.needs.same & bit == 0), checks, Split {
    ..known,
    different: known.different | bit,
  })
}

// An entry that doesn't care about a neighbor goes down both branches. So a fork is only worth it
// where most entries do care, which also keeps the tree from growing much larger than the rules.
fn best_fork(entries: [Entry], known: Split) -> Int? {
  var caring = [0; 8]
  for entry in entries {
    open = (entry.needs.same | entry.needs.different) & ~(known.same | known.different)
    for i in 0..8 { caring[i] += Int((open >> i) & 1) }
  }

  best = try caring.find_max_by(count => count)
  if caring[best] > 1 and 3 * caring[best] >= 2 * (entries.size - 1) { best } else { none }
}

fn Program.add_leaf(edit self, entries: [Entry], checks: [Check], known: Split) {
  for entry in entries {
    first_test = u32(@tests.size)
    for check in checks[entry.first_check..entry.end_check] {
      is_implied =
        (check.implied_by.same & known.same) | (check.implied_by.different & known.different) != 0
      if not is_implied { @tests.push(check.test) }
    }

    @nodes.push(:step(Step { winner: entry.winner, first_test, end_test: u32(@tests.size) }))
    if @tests.size == first_test { return }
  }
}

// Numbers the planes that a program reads.
type Sources { anything: TerrainSet, terrain_count: Size, derived: Map<Derived, Size> = Map() }

fn Sources.test_for(edit self, need: Need) -> Test {
  // Each cell is in exactly one plane, so it's enough to read the others, if they're fewer.
  others = @anything.without(need.accepts)
  is_flipped = others.size() < need.accepts.size()
  terrains = if is_flipped { others } else { need.accepts }
  is_far = max(need.at.x.abs(), need.at.y.abs()) > margin
  plane = if terrains.size() == 1 and not is_far {
    Int(terrains.list()[0])
  } else {
    derived = Derived { terrains, far: if is_far { need.at } else { none } }
    @derived.get_or_insert(derived, @terrain_count + @derived.size)
  }

  near_test(plane, if is_far { Offset { x: -margin, y: -margin } } else { need.at }, is_flipped)
}

fn near_test(plane: Size, offset: Offset, is_flipped: Bool) -> Test {
  Test {
    at: u32(plane * patch.padded_height + margin + offset.y),
    shift: margin + offset.x,
    flip: if is_flipped { u64.max_value() } else { 0 },
  }
}
