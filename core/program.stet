// Compiles rules into shifts and masks.
//
// Each terrain has a program, for the candidates that accept it in the middle. A test answers one
// question for all the cells of a patch, such as "is the cell above water?", by shifting a plane. A
// step ANDs its tests together, and takes the cells that pass and are still open.

import masks { Lane64 }
import ./orientation { Offset }
import ./patch { margin }
import ./pattern { Need }
import ./rules { RuleSet }
import ./terrain_set { Terrain, TerrainSet }

// A position in the rule set's candidates. The position after the last one means that none matched.
pub type Winner = u32

// A program reads a list of padded planes. Each terrain's comes first, and then its own derived
// ones. A test reads a patch's height of words from `at`, shifts them down, and may flip them.
pub data Test { at: u32, shift: Lane64, flip: u64 }

// A plane that has to be worked out before a program runs. It's the cells that have any of several
// terrains, or that have them at an offset which is beyond the margin.
pub data Derived { terrains: TerrainSet, far: Offset? }

pub data Step { winner: Winner, tests: List<Test> }

pub data Program { derived: List<Derived>, steps: List<Step> }

pub fn Program.new(rules: RuleSet, center: Terrain) -> Program {
  var sources = Sources { anything: rules.palette.all(), terrain_count: rules.palette.count() }
  var steps = List<Step>()
  for index, candidate in rules.candidates {
    if not candidate.pattern.center.has(center) { continue }

    // A test for some other terrain is the likeliest to fail, so those go first.
    needs = candidate.pattern.neighbors.sorted_by(need => need.accepts.has(center))
    steps.push(Step { winner: u32(index), tests: needs.map(need => sources.test_for(need)) })
  }

  // The last step takes whatever is left.
  steps.push(Step { winner: u32(rules.candidates.size), tests: [] })
  Program { derived: sources.derived.keys(), steps }
}

// Numbers the planes that a program reads.
type Sources { anything: TerrainSet, terrain_count: Size, derived: Map<Derived, Size> = Map() }

fn Sources.test_for(edit self, need: Need) -> Test {
  // Each cell is in exactly one plane, so it's enough to read the others, if they're fewer.
  others = @anything.without(need.accepts)
  is_flipped = others.size() < need.accepts.size()
  terrains = if is_flipped { others } else { need.accepts }
  is_far = max(need.at.x.abs(), need.at.y.abs()) > margin
  plane = if terrains.size() == 1 and not is_far {
    Int(terrains.list()[0])
  } else {
    derived = Derived { terrains, far: if is_far { need.at } else { none } }
    @derived.get_or_insert(derived, @terrain_count + @derived.size)
  }

  (x, y) = if is_far { (0, 0) } else { (margin + need.at.x, margin + need.at.y) }
  Test {
    at: u32(plane * patch.padded_height + y),
    shift: x,
    flip: if is_flipped { u64.max_value() } else { 0 },
  }
}
