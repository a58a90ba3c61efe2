// Compiles rules into shifts and masks, and runs them on 64 cells at a time.
//
// Each terrain has a program, for the candidates that accept it in the middle. The program's probes
// each answer one question for a whole block, such as "is the cell above water?". Its steps then
// AND those answers together, in order of priority, and each takes the cells that are still open.

import masks { Lane64 }
import ./orientation { Offset }
import ./planes { Planes, window }
import ./rules { RuleSet }
import ./terrain_set { Terrain, TerrainSet }

// A position in the rule set's candidates. The position after the last one means that none matched.
pub type Winner = u32

// ORs some planes together, and shifts them so that each cell sees one of its neighbors.
data Probe { distance: Int, shift: Lane64, planes: List<Terrain>, flip: u64 }

// Test 2n is the answer of probe n, and test 2n + 1 is its opposite.
data Step { winner: Winner, tests: List<u32> }

// Every probe is phrased so that it's true when the neighbor is the program's own terrain. Most of
// a real map is such interior, where all of them are true and the winner is known in advance.
data Program { probes: List<Probe>, steps: List<Step>, interior: Winner }

pub type Matcher { programs: List<Program>, unmatched: Winner, test_count: Size }

// Room to work in, which a caller keeps from one block to the next.
pub type Scratch { tests: List<u64> }

// The result only works on planes that are laid out as these are.
pub fn Matcher.new(rules: RuleSet, planes: Planes) -> Matcher {
  programs = List.filled_by(planes.terrain_count, terrain => compile(rules, u8(terrain), planes))
  test_count = 2 * (programs.map(program => program.probes.size).max() else 0)
  Matcher { programs, unmatched: u32(rules.candidates.size), test_count }
}

fn compile(rules: RuleSet, center: Terrain, planes: Planes) -> Program {
  anything = rules.palette.all()
  var numbers = Map<(Offset, TerrainSet), u32>(), probes = List<Probe>(), steps = List<Step>()
  for index, candidate in rules.candidates {
    if not candidate.pattern.center.has(center) { continue }

    var tests = List<u32>()
    for need in candidate.pattern.neighbors {
      is_opposite = not need.accepts.has(center)
      asked = if is_opposite { anything.without(need.accepts) } else { need.accepts }
      number = numbers.get_or_insert((need.at, asked), u32(probes.size))
      if number == probes.size { probes.push(Probe(need.at, asked, anything, planes)) }
      tests.push(2 * number + u32(Int(is_opposite)))
    }

    steps.push(Step { winner: u32(index), tests })
  }

  interior = steps.first_where(step => step.tests.all(test => test % 2 == 0))?.winner
  Program { probes, steps, interior: interior else u32(rules.candidates.size) }
}

fn Probe.new(at: Offset, asked: TerrainSet, anything: TerrainSet, planes: Planes) -> Probe {
  // Each cell is in exactly one plane, so it's enough to read the others, if they're fewer.
  others = anything.without(asked)
  is_flipped = others.size() < asked.size()
  Probe {
    distance: planes.distance(at.x.floor_div(64), at.y),
    shift: at.x.floor_mod(64),
    planes: if is_flipped { others.list() } else { asked.list() },
    flip: if is_flipped { u64.max_value() } else { 0 },
  }
}

pub fn Matcher.scratch(self) -> Scratch { Scratch { tests: List.filled(@test_count, u64(0)) } }

// Finds the winner for each cell of a block that's on the map.
pub fn Matcher.match_block(
  self,
  planes: Planes,
  column: Size,
  y: Size,
  edit scratch: Scratch,
  edit winners: [Winner; 64],
) {
  at = planes.block_at(column, y)
  on_map = planes.cells_on_map(column)
  for terrain, program in @programs {
    cells = planes.words[at + terrain] & on_map
    if cells == 0 { continue }

    interior = cells & program.run_probes(planes, at, edit scratch.tests)
    award(interior, program.interior, edit winners)
    left = program.run_steps(cells & ~interior, scratch.tests, edit winners)
    award(left, @unmatched, edit winners)
  }
}

// Fills in the tests, and returns the cells for which every probe is true.
fn Program.run_probes(self, planes: Planes, at: Size, edit tests: [u64]) -> u64 {
  var all_true = u64.max_value()
  for number, probe in @probes {
    var low: u64 = 0, high: u64 = 0
    for terrain in probe.planes {
      low |= planes.words[at + probe.distance + terrain]
      high |= planes.words[at + probe.distance + terrain + planes.terrain_count]
    }

    answer = window(low, high, probe.shift) ^ probe.flip
    tests[2 * number] = answer
    tests[2 * number + 1] = ~answer
    all_true &= answer
  }

  all_true
}

// Gives each of the cells to the first step that matches it, and returns those that are left.
fn Program.run_steps(self, cells: u64, tests: [u64], edit winners: [Winner; 64]) -> u64 {
  var open = cells
  for step in @steps {
    if open == 0 { break }

    var matched = open
    for test in step.tests { matched &= tests[test] }
    award(matched, step.winner, edit winners)
    open &= ~matched
  }

  open
}

fn award(cells: u64, winner: Winner, edit winners: [Winner; 64]) {
  var left = cells
  while left != 0 {
    winners[masks.first_set_bit(left)] = winner
    left = masks.clear_first_set_bit(left)
  }
}
