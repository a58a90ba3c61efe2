// Compiles rules into shifts and masks, and runs them on 64 cells at a time.
//
// Each terrain has a program, for the candidates that accept it in the middle. The program's probes
// each answer one question for a whole block, such as "is the cell above water?". Its steps then
// AND those answers together, in order of priority, and each takes the cells that are still open.

import masks { Lane64 }
import ./orientation { Offset }
import ./planes { Block, Planes, window }
import ./rules { RuleSet }
import ./terrain_set { Terrain, TerrainSet }

// A program runs on this many blocks at once, in vector registers.
const lanes = 8
type Words = [u64; lanes]

// Every program visits these few blocks before any goes on to the next few.
const blocks_in_cache = 64

// A position in the rule set's candidates. The position after the last one means that none matched.
pub type Winner = u32

// ORs some planes together, and shifts them so that each cell sees one of its neighbors.
data Probe { distance: Int, shift: Lane64, planes: List<Terrain>, flip: u64 }

// Test 2n is the answer of probe n, and test 2n + 1 is its opposite.
data Step { winner: Winner, tests: List<u32> }

// Every probe is phrased so that it's true when the neighbor is the program's own terrain. Most of
// a real map is such interior, where all of them are true and the winner is known in advance.
data Program { probes: List<Probe>, steps: List<Step>, interior: Winner }

pub type Matcher { programs: List<Program>, test_count: Size }

// Blocks that have some of one terrain, side by side. `blocks` says where their winners go, and
// `starts` where they are in the planes.
data Batch { blocks: [Int; lanes], starts: [Int; lanes], cells: Words }

// The result only works on planes that are laid out as these are.
pub fn Matcher.new(rules: RuleSet, planes: Planes) -> Matcher {
  programs = List.filled_by(planes.terrain_count, terrain => compile(rules, u8(terrain), planes))
  test_count = 2 * (programs.map(program => program.probes.size).max() else 0)
  Matcher { programs, test_count }
}

fn compile(rules: RuleSet, center: Terrain, planes: Planes) -> Program {
  anything = rules.palette.all()
  var numbers = Map<(Offset, TerrainSet), u32>(), probes = List<Probe>(), steps = List<Step>()
  for index, candidate in rules.candidates {
    if not candidate.pattern.center.has(center) { continue }

    var tests = List<u32>()
    for need in candidate.pattern.neighbors {
      is_opposite = not need.accepts.has(center)
      asked = if is_opposite { anything.without(need.accepts) } else { need.accepts }
      number = numbers.get_or_insert((need.at, asked), u32(probes.size))
      if number == probes.size { probes.push(Probe(need.at, asked, anything, planes)) }
      tests.push(2 * number + u32(Int(is_opposite)))
    }

    // A test for some other terrain is the likeliest to fail, so those go first.
    tests.sort_by(test => test % 2 == 0)
    steps.push(Step { winner: u32(index), tests })
  }

  // The last step takes whatever is left.
  steps.push(Step { winner: u32(rules.candidates.size), tests: [] })
  interior = steps.first_where(step => step.tests.all(test => test % 2 == 0))
    else panic("the last step has no tests")
  Program { probes, interior: interior.winner, steps }
}

fn Probe.new(at: Offset, asked: TerrainSet, anything: TerrainSet, planes: Planes) -> Probe {
  // Each cell is in exactly one plane, so it's enough to read the others, if they're fewer.
  others = anything.without(asked)
  is_flipped = others.size() < asked.size()
  Probe {
    distance: planes.distance(at.x.floor_div(64), at.y),
    shift: at.x.floor_mod(64),
    planes: if is_flipped { others.list() } else { asked.list() },
    flip: if is_flipped { u64.max_value() } else { 0 },
  }
}

// Finds the winner for each cell of the blocks, apart from cells that are past the map's edge.
pub fn Matcher.match_blocks(self, planes: Planes, blocks: [Block], edit winners: [[Winner; 64]]) {
  require winners.size == blocks.size

  var tests = List.filled(@test_count, [u64(0); lanes])
  for first in 0..blocks.size by blocks_in_cache {
    end = min(first + blocks_in_cache, blocks.size)
    @match_nearby(planes, blocks[first..end], edit tests, edit winners[first..end])
  }
}

fn Matcher.match_nearby(
  self,
  planes: Planes,
  blocks: [Block],
  edit tests: [Words],
  edit winners: [[Winner; 64]],
) {
  require blocks.size <= blocks_in_cache

  var starts = [0; blocks_in_cache], on_map = [u64(0); blocks_in_cache]
  for i, block in blocks {
    starts[i] = planes.block_at(block.column, block.y)
    on_map[i] = planes.cells_on_map(block.column)
  }

  for terrain, program in @programs {
    // Lanes that stay unused have no cells, but still need somewhere to read.
    var batch = Batch { blocks: [0; lanes], starts: [starts[0]; lanes], cells: [0; lanes] }
    var used = 0
    for i in 0..blocks.size {
      cells = planes.words[starts[i] + terrain] & on_map[i]
      if cells == 0 { continue }
      batch.blocks[used] = i
      batch.starts[used] = starts[i]
      batch.cells[used] = cells
      used += 1
      if used == lanes {
        program.run(batch, planes, edit tests, edit winners)
        batch.cells.fill(0)
        used = 0
      }
    }

    if used > 0 { program.run(batch, planes, edit tests, edit winners) }
  }
}

simd fn Program.run(
  self,
  batch: Batch,
  planes: Planes,
  edit tests: [Words],
  edit winners: [[Winner; 64]],
) {
  // It's quickest to call every cell interior, and then correct those that aren't.
  for lane in 0..lanes {
    award_many(batch.cells[lane], @interior, edit winners[batch.blocks[lane]])
  }

  var open = @run_probes(batch, planes, edit tests)
  if occupied(open) == 0 { return }

  for step in @steps {
    if step.tests.first() is some(first) and occupied(both(open, tests[first])) == 0 { continue }

    var matched = open
    for test in step.tests { matched = both(matched, tests[test]) }
    for lane in 0..lanes { open[lane] &= ~matched[lane] }
    award_few(matched, step.winner, batch, edit winners)
  }
}

// Fills in the tests, and returns the batch's cells that aren't interior.
inline fn Program.run_probes(self, batch: Batch, planes: Planes, edit tests: [Words]) -> Words {
  var some_false = [u64(0); lanes]
  for number, probe in @probes {
    answers = probe.read(planes, batch)
    tests[2 * number] = answers
    for lane in 0..lanes { tests[2 * number + 1][lane] = ~answers[lane] }
    for lane in 0..lanes { some_false[lane] |= ~answers[lane] }
  }

  both(batch.cells, some_false)
}

inline fn Probe.read(self, planes: Planes, batch: Batch) -> Words {
  var low = [u64(0); lanes], high = [u64(0); lanes]
  for terrain in @planes {
    at = @distance + terrain
    for lane in 0..lanes { low[lane] |= planes.words[batch.starts[lane] + at] }
    if @shift == 0 { continue }
    for lane in 0..lanes {
      high[lane] |= planes.words[batch.starts[lane] + at + planes.terrain_count]
    }
  }

  for lane in 0..lanes { low[lane] = window(low[lane], high[lane], @shift) ^ @flip }
  low
}

inline fn both(a: Words, b: Words) -> Words {
  var cells = [u64(0); lanes]
  for lane in 0..lanes { cells[lane] = a[lane] & b[lane] }
  cells
}

// Returns a bit for each lane that has any cells.
inline fn occupied(cells: Words) -> u64 {
  var found: u64 = 0
  for lane in 0..lanes {
    found |= if cells[lane] != 0 { u64(1) << lane } else { 0 }
  }

  found
}

// Takes time for each cell that's set.
inline fn award_few(cells: Words, winner: Winner, batch: Batch, edit winners: [[Winner; 64]]) {
  var lanes_left = occupied(cells)
  while lanes_left != 0 {
    lane = masks.first_set_bit(lanes_left)
    edit block = winners[batch.blocks[lane]]
    var left = cells[lane]
    while left != 0 {
      block[masks.first_set_bit(left)] = winner
      left = masks.clear_first_set_bit(left)
    }

    lanes_left = masks.clear_first_set_bit(lanes_left)
  }
}

// Takes the same time however many are set.
inline fn award_many(cells: u64, winner: Winner, edit block: [Winner; 64]) {
  for first in 0..64 by 32 {
    half = u32.wrap(cells >> first)
    for k in 0..32 {
      block[first + k] = if (half & (u32(1) << k)) != 0 { winner } else { block[first + k] }
    }
  }
}
