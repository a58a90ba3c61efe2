// Runs the rules' programs on a patch, 64 cells to a word.

import ./patch { Cells, both, has_any, padded_height, without }
import ./planes { Place, Planes }
import ./program { Program, Test, Winner }
import ./rules { RuleSet }

pub type Matcher { programs: List<Program>, plane_count: Size }

// Some cells, and the candidate that wins them.
pub data Award { cells: Cells, winner: Winner }

// Memory to match in. The terrains' planes in `words` are empty between matches.
pub type Workspace { words: List<u64>, pub readonly awards: List<Award> }

pub fn Matcher.new(rules: RuleSet) -> Matcher {
  programs = List.filled_by(rules.palette.count(), terrain => Program(rules, u8(terrain)))
  most_derived = programs.map(each => each.derived.size).max() else 0
  Matcher { plane_count: programs.size + most_derived, programs }
}

pub fn Matcher.workspace(self) -> Workspace {
  Workspace { words: List.filled(@plane_count * padded_height, u64(0)), awards: [] }
}

// Leaves each of the wanted cells in exactly one of the workspace's awards.
pub simd fn Matcher.match_patch(
  self,
  planes: Planes,
  place: Place,
  wanted: Cells,
  edit space: Workspace,
) {
  space.awards.clear()
  pieces = planes.patch_at(place).pieces
  for piece in pieces {
    space.words.chunk(piece.terrain, padded_height).copy_from(piece.rows)
  }

  for piece in pieces {
    var open = wanted
    for r in 0..patch.height { open[r] &= piece.rows[r + patch.margin] >> patch.margin }
    if not has_any(open) { continue }

    chosen = @programs[piece.terrain]
    derive(chosen, planes, place, edit space.words[@programs.size * padded_height..])
    run(chosen, open, space.words, edit space.awards)
  }

  for piece in pieces { space.words.chunk(piece.terrain, padded_height).fill(0) }
}

inline fn run(chosen: Program, wanted: Cells, words: [u64], edit awards: List<Award>) {
  var waiting = [[u64(0); patch.height]; 8], resume_at = [0; 8], depth = 0
  var open = wanted, at = 0
  loop {
    match chosen.nodes[at] {
      :fork(fork) => {
        passed = both(open, answers(fork.test, words))
        failed = without(open, passed)
        if has_any(passed) {
          waiting[depth] = failed
          resume_at[depth] = fork.otherwise
          depth += Int(has_any(failed))
          open = passed
          at += 1
        } else {
          at = fork.otherwise
        }
      }
      :step(step) => {
        at += 1
        var cells = open
        for test in chosen.tests[step.first_test..step.end_test] {
          cells = both(cells, answers(test, words))
          if not has_any(cells) { break }
        }

        if not has_any(cells) { continue }
        awards.push(Award { cells, winner: step.winner })
        open = without(open, cells)
        if has_any(open) { continue }
        if depth == 0 { return }
        depth -= 1
        open = waiting[depth]
        at = resume_at[depth]
      }
    }
  }
}

inline fn derive(chosen: Program, planes: Planes, place: Place, edit words: [u64]) {
  for i, derived in chosen.derived {
    edit plane = words.chunk(i, padded_height)
    if derived.far is some(offset) {
      plane[..patch.height].copy_from(planes.look_far(place, offset, derived.terrains))
    } else {
      plane.copy_from(planes.patch_at(place).cells_of(derived.terrains))
    }
  }
}

inline fn answers(test: Test, words: [u64]) -> Cells {
  rows = words[test.at..Int(test.at) + patch.height]
  var cells = [u64(0); patch.height]
  for r in 0..patch.height { cells[r] = (rows[r] >> test.shift) ^ test.flip }
  cells
}
