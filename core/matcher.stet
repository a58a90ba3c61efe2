// Runs the rules' programs on a patch, 64 cells to a word.

import ./patch { Cells, both, has_any, padded_height, without }
import ./planes { Place, Planes }
import ./program { Program, Test, Winner }
import ./rules { RuleSet }

pub type Matcher { programs: List<Program>, plane_count: Size }

// Some cells, and the candidate that wins them.
pub data Award { cells: Cells, winner: Winner }

// Memory to match in. The terrains' planes in `words` are empty between matches.
pub type Workspace { words: List<u64>, pub readonly awards: List<Award> }

pub fn Matcher.new(rules: RuleSet) -> Matcher {
  programs = List.filled_by(rules.palette.count(), terrain => Program(rules, u8(terrain)))
  most_derived = programs.map(each => each.derived.size).max() else 0
  Matcher { plane_count: programs.size + most_derived, programs }
}

pub fn Matcher.workspace(self) -> Workspace {
  Workspace { words: List.filled(@plane_count * padded_height, u64(0)), awards: [] }
}

// Leaves each of the wanted cells in exactly one of the workspace's awards.
pub simd fn Matcher.match_patch(
  self,
  planes: Planes,
  place: Place,
  wanted: Cells,
  edit space: Workspace,
) {
  space.awards.clear()
  pieces = planes.patch_at(place).pieces
  for piece in pieces {
    space.words.chunk(piece.terrain, padded_height).copy_from(piece.rows)
  }

  for piece in pieces {
    var open = wanted
    for r in 0..patch.height { open[r] &= piece.rows[r + patch.margin] >> patch.margin }
    if not has_any(open) { continue }

    chosen = @programs[piece.terrain]
    derive(chosen, planes, place, edit space.words[@programs.size * padded_height..])
    for step in chosen.steps {
      var cells = open
      for test in step.tests {
        cells = both(cells, answers(test, space.words))
        if not has_any(cells) { break }
      }

      if not has_any(cells) { continue }
      space.awards.push(Award { cells, winner: step.winner })
      open = without(open, cells)
      if not has_any(open) { break }
    }
  }

  for piece in pieces { space.words.chunk(piece.terrain, padded_height).fill(0) }
}

inline fn derive(chosen: Program, planes: Planes, place: Place, edit words: [u64]) {
  for i, derived in chosen.derived {
    edit plane = words.chunk(i, padded_height)
    if derived.far is some(offset) {
      plane[..patch.height].copy_from(planes.look_far(place, offset, derived.terrains))
    } else {
      plane.copy_from(planes.patch_at(place).cells_of(derived.terrains))
    }
  }
}

inline fn answers(test: Test, words: [u64]) -> Cells {
  rows = words[test.at..Int(test.at) + patch.height]
  var cells = [u64(0); patch.height]
  for r in 0..patch.height { cells[r] = (rows[r] >> test.shift) ^ test.flip }
  cells
}
