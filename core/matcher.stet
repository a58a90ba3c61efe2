// Runs the rules' programs on a patch, 64 cells to a word.

part proofs/matcher

import masks
import parallel
import ./patch { Cells, Padded, both, has_any, has_cell, margin, padded_height }
import ./planes { Place, Planes, Spot }
import ./program { Class, Derived, Goal, Program, Step, Test, Winner }
import ./rules { RuleSet }
import ./terrain_set { Terrain }

pub type Matcher { programs: List<Program>, plane_count: Size }

// Some cells, and the candidate that wins them.
pub data Award { cells: Cells, winner: Winner }

// Memory to match in. The terrains' planes in `words` are empty between matches. `is_ready` says
// which of a program's far planes have been worked out.
pub type Workspace { words: List<u64>, is_ready: List<Bool>, slots: List<Award>, award_count: Size }

pub fn Workspace.awards(self) -> [Award] { @slots[..@award_count] }

// Fewer than this are compiled before another core could wake up.
const min_candidates_to_share = 1000

pub fn Matcher.new(rules: RuleSet) -> Matcher {
  count = rules.palette.count()
  programs = if rules.candidates.size < min_candidates_to_share {
    List.filled_by(count, terrain => Program(rules, u8(terrain)))
  } else {
    parallel.filled_by(count, terrain => Program(rules, u8(terrain)))
  }

  most_derived = programs.map(each => each.derived.size).max() else 0
  Matcher { plane_count: programs.size + most_derived, programs }
}

pub fn Matcher.workspace(self) -> Workspace {
  Workspace {
    words: List.filled(@plane_count * padded_height, u64(0)),
    is_ready: List.filled(@plane_count, false),
    slots: [],
    award_count: 0,
  }
}

// Leaves each of the wanted cells in exactly one of the workspace's awards.
pub simd fn Matcher.match_patch(
  self,
  planes: Planes,
  place: Place,
  wanted: Cells,
  edit space: Workspace,
) {
  space.award_count = 0
  pieces = planes.patch_at(place).pieces
  var present: u64 = 0
  for piece in pieces {
    space.words.chunk(piece.terrain, padded_height).copy_from(piece.rows)
    present |= program.presence_bit(piece.terrain)
  }

  for piece in pieces {
    var open = wanted
    for r in 0..patch.height { open[r] &= piece.rows[r + patch.margin] >> patch.margin }
    if not has_any(open) { continue }

    chosen = @programs[piece.terrain]
    site = Site { planes, place, derived: chosen.derived }
    if not chosen.derived.is_empty() { site.derive_near(edit space.words, edit space.is_ready) }

    // There's room for an award from every step or for every cell.
    most = space.award_count + min(chosen.steps.size, patch.width * patch.height) + 1
    if space.slots.size < most {
      space.slots.grow_to(most, Award { cells: [0; patch.height], winner: 0 })
    }

    space.award_count += run(
      chosen,
      site,
      piece.rows,
      open,
      ~present,
      edit space.words,
      edit space.is_ready,
      edit space.slots[space.award_count..],
    )
  }

  for piece in pieces { space.words.chunk(piece.terrain, padded_height).fill(0) }
}

// Returns how many awards it made. `own` is the plane of the program's terrain.
simd fn run(
  chosen: Program,
  site: Site,
  own: Padded,
  wanted: Cells,
  absent: u64,
  edit words: [u64],
  edit is_ready: [Bool],
  edit awards: [Award],
) -> Size {
  var neighbors = [[u64(0); patch.height]; 9]
  for i in 0..9 {
    for r in 0..patch.height { neighbors[i][r] = own[r + 1 + i / 3] >> (1 + i % 3) }
  }

  // Finding a class is one long chain of loads, so it runs a class ahead of the steps.
  var left = wanted, upcoming = [u64(0); patch.height], count = 0
  var next = take_class(chosen, own, neighbors, edit left, edit upcoming)
  while next is some(class) {
    var open = upcoming
    next = take_class(chosen, own, neighbors, edit left, edit upcoming)
    for step in chosen.steps[class.first_step..class.end_step] {
      if step.terrains & absent != 0 { continue }

      var cells = open
      narrow(edit cells, step.tests[0], words, proof_only(site), proof_only(is_ready))
      narrow(edit cells, step.tests[1], words, proof_only(site), proof_only(is_ready))
      if step.first_extra != step.end_extra {
        if not has_any(cells) { continue }
        for test in chosen.extras[step.first_extra..step.end_extra] {
          if test.is_far {
            if not has_any(cells) { break }
            site.derive_far(Int(test.at) / padded_height, edit words, edit is_ready)
          }

          narrow(edit cells, test, words, proof_only(site), proof_only(is_ready))
        }
      }

      awards[count].cells = cells
      awards[count].winner = step.winner
      count += Int(has_any(cells))
      for r in 0..patch.height { open[r] &= ~cells[r] }
      if not has_any(open) { break }
    }
  }

  count
}

// Each of three bits, as a whole word.
const spelled: [[u64; 4]; 8] = spell_bits()

fn spell_bits() -> [[u64; 4]; 8] {
  var words = [[u64(0); 4]; 8]
  for bits in 0..8 {
    for i in 0..3 { words[bits][i] = u64.wrap(-((bits >> i) & 1)) }
  }

  words
}

// Moves all the cells of one class from `left` to `taken`. It's the class of the first cell that's
// left, so no time goes on classes that aren't here.
inline fn take_class(
  chosen: Program,
  own: Padded,
  neighbors: [Cells; 9],
  edit left: Cells,
  edit taken: Cells,
) -> Class? {
  rows = masks.bitmask_x16(r => left[r] != 0)
  if rows == 0 { return none }

  y = rows.trailing_zeros()
  shift = left[y].trailing_zeros() + 1
  var lines = [u64(0); 3]
  for i in 0..3 { lines[i] = (own[y + 1 + i] >> shift) & 7 }
  class = chosen.classes[chosen.class_of[lines[0] | (lines[1] << 3) | (lines[2] << 6)]]

  var unlike = [u64(0); patch.height]
  for i in 0..9 {
    if i == 4 { continue }
    same = spelled[lines[i / 3]][i % 3]
    matters = spelled[(class.known >> (i - i % 3)) & 7][i % 3]
    for r in 0..patch.height { unlike[r] |= (neighbors[i][r] ^ same) & matters }
  }

  for r in 0..patch.height { taken[r] = left[r] & ~unlike[r] }
  for r in 0..patch.height { left[r] &= unlike[r] }
  class
}

// What it takes to work out a program's derived planes for one patch.
data Site { planes: read Planes, place: Place, derived: [Derived] }

simd fn Site.derive_near(self, edit words: [u64], edit is_ready: [Bool]) {
  proved require @is_sound() and @has_terrains(words)
  claim @is_loaded(words, is_ready)

  is_ready.fill(false)
  proof planes.sound_patch(@planes, @place.column, @place.band)
  for i, derived in @derived {
    invariant @has_planes(words, is_ready, @planes.terrain_count + i)

    if derived.far is not none { continue }
    cells = @planes.patch_at(@place).cells_of<padded_height>(derived.terrains, 0)
    prove every r in 0..padded_height { @holds_row(cells[r], @planes.terrain_count + i, r) }
    words.chunk(@planes.terrain_count + i, padded_height).copy_from(cells)
  }
}

// A far plane reads four patches, so it waits until a test needs it.
simd fn Site.derive_far(self, plane: Size, edit words: [u64], edit is_ready: [Bool]) {
  proved require @is_sound() and @is_loaded(words, is_ready)
  claim @is_loaded(words, is_ready) and is_ready[plane]

  if is_ready[plane] { return }

  derived = @derived[plane - @planes.terrain_count]
  cells = @planes.look_far(@place, derived.far else panic("the test is far"), derived.terrains)
  prove every r in 0..patch.height { @holds_row(cells[r], plane, r) }
  words.chunk(plane, padded_height)[..patch.height].copy_from(cells)
  is_ready[plane] = true
}

// Keeps the cells that pass a test.
inline fn narrow(
  edit cells: Cells,
  test: Test,
  words: [u64],
  site: ProofOnly<Site>,
  is_ready: ProofOnly<List<Bool>>,
) {
  proved require site.is_sound() and site.is_loaded(words, is_ready) and are_own(cells)
  proved require test.is_encoded(site.planes.terrain_count, site.derived)
  proved require not test.is_far or is_ready.get(test.at / padded_height) == true
  claim every r in 0..patch.height {
    every k in 0..64 {
      has_cell(cells, r, k) == (has_cell(old cells, r, k) and test.need.is_met(site.spot(r, k)))
    }
  }

  rows = words[test.at..Int(test.at) + patch.height]
  for r in 0..patch.height {
    cells[r] &= (rows[r] >> test.shift) ^ u64.wrap(Int(test.flip))
  }

  prove every r in 0..patch.height {
    every k in 0..patch.width {
      (has_bit(words[test.at + r], k + test.shift) != (test.flip == -1))
        == test.need.is_met(site.spot(r, k))
    }
  } by {
    test_reads_its_need(site, test, words, is_ready, r, k)
  }

  prove test.flip == 0 or test.flip == -1
  prove every r in 0..patch.height {
    every k in 0..patch.width {
      has_cell(cells, r, k)
        == (has_cell(old cells, r, k)
          and has_bit(words[test.at + r], k + test.shift) != (test.flip == -1))
    }
  }
}
