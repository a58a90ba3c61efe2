// Runs the rules' programs on a patch, 64 cells to a word.

part proofs/matcher

import masks
import parallel
import ./orientation
import ./patch { Cells, Padded, Piece, has_any, has_cell, margin, padded_height }
import ./planes { Place, Planes, Spot }
import ./program { Class, Derived, Goal, Program, Square, Step, Test, Winner }
import ./rules { RuleSet }
import ./terrain_set { Terrain }

pub type Matcher {
  programs: List<Program>,
  plane_count: Size,
  pub readonly rules: ProofOnly<RuleSet>,
}
  claim @programs.size == @rules.palette.count()
  claim every center, each in @programs {
    each.is_right(Goal { rules: @rules, center: u8(center) })
  }

// Some cells, and the candidate that wins them.
pub data Award { cells: Cells, winner: Winner }

pub spec fn are_won_by(
  cells: Cells,
  winner: Winner,
  map: Planes,
  place: Place,
  rules: RuleSet,
) -> Bool {
  opaque

  every r in 0..patch.height {
    every k in 0..64 {
      if has_cell(cells, r, k) { rules.winner(spot_at(map, place, r, k)) == winner }
    }
  }
}

// Each of the first `count` awards has only cells that its candidate wins.
pub spec fn are_right(
  awards: [Award],
  count: Int,
  map: Planes,
  place: Place,
  rules: RuleSet,
) -> Bool {
  count <= awards.size and every i in 0..count {
    are_won_by(awards[i].cells, awards[i].winner, map, place, rules)
  }
}

pub spec fn is_awarded(awards: [Award], count: Int, r: Int, k: Int) -> Bool {
  any i in 0..min(count, awards.size) { has_cell(awards[i].cells, r, k) }
}

// Memory to match in. The terrains' planes in `words` are empty between matches. `is_ready` says
// which of a program's far planes have been worked out.
pub type Workspace { words: List<u64>, is_ready: List<Bool>, slots: List<Award>, award_count: Size }

pub spec fn Workspace.is_clean(self, terrain_count: Int) -> Bool {
  every i in 0..min(terrain_count * padded_height, @words.size) { @words[i] == 0 }
}

pub spec fn Matcher.suits(self, map: Planes) -> Bool {
  map.is_sound() and map.terrain_count == @rules.palette.count()
}

pub fn Workspace.awards(self) -> [Award] { @slots[..@award_count] }

// Fewer than this are compiled before another core could wake up.
const min_candidates_to_share = 1000

pub fn Matcher.new(rules: RuleSet) -> Matcher {
  claim identical(result.rules, rules)

  count = rules.palette.count()
  programs = if rules.candidates.size < min_candidates_to_share {
    List.filled_by(count, terrain => Program(rules, u8(terrain)))
  } else {
    parallel.filled_by(count, terrain => Program(rules, u8(terrain)))
  }

  most_derived = programs.map(each => each.derived.size).max() else 0
  Matcher { plane_count: programs.size + most_derived, programs, rules: proof_only(rules) }
}

pub fn Matcher.workspace(self) -> Workspace {
  claim result.is_clean(@rules.palette.count())

  Workspace {
    words: List.filled(@plane_count * padded_height, u64(0)),
    is_ready: List.filled(@plane_count, false),
    slots: [],
    award_count: 0,
  }
}

// Leaves each of the wanted cells in an award for its winner, and no other cell in any.
pub simd fn Matcher.match_patch(
  self,
  planes: Planes,
  place: Place,
  wanted: Cells,
  edit space: Workspace,
) {
  proved require @suits(planes) and planes.frame.has_patch(place.column, place.band)
  proved require are_own(wanted) and space.is_clean(planes.terrain_count)
  claim space.is_clean(planes.terrain_count) and space.award_count <= space.slots.size
  claim are_right(space.awards(), space.awards().size, planes, place, @rules)
  claim every r in 0..patch.height {
    every k in 0..64 {
      is_awarded(space.awards(), space.awards().size, r, k) == has_cell(wanted, r, k)
    }
  }

  space.award_count = 0
  pieces = planes.patch_at(place).pieces
  proof pieces_show_patch(planes, place)
  absent = ~load_pieces(edit space.words, pieces, proof_only(Scene { planes, place }))

  for done, piece in pieces {
    invariant every r in 0..patch.height {
      every k in 0..64 {
        is_awarded(space.slots, space.award_count, r, k)
          == (has_cell(wanted, r, k) and any i in 0..done { pieces[i].has(r + margin, k + margin) })
      }
    }

    var open = wanted
    for r in 0..patch.height { open[r] &= piece.rows[r + margin] >> margin }

    if has_any(open) { @match_piece(planes, place, piece, open, absent, edit space) }
  }

  clear_pieces(edit space.words, pieces, proof_only(Scene { planes, place }))
}

// Copies each piece to its terrain's plane, and returns their presence bits.
inline fn load_pieces(edit words: [u64], pieces: [Piece], scene: ProofOnly<Scene>) -> u64 {
  spec end = min(scene.planes.terrain_count * padded_height, old words.size)

  proved require scene.is_cut_into(pieces) and every i in 0..end { words[i] == 0 }
  claim scene.has_terrains(words) and scene.lacks(~result)

  var present: u64 = 0
  for done, piece in pieces {
    invariant every i in 0..end {
      if any j in 0..done { pieces[j].terrain == i / padded_height } {
        scene.holds_row(words[i], i / padded_height, i % padded_height)
      } else {
        words[i] == 0
      }
    }

    words.chunk(piece.terrain, padded_height).copy_from(piece.rows)
    present |= program.presence_bit(piece.terrain)
  }

  present
}

inline fn clear_pieces(edit words: [u64], pieces: [Piece], scene: ProofOnly<Scene>) {
  spec end = min(scene.planes.terrain_count * padded_height, old words.size)

  proved require scene.is_cut_into(pieces) and scene.has_terrains(words)
  claim every i in 0..end { words[i] == 0 }

  for done, piece in pieces {
    invariant every i in 0..end {
      words[i] == 0 or any j in done..pieces.size { pieces[j].terrain == i / padded_height }
    }

    words.chunk(piece.terrain, padded_height).fill(0)
  }
}

// Adds awards for cells that all have the piece's terrain.
inline fn Matcher.match_piece(
  self,
  planes: Planes,
  place: Place,
  piece: Piece,
  wanted: Cells,
  absent: u64,
  edit space: Workspace,
) {
  spec scene = Scene { planes, place }

  proved require @suits(planes) and planes.frame.has_patch(place.column, place.band)
  proved require scene.has_terrains(space.words) and scene.lacks(absent) and scene.has_piece(piece)
  proved require every r in 0..patch.height {
    every k in 0..64 {
      if has_cell(wanted, r, k) { k < patch.width and piece.has(r + margin, k + margin) }
    }
  }

  proved require are_right(space.slots, space.award_count, planes, place, @rules)
  claim scene.has_terrains(space.words)
    and are_right(space.slots, space.award_count, planes, place, @rules)
  claim every r in 0..patch.height {
    every k in 0..64 {
      is_awarded(space.slots, space.award_count, r, k)
        == (is_awarded(old space.slots, old space.award_count, r, k) or has_cell(wanted, r, k))
    }
  }

  chosen = @programs[piece.terrain]
  site = Site { planes, place, derived: chosen.derived }
  if not chosen.derived.is_empty() { site.derive_near(edit space.words, edit space.is_ready) }
  prove site.is_loaded(space.words, space.is_ready)

  // There's room for an award from every step or for every cell.
  most = space.award_count + min(chosen.steps.size, patch.width * patch.height) + 1
  if space.slots.size < most {
    space.slots.grow_to(most, Award { cells: [0; patch.height], winner: 0 })
  }

  space.award_count = run(
    chosen,
    site,
    piece.rows,
    wanted,
    absent,
    edit space.words,
    edit space.is_ready,
    edit space.slots,
    space.award_count,
    proof_only(Goal { rules: @rules, center: piece.terrain }),
  )
}

// Adds awards after the first `count`, and returns how many there are then. `own` is the plane of
// the program's terrain.
simd fn run(
  chosen: Program,
  site: Site,
  own: Padded,
  wanted: Cells,
  absent: u64,
  edit words: [u64],
  edit is_ready: [Bool],
  edit awards: [Award],
  count: Size,
  goal: ProofOnly<Goal>,
) -> Size {
  proved require site.suits(chosen, goal, absent) and site.is_loaded(words, is_ready)
  proved require site.has_own(own, goal.center) and site.are_centered(wanted, goal.center)
  proved require are_right(awards, count, site.planes, site.place, goal.rules)
  claim site.is_loaded(words, is_ready)
    and are_right(awards, result, site.planes, site.place, goal.rules)
  claim every r in 0..patch.height {
    every k in 0..64 {
      is_awarded(awards, result, r, k)
        == (is_awarded(old awards, count, r, k) or has_cell(wanted, r, k))
    }
  }

  var neighbors = [[u64(0); patch.height]; 9]
  for i in 0..9 {
    for r in 0..patch.height { neighbors[i][r] = own[r + 1 + i / 3] >> (1 + i % 3) }
  }

  // Finding a class is one long chain of loads, so it runs a class ahead of the steps.
  var left = wanted, upcoming = [u64(0); patch.height], made = count
  var next = take_class(chosen, own, neighbors, edit left, edit upcoming, proof_only(site), goal)
  while next is some(class) {
    invariant every r in 0..patch.height {
      every k in 0..64 {
        (is_awarded(awards, made, r, k)
            or (next is not none and (has_cell(left, r, k) or has_cell(upcoming, r, k))))
          == (is_awarded(old awards, count, r, k) or has_cell(wanted, r, k))
      }
    }

    cells = copy upcoming
    next = take_class(chosen, own, neighbors, edit left, edit upcoming, proof_only(site), goal)
    made = run_class(
      chosen,
      class,
      site,
      cells,
      absent,
      edit words,
      edit is_ready,
      edit awards,
      made,
      goal,
    )
  }

  made
}

// Does the same for cells that are all in one class.
inline fn run_class(
  chosen: Program,
  class: Class,
  site: Site,
  wanted: Cells,
  absent: u64,
  edit words: [u64],
  edit is_ready: [Bool],
  edit awards: [Award],
  count: Size,
  goal: ProofOnly<Goal>,
) -> Size {
  proved require site.suits(chosen, goal, absent) and site.is_loaded(words, is_ready)
  proved require chosen.classes.has(class) and site.are_in_class(wanted, class, goal)
  proved require are_right(awards, count, site.planes, site.place, goal.rules)
  claim site.is_loaded(words, is_ready)
    and are_right(awards, result, site.planes, site.place, goal.rules)
  claim every r in 0..patch.height {
    every k in 0..64 {
      is_awarded(awards, result, r, k)
        == (is_awarded(old awards, count, r, k) or has_cell(wanted, r, k))
    }
  }

  proof class_is_ready(site, chosen, class, wanted, goal, absent)
  var open = wanted, made = count
  for i, step in chosen.steps[class.first_step..class.end_step] {
    invariant site.are_due(open, class.steps, i, goal)
    invariant every r in 0..patch.height {
      every k in 0..64 {
        (is_awarded(awards, made, r, k) or has_cell(open, r, k))
          == (is_awarded(old awards, count, r, k) or has_cell(wanted, r, k))
      }
    }

    if step.terrains & absent != 0 {
      proof step_is_skipped(site, open, class.steps, i, goal, absent)
      continue
    }

    var cells = copy open
    is_worth_keeping = try_step(edit cells, step, chosen.extras, site, edit words, edit is_ready)
    proof step_is_tried(site, open, cells, class.steps, i, goal)
    if not is_worth_keeping { continue }

    made = add_award(edit awards, made, cells, step.winner, proof_only(site), goal)
    spec before = open
    for r in 0..patch.height { open[r] &= ~cells[r] }
    prove every r in 0..patch.height {
      every k in 0..64 {
        has_cell(open, r, k) == (has_cell(before, r, k) and not has_cell(cells, r, k))
      }
    }

    if not has_any(open) { break }
  }

  made
}

// Keeps the cells that pass a step. It returns false if it has already found that there are none.
inline fn try_step(
  edit cells: Cells,
  step: Step,
  extras: [Test],
  site: Site,
  edit words: [u64],
  edit is_ready: [Bool],
) -> Bool {
  proved require site.is_sound() and site.is_loaded(words, is_ready) and are_own(cells)
  proved require step.is_in(extras) and step.is_encoded(site.planes.terrain_count, site.derived)
  claim site.is_loaded(words, is_ready)
  claim every r in 0..patch.height {
    every k in 0..64 {
      has_cell(cells, r, k) == (has_cell(old cells, r, k) and step.passes(site.spot(r, k)))
    }
  }

  claim result or every r in 0..patch.height { cells[r] == 0 }

  narrow(edit cells, step.tests[0], words, proof_only(site), proof_only(is_ready))
  narrow(edit cells, step.tests[1], words, proof_only(site), proof_only(is_ready))
  if step.first_extra == step.end_extra { return true }
  if not has_any(cells) { return false }

  spec passed = cells
  for done, test in extras[step.first_extra..step.end_extra] {
    invariant every r in 0..patch.height {
      every k in 0..64 {
        has_cell(cells, r, k)
          == (has_cell(passed, r, k)
            and every i in 0..done { step.extras[i].need.is_met(site.spot(r, k)) })
      }
    }

    prove test == step.extras[done]
    if test.is_far {
      if not has_any(cells) { break }
      site.derive_far(Int(test.at) / padded_height, edit words, edit is_ready)
    }

    narrow(edit cells, test, words, proof_only(site), proof_only(is_ready))
  }

  true
}

// An award that has no cells isn't counted, so the next one overwrites it.
inline fn add_award(
  edit awards: [Award],
  count: Size,
  cells: Cells,
  winner: Winner,
  site: ProofOnly<Site>,
  goal: ProofOnly<Goal>,
) -> Size {
  proved require are_right(awards, count, site.planes, site.place, goal.rules)
  proved require are_won_by(cells, winner, site.planes, site.place, goal.rules)
  claim are_right(awards, result, site.planes, site.place, goal.rules)
  claim every r in 0..patch.height {
    every k in 0..64 {
      is_awarded(awards, result, r, k)
        == (is_awarded(old awards, count, r, k) or has_cell(cells, r, k))
    }
  }

  awards[count].cells = cells
  awards[count].winner = winner
  count + Int(has_any(cells))
}

// Each of three bits, as a whole word.
const spelled: [[u64; 4]; 8] = spell_bits()

fn spell_bits() -> [[u64; 4]; 8] {
  var words = [[u64(0); 4]; 8]
  for bits in 0..8 {
    for i in 0..3 { words[bits][i] = u64.wrap(-((bits >> i) & 1)) }
  }

  words
}

// Moves all the cells of one class from `left` to `taken`. It's the class of the first cell that's
// left, so no time goes on classes that aren't here.
inline fn take_class(
  chosen: Program,
  own: Padded,
  neighbors: [Cells; 9],
  edit left: Cells,
  edit taken: Cells,
  site: ProofOnly<Site>,
  goal: ProofOnly<Goal>,
) -> Class? {
  proved require chosen.is_right(goal)
    and site.is_sound()
    and site.planes.terrain_count == goal.rules.palette.count()
  proved require site.has_neighbors(neighbors, own, goal.center)
    and site.are_centered(left, goal.center)
  claim site.are_centered(left, goal.center)
  claim if result is some(class) {
    chosen.classes.has(class) and site.are_in_class(taken, class, goal)
  }

  claim every r in 0..patch.height {
    every k in 0..64 {
      has_cell(old left, r, k)
        == (result is not none and (has_cell(left, r, k) or has_cell(taken, r, k)))
    }
  }

  rows = masks.bitmask_x16(r => left[r] != 0)
  if rows == 0 { return none }

  y = rows.trailing_zeros()
  x = left[y].trailing_zeros()
  prove has_cell(left, y, x)
  var lines = [u64(0); 3]
  for i in 0..3 { lines[i] = (own[y + 1 + i] >> (x + 1)) & 7 }
  square = lines[0] | (lines[1] << 3) | (lines[2] << 6)
  proof square_is_read(own, y, x, lines)
  prove has_bit(square, 4)
  prove chosen.is_classed(u16(square))
  class = chosen.classes[chosen.class_of[square]]

  unlike = unlike_cells(neighbors, lines, class.known)
  for r in 0..patch.height { taken[r] = left[r] & ~unlike[r] }
  for r in 0..patch.height { left[r] &= unlike[r] }
  prove every r in 0..patch.height {
    every k in 0..64 {
      has_cell(taken, r, k) == (has_cell(old left, r, k) and not has_cell(unlike, r, k))
        and has_cell(left, r, k) == (has_cell(old left, r, k) and has_cell(unlike, r, k))
    }
  }

  prove class.known == class.split.same | class.split.different
  prove every r in 0..patch.height {
    every k in 0..64 {
      if has_cell(taken, r, k) {
        goal.covers(site.spot(r, k)) and class.split.fits(program.square_at(site.spot(r, k)))
      }
    }
  } by {
    spot_is_covered(site, goal, r, k)
    like_cell_fits(site, neighbors, own, goal.center, lines, u16(square), class.split, r, k)
  }

  class
}

// Returns the cells that differ from a square, which is given as three lines, at a known neighbor.
inline fn unlike_cells(neighbors: [Cells; 9], lines: [u64; 3], known: Square) -> Cells {
  claim every r in 0..patch.height {
    every k in 0..64 {
      has_cell(result, r, k) or is_like(neighbors, lines, known, 9, r, k)
    }
  }

  var unlike = [u64(0); patch.height]
  for i in 0..9 {
    invariant every r in 0..patch.height {
      every k in 0..64 {
        has_cell(unlike, r, k) or is_like(neighbors, lines, known, i, r, k)
      }
    }

    if i == 4 { continue }
    same = spelled[lines[i / 3]][i % 3]
    matters = spelled[(known >> (i - i % 3)) & 7][i % 3]
    proof bit_is_spelled(lines[i / 3], i % 3)
    proof bit_is_spelled((known >> (i - i % 3)) & 7, i % 3)
    spec before = unlike
    for r in 0..patch.height { unlike[r] |= (neighbors[i][r] ^ same) & matters }
    prove every r in 0..patch.height {
      every k in 0..64 {
        has_cell(unlike, r, k)
          == (has_cell(before, r, k)
            or (has_bit(known, i) and has_cell(neighbors[i], r, k) != has_bit(lines[i / 3], i % 3)))
      }
    }
  }

  unlike
}

// What it takes to work out a program's derived planes for one patch.
data Site { planes: read Planes, place: Place, derived: [Derived] }

simd fn Site.derive_near(self, edit words: [u64], edit is_ready: [Bool]) {
  proved require @is_sound() and @scene().has_terrains(words)
  claim @is_loaded(words, is_ready)

  is_ready.fill(false)
  proof planes.sound_patch(@planes, @place.column, @place.band)
  for i, derived in @derived {
    invariant @has_planes(words, is_ready, @planes.terrain_count + i)

    if derived.far is not none { continue }
    cells = @planes.patch_at(@place).cells_of<padded_height>(derived.terrains, 0)
    words.chunk(@planes.terrain_count + i, padded_height).copy_from(cells)
  }
}

// A far plane reads four patches, so it waits until a test needs it.
simd fn Site.derive_far(self, plane: Size, edit words: [u64], edit is_ready: [Bool]) {
  proved require @is_sound() and @is_loaded(words, is_ready)
  claim @is_loaded(words, is_ready) and is_ready[plane]

  if is_ready[plane] { return }

  derived = @derived[plane - @planes.terrain_count]
  cells = @planes.look_far(@place, derived.far else panic("the test is far"), derived.terrains)
  words.chunk(plane, padded_height)[..patch.height].copy_from(cells)
  is_ready[plane] = true
}

// Keeps the cells that pass a test.
inline fn narrow(
  edit cells: Cells,
  test: Test,
  words: [u64],
  site: ProofOnly<Site>,
  is_ready: ProofOnly<List<Bool>>,
) {
  proved require site.is_sound() and site.is_loaded(words, is_ready) and are_own(cells)
  proved require test.is_encoded(site.planes.terrain_count, site.derived)
  proved require not test.is_far or is_ready.get(test.at / padded_height) == true
  claim every r in 0..patch.height {
    every k in 0..64 {
      has_cell(cells, r, k) == (has_cell(old cells, r, k) and test.need.is_met(site.spot(r, k)))
    }
  }

  rows = words[test.at..Int(test.at) + patch.height]
  for r in 0..patch.height {
    cells[r] &= (rows[r] >> test.shift) ^ u64.wrap(Int(test.flip))
  }

  prove every r in 0..patch.height {
    every k in 0..patch.width {
      (has_bit(words[test.at + r], k + test.shift) != (test.flip == -1))
        == test.need.is_met(site.spot(r, k))
    }
  } by {
    test_reads_its_need(site, test, words, is_ready, r, k)
  }

  prove every r in 0..patch.height {
    every k in 0..patch.width {
      has_cell(cells, r, k)
        == (has_cell(old cells, r, k)
          and has_bit(words[test.at + r], k + test.shift) != (test.flip == -1))
    }
  }
}
