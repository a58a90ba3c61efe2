// Grows one uncovered neighborhood into a gap, and tries that in a symmetry's orientations.
//
// Here `rings` is always what the ordinary rules match around the terrain in the middle.

part proofs/hole

import ./neighborhood { Neighborhood, Neighbors }
import ./orientation { Orientation, Symmetry }
import ./palette { Palette }
import ./ring { Ring, apart_from_all, is_covered }
import ./rules { RuleSet }
import ./square { corners_first, turned_place }
import ./terrain_set { Terrain, TerrainSet }

// A gap before it's written as text: a terrain, and the terrains that each neighbor can have.
pub data Hole { center: Terrain, sets: [TerrainSet; 8], symmetry: Symmetry }

pub spec fn Hole.has(self, hood: Neighborhood) -> Bool {
  hood.center == @center and every i in 0..8 { @sets[i].has(hood.neighbors[i]) }
}

spec fn Hole.has_turned(self, orientation: Orientation, hood: Neighborhood) -> Bool {
  hood.center == @center
    and every i in 0..8 { @sets[i].has(hood.neighbors[turned_place(i, orientation)]) }
}

pub spec fn Hole.stands_for(self, hood: Neighborhood) -> Bool {
  opaque

  any turn: Orientation { @symmetry.allows(turn) and @has_turned(turn, hood) }
}

// No ordinary rule matches anything in any of the symmetry's orientations of it.
pub spec fn Hole.can_carry(self, symmetry: Symmetry, rules: RuleSet) -> Bool {
  opaque

  every turn: Orientation {
    every hood: Neighborhood {
      if symmetry.allows(turn) and @has_turned(turn, hood) { hood.is_uncovered(rules) }
    }
  }
}

pub fn Hole.new<n>(center: Terrain, ring: Ring<n>, symmetry: Symmetry) -> Hole {
  claim result.center == center and result.symmetry == symmetry and every i in 0..8 {
    every t: Terrain { result.sets[i].has(t) == ring.has(i, t) }
  }

  var sets = [TerrainSet.empty(); 8]
  for i in 0..8 { sets[i] = ring.get(i) }

  Hole { center, sets, symmetry }
}

pub fn Hole.pattern(self, palette: Palette) -> Text {
  cells = square.row_by_row(TerrainSet.only(@center), @sets)
  square.pattern_text(cells, set => palette.set_text(set))
}

// Grows one uncovered example until no neighbor can accept another terrain without meeting a rule.
// Corners go first, since they're what an artist most often doesn't care about.
pub simd fn widest_gap<n>(example: Neighbors, rings: [Ring<n>], anything: TerrainSet) -> Ring<n> {
  proved require not is_covered(rings, example)
    and every terrain in example { anything.has(terrain) and terrain < 64 * n }
  claim is_gap(result, example, rings, anything)

  var ring = Ring<n>.all(anything)
  for i, terrain in example {
    invariant every j in 0..i {
      every t: Terrain { ring.has(j, t) == (t == example[j]) }
    }

    ring.put(i, TerrainSet.only(terrain))
  }

  for i in corners_first {
    invariant is_gap(ring, example, rings, anything)

    spec before = ring
    ring.put(i, anything)
    for done, other in rings {
      invariant every j in 0..8 {
        every t: Terrain {
          if j != i { ring.has(j, t) == before.has(j, t) }
        }
      }

      invariant every t: Terrain {
        (if before.has(i, t) { ring.has(i, t) }) and (if ring.has(i, t) { anything.has(t) })
      }

      invariant every j in 0..done { ring.is_apart_from(rings[j]) }

      prove before.is_apart_from(other)
      if ring.overlaps(other) { ring.put(i, ring.get(i).without(other.get(i))) }
    }
  }

  ring
}

// A gap carries a symmetry if none of its orientations meets a rule. The first is the gap itself.
pub simd fn carried_symmetry<n>(gap: Ring<n>, rings: [Ring<n>], symmetry: Symmetry) -> Symmetry {
  proved require every ring in rings { gap.is_apart_from(ring) }
  claim result == if is_clear(gap, rings, symmetry) { symmetry } else { :fixed }

  orientations = symmetry.orientations()
  proof upright_is_clear(gap, rings)
  for done in 1..orientations.size {
    invariant every i in 0..done { is_clear_turned(gap, rings, orientations[i]) }

    form = turned(gap, orientations[done])
    proof apart_from_all(form, rings)
    prove is_clear_turned(gap, rings, orientations[done])
      == every ring in rings { form.is_apart_from(ring) }
    if rings.any(ring => form.overlaps(ring)) { return :fixed }
  }

  symmetry
}

pub fn forms_of<n>(gap: Ring<n>, symmetry: Symmetry) -> List<Ring<n>> {
  claim are_forms(result, gap, symmetry)

  symmetry.orientations().map(orientation => turned(gap, orientation))
}

fn turned<n>(upright: Ring<n>, orientation: Orientation) -> Ring<n> {
  claim every neighbors: Neighbors {
    result.allows(neighbors) == allows_turned(upright, orientation, neighbors)
  }

  var ring = copy upright
  for i in 0..8 {
    invariant every j in 0..i {
      every t: Terrain {
        ring.has(turned_place(j, orientation), t) == upright.has(j, t)
      }
    }

    ring.put(turned_place(i, orientation), upright.get(i))
  }

  proof turning_reaches_every_place(orientation)
  ring
}
