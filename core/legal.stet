// Keeps the search for gaps to legal neighborhoods.
//
// The search knows nothing of borders, so it may come back with an illegal example. The ring that
// it searched is then cut where the example clashes. That's enough for the right answer, but can
// take a cut for each two or three terrains. So each rule is first made to cover the illegal
// neighborhoods next to it, which usually leaves few to come back with.

import ./borders { Borders }
import ./cover { Cover }
import ./covers { Covers }
import ./neighborhood { Neighborhood, Neighbors }
import ./ring { Ring, is_covered, is_part_of }
import ./square { are_touching, corners_first }
import ./terrain_set { Terrain, TerrainSet }

pub spec fn has_only<n>(ring: Ring<n>, terrains: TerrainSet) -> Bool {
  every i in 0..8 {
    every t: Terrain {
      if ring.has(i, t) { terrains.has(t) }
    }
  }
}

// The pieces have each legal way to surround the terrain that isn't settled, and no neighbor that
// may not touch it.
pub spec fn are_pending<n>(
  pieces: [Ring<n>],
  settled: Covers<n>,
  center: Terrain,
  borders: Borders,
) -> Bool {
  center < borders.touching.size
    and (every piece in pieces { has_only(piece, borders.touching[center]) })
    and every neighbors: Neighbors {
      hood = Neighborhood { center, neighbors }
      if hood.is_legal(borders) { settled.has(hood) or is_covered(pieces, neighbors) }
    }
}

// An example, and the piece that it was found in, which is no longer pending.
pub data Found<n> { neighbors: Neighbors, piece: Ring<n> }

// Searches the pending pieces, from the last, for a legal neighborhood that isn't settled.
pub fn next_uncovered<n>(
  edit pending: List<Ring<n>>,
  edit settled: Covers<n>,
  center: Terrain,
  borders: Borders,
) -> Found<n>? {
  proved require are_pending(pending, settled, center, borders)
  claim every hood: Neighborhood { settled.has(hood) == (old settled).has(hood) }
  claim if result is some(found) {
    example = Neighborhood { center, neighbors: found.neighbors }
    example.is_legal(borders)
      and not settled.has(example)
      and are_pending(pending + [found.piece], settled, center, borders)
  } else {
    pending.is_empty() and are_pending(pending, settled, center, borders)
  }

  while pending.pop() is some(piece) {
    invariant are_pending(pending, settled, center, borders)
    invariant every hood: Neighborhood { settled.has(hood) == (old settled).has(hood) }

    hood =
      settled.find_uncovered(Cover { center: TerrainSet.only(center), ring: piece }) else continue
    side = hood.clashing_side(borders) else return Found { neighbors: hood.neighbors, piece }
    pending.extend(cut_at(piece, side, hood.neighbors[side], borders))
  }

  none
}

// Settles the illegal neighborhoods next to these rings, whose legal ones are settled already.
pub fn skip_clashes<n>(
  edit settled: Covers<n>,
  rings: [Ring<n>],
  center: Terrain,
  borders: Borders,
) {
  proved require every neighbors: Neighbors {
    hood = Neighborhood { center, neighbors }
    if is_covered(rings, neighbors) and hood.is_legal(borders) { settled.has(hood) }
  }

  claim every hood: Neighborhood {
    if hood.is_legal(borders) { settled.has(hood) == (old settled).has(hood) }
  }

  if not borders.allow_all { settled.add_around(center, loosened(rings, center, borders)) }
}

// Returns rings that have all that these do, and no other legal neighborhood.
fn loosened<n>(rings: [Ring<n>], center: Terrain, borders: Borders) -> List<Ring<n>> {
  claim every neighbors: Neighbors {
    if is_covered(rings, neighbors) or Neighborhood { center, neighbors }.is_legal(borders) {
      is_covered(result, neighbors) == is_covered(rings, neighbors)
    }
  }

  rings.map(ring => loosen(ring, center, borders))
}

// Lets each neighbor be whatever clashes with all that the ring accepts at one which it touches.
// Corners go first, since a side that's been loosened rules out less.
fn loosen<n>(strict: Ring<n>, center: Terrain, borders: Borders) -> Ring<n> {
  claim is_loosened(result, strict, center, borders)

  near = borders.touching[center]
  var ring = copy strict
  for place in corners_first {
    invariant is_loosened(ring, strict, center, borders)

    for other in 0..8 {
      // Nothing that may be near the middle clashes with the middle's own terrain.
      if not are_touching(place, other) or ring.get(other).has(center) { continue }
      clashing = near.without(borders.touching_any(ring.get(other).intersection(near)))
      spec before = ring
      ring.put(place, ring.get(place).union(clashing))
      prove every neighbors: Neighbors {
        if ring.allows(neighbors) and Neighborhood { center, neighbors }.is_legal(borders) {
          before.allows(neighbors)
        }
      } by {
        prove before.has(other, neighbors[other]) and near.has(neighbors[other])
        prove not clashing.has(neighbors[place])
      }
    }
  }

  ring
}

spec fn is_loosened<n>(ring: Ring<n>, strict: Ring<n>, center: Terrain, borders: Borders) -> Bool {
  is_part_of(strict, ring) and every neighbors: Neighbors {
    if ring.allows(neighbors) and Neighborhood { center, neighbors }.is_legal(borders) {
      strict.allows(neighbors)
    }
  }
}

// Cuts a ring into the part where one neighbor isn't this terrain, and the part where it is. The
// second leaves out whatever would clash with it.
fn cut_at<n>(ring: Ring<n>, place: Size, terrain: Terrain, borders: Borders) -> [Ring<n>; 2] {
  proved require place < 8 and ring.has(place, terrain)
  claim every piece in result { is_part_of(piece, ring) }
  claim every hood: Neighborhood {
    if ring.allows(hood.neighbors) and hood.is_legal(borders) { is_covered(result, hood.neighbors) }
  }

  var others = copy ring, pinned = copy ring
  others.put(place, ring.get(place).without(TerrainSet.only(terrain)))
  pinned.put(place, TerrainSet.only(terrain))
  for other in 0..8 {
    invariant every i in 0..8 {
      every t: Terrain {
        pinned.has(i, t)
          == (ring.has(i, t)
            and (i != place or t == terrain)
            and (i >= other or not are_touching(place, i) or borders.may_touch(terrain, t)))
      }
    }

    if are_touching(place, other) {
      pinned.put(other, ring.get(other).intersection(borders.touching[terrain]))
    }
  }

  prove every hood: Neighborhood {
    if ring.allows(hood.neighbors) and hood.is_legal(borders) {
      if hood.neighbors[place] == terrain {
        pinned.allows(hood.neighbors)
      } else {
        others.allows(hood.neighbors)
      }
    }
  }

  [others, pinned]
}
