// Keeps the search for gaps to legal neighborhoods.
//
// The search knows nothing of borders, so it may come back with an illegal example. The ring that
// it searched is then cut where the example clashes. That's enough for the right answer, but can
// take a cut for each two or three terrains. So each rule is first made to cover the illegal
// neighborhoods next to it, which usually leaves few to come back with.

import ./borders { Borders }
import ./neighborhood { Neighborhood, Neighbors }
import ./ring { Ring, is_covered, is_part_of }
import ./square { are_touching, corners_first }
import ./terrain_set { Terrain, TerrainSet }

// Returns rings that have all that these do, and no other legal neighborhood.
pub fn loosened<n>(rings: [Ring<n>], center: Terrain, borders: Borders) -> List<Ring<n>> {
  claim every neighbors: Neighbors {
    if is_covered(rings, neighbors) or Neighborhood { center, neighbors }.is_legal(borders) {
      is_covered(result, neighbors) == is_covered(rings, neighbors)
    }
  }

  rings.map(ring => loosen(ring, center, borders))
}

// Lets each neighbor be whatever clashes with all that the ring accepts at one which it touches.
// Corners go first, since a side that's been loosened rules out less.
fn loosen<n>(strict: Ring<n>, center: Terrain, borders: Borders) -> Ring<n> {
  claim is_loosened(result, strict, center, borders)

  near = borders.touching[center]
  var ring = copy strict
  for place in corners_first {
    invariant is_loosened(ring, strict, center, borders)

    for other in 0..8 {
      // Nothing that may be near the middle clashes with the middle's own terrain.
      if not are_touching(place, other) or ring.get(other).has(center) { continue }
      clashing = near.without(borders.touching_any(ring.get(other).intersection(near)))
      spec before = ring
      ring.put(place, ring.get(place).union(clashing))
      prove every neighbors: Neighbors {
        if ring.allows(neighbors) and Neighborhood { center, neighbors }.is_legal(borders) {
          before.allows(neighbors)
        }
      } by {
        prove before.has(other, neighbors[other]) and near.has(neighbors[other])
        prove not clashing.has(neighbors[place])
      }
    }
  }

  ring
}

spec fn is_loosened<n>(ring: Ring<n>, strict: Ring<n>, center: Terrain, borders: Borders) -> Bool {
  is_part_of(strict, ring) and every neighbors: Neighbors {
    if ring.allows(neighbors) and Neighborhood { center, neighbors }.is_legal(borders) {
      strict.allows(neighbors)
    }
  }
}

// Cuts a ring into the part where one neighbor isn't this terrain, and the part where it is. The
// second leaves out whatever would clash with it.
pub fn cut_at<n>(ring: Ring<n>, place: Size, terrain: Terrain, borders: Borders) -> [Ring<n>; 2] {
  proved require place < 8 and ring.has(place, terrain)
  claim every piece in result { is_part_of(piece, ring) }
  claim every hood: Neighborhood {
    if ring.allows(hood.neighbors) and hood.is_legal(borders) { is_covered(result, hood.neighbors) }
  }

  var others = copy ring, pinned = copy ring
  others.put(place, ring.get(place).without(TerrainSet.only(terrain)))
  pinned.put(place, TerrainSet.only(terrain))
  for other in 0..8 {
    invariant every i in 0..8 {
      every t: Terrain {
        pinned.has(i, t)
          == (ring.has(i, t)
            and (i != place or t == terrain)
            and (i >= other or not are_touching(place, i) or borders.may_touch(terrain, t)))
      }
    }

    if are_touching(place, other) {
      pinned.put(other, ring.get(other).intersection(borders.touching[terrain]))
    }
  }

  prove every hood: Neighborhood {
    if ring.allows(hood.neighbors) and hood.is_legal(borders) {
      if hood.neighbors[place] == terrain {
        pinned.allows(hood.neighbors)
      } else {
        others.allows(hood.neighbors)
      }
    }
  }

  [others, pinned]
}
