// Searches for a way to surround a cell that none of a list of patterns matches.
//
// Sixteen terrains can surround a cell in four billion ways, which is too many to try. So the
// search works on whole sets of terrains, and only splits one where a pattern tells its members
// apart.

import ./terrain_set { Terrain, TerrainSet }

// What each of the eight neighbors may be. It stands for all their combinations.
pub type Ring = [TerrainSet; 8]

pub fn overlap(a: Ring, b: Ring) -> Bool {
  every i in 0..8 { a[i].overlaps(b[i]) }
}

// Returns a combination that `ring` allows and none of the covers do, if there is one.
pub fn find_uncovered(ring: Ring, covers: [Ring]) -> [Terrain; 8]? {
  if ring.any(set => set.is_empty()) { return none }
  search(ring, covers, List.filled_by(covers.size, i => i))
}

// Of the covers, only those at the positions in `nearby` can overlap the ring.
fn search(ring: Ring, covers: [Ring], nearby: [Int]) -> [Terrain; 8]? {
  overlapping = nearby.filter(i => overlap(ring, covers[i]))

  // Cutting away the cover that leaves the fewest pieces keeps the search narrow.
  best = overlapping.min_by(i => pieces_outside(ring, covers[i])) else return first_in(ring)

  // What's outside the cover is a piece for each neighbor that could be the first not to match.
  var rest = copy ring
  for i, accepted in covers[best] {
    var piece = copy rest
    piece[i] = rest[i].without(accepted)
    if piece[i].is_empty() { continue }

    // allow(may-not-terminate): each level drops one of the ring's terrains, of which there are at
    // most 8 * 256.
    if search(piece, covers, overlapping) is some(found) { return found }
    rest[i] = rest[i].intersection(accepted)
  }

  none
}

fn pieces_outside(ring: Ring, cover: Ring) -> Int {
  var count = 0
  for i in 0..8 { count += Int(not ring[i].without(cover[i]).is_empty()) }
  count
}

fn first_in(ring: Ring) -> [Terrain; 8] {
  var neighbors = [u8(0); 8]
  for i, set in ring { neighbors[i] = set.list()[0] }
  neighbors
}
