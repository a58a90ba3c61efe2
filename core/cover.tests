import random

type PlainRing = [TerrainSet; 8]

fn packed<n>(plain: PlainRing) -> Ring<n> {
  var ring = Ring<n>.all(TerrainSet.empty())
  for i, set in plain { ring.put(i, set) }
  ring
}

fn uncovered_in(ring: PlainRing, covers: [PlainRing]) -> [Terrain; 8]? {
  find_uncovered(packed<4>(ring), covers.map(cover => packed<4>(cover)))
}

// Makes the same cuts as the real search, but never skips a half. Which example it finds decides
// the order of the audit's gaps.
fn plain_search(ring: PlainRing, covers: [PlainRing]) -> [Terrain; 8]? {
  overlapping = covers.filter(cover => every i in 0..8 { ring[i].overlaps(cover[i]) })
  if overlapping.any(cover => pieces_outside(ring, cover) == 0) { return none }

  largest = overlapping.max_by(cover => shared_size(ring, cover)) else {
    var neighbors = [u8(0); 8]
    for i, set in ring { neighbors[i] = set.list()[0] }
    return neighbors
  }

  best = overlapping.first_where(cover => pieces_outside(ring, cover) == 1) else largest
  for i, accepted in best {
    var inside = copy ring, outside = copy ring
    (inside[i], outside[i]) = (ring[i].intersection(accepted), ring[i].without(accepted))
    if outside[i].is_empty() { continue }
    return plain_search(inside, overlapping) else plain_search(outside, overlapping)
  }

  panic("the cover leaves a piece")
}

fn shared_size(ring: PlainRing, cover: PlainRing) -> F64 {
  var size = 1.0
  for i in 0..8 { size *= F64(ring[i].intersection(cover[i]).size()) }
  size
}

fn pieces_outside(ring: PlainRing, cover: PlainRing) -> Int {
  var count = 0
  for i in 0..8 { count += Int(not ring[i].without(cover[i]).is_empty()) }
  count
}

test "the search finds the example that the plain one does" (seed: u64) {
  var rng = random.new(seed), covers = List<PlainRing>()
  count = [2, 3, 64, 65, 256][rng.below(5)]
  anything = [TerrainSet.all(count); 8]
  for _ in 0..16 {
    var cover = copy anything
    for _ in 0..rng.between(1, 4) {
      (i, one) = (rng.below(8), TerrainSet.only(u8(rng.below(count))))
      cover[i] = if rng.chance(0.3) { one } else { anything[i].without(one) }
    }

    for ring in [anything, cover] {
      expected = plain_search(ring, covers)
      expect uncovered_in(ring, covers) == expected
      if count <= 64 {
        expect find_uncovered(packed<1>(ring), covers.map(each => packed<1>(each))) == expected
      }
    }

    covers.push(cover)
  }
}

fn is_in(ring: PlainRing, neighbors: [Terrain; 8]) -> Bool {
  every i in 0..8 { ring[i].has(neighbors[i]) }
}

fn random_ring(edit rng: random.Rng) -> PlainRing {
  var ring = [TerrainSet.all(2); 8]
  for _ in 0..rng.between(1, 5) { ring[rng.below(8)] = TerrainSet.only(u8(rng.below(2))) }
  ring
}

test "the search agrees with a list of all 256 ways to place two terrains" (seed: u64) {
  var rng = random.new(seed), covers = List<PlainRing>(), left = List<[Terrain; 8]>()
  for bits in 0..256 {
    var neighbors = [u8(0); 8]
    for i in 0..8 { neighbors[i] = u8((bits >> i) & 1) }
    left.push(neighbors)
  }

  for _ in 0..24 {
    ring = random_ring(edit rng)
    uncovered = left.filter(neighbors => is_in(ring, neighbors))
    found = uncovered_in(ring, covers)
    expect (found is none) == uncovered.is_empty()
    if found is some(neighbors) { expect uncovered.has(neighbors) }

    covers.push(ring)
    left.retain(neighbors => not is_in(ring, neighbors))
  }
}

test "the one uncovered way among 2^64 is found, at the greatest depth" {
  anything = [TerrainSet.all(256); 8]
  var covers = List<PlainRing>()
  for i in 0..8 {
    for terrain in 0..255 {
      var cover = copy anything
      cover[i] = TerrainSet.only(u8(terrain))
      covers.push(cover)
    }
  }

  expect uncovered_in(anything, covers) == [u8(255); 8]
  covers.push([TerrainSet.only(255); 8])
  expect uncovered_in(anything, covers) is none
}

test "a ring that can't match has nothing uncovered" {
  var ring = [TerrainSet.all(256); 8]
  ring[3] = TerrainSet.empty()
  expect uncovered_in(ring, []) is none
}
