import random

fn is_in(ring: Ring, neighbors: [Terrain; 8]) -> Bool {
  every i in 0..8 { ring[i].has(neighbors[i]) }
}

fn random_ring(edit rng: random.Rng) -> Ring {
  var ring = [TerrainSet.all(2); 8]
  for _ in 0..rng.between(1, 5) { ring[rng.below(8)] = TerrainSet.only(u8(rng.below(2))) }
  ring
}

test "the search agrees with a list of all 256 ways to place two terrains" (seed: u64) {
  var rng = random.new(seed), covers = List<Ring>(), left = List<[Terrain; 8]>()
  for bits in 0..256 {
    var neighbors = [u8(0); 8]
    for i in 0..8 { neighbors[i] = u8((bits >> i) & 1) }
    left.push(neighbors)
  }

  for _ in 0..24 {
    ring = random_ring(edit rng)
    uncovered = left.filter(neighbors => is_in(ring, neighbors))
    found = find_uncovered(ring, covers)
    expect (found is none) == uncovered.is_empty()
    if found is some(neighbors) { expect uncovered.has(neighbors) }

    covers.push(ring)
    left.retain(neighbors => not is_in(ring, neighbors))
  }
}

test "the one uncovered way among 2^64 is found, at the greatest depth" {
  anything = [TerrainSet.all(256); 8]
  var covers = List<Ring>()
  for i in 0..8 {
    for terrain in 0..255 {
      var cover = copy anything
      cover[i] = TerrainSet.only(u8(terrain))
      covers.push(cover)
    }
  }

  expect find_uncovered(anything, covers) == [u8(255); 8]
  covers.push([TerrainSet.only(255); 8])
  expect find_uncovered(anything, covers) is none
}

test "a ring that can't match has nothing uncovered" {
  var ring = [TerrainSet.all(256); 8]
  ring[3] = TerrainSet.empty()
  expect find_uncovered(ring, []) is none
}
