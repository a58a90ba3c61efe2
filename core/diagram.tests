import random

fn is_in(ring: Ring, neighbors: [Terrain; 8]) -> Bool {
  every i in 0..8 { ring[i].has(neighbors[i]) }
}

test "taking rings away agrees with a list of all 256 ways to place two terrains" (seed: u64) {
  var rng = random.new(seed), diagram = Diagram(2)
  var node = diagram.everything(), left = List<[Terrain; 8]>()
  for bits in 0..256 {
    var neighbors = [u8(0); 8]
    for i in 0..8 { neighbors[i] = u8((bits >> i) & 1) }
    left.push(neighbors)
  }

  for _ in 0..12 {
    var ring = [TerrainSet.all(2); 8]
    for _ in 0..rng.between(1, 5) { ring[rng.below(8)] = TerrainSet.only(u8(rng.below(2))) }
    takes_some = left.any(neighbors => is_in(ring, neighbors))
    left.retain(neighbors => not is_in(ring, neighbors))

    after = diagram.without(node, ring)
    expect (after != node) == takes_some
    expect diagram.size(after) == left.size and (after == nothing) == left.is_empty()
    if after != nothing { expect left.has(diagram.example(after)) }
    node = after
  }
}

test "256 terrains have 2^64 surroundings, and a ring that can't match takes none" {
  var diagram = Diagram(256), ring = [TerrainSet.all(256); 8]
  node = diagram.everything()
  expect diagram.size(node) == i128(u64.max_value()) + 1
  expect diagram.without(node, ring) == nothing

  ring[3] = TerrainSet.empty()
  expect diagram.without(node, ring) == node
}
