import random
import ./ring { Ring }
import ./terrain_set { TerrainSet }

// It's nearly always one terrain or all but one, and now and then empty.
fn random_set(edit rng: random.Rng, terrains: [u8]) -> TerrainSet {
  one = TerrainSet.only(terrains[rng.below(terrains.size)])
  if rng.chance(0.02) { return TerrainSet.empty() }
  if rng.chance(0.4) { one } else { TerrainSet.all(256).without(one) }
}

fn random_cover(edit rng: random.Rng, terrains: [u8]) -> Cover<4> {
  var ring = Ring<4>.all(TerrainSet.all(256))
  for _ in 0..rng.below(6) { ring.put(rng.below(8), random_set(edit rng, terrains)) }
  Cover { center: random_set(edit rng, terrains), ring }
}

test "the tree finds the covers that trying each one does" (seed: u64) {
  var rng = random.new(seed)
  terrains = List.filled_by(3, _ => u8(rng.below(256)))
  covers = List.filled_by(rng.below(70), _ => random_cover(edit rng, terrains))
  tree = CoverTree.new(covers)
  for _ in 0..8 {
    others = List.filled_by(rng.below(4), _ => random_cover(edit rng, terrains))
    end = rng.between(0, covers.size)
    expect tree.overlapping(others, end)
      == List.filled_by(end, i => i).filter(i => others.any(other => overlap(other, covers[i])))
  }
}
