import random

type PlainRing = [TerrainSet; 8]

fn packed<n>(plain: PlainRing) -> Ring<n> {
  var ring = Ring<n>.all(TerrainSet.empty())
  for i, set in plain { ring.put(i, set) }
  ring
}

fn around_first<n>(ring: PlainRing) -> Cover<n> {
  Cover { center: TerrainSet.only(0), ring: packed<n>(ring) }
}

fn uncovered_in<n>(ring: PlainRing, rings: [PlainRing]) -> [Terrain; 8]? {
  var covers = Covers.new(rings.map(each => around_first<n>(each)))
  covers.find_uncovered(around_first<n>(ring))?.neighbors
}

// Cuts the ring by one cover after another, and never skips a half or learns anything.
fn has_uncovered(ring: PlainRing, covers: [PlainRing]) -> Bool {
  overlapping = covers.filter(cover => every i in 0..8 { ring[i].overlaps(cover[i]) })
  best = overlapping.min_by(cover => pieces_outside(ring, cover)) else return true
  for i, accepted in best {
    var inside = copy ring, outside = copy ring
    (inside[i], outside[i]) = (ring[i].intersection(accepted), ring[i].without(accepted))
    if outside[i].is_empty() { continue }
    return has_uncovered(inside, overlapping) or has_uncovered(outside, overlapping)
  }

  false
}

fn pieces_outside(ring: PlainRing, cover: PlainRing) -> Int {
  var count = 0
  for i in 0..8 { count += Int(not ring[i].without(cover[i]).is_empty()) }
  count
}

test "the search finds an example exactly when the plain one does" (seed: u64) {
  var rng = random.new(seed), covers = List<PlainRing>()
  count = [2, 3, 64, 65, 128, 256][rng.below(6)]
  anything = [TerrainSet.all(count); 8]
  for _ in 0..16 {
    var cover = copy anything
    for _ in 0..rng.between(1, 4) {
      (i, one) = (rng.below(8), TerrainSet.only(u8(rng.below(count))))
      cover[i] = if rng.chance(0.3) { one } else { anything[i].without(one) }
    }

    for ring in [anything, cover] {
      found = uncovered_in<4>(ring, covers)
      expect (found is not none) == has_uncovered(ring, covers)
      if found is some(neighbors) {
        expect is_allowed(ring, neighbors) and not covers.any(each => is_allowed(each, neighbors))
      }

      if count <= 64 { expect uncovered_in<1>(ring, covers) == found }
      if count <= 128 { expect uncovered_in<2>(ring, covers) == found }
    }

    covers.push(cover)
  }
}

fn is_allowed(ring: PlainRing, neighbors: [Terrain; 8]) -> Bool {
  every i in 0..8 { ring[i].has(neighbors[i]) }
}

fn random_ring(edit rng: random.Rng) -> PlainRing {
  var ring = [TerrainSet.all(2); 8]
  for _ in 0..rng.between(1, 5) { ring[rng.below(8)] = TerrainSet.only(u8(rng.below(2))) }
  ring
}

// One set of covers lasts the whole test, so each search goes by what the earlier ones learned.
test "the search agrees with a list of all 512 ways to place two terrains" (seed: u64) {
  var rng = random.new(seed), covers = Covers<1>.new([]), left = List<Neighborhood>()
  for bits in 0..512 {
    var neighbors = [u8(0); 8]
    for i in 0..8 { neighbors[i] = u8((bits >> i) & 1) }
    left.push(Neighborhood { center: u8(bits >> 8), neighbors })
  }

  for _ in 0..40 {
    center = if rng.chance(0.5) { TerrainSet.all(2) } else { TerrainSet.only(u8(rng.below(2))) }
    ring = random_ring(edit rng)
    uncovered = left.filter(hood => center.has(hood.center) and is_allowed(ring, hood.neighbors))
    cover = Cover { center, ring: packed<1>(ring) }
    found = covers.find_uncovered(cover)
    expect (found is none) == uncovered.is_empty()
    if found is some(hood) { expect uncovered.has(hood) }

    covers.add(cover)
    left.retain(hood => not (center.has(hood.center) and is_allowed(ring, hood.neighbors)))
  }
}

test "the one uncovered way among 2^64 is found, at the greatest depth" {
  anything = [TerrainSet.all(256); 8]
  var covers = List<PlainRing>()
  for i in 0..8 {
    for terrain in 0..255 {
      var cover = copy anything
      cover[i] = TerrainSet.only(u8(terrain))
      covers.push(cover)
    }
  }

  expect uncovered_in<4>(anything, covers) == [u8(255); 8]
  covers.push([TerrainSet.only(255); 8])
  expect uncovered_in<4>(anything, covers) is none
}

test "a ring that can't match has nothing uncovered" {
  var ring = [TerrainSet.all(256); 8]
  ring[3] = TerrainSet.empty()
  expect uncovered_in<4>(ring, []) is none
}
