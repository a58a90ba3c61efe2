// Why shifting and masking planes gives each cell of a patch its winner.

part of matcher

// The cells are a patch's own, with none in the word's spare bits.
pub spec fn are_own(cells: Cells) -> Bool {
  every r in 0..patch.height {
    every k in patch.width..64 { not has_cell(cells, r, k) }
  }
}

pub spec fn spot_at(map: Planes, place: Place, r: Int, k: Int) -> Spot {
  Spot { planes: map, x: place.left() + k, y: place.top() + r }
}

spec fn Site.spot(self, r: Int, k: Int) -> Spot { spot_at(@planes, @place, r, k) }

// The terrain at bit k of padded row r.
spec fn Site.sees(self, r: Int, k: Int) -> Terrain {
  @planes.seen(@place.left() + k - margin, @place.top() + r - margin)
}

spec fn Site.is_sound(self) -> Bool {
  @planes.is_sound() and @planes.frame.has_patch(@place.column, @place.band)
}

// Says whether a word is right for row r of one of the planes that a program reads.
spec fn Site.holds_row(self, word: u64, plane: Int, r: Int) -> Bool {
  opaque

  if plane < @planes.terrain_count {
    return every k in 0..64 { has_bit(word, k) == (@sees(r, k) == plane) }
  }

  source = @derived.get(plane - @planes.terrain_count) else return true
  far = source.far
    else return every k in 0..64 { has_bit(word, k) == source.terrains.has(@sees(r, k)) }
  r >= patch.height or every k in 0..patch.width {
    has_bit(word, k) == source.terrains.has(@spot(r, k).sees(far))
  }
}

spec fn Site.is_far(self, plane: Int) -> Bool {
  @derived.get(plane - @planes.terrain_count) is some(source) and source.far is not none
}

// The first `count` planes are right, apart from far ones that aren't ready.
spec fn Site.has_planes(self, words: [u64], is_ready: [Bool], count: Int) -> Bool {
  every i in 0..min(count * padded_height, words.size) {
    plane = i / padded_height
    (@is_far(plane) and is_ready.get(plane) != true)
      or @holds_row(words[i], plane, i % padded_height)
  }
}

spec fn Site.has_terrains(self, words: [u64]) -> Bool {
  every i in 0..min(@planes.terrain_count * padded_height, words.size) {
    @holds_row(words[i], i / padded_height, i % padded_height)
  }
}

spec fn Site.is_loaded(self, words: [u64], is_ready: [Bool]) -> Bool {
  opaque

  @has_planes(words, is_ready, @planes.terrain_count + @derived.size)
}

proof fn test_reads_its_need(
  site: Site,
  test: Test,
  words: [u64],
  is_ready: [Bool],
  r: Int,
  k: Int,
) {
  require site.is_sound(),
    site.is_loaded(words, is_ready),
    test.is_encoded(site.planes.terrain_count, site.derived)
  require not test.is_far or is_ready.get(test.at / padded_height) == true
  require 0 <= r < patch.height, 0 <= k < patch.width, test.at + r < words.size
  claim (has_bit(words[test.at + r], k + test.shift) != (test.flip == -1))
    == test.need.is_met(site.spot(r, k))

  unfold test.is_encoded(site.planes.terrain_count, site.derived)
  prove site.holds_row(words[test.at + r], test.at / padded_height, test.at % padded_height + r)
  planes.seen_terrain_exists(
    site.planes,
    site.place.left() + k + test.need.at.x,
    site.place.top() + r + test.need.at.y,
  )
}
