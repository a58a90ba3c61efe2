// Sets of terrains, as a bit for each.

// A terrain's position in the list of names. A map's cell is one byte, so there can be 256.
pub type Terrain = u8
pub type TerrainCount = Int where 1 <= it <= 256

pub type TerrainSet { pub readonly words: [u64; 4] = [0; 4] }

pub fn TerrainSet.of_words(words: [u64; 4]) -> TerrainSet { TerrainSet { words } }

pub fn TerrainSet.empty() -> TerrainSet {
  claim every terrain: Terrain { not result.has(terrain) }

  TerrainSet {}
}

// Returns the set of all the terrains, when there are `count` of them.
pub fn TerrainSet.all(count: TerrainCount) -> TerrainSet {
  claim every t: Terrain { result.has(t) == (t < count) }

  var set = TerrainSet {}
  for i in 0..count.ceil_div(64) {
    set.words[i] = u64.max_value() >> max(64 * (i + 1) - count, 0)
  }

  set
}

pub fn TerrainSet.only(terrain: Terrain) -> TerrainSet {
  claim every t: Terrain { result.has(t) == (t == terrain) }

  var set = TerrainSet {}
  set.add(terrain)
  set
}

pub fn TerrainSet.has(self, terrain: Terrain) -> Bool {
  ((@words[terrain / 64] >> Int(terrain % 64)) & 1) == 1
}

// Says whether the set has only terrains that exist, when there are `count` of them.
pub spec fn TerrainSet.is_below(self, count: Int) -> Bool {
  every t: Terrain {
    if @has(t) { t < count }
  }
}

pub fn TerrainSet.add(edit self, terrain: Terrain) {
  claim every t: Terrain { @has(t) == (t == terrain or (old self).has(t)) }

  @words[terrain / 64] |= u64(1) << Int(terrain % 64)
}

pub fn TerrainSet.is_empty(self) -> Bool {
  claim result == every t: Terrain { not @has(t) }

  (@words[0] | @words[1] | @words[2] | @words[3]) == 0
}

pub fn TerrainSet.size(self) -> Int { @words.sum(word => word.count_ones()) }

pub fn TerrainSet.union(self, other: TerrainSet) -> TerrainSet {
  claim every t: Terrain { result.has(t) == (@has(t) or other.has(t)) }

  var set = self
  for i in 0..4 { set.words[i] |= other.words[i] }
  set
}

pub fn TerrainSet.intersection(self, other: TerrainSet) -> TerrainSet {
  claim every t: Terrain { result.has(t) == (@has(t) and other.has(t)) }

  var set = self
  for i in 0..4 { set.words[i] &= other.words[i] }
  set
}

pub fn TerrainSet.without(self, other: TerrainSet) -> TerrainSet {
  claim every t: Terrain { result.has(t) == (@has(t) and not other.has(t)) }

  var set = self
  for i in 0..4 { set.words[i] &= ~other.words[i] }
  set
}

pub fn TerrainSet.overlaps(self, other: TerrainSet) -> Bool {
  claim result == any t: Terrain { @has(t) and other.has(t) }

  not @intersection(other).is_empty()
}

pub fn TerrainSet.first(self) -> Terrain? {
  claim if result is some(t) {
    @has(t)
  } else {
    every t: Terrain { not @has(t) }
  }

  i = try @words.find_where(word => word != 0)
  u8(i * 64 + @words[i].trailing_zeros())
}

// Returns the set's terrain, if it has just one.
pub fn TerrainSet.sole(self) -> Terrain? {
  claim if result is some(one) {
    every t: Terrain { @has(t) == (t == one) }
  }

  prove @size()
    == @words[0].count_ones()
      + @words[1].count_ones()
      + @words[2].count_ones()
      + @words[3].count_ones()
  prove every t: Terrain {
    if @has(t) and @size() == 1 { @first() == t }
  } by {
    few_bits(@words[t / 64], t % 64)
  }

  if @size() == 1 { @first() } else { none }
}

proof fn few_bits(word: u64, k: Int) {
  require has_bit(word, k)
  claim word.count_ones() > 1 or (word.count_ones() == 1 and word.trailing_zeros() == k) by bits
}

// Returns the terrains in increasing order.
pub fn TerrainSet.list(self) -> List<Terrain> {
  claim every t: Terrain { result.has(t) == @has(t) }

  var terrains = List<Terrain>()
  for i, word in @words {
    var left = word
    while left != 0 {
      invariant every k in 0..64 {
        if has_bit(left, k) { has_bit(word, k) }
      }

      invariant every t: Terrain {
        terrains.has(t) == (@has(t) and (t / 64 < i or (t / 64 == i and not has_bit(left, t % 64))))
      }

      terrains.push(u8(i * 64 + left.trailing_zeros()))
      left &= left - 1
    }
  }

  terrains
}
