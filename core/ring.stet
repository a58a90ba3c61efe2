// Sets of ways to surround a cell, as a set of terrains for each of its neighbors.

part proofs/ring

import ./neighborhood { Neighbors }
import ./terrain_set { Terrain, TerrainSet }

// What each of the eight neighbors may be. It stands for all their combinations. Each row of words
// is for 64 of the terrains, so one vector instruction compares all eight neighbors.
pub type Ring<n> { pub readonly words: [[u64; 8]; n] }

pub spec fn Ring.has(self, neighbor: Int, terrain: Terrain) -> Bool {
  0 <= neighbor < 8 and terrain / 64 < n and has_bit(@words[terrain / 64][neighbor], terrain % 64)
}

pub spec fn Ring.allows(self, neighbors: Neighbors) -> Bool {
  every i in 0..8 { @has(i, neighbors[i]) }
}

pub spec fn is_covered<n>(rings: [Ring<n>], neighbors: Neighbors) -> Bool {
  any ring in rings { ring.allows(neighbors) }
}

pub spec fn is_part_of<n>(piece: Ring<n>, whole: Ring<n>) -> Bool {
  every i in 0..8 {
    every t: Terrain {
      if piece.has(i, t) { whole.has(i, t) }
    }
  }
}

// Some neighbor can't suit both.
pub spec fn Ring.is_apart_from(self, other: Ring<n>) -> Bool {
  any i in 0..8 {
    every t: Terrain { not (@has(i, t) and other.has(i, t)) }
  }
}

pub fn Ring.all<n>(set: TerrainSet) -> Ring<n> {
  claim every i in 0..8 {
    every t: Terrain { result.has(i, t) == (set.has(t) and t < 64 * n) }
  }

  var words = [[u64(0); 8]; n]
  for w in 0..n { words[w] = [set.words[w]; 8] }
  Ring { words }
}

pub fn Ring.get(self, neighbor: Int) -> TerrainSet {
  require 0 <= neighbor < 8
  claim every t: Terrain { result.has(t) == @has(neighbor, t) }

  var words = [u64(0); 4]
  for w in 0..n { words[w] = @words[w][neighbor] }
  TerrainSet.of_words(words)
}

pub fn Ring.put(edit self, neighbor: Int, set: TerrainSet) {
  require 0 <= neighbor < 8
  claim every i in 0..8 {
    every t: Terrain {
      @has(i, t) == if i == neighbor { set.has(t) and t < 64 * n } else { (old self).has(i, t) }
    }
  }

  for w in 0..n { @words[w][neighbor] = set.words[w] }
}

pub inline fn Ring.overlaps(self, other: Ring<n>) -> Bool {
  require n <= 4  // No terrain is in a fifth word.
  claim result == not @is_apart_from(other)

  var shared = [u64(0); 8]
  for w in 0..n {
    for i in 0..8 { shared[i] |= @words[w][i] & other.words[w][i] }
  }

  prove every i in 0..8 {
    (shared[i] != 0) == any w in 0..n { @words[w][i] & other.words[w][i] != 0 }
  }

  prove every i in 0..8 {
    (shared[i] != 0) == any t: Terrain { @has(i, t) and other.has(i, t) }
  } by {
    words_share(self, other, i)
  }

  occupied(shared) == 0xff
}

// Some neighbor can't be anything.
pub inline fn Ring.is_empty(self) -> Bool {
  require n <= 4
  claim result == any i in 0..8 {
    every t: Terrain { not @has(i, t) }
  }

  not @overlaps(self)
}

// Returns a bit for each neighbor that can be something which the other ring doesn't accept.
pub inline fn Ring.outside(self, other: Ring<n>) -> u8 {
  claim every i in 0..8 {
    every t: Terrain {
      if @has(i, t) and not other.has(i, t) { has_bit(result, i) }
    }
  }

  var beyond = [u64(0); 8]
  for w in 0..n {
    for i in 0..8 { beyond[i] |= @words[w][i] & ~other.words[w][i] }
  }

  // Without this step, the proof takes a long search.
  prove every i in 0..8 {
    every w in 0..n {
      if beyond[i] == 0 { @words[w][i] & ~other.words[w][i] == 0 }
    }
  }

  occupied(beyond)
}

pub inline fn Ring.is_within(self, other: Ring<n>) -> Bool {
  claim if result { is_part_of(self, other) }

  @outside(other) == 0
}

pub inline fn Ring.intersection(self, other: Ring<n>) -> Ring<n> {
  var words = @words
  for w in 0..n {
    for i in 0..8 { words[w][i] &= other.words[w][i] }
  }

  Ring { words }
}

// Returns roughly how many combinations it allows.
pub inline fn Ring.size(self) -> F64 {
  var counts = [0; 8]
  for w in 0..n {
    for i in 0..8 { counts[i] += @words[w][i].count_ones() }
  }

  F64(counts[0] * counts[1] * counts[2] * counts[3])
    * F64(counts[4] * counts[5] * counts[6] * counts[7])
}

// It allows what either ring does at one neighbor, and what both do at the others.
pub spec fn Ring.is_join_of(self, a: Ring<n>, b: Ring<n>, neighbor: Int) -> Bool {
  opaque

  every i in 0..8 {
    every t: Terrain {
      @has(i, t)
        == if i == neighbor { a.has(i, t) or b.has(i, t) } else { a.has(i, t) and b.has(i, t) }
    }
  }
}

pub inline fn Ring.join(edit self, other: Ring<n>, neighbor: Int) {
  require 0 <= neighbor < 8
  claim @is_join_of(old self, other, neighbor)

  for i in 0..8 {
    invariant every j in 0..8 {
      every t: Terrain {
        (a, b) = ((old self).has(j, t), other.has(j, t))
        @has(j, t) == if j >= i { a } else if j == neighbor { a or b } else { a and b }
      }
    }

    (mine, theirs) = (@get(i), other.get(i))
    @put(i, if i == neighbor { mine.union(theirs) } else { mine.intersection(theirs) })
  }
}

// Cuts away what another ring allows. That leaves a piece for each neighbor that could be the first
// not to match, and the earlier pieces keep more of the ring.
pub fn Ring.pieces_outside(self, other: Ring<n>) -> List<Ring<n>> {
  claim every piece in result { is_part_of(piece, self) }
  claim every neighbors: Neighbors {
    if @allows(neighbors) { other.allows(neighbors) or is_covered(result, neighbors) }
  }

  outside = @outside(other)
  var rest = copy self, pieces = List<Ring<n>>()
  for i in 0..8 {
    invariant is_part_of(rest, self) and every piece in pieces { is_part_of(piece, self) }
    invariant every j in 0..i {
      every t: Terrain {
        if rest.has(j, t) { other.has(j, t) }
      }
    }

    invariant every neighbors: Neighbors {
      if @allows(neighbors) { rest.allows(neighbors) or is_covered(pieces, neighbors) }
    }

    if (outside >> i) & 1 == 0 { continue }
    var piece = copy rest
    piece.put(i, rest.get(i).without(other.get(i)))
    pieces.push(piece)
    rest.put(i, rest.get(i).intersection(other.get(i)))
  }

  pieces
}

inline fn occupied(words: [u64; 8]) -> u8 {
  claim every i in 0..8 { has_bit(result, i) == (words[i] != 0) }
  claim (result == 0xff) == every i in 0..8 { words[i] != 0 }

  var found: u8 = 0
  for i in 0..8 {
    found |= if words[i] != 0 { u8(1) << i } else { 0 }
  }

  found
}
