// Searches for a way to surround a cell that none of a list of patterns matches.
//
// Sixteen terrains can surround a cell in four billion ways, which is too many to try. So the
// search works on whole sets of terrains, and only splits one where a pattern tells its members
// apart.

part proofs/cover

import ./terrain_set { Terrain, TerrainSet }

// What each of the eight neighbors may be. It stands for all their combinations. Each row of words
// is for 64 of the terrains, so one vector instruction compares all eight neighbors.
pub type Ring<n> { words: [[u64; 8]; n] }

// The terrains of a cell's eight neighbors.
pub type Neighbors = [Terrain; 8]

pub spec fn Ring.has(self, neighbor: Int, terrain: Terrain) -> Bool {
  0 <= neighbor < 8 and terrain / 64 < n and has_bit(@words[terrain / 64][neighbor], terrain % 64)
}

pub spec fn Ring.allows(self, neighbors: Neighbors) -> Bool {
  every i in 0..8 { @has(i, neighbors[i]) }
}

pub spec fn is_covered<n>(covers: [Ring<n>], neighbors: Neighbors) -> Bool {
  any cover in covers { cover.allows(neighbors) }
}

// Some neighbor can't suit both.
pub spec fn Ring.is_apart_from(self, other: Ring<n>) -> Bool {
  any i in 0..8 {
    every t: Terrain { not (@has(i, t) and other.has(i, t)) }
  }
}

pub fn Ring.all<n>(set: TerrainSet) -> Ring<n> {
  claim every i in 0..8 {
    every t: Terrain { result.has(i, t) == (set.has(t) and t < 64 * n) }
  }

  var words = [[u64(0); 8]; n]
  for w in 0..n { words[w] = [set.words[w]; 8] }
  Ring { words }
}

pub fn Ring.get(self, neighbor: Int) -> TerrainSet {
  require 0 <= neighbor < 8
  claim every t: Terrain { result.has(t) == @has(neighbor, t) }

  var words = [u64(0); 4]
  for w in 0..n { words[w] = @words[w][neighbor] }
  TerrainSet.of_words(words)
}

pub fn Ring.put(edit self, neighbor: Int, set: TerrainSet) {
  require 0 <= neighbor < 8
  claim every i in 0..8 {
    every t: Terrain {
      @has(i, t) == if i == neighbor { set.has(t) and t < 64 * n } else { (old self).has(i, t) }
    }
  }

  for w in 0..n { @words[w][neighbor] = set.words[w] }
}

pub inline fn Ring.overlaps(self, other: Ring<n>) -> Bool {
  claim result == not @is_apart_from(other)

  var shared = [u64(0); 8]
  for w in 0..n {
    for i in 0..8 { shared[i] |= @words[w][i] & other.words[w][i] }
  }

  prove every i in 0..8 {
    (shared[i] != 0) == any w in 0..n { @words[w][i] & other.words[w][i] != 0 }
  }

  prove every i in 0..8 {
    (shared[i] != 0) == any t: Terrain { @has(i, t) and other.has(i, t) }
  } by {
    words_share(self, other, i)
  }

  occupied(shared) == 0xff
}

// Returns a bit for each neighbor that can be something which the cover doesn't accept.
inline fn Ring.outside(self, cover: Ring<n>) -> u8 {
  claim every i in 0..8 {
    every t: Terrain {
      if @has(i, t) and not cover.has(i, t) { has_bit(result, i) }
    }
  }

  var beyond = [u64(0); 8]
  for w in 0..n {
    for i in 0..8 { beyond[i] |= @words[w][i] & ~cover.words[w][i] }
  }

  occupied(beyond)
}

inline fn occupied(words: [u64; 8]) -> u8 {
  claim every i in 0..8 { has_bit(result, i) == (words[i] != 0) }
  claim (result == 0xff) == every i in 0..8 { words[i] != 0 }

  var found: u8 = 0
  for i in 0..8 {
    found |= if words[i] != 0 { u8(1) << i } else { 0 }
  }

  found
}

pub spec fn is_answer<n>(found: Neighbors?, ring: Ring<n>, covers: [Ring<n>]) -> Bool {
  if found is some(neighbors) {
    ring.allows(neighbors) and not is_covered(covers, neighbors)
  } else {
    every neighbors: Neighbors {
      if ring.allows(neighbors) { is_covered(covers, neighbors) }
    }
  }
}

// Returns a combination that `ring` allows and none of the covers do, if there is one.
pub fn find_uncovered<n>(ring: Ring<n>, covers: [Ring<n>]) -> Neighbors? {
  claim is_answer(result, ring, covers)

  if not ring.overlaps(ring) { return none }
  var nearby = List.filled_by(covers.size, i => u32(i))
  search(ring, covers, edit nearby, 0)
}

// Of the covers, only those whose positions are in `nearby[from..]` can overlap the ring. Each
// level adds its own shorter list after that, and takes it off again unless it finds something.
simd fn search<n>(
  ring: Ring<n>,
  covers: [Ring<n>],
  edit nearby: List<u32>,
  from: Size,
) -> Neighbors? {
  proved require are_nearby(ring, covers, nearby, from, nearby.size)
  claim is_answer(result, ring, covers)
  claim if result is none { nearby == old nearby }

  // Cutting away the cover that leaves the fewest pieces keeps the search narrow.
  end = nearby.size
  var best = 0, fewest = 9
  for at in from..end {
    invariant (old nearby).is_prefix_of(nearby) and 0 < fewest <= 9
    invariant every j in from..at {
      are_listed_if_near(ring, covers, nearby, end, (old nearby)[j])
    }

    i = nearby[at]
    if not ring.overlaps(covers[i]) { continue }
    nearby.push(i)
    pieces = ring.outside(covers[i]).count_ones()
    if pieces < fewest { (best, fewest) = (i, pieces) }
    if pieces == 0 { break }
  }

  if nearby.size == end { return first_in(ring) }

  // What's outside the cover is a piece for each neighbor that could be the first not to match.
  cover = covers[best]
  outside = ring.outside(cover)
  spec listed = nearby
  var rest = copy ring
  for i in 0..8 {
    invariant nearby == listed and is_part_of(rest, ring)
    invariant every j in 0..i {
      every t: Terrain {
        if rest.has(j, t) { cover.has(j, t) }
      }
    }

    invariant every neighbors: Neighbors {
      if ring.allows(neighbors) { rest.allows(neighbors) or is_covered(covers, neighbors) }
    }

    if (outside >> i) & 1 == 0 { continue }
    var piece = copy rest
    piece.put(i, rest.get(i).without(cover.get(i)))

    prove is_part_of(piece, ring)

    // allow(may-not-terminate): each level drops one of the ring's terrains, of which there are at
    // most 8 * 256.
    if search(piece, covers, edit nearby, end) is some(found) { return found }
    rest.put(i, rest.get(i).intersection(cover.get(i)))
  }

  nearby.truncate(end)
  none
}

fn first_in<n>(ring: Ring<n>) -> Neighbors {
  claim ring.allows(result)

  var neighbors = [u8(0); 8]
  for i in 0..8 {
    neighbors[i] = ring.get(i).first() else panic("the ring isn't empty")
  }

  neighbors
}
