// Searches for a way to surround a cell that none of a list of patterns matches.
//
// Sixteen terrains can surround a cell in four billion ways, which is too many to try. So the
// search works on whole sets of terrains, and only splits one where a pattern tells its members
// apart. Even so, it can't be quick for every list of patterns. tests/audit_work.tests has the
// kinds that it has to be quick for.

part proofs/cover

import ./terrain_set { Terrain, TerrainSet }

// What each of the eight neighbors may be. It stands for all their combinations. Each row of words
// is for 64 of the terrains, so one vector instruction compares all eight neighbors.
pub type Ring<n> { words: [[u64; 8]; n] }

// The terrains of a cell's eight neighbors.
pub type Neighbors = [Terrain; 8]

pub spec fn Ring.has(self, neighbor: Int, terrain: Terrain) -> Bool {
  0 <= neighbor < 8 and terrain / 64 < n and has_bit(@words[terrain / 64][neighbor], terrain % 64)
}

pub spec fn Ring.allows(self, neighbors: Neighbors) -> Bool {
  every i in 0..8 { @has(i, neighbors[i]) }
}

pub spec fn is_covered<n>(covers: [Ring<n>], neighbors: Neighbors) -> Bool {
  any cover in covers { cover.allows(neighbors) }
}

// Some neighbor can't suit both.
pub spec fn Ring.is_apart_from(self, other: Ring<n>) -> Bool {
  any i in 0..8 {
    every t: Terrain { not (@has(i, t) and other.has(i, t)) }
  }
}

pub fn Ring.all<n>(set: TerrainSet) -> Ring<n> {
  claim every i in 0..8 {
    every t: Terrain { result.has(i, t) == (set.has(t) and t < 64 * n) }
  }

  var words = [[u64(0); 8]; n]
  for w in 0..n { words[w] = [set.words[w]; 8] }
  Ring { words }
}

pub fn Ring.get(self, neighbor: Int) -> TerrainSet {
  require 0 <= neighbor < 8
  claim every t: Terrain { result.has(t) == @has(neighbor, t) }

  var words = [u64(0); 4]
  for w in 0..n { words[w] = @words[w][neighbor] }
  TerrainSet.of_words(words)
}

pub fn Ring.put(edit self, neighbor: Int, set: TerrainSet) {
  require 0 <= neighbor < 8
  claim every i in 0..8 {
    every t: Terrain {
      @has(i, t) == if i == neighbor { set.has(t) and t < 64 * n } else { (old self).has(i, t) }
    }
  }

  for w in 0..n { @words[w][neighbor] = set.words[w] }
}

pub inline fn Ring.overlaps(self, other: Ring<n>) -> Bool {
  claim result == not @is_apart_from(other)

  var shared = [u64(0); 8]
  for w in 0..n {
    for i in 0..8 { shared[i] |= @words[w][i] & other.words[w][i] }
  }

  prove every i in 0..8 {
    (shared[i] != 0) == any w in 0..n { @words[w][i] & other.words[w][i] != 0 }
  }

  prove every i in 0..8 {
    (shared[i] != 0) == any t: Terrain { @has(i, t) and other.has(i, t) }
  } by {
    words_share(self, other, i)
  }

  occupied(shared) == 0xff
}

// Returns a bit for each neighbor that can be something which the cover doesn't accept.
inline fn Ring.outside(self, cover: Ring<n>) -> u8 {
  claim every i in 0..8 {
    every t: Terrain {
      if @has(i, t) and not cover.has(i, t) { has_bit(result, i) }
    }
  }

  var beyond = [u64(0); 8]
  for w in 0..n {
    for i in 0..8 { beyond[i] |= @words[w][i] & ~cover.words[w][i] }
  }

  occupied(beyond)
}

// Returns roughly how many combinations both allow.
inline fn Ring.count_shared(self, other: Ring<n>) -> F64 {
  var counts = [0; 8], product = 1.0
  for w in 0..n {
    for i in 0..8 { counts[i] += (@words[w][i] & other.words[w][i]).count_ones() }
  }

  for count in counts { product *= F64(count) }
  product
}

// Allows what either ring does at one neighbor, and what both do at the others.
inline fn Ring.join(edit self, other: Ring<n>, neighbor: Int) {
  require 0 <= neighbor < 8
  claim every i in 0..8 {
    every t: Terrain {
      (mine, theirs) = ((old self).has(i, t), other.has(i, t))
      @has(i, t) == if i == neighbor { mine or theirs } else { mine and theirs }
    }
  }

  for i in 0..8 {
    (mine, theirs) = (@get(i), other.get(i))
    @put(i, if i == neighbor { mine.union(theirs) } else { mine.intersection(theirs) })
  }
}

inline fn occupied(words: [u64; 8]) -> u8 {
  claim every i in 0..8 { has_bit(result, i) == (words[i] != 0) }
  claim (result == 0xff) == every i in 0..8 { words[i] != 0 }

  var found: u8 = 0
  for i in 0..8 {
    found |= if words[i] != 0 { u8(1) << i } else { 0 }
  }

  found
}

// Cuts away what a cover allows. That leaves a piece for each neighbor that could be the first not
// to match, and the earlier pieces keep more of the ring.
pub fn Ring.pieces_outside(self, cover: Ring<n>) -> List<Ring<n>> {
  claim every piece in result { is_part_of(piece, self) }
  claim every neighbors: Neighbors {
    if @allows(neighbors) { cover.allows(neighbors) or is_covered(result, neighbors) }
  }

  outside = @outside(cover)
  var rest = copy self, pieces = List<Ring<n>>()
  for i in 0..8 {
    invariant is_part_of(rest, self) and every piece in pieces { is_part_of(piece, self) }
    invariant every j in 0..i {
      every t: Terrain {
        if rest.has(j, t) { cover.has(j, t) }
      }
    }

    invariant every neighbors: Neighbors {
      if @allows(neighbors) { rest.allows(neighbors) or is_covered(pieces, neighbors) }
    }

    if (outside >> i) & 1 == 0 { continue }
    var piece = copy rest
    piece.put(i, rest.get(i).without(cover.get(i)))
    pieces.push(piece)
    rest.put(i, rest.get(i).intersection(cover.get(i)))
  }

  pieces
}

pub spec fn is_answer<n>(found: Neighbors?, ring: Ring<n>, covers: [Ring<n>]) -> Bool {
  if found is some(neighbors) {
    ring.allows(neighbors) and not is_covered(covers, neighbors)
  } else {
    is_all_covered(ring, covers)
  }
}

spec fn is_all_covered<n>(ring: Ring<n>, covers: [Ring<n>]) -> Bool {
  every neighbors: Neighbors {
    if ring.allows(neighbors) { is_covered(covers, neighbors) }
  }
}

// Returns a combination that `ring` allows and none of the covers do, if there is one.
pub fn find_uncovered<n>(ring: Ring<n>, covers: [Ring<n>]) -> Neighbors? {
  claim is_answer(result, ring, covers)

  if not ring.overlaps(ring) { return none }
  var nearby = List.filled_by(covers.size, i => u32(i)), covered = copy ring
  search(ring, covers, edit nearby, 0, edit covered)
}

// If it finds nothing, it sets `covered` to a ring that has all of this one and is covered too.
// That's often much wider, and spares the levels above from searching the rest of it.
//
// Of the covers, only those whose positions are in `nearby[from..]` can overlap the ring. Each
// level adds its own shorter list after that, and takes it off again unless it finds something.
simd fn search<n>(
  ring: Ring<n>,
  covers: [Ring<n>],
  edit nearby: List<u32>,
  from: Size,
  edit covered: Ring<n>,
) -> Neighbors? {
  proved require are_nearby(ring, covers, nearby, from, nearby.size)
  claim is_answer(result, ring, covers)
  claim if result is none {
    nearby == old nearby and is_part_of(ring, covered) and is_all_covered(covered, covers)
  }

  end = nearby.size
  var best = 0, fewest = 9
  for at in from..end {
    // The caller's list is left alone.
    invariant (old nearby).is_prefix_of(nearby)

    // This level's list has each cover so far that overlaps the ring.
    invariant every j in from..at {
      are_listed_if_near(ring, covers, nearby, end, (old nearby)[j])
    }

    i = nearby[at]
    if not ring.overlaps(covers[i]) { continue }
    outside = ring.outside(covers[i])
    if outside == 0 {
      covered = covers[i]
      nearby.truncate(end)
      return none
    }

    nearby.push(i)
    if outside.count_ones() < fewest { (best, fewest) = (i, outside.count_ones()) }
  }

  if nearby.size == end { return first_in(ring) }

  // A cover that lacks only one neighbor settles a half at once. Failing that, the largest one
  // keeps the search from going through special cases a terrain at a time.
  if fewest > 1 { best = largest_cover(ring, covers, nearby[end..]) }

  // The ring is cut in two at one neighbor, where the cover takes one half and not the other.
  at = ring.outside(covers[best]).trailing_zeros()
  var half = copy ring
  half.put(at, ring.get(at).intersection(covers[best].get(at)))

  // allow(may-not-terminate): each level drops one of the ring's terrains, of which there are at
  // most 8 * 256.
  if search(half, covers, edit nearby, end, edit covered) is some(found) { return found }
  if ring.outside(covered) != 0 {
    inside = copy covered
    half.put(at, ring.get(at).without(covers[best].get(at)))

    // allow(may-not-terminate): as above.
    if search(half, covers, edit nearby, end, edit covered) is some(found) { return found }
    if ring.outside(covered) != 0 { covered.join(inside, at) }
  }

  nearby.truncate(end)
  none
}

// Returns the first of these positions whose cover has the most of the ring.
inline fn largest_cover<n>(ring: Ring<n>, covers: [Ring<n>], positions: [u32]) -> u32 {
  positions.max_by(i => ring.count_shared(covers[i])) else panic("some cover overlaps the ring")
}

fn first_in<n>(ring: Ring<n>) -> Neighbors {
  claim ring.allows(result)

  var neighbors = [u8(0); 8]
  for i in 0..8 {
    neighbors[i] = ring.get(i).first() else panic("the ring isn't empty")
  }

  neighbors
}
