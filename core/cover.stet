// Searches for a way to surround a cell that none of a list of patterns matches.
//
// Sixteen terrains can surround a cell in four billion ways, which is too many to try. So the
// search works on whole sets of terrains, and only splits one where a pattern tells its members
// apart.

import ./terrain_set { Terrain, TerrainSet }

// What each of the eight neighbors may be. It stands for all their combinations. Each row of words
// is for 64 of the terrains, so one vector instruction compares all eight neighbors.
pub type Ring<n> { words: [[u64; 8]; n] }

pub fn Ring.all<n>(set: TerrainSet) -> Ring<n> {
  var words = [[u64(0); 8]; n]
  for w in 0..n { words[w] = [set.words[w]; 8] }
  Ring { words }
}

pub fn Ring.get(self, neighbor: Int) -> TerrainSet {
  var words = [u64(0); 4]
  for w in 0..n { words[w] = @words[w][neighbor] }
  TerrainSet.of_words(words)
}

pub fn Ring.put(edit self, neighbor: Int, set: TerrainSet) {
  for w in 0..n { @words[w][neighbor] = set.words[w] }
}

pub inline fn Ring.overlaps(self, other: Ring<n>) -> Bool {
  var shared = [u64(0); 8]
  for w in 0..n {
    for i in 0..8 { shared[i] |= @words[w][i] & other.words[w][i] }
  }

  occupied(shared) == 0xff
}

// Returns a bit for each neighbor that can be something which the cover doesn't accept.
inline fn Ring.outside(self, cover: Ring<n>) -> u8 {
  var beyond = [u64(0); 8]
  for w in 0..n {
    for i in 0..8 { beyond[i] |= @words[w][i] & ~cover.words[w][i] }
  }

  occupied(beyond)
}

inline fn occupied(words: [u64; 8]) -> u8 {
  var found: u8 = 0
  for i in 0..8 {
    found |= if words[i] != 0 { u8(1) << i } else { 0 }
  }

  found
}

// Returns a combination that `ring` allows and none of the covers do, if there is one.
pub fn find_uncovered<n>(ring: Ring<n>, covers: [Ring<n>]) -> [Terrain; 8]? {
  if not ring.overlaps(ring) { return none }
  var nearby = List.filled_by(covers.size, i => u32(i))
  search(ring, covers, edit nearby, 0)
}

// Of the covers, only those whose positions are in `nearby[from..]` can overlap the ring. Each
// level adds its own shorter list after that, and takes it off again unless it finds something.
simd fn search<n>(
  ring: Ring<n>,
  covers: [Ring<n>],
  edit nearby: List<u32>,
  from: Size,
) -> [Terrain; 8]? {
  // Cutting away the cover that leaves the fewest pieces keeps the search narrow.
  end = nearby.size
  var best = 0, fewest = 9
  for at in from..end {
    i = nearby[at]
    if not ring.overlaps(covers[i]) { continue }
    nearby.push(i)
    pieces = ring.outside(covers[i]).count_ones()
    if pieces < fewest { (best, fewest) = (i, pieces) }
    if pieces == 0 { break }
  }

  if nearby.size == end { return first_in(ring) }

  // What's outside the cover is a piece for each neighbor that could be the first not to match.
  cover = covers[best]
  outside = ring.outside(cover)
  var rest = copy ring
  for i in 0..8 {
    if (outside >> i) & 1 == 0 { continue }
    var piece = copy rest
    piece.put(i, rest.get(i).without(cover.get(i)))

    // allow(may-not-terminate): each level drops one of the ring's terrains, of which there are at
    // most 8 * 256.
    if search(piece, covers, edit nearby, end) is some(found) { return found }
    rest.put(i, rest.get(i).intersection(cover.get(i)))
  }

  nearby.truncate(end)
  none
}

fn first_in<n>(ring: Ring<n>) -> [Terrain; 8] {
  var neighbors = [u8(0); 8]
  for i in 0..8 {
    neighbors[i] = ring.get(i).first() else panic("the ring isn't empty")
  }

  neighbors
}
