// Searches for a way to surround a cell that none of a list of patterns matches.
//
// Sixteen terrains can surround a cell in four billion ways, which is too many to try. So the
// search works on whole sets of terrains, and only splits one where a pattern tells its members
// apart. When it shows that several patterns cover something between them, it may keep that as one
// more pattern, so that it needn't show it again. Even so, it can't be quick for every list of
// patterns. tests/audit_work.tests has the kinds that it has to be quick for.

part proofs/cover

import ./neighborhood { Neighborhood, Neighbors }
import ./terrain_set { Terrain, TerrainSet }

// What each of the eight neighbors may be. It stands for all their combinations. Each row of words
// is for 64 of the terrains, so one vector instruction compares all eight neighbors.
pub type Ring<n> { words: [[u64; 8]; n] }

pub spec fn Ring.has(self, neighbor: Int, terrain: Terrain) -> Bool {
  0 <= neighbor < 8 and terrain / 64 < n and has_bit(@words[terrain / 64][neighbor], terrain % 64)
}

pub spec fn Ring.allows(self, neighbors: Neighbors) -> Bool {
  every i in 0..8 { @has(i, neighbors[i]) }
}

pub spec fn is_covered<n>(covers: [Ring<n>], neighbors: Neighbors) -> Bool {
  any cover in covers { cover.allows(neighbors) }
}

// Some neighbor can't suit both.
pub spec fn Ring.is_apart_from(self, other: Ring<n>) -> Bool {
  any i in 0..8 {
    every t: Terrain { not (@has(i, t) and other.has(i, t)) }
  }
}

pub fn Ring.all<n>(set: TerrainSet) -> Ring<n> {
  claim every i in 0..8 {
    every t: Terrain { result.has(i, t) == (set.has(t) and t < 64 * n) }
  }

  var words = [[u64(0); 8]; n]
  for w in 0..n { words[w] = [set.words[w]; 8] }
  Ring { words }
}

pub fn Ring.get(self, neighbor: Int) -> TerrainSet {
  require 0 <= neighbor < 8
  claim every t: Terrain { result.has(t) == @has(neighbor, t) }

  var words = [u64(0); 4]
  for w in 0..n { words[w] = @words[w][neighbor] }
  TerrainSet.of_words(words)
}

pub fn Ring.put(edit self, neighbor: Int, set: TerrainSet) {
  require 0 <= neighbor < 8
  claim every i in 0..8 {
    every t: Terrain {
      @has(i, t) == if i == neighbor { set.has(t) and t < 64 * n } else { (old self).has(i, t) }
    }
  }

  for w in 0..n { @words[w][neighbor] = set.words[w] }
}

pub inline fn Ring.overlaps(self, other: Ring<n>) -> Bool {
  require n <= 4  // No terrain is in a fifth word.
  claim result == not @is_apart_from(other)

  var shared = [u64(0); 8]
  for w in 0..n {
    for i in 0..8 { shared[i] |= @words[w][i] & other.words[w][i] }
  }

  prove every i in 0..8 {
    (shared[i] != 0) == any w in 0..n { @words[w][i] & other.words[w][i] != 0 }
  }

  prove every i in 0..8 {
    (shared[i] != 0) == any t: Terrain { @has(i, t) and other.has(i, t) }
  } by {
    words_share(self, other, i)
  }

  occupied(shared) == 0xff
}

// Returns a bit for each neighbor that can be something which the cover doesn't accept.
inline fn Ring.outside(self, cover: Ring<n>) -> u8 {
  claim every i in 0..8 {
    every t: Terrain {
      if @has(i, t) and not cover.has(i, t) { has_bit(result, i) }
    }
  }

  var beyond = [u64(0); 8]
  for w in 0..n {
    for i in 0..8 { beyond[i] |= @words[w][i] & ~cover.words[w][i] }
  }

  occupied(beyond)
}

// Returns roughly how many combinations both allow.
inline fn Ring.count_shared(self, other: Ring<n>) -> F64 {
  var counts = [0; 8]
  for w in 0..n {
    for i in 0..8 { counts[i] += (@words[w][i] & other.words[w][i]).count_ones() }
  }

  F64(counts[0] * counts[1] * counts[2] * counts[3])
    * F64(counts[4] * counts[5] * counts[6] * counts[7])
}

// It allows what either ring does at one neighbor, and what both do at the others.
spec fn Ring.is_join_of(self, a: Ring<n>, b: Ring<n>, neighbor: Int) -> Bool {
  opaque

  every i in 0..8 {
    every t: Terrain {
      @has(i, t)
        == if i == neighbor { a.has(i, t) or b.has(i, t) } else { a.has(i, t) and b.has(i, t) }
    }
  }
}

inline fn Ring.join(edit self, other: Ring<n>, neighbor: Int) {
  require 0 <= neighbor < 8
  claim @is_join_of(old self, other, neighbor)

  for i in 0..8 {
    invariant every j in 0..8 {
      every t: Terrain {
        (a, b) = ((old self).has(j, t), other.has(j, t))
        @has(j, t) == if j >= i { a } else if j == neighbor { a or b } else { a and b }
      }
    }

    (mine, theirs) = (@get(i), other.get(i))
    @put(i, if i == neighbor { mine.union(theirs) } else { mine.intersection(theirs) })
  }
}

inline fn occupied(words: [u64; 8]) -> u8 {
  claim every i in 0..8 { has_bit(result, i) == (words[i] != 0) }
  claim (result == 0xff) == every i in 0..8 { words[i] != 0 }

  var found: u8 = 0
  for i in 0..8 {
    found |= if words[i] != 0 { u8(1) << i } else { 0 }
  }

  found
}

// Cuts away what a cover allows. That leaves a piece for each neighbor that could be the first not
// to match, and the earlier pieces keep more of the ring.
pub fn Ring.pieces_outside(self, cover: Ring<n>) -> List<Ring<n>> {
  claim every piece in result { is_part_of(piece, self) }
  claim every neighbors: Neighbors {
    if @allows(neighbors) { cover.allows(neighbors) or is_covered(result, neighbors) }
  }

  outside = @outside(cover)
  var rest = copy self, pieces = List<Ring<n>>()
  for i in 0..8 {
    invariant is_part_of(rest, self) and every piece in pieces { is_part_of(piece, self) }
    invariant every j in 0..i {
      every t: Terrain {
        if rest.has(j, t) { cover.has(j, t) }
      }
    }

    invariant every neighbors: Neighbors {
      if @allows(neighbors) { rest.allows(neighbors) or is_covered(pieces, neighbors) }
    }

    if (outside >> i) & 1 == 0 { continue }
    var piece = copy rest
    piece.put(i, rest.get(i).without(cover.get(i)))
    pieces.push(piece)
    rest.put(i, rest.get(i).intersection(cover.get(i)))
  }

  pieces
}

// The neighborhoods that have one of these terrains in the middle, and this ring around it.
pub data Cover<n> { center: TerrainSet, ring: Ring<n> }

pub spec fn Cover.has(self, hood: Neighborhood) -> Bool {
  @center.has(hood.center) and @ring.allows(hood.neighbors)
}

pub spec fn is_in<n>(covers: [Cover<n>], hood: Neighborhood) -> Bool {
  any cover in covers { cover.has(hood) }
}

pub inline fn Cover.overlaps(self, other: Cover<n>) -> Bool {
  @center.overlaps(other.center) and @ring.overlaps(other.ring)
}

// Makes one cover of two, which has nothing that neither does.
inline fn Cover.join(edit self, other: Cover<n>, neighbor: Int, given: ProofOnly<List<Cover<n>>>) {
  require 0 <= neighbor < 8
  claim if (old self).follows_from(given) and other.follows_from(given) { @follows_from(given) }
  claim @ring.is_join_of(old @ring, other.ring, neighbor)

  @ring.join(other.ring, neighbor)
  @center = @center.intersection(other.center)
}

// Returns the smallest cover that has all that both do.
pub fn Cover.hull(self, other: Cover<n>) -> Cover<n> {
  var ring = copy @ring
  for i in 0..8 { ring.put(i, ring.get(i).union(other.ring.get(i))) }
  Cover { center: @center.union(other.center), ring }
}

// Returns the part of a cover where each neighbor is like the middle, if it may be.
pub fn Cover.plainest(self) -> Cover<n> {
  claim every hood: Neighborhood {
    if result.has(hood) { @has(hood) }
  }

  var ring = copy @ring
  for i in 0..8 {
    same = ring.get(i).intersection(@center)
    if not same.is_empty() { ring.put(i, same) }
  }

  Cover { center: @center, ring }
}

// An order that puts like covers together.
pub fn Cover.sorts_before(self, other: Cover<n>) -> Bool {
  if @center != other.center { return @center.words < other.center.words }
  @ring.words < other.ring.words
}

// Joins a cover to those at these positions whose rings differ at just one neighbor. So a shape
// that's repeated for each terrain is settled at once.
inline fn Cover.merged(
  self,
  neighbor: Int,
  covers: [Cover<n>],
  positions: [u32],
  given: ProofOnly<List<Cover<n>>>,
) -> Cover<n> {
  require 0 <= neighbor < 8
  proved require @follows_from(given) and all_follow(covers, given)
  claim is_part_of(@ring, result.ring) and result.follows_from(given)

  var merged = copy self
  for i in positions {
    differing = @ring.outside(covers[i].ring) | covers[i].ring.outside(@ring)
    if differing == u8(1) << neighbor { merged.join(covers[i], neighbor, given) }
  }

  merged
}

inline fn Cover.is_within(self, other: Cover<n>) -> Bool {
  @ring.outside(other.ring) == 0 and @center.without(other.center).is_empty()
}

// The covers that were added, and those that searches have learned from them. `by_center` has the
// positions of those that accept each terrain in the middle.
pub type Covers<n> { list: List<Cover<n>>, by_center: List<List<u32>> }
  claim @by_center.size == 256 and every i, cover in @list {
    every t: Terrain {
      if cover.center.has(t) {
        any position in @by_center[t] { position == i }
      }
    }
  }

pub spec fn Covers.has(self, hood: Neighborhood) -> Bool { is_in(@list, hood) }

pub fn Covers.new<n>(given: [Cover<n>]) -> Covers<n> {
  claim every hood: Neighborhood { result.has(hood) == is_in(given, hood) }

  var covers = Covers<n> { list: [], by_center: List.filled(256, List<u32>()) }
  for cover in given { covers.add(cover) }

  covers
}

pub fn Covers.add(edit self, cover: Cover<n>) {
  claim every hood: Neighborhood { @has(hood) == ((old self).has(hood) or cover.has(hood)) }

  terrains = cover.center.list()
  for done, terrain in terrains {
    invariant every i in 0..done {
      any position in @by_center[terrains[i]] { position == @list.size }
    }

    @by_center[terrain].push(u32(@list.size))
  }

  @list.push(cover)
}

pub fn Covers.add_around(edit self, center: Terrain, rings: [Ring<n>]) {
  claim every hood: Neighborhood {
    @has(hood)
      == ((old self).has(hood) or (hood.center == center and is_covered(rings, hood.neighbors)))
  }

  for ring in rings { @add(Cover { center: TerrainSet.only(center), ring }) }
}

// Returns a neighborhood that's wanted and that none of the covers have, if there is one.
pub fn Covers.find_uncovered(edit self, wanted: Cover<n>) -> Neighborhood? {
  claim every hood: Neighborhood { @has(hood) == (old self).has(hood) }
  claim if result is some(hood) {
    wanted.has(hood) and not @has(hood)
  } else {
    every hood: Neighborhood {
      if wanted.has(hood) { @has(hood) }
    }
  }

  if not wanted.ring.overlaps(wanted.ring) { return none }
  var left = wanted.center, covered = copy wanted

  // The middle with the fewest covers is the quickest to search, and the likeliest to have room.
  while left.list().min_by(terrain => @by_center[terrain].size) is some(center) {
    invariant every t: Terrain {
      if left.has(t) { wanted.center.has(t) }
    }

    invariant every hood: Neighborhood {
      if wanted.has(hood) { left.has(hood.center) or @has(hood) }
    }

    (known, listed) = (@list.size, @by_center[center].size)
    var calls = 0
    spec given = @list
    found = search(
      wanted.ring,
      edit @list,
      edit @by_center[center],
      0,
      edit covered,
      edit calls,
      proof_only(center),
      proof_only(given),
    )
    @by_center[center].truncate(listed)
    learned = @list.split_off(known)
    for cover in learned {
      invariant every hood: Neighborhood { @has(hood) == is_in(given, hood) }

      @add(cover)
    }

    if found is some(neighbors) { return Neighborhood { center, neighbors } }

    // What covers the ring around one terrain often does around others.
    left = left.without(covered.center)
  }

  none
}

// If it finds nothing, it sets `covered` to a cover that has all of this ring and is covered too.
// That's often much wider, and spares the levels above from searching the rest of it.
//
// Of the covers, only those whose positions are in `nearby[from..]` can overlap the ring. Each
// level adds its own shorter list after that, and takes it off again unless it finds something.
simd fn search<n>(
  ring: Ring<n>,
  edit covers: List<Cover<n>>,
  edit nearby: List<u32>,
  from: Size,
  edit covered: Cover<n>,
  edit calls: Int,
  center: ProofOnly<Terrain>,
  given: ProofOnly<List<Cover<n>>>,
) -> Neighbors? {
  proved require all_follow(covers, given) and given.is_prefix_of(covers)
  proved require are_nearby(ring, center, given, nearby, from, nearby.size)
  claim all_follow(covers, given) and (old covers).is_prefix_of(covers)
  claim (old nearby).is_prefix_of(nearby)
  claim if result is some(neighbors) {
    ring.allows(neighbors) and not is_in(given, Neighborhood { center, neighbors })
  } else {
    nearby == old nearby and is_part_of(ring, covered.ring) and covered.follows_from(given)
  }

  (end, known, earlier_calls) = (nearby.size, covers.size, calls)
  calls += 1
  for at in from..end {
    // The caller's list is left alone.
    invariant (old nearby).is_prefix_of(nearby)

    // This level's list has each cover so far that overlaps the ring.
    invariant every j in from..at {
      are_listed_if_near(ring, given, nearby, end, (old nearby)[j])
    }

    i = nearby[at]
    if not ring.overlaps(covers[i].ring) { continue }
    if ring.outside(covers[i].ring) == 0 {
      covered = covers[i]
      nearby.truncate(end)
      return none
    }

    nearby.push(i)
  }

  if nearby.size == end { return first_in(ring) }

  // The largest cover keeps the search from going through special cases a terrain at a time.
  best = largest_cover(ring, covers, nearby[end..])

  // The ring is cut in two at one neighbor, where the cover takes one half and not the other.
  at = ring.outside(covers[best].ring).trailing_zeros()
  var half = copy ring
  half.put(at, ring.get(at).intersection(covers[best].ring.get(at)))
  if half.outside(covers[best].ring) == 0 and 4 * half.get(at).size() <= ring.get(at).size() {
    // The cover has all of that half, and it's a small one, so there may be many more like it.
    covered = covers[best].merged(at, covers, nearby[end..], given)
  } else {
    // allow(may-not-terminate): each level drops one of the ring's terrains, of which there are at
    // most 8 * 256.
    if search(half, edit covers, edit nearby, end, edit covered, edit calls, center, given)
        is some(found) {
      return found
    }
  }

  if ring.outside(covered.ring) != 0 {
    inside = copy covered
    spec first_half = half
    half.put(at, ring.get(at).without(inside.ring.get(at)))
    for learned in known..covers.size { nearby.push(u32(learned)) }

    // allow(may-not-terminate): as above.
    if search(half, edit covers, edit nearby, end, edit covered, edit calls, center, given)
        is some(found) {
      return found
    }

    if ring.outside(covered.ring) != 0 {
      spec second = covered
      covered.join(inside, at, given)
      proof halves_make_the_ring(ring, at, first_half, inside.ring, half, second.ring, covered.ring)

      // The whole ring's cover is always kept, so that a rule which is hidden needn't be added.
      if from == 0 or is_worth_learning(covered.ring, covers[best].ring, calls - earlier_calls) {
        learn(edit covers, known, covered)
      }
    }
  }

  nearby.truncate(end)
  none
}

// Each cover that's learned slows every later search. Rules with no order to them yield a great
// many, which are small beside the cover that they were cut by, and are seldom of use again.
inline fn is_worth_learning<n>(ring: Ring<n>, cut_by: Ring<n>, calls: Int) -> Bool {
  calls > 8 and 2.0 * ring.count_shared(ring) >= cut_by.count_shared(cut_by)
}

// Adds a cover, and drops those from `known` on that it has all of.
fn learn<n>(edit covers: List<Cover<n>>, known: Size, cover: Cover<n>) {
  require known <= covers.size
  claim (old covers)[..known].is_prefix_of(covers)
  claim every each in covers { each == cover or (old covers).has(each) }

  var steps = covers.split_off(known)
  steps.retain(step => not step.is_within(cover))
  covers.append(steps)
  covers.push(cover)
}

// Returns the first of these positions whose cover has the most of the ring.
inline fn largest_cover<n>(ring: Ring<n>, covers: [Cover<n>], positions: [u32]) -> u32 {
  positions.max_by(i => ring.count_shared(covers[i].ring))
    else panic("some cover overlaps the ring")
}

fn first_in<n>(ring: Ring<n>) -> Neighbors {
  claim ring.allows(result)

  var neighbors = [u8(0); 8]
  for i in 0..8 {
    neighbors[i] = ring.get(i).first() else panic("the ring isn't empty")
  }

  neighbors
}
