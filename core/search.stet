// Searches for a way to surround a cell that none of a list of patterns matches.
//
// Sixteen terrains can surround a cell in four billion ways, which is too many to try. So the
// search works on whole sets of terrains, and only splits one where a pattern tells its members
// apart. When it shows that several patterns cover something between them, it may keep that as one
// more pattern, so that it needn't show it again. Even so, it can't be quick for every list of
// patterns. tests/audit_work.tests has the kinds that it has to be quick for.

part proofs/search

import ./cover { Cover, all_follow, is_in }
import ./neighborhood { Neighborhood, Neighbors }
import ./ring { Ring, halves_make_the_ring, is_part_of }
import ./terrain_set { Terrain, TerrainSet }

// `:covered` has a cover that takes in the whole ring that was searched, and that the others cover
// between them. It's often much wider than the ring, which spares a search of the rest of it.
pub type Outcome<n> = uncovered(Neighbors) | covered(Cover<n>)

// For proofs, the terrain in the middle, and the covers as they were before the search.
pub data Goal<n> { center: Terrain, given: List<Cover<n>> }

pub spec fn Outcome.is_right(self, ring: Ring<n>, goal: Goal<n>) -> Bool {
  match self {
    :uncovered(neighbors) => ring.allows(neighbors)
      and not is_in(goal.given, Neighborhood { center: goal.center, neighbors })
    :covered(cover) => is_part_of(ring, cover.ring) and cover.follows_from(goal.given)
  }
}

// Searches a ring around one terrain. `positions` says which covers accept that terrain in the
// middle. The covers that the search learns go on the end of the list.
pub fn search<n>(
  ring: Ring<n>,
  positions: [u32],
  edit covers: List<Cover<n>>,
  center: ProofOnly<Terrain>,
) -> Outcome<n> {
  spec goal = Goal { center, given: old covers }

  proved require are_nearby(ring, goal, positions)
  claim goal.given.is_prefix_of(covers) and all_follow(covers, goal.given)
  claim result.is_right(ring, goal)

  var calls = 0
  search_part(ring, positions, edit covers, edit calls, proof_only(goal))
}

// Only the covers at `positions` can overlap this part. `calls` counts the whole search's calls.
simd fn search_part<n>(
  ring: Ring<n>,
  positions: [u32],
  edit covers: List<Cover<n>>,
  edit calls: Int,
  goal: ProofOnly<Goal<n>>,
) -> Outcome<n> {
  proved require all_follow(covers, goal.given) and goal.given.is_prefix_of(covers)
  proved require are_nearby(ring, goal, positions)
  claim all_follow(covers, goal.given) and (old covers).is_prefix_of(covers)
  claim result.is_right(ring, goal)

  (first_learned, earlier_calls) = (covers.size, calls)
  calls += 1

  var nearby = List<u32>()
  for done, i in positions {
    invariant every j in 0..done { is_listed_if_near(ring, goal.given, nearby, positions[j]) }

    if not ring.overlaps(covers[i].ring) { continue }
    if ring.is_within(covers[i].ring) { return :covered(covers[i]) }

    // The list is allocated once, and not at all by the many calls that return before this.
    if nearby.is_empty() { nearby.reserve(positions.size) }
    nearby.push(i)
  }

  if nearby.is_empty() { return :uncovered(first_in(ring)) }

  // The largest cover keeps the search from going through special cases a terrain at a time.
  best = largest_cover(ring, covers, nearby)

  // The ring is cut in two at one neighbor, where the cover takes one half and not the other.
  at = ring.outside(covers[best].ring).trailing_zeros()
  var half = copy ring
  half.put(at, ring.get(at).intersection(covers[best].ring.get(at)))
  first = if half.is_within(covers[best].ring) and is_small_share(half.get(at), ring.get(at)) {
    covers[best].merged(at, covers, nearby, proof_only(goal.given))
  } else {
    // allow(may-not-terminate): each level drops one of the ring's terrains, of which there are at
    // most 8 * 256.
    match search_part(half, nearby, edit covers, edit calls, goal) {
      :uncovered(neighbors) => return :uncovered(neighbors)
      :covered(cover) => cover
    }
  }

  if ring.is_within(first.ring) { return :covered(first) }

  // The second half is what the first one's cover leaves, and it can use what was learned there.
  spec first_half = half
  half.put(at, ring.get(at).without(first.ring.get(at)))
  for learned in first_learned..covers.size { nearby.push(u32(learned)) }

  // allow(may-not-terminate): as above.
  var whole = match search_part(half, nearby, edit covers, edit calls, goal) {
    :uncovered(neighbors) => return :uncovered(neighbors)
    :covered(cover) => cover
  }

  if ring.is_within(whole.ring) { return :covered(whole) }

  spec second = whole
  whole.join(first, at, proof_only(goal.given))
  proof halves_make_the_ring(ring, at, first_half, first.ring, half, second.ring, whole.ring)

  // The outermost call's cover is always kept, so that a rule which is hidden needn't be added.
  is_outermost = earlier_calls == 0
  if is_outermost or is_worth_learning(whole.ring, covers[best].ring, calls - earlier_calls) {
    learn(edit covers, first_learned, whole)
  }

  :covered(whole)
}

// A cover may take so few of a neighbor's terrains that there's room for this many like it. The
// search then merges those at once, instead of cutting the ring for each.
const min_shares_to_merge = 4

inline fn is_small_share(share: TerrainSet, all: TerrainSet) -> Bool {
  min_shares_to_merge * share.size() <= all.size()
}

// A cover that took no more calls than this to show is quick to show again.
const max_calls_to_repeat = 8

// A cover isn't learned if the one that its ring was cut by is over this many times its size.
const max_size_ratio = 2.0

// Each cover that's learned slows every later search. Rules with no order to them yield a great
// many, which are small beside the cover that they were cut by, and are seldom of use again.
inline fn is_worth_learning<n>(ring: Ring<n>, cut_by: Ring<n>, calls: Int) -> Bool {
  calls > max_calls_to_repeat and max_size_ratio * ring.size() >= cut_by.size()
}

// Adds a cover, and drops those from `from` on that it has all of.
fn learn<n>(edit covers: List<Cover<n>>, from: Size, cover: Cover<n>) {
  require from <= covers.size
  claim (old covers)[..from].is_prefix_of(covers)
  claim every each in covers { each == cover or (old covers).has(each) }

  var steps = covers.split_off(from)
  steps.retain(step => not step.is_within(cover))
  covers.append(steps)
  covers.push(cover)
}

// Returns the first of these positions whose cover has the most of the ring.
inline fn largest_cover<n>(ring: Ring<n>, covers: [Cover<n>], positions: [u32]) -> u32 {
  positions.max_by(i => ring.intersection(covers[i].ring).size())
    else panic("some cover overlaps the ring")
}

fn first_in<n>(ring: Ring<n>) -> Neighbors {
  claim ring.allows(result)

  var neighbors = [u8(0); 8]
  for i in 0..8 {
    neighbors[i] = ring.get(i).first() else panic("the ring isn't empty")
  }

  neighbors
}
