// Searches for a way to surround a cell that none of a list of patterns matches.
//
// Sixteen terrains can surround a cell in four billion ways, which is too many to try. So the
// search works on whole sets of terrains, and only splits one where a pattern tells its members
// apart. When it shows that several patterns cover something between them, it may keep that as one
// more pattern, so that it needn't show it again. Even so, it can't be quick for every list of
// patterns. tests/audit_work.tests has the kinds that it has to be quick for.

part proofs/search

import ./cover { Cover, all_follow, is_in }
import ./neighborhood { Neighborhood, Neighbors }
import ./ring { Ring, halves_make_the_ring, is_part_of }
import ./terrain_set { Terrain }

// If it finds nothing, it sets `covered` to a cover that has all of this ring and is covered too.
// That's often much wider, and spares the levels above from searching the rest of it.
//
// Of the covers, only those whose positions are in `nearby[from..]` can overlap the ring. Each
// level adds its own shorter list after that, and takes it off again unless it finds something.
pub simd fn search<n>(
  ring: Ring<n>,
  edit covers: List<Cover<n>>,
  edit nearby: List<u32>,
  from: Size,
  edit covered: Cover<n>,
  edit calls: Int,
  center: ProofOnly<Terrain>,
  given: ProofOnly<List<Cover<n>>>,
) -> Neighbors? {
  proved require all_follow(covers, given) and given.is_prefix_of(covers)
  proved require are_nearby(ring, center, given, nearby, from, nearby.size)
  claim all_follow(covers, given) and (old covers).is_prefix_of(covers)
  claim (old nearby).is_prefix_of(nearby)
  claim if result is some(neighbors) {
    ring.allows(neighbors) and not is_in(given, Neighborhood { center, neighbors })
  } else {
    nearby == old nearby and is_part_of(ring, covered.ring) and covered.follows_from(given)
  }

  (end, known, earlier_calls) = (nearby.size, covers.size, calls)
  calls += 1
  for at in from..end {
    // The caller's list is left alone.
    invariant (old nearby).is_prefix_of(nearby)

    // This level's list has each cover so far that overlaps the ring.
    invariant every j in from..at {
      are_listed_if_near(ring, given, nearby, end, (old nearby)[j])
    }

    i = nearby[at]
    if not ring.overlaps(covers[i].ring) { continue }
    if ring.is_within(covers[i].ring) {
      covered = covers[i]
      nearby.truncate(end)
      return none
    }

    nearby.push(i)
  }

  if nearby.size == end { return first_in(ring) }

  // The largest cover keeps the search from going through special cases a terrain at a time.
  best = largest_cover(ring, covers, nearby[end..])

  // The ring is cut in two at one neighbor, where the cover takes one half and not the other.
  at = ring.outside(covers[best].ring).trailing_zeros()
  var half = copy ring
  half.put(at, ring.get(at).intersection(covers[best].ring.get(at)))
  if half.is_within(covers[best].ring) and 4 * half.get(at).size() <= ring.get(at).size() {
    // The cover has all of that half, and it's a small one, so there may be many more like it.
    covered = covers[best].merged(at, covers, nearby[end..], given)
  } else {
    // allow(may-not-terminate): each level drops one of the ring's terrains, of which there are at
    // most 8 * 256.
    if search(half, edit covers, edit nearby, end, edit covered, edit calls, center, given)
        is some(found) {
      return found
    }
  }

  if not ring.is_within(covered.ring) {
    inside = copy covered
    spec first_half = half
    half.put(at, ring.get(at).without(inside.ring.get(at)))
    for learned in known..covers.size { nearby.push(u32(learned)) }

    // allow(may-not-terminate): as above.
    if search(half, edit covers, edit nearby, end, edit covered, edit calls, center, given)
        is some(found) {
      return found
    }

    if not ring.is_within(covered.ring) {
      spec second = covered
      covered.join(inside, at, given)
      proof halves_make_the_ring(ring, at, first_half, inside.ring, half, second.ring, covered.ring)

      // The whole ring's cover is always kept, so that a rule which is hidden needn't be added.
      if from == 0 or is_worth_learning(covered.ring, covers[best].ring, calls - earlier_calls) {
        learn(edit covers, known, covered)
      }
    }
  }

  nearby.truncate(end)
  none
}

// Each cover that's learned slows every later search. Rules with no order to them yield a great
// many, which are small beside the cover that they were cut by, and are seldom of use again.
inline fn is_worth_learning<n>(ring: Ring<n>, cut_by: Ring<n>, calls: Int) -> Bool {
  calls > 8 and 2.0 * ring.size() >= cut_by.size()
}

// Adds a cover, and drops those from `known` on that it has all of.
fn learn<n>(edit covers: List<Cover<n>>, known: Size, cover: Cover<n>) {
  require known <= covers.size
  claim (old covers)[..known].is_prefix_of(covers)
  claim every each in covers { each == cover or (old covers).has(each) }

  var steps = covers.split_off(known)
  steps.retain(step => not step.is_within(cover))
  covers.append(steps)
  covers.push(cover)
}

// Returns the first of these positions whose cover has the most of the ring.
inline fn largest_cover<n>(ring: Ring<n>, covers: [Cover<n>], positions: [u32]) -> u32 {
  positions.max_by(i => ring.intersection(covers[i].ring).size())
    else panic("some cover overlaps the ring")
}

fn first_in<n>(ring: Ring<n>) -> Neighbors {
  claim ring.allows(result)

  var neighbors = [u8(0); 8]
  for i in 0..8 {
    neighbors[i] = ring.get(i).first() else panic("the ring isn't empty")
  }

  neighbors
}
