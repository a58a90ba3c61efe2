// Finds which of a long list of covers overlap a few others, without trying each.
//
// The covers are sorted, so that like ones are together. Each node of a tree over them has all that
// those below it do, and a search only goes into the nodes that it overlaps.

import ./cover { Cover }

// Node i has nodes 2i and 2i + 1 below it. Node 0 isn't used, and the second half are the covers.
// `positions` says where each of those was in the list.
pub type CoverTree<n> { nodes: List<Cover<n>>, positions: List<Size> }

pub fn CoverTree.new<n>(covers: [Cover<n>]) -> CoverTree<n> {
  var positions: List<Size> = List.filled_by(covers.size, i => i)
  positions.sort_with((a, b) => sorts_before(covers[a], covers[b]))
  var nodes = List.filled_by(2 * covers.size, i => covers[positions[i % covers.size]])
  for i in reverse 1..covers.size { nodes[i] = hull(nodes[2 * i], nodes[2 * i + 1]) }
  CoverTree { nodes, positions }
}

// Returns the positions before `end` of the covers that overlap any of these, in order.
pub simd fn CoverTree.overlapping(self, others: [Cover<n>], end: Size) -> List<Size> {
  var found = List<Size>(), pending: List<Size> = if @nodes.is_empty() { [] } else { [1] }
  while pending.pop() is some(i) {
    if not others.any(other => overlap(other, @nodes[i])) { continue }
    if i < @positions.size {
      pending.extend([2 * i, 2 * i + 1])
    } else if @positions[i - @positions.size] < end {
      found.push(@positions[i - @positions.size])
    }
  }

  found.sort_by_int(position => position)
  found
}

inline fn overlap<n>(a: Cover<n>, b: Cover<n>) -> Bool {
  a.center.overlaps(b.center) and a.ring.overlaps(b.ring)
}

// Returns the smallest cover that has all that both do.
fn hull<n>(a: Cover<n>, b: Cover<n>) -> Cover<n> {
  var ring = copy a.ring
  for i in 0..8 { ring.put(i, ring.get(i).union(b.ring.get(i))) }
  Cover { center: a.center.union(b.center), ring }
}

// An order that puts like covers together.
fn sorts_before<n>(a: Cover<n>, b: Cover<n>) -> Bool {
  if a.center != b.center { return a.center.words < b.center.words }
  a.ring.words < b.ring.words
}
