// What the search keeps true of its list of nearby covers.

part of search

// `nearby` has the position of each given cover that shares a neighborhood with the ring.
pub spec fn are_nearby<n>(ring: Ring<n>, goal: Goal<n>, nearby: [u32]) -> Bool {
  every i, cover in goal.given {
    not cover.center.has(goal.center)
      or are_disjoint(ring, cover.ring)
      or any position in nearby { position == i }
  }
}

spec fn are_disjoint<n>(a: Ring<n>, b: Ring<n>) -> Bool {
  every neighbors: Neighbors { not (a.allows(neighbors) and b.allows(neighbors)) }
}

spec fn is_listed_if_near<n>(ring: Ring<n>, covers: [Cover<n>], nearby: [u32], i: Int) -> Bool {
  if covers.get(i) is some(cover) {
    are_disjoint(ring, cover.ring) or any position in nearby { position == i }
  }
}
