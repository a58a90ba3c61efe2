// What the search keeps true of its list of nearby covers.

part of search

// Each cover that shares a combination with the ring, around this terrain, is in
// `nearby[from..to]`.
spec fn are_nearby<n>(
  ring: Ring<n>,
  center: Terrain,
  covers: [Cover<n>],
  nearby: [u32],
  from: Int,
  to: Int,
) -> Bool {
  0 <= from and to <= nearby.size and every i, cover in covers {
    not cover.center.has(center)
      or are_disjoint(ring, cover.ring)
      or any at in from..to { nearby[at] == i }
  }
}

spec fn are_disjoint<n>(a: Ring<n>, b: Ring<n>) -> Bool {
  every neighbors: Neighbors { not (a.allows(neighbors) and b.allows(neighbors)) }
}

spec fn are_listed_if_near<n>(
  ring: Ring<n>,
  covers: [Cover<n>],
  nearby: [u32],
  from: Int,
  i: Int,
) -> Bool {
  0 <= from
    and if covers.get(i) is some(cover) {
      are_disjoint(ring, cover.ring) or any at in from..nearby.size { nearby[at] == i }
    }
}
