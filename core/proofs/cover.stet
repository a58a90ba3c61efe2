// What the search keeps true of its list of nearby covers.

part of cover

pub spec fn is_part_of<n>(piece: Ring<n>, whole: Ring<n>) -> Bool {
  every i in 0..8 {
    every t: Terrain {
      if piece.has(i, t) { whole.has(i, t) }
    }
  }
}

// Each cover that shares a combination with the ring is in `nearby[from..to]`.
spec fn are_nearby<n>(ring: Ring<n>, covers: [Ring<n>], nearby: [u32], from: Int, to: Int) -> Bool {
  0 <= from and to <= nearby.size and every i, cover in covers {
    are_disjoint(ring, cover) or any at in from..to { nearby[at] == i }
  }
}

spec fn are_disjoint<n>(a: Ring<n>, b: Ring<n>) -> Bool {
  every neighbors: Neighbors { not (a.allows(neighbors) and b.allows(neighbors)) }
}

spec fn are_listed_if_near<n>(
  ring: Ring<n>,
  covers: [Ring<n>],
  nearby: [u32],
  from: Int,
  i: Int,
) -> Bool {
  0 <= from
    and 0 <= i < covers.size
    and (are_disjoint(ring, covers[i]) or any at in from..nearby.size { nearby[at] == i })
}

proof fn words_share<n>(a: Ring<n>, b: Ring<n>, i: Int) {
  require 0 <= i < 8, n <= 4
  claim (any w in 0..n { a.words[w][i] & b.words[w][i] != 0 })
    == any t: Terrain { a.has(i, t) and b.has(i, t) }

  prove every w in 0..n {
    shared = a.words[w][i] & b.words[w][i]
    if shared != 0 {
      a.has(i, u8(64 * w + shared.trailing_zeros()))
        and b.has(i, u8(64 * w + shared.trailing_zeros()))
    }
  }
}
