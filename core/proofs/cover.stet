// What the search keeps true of its list of nearby covers.

part of cover

pub spec fn is_part_of<n>(piece: Ring<n>, whole: Ring<n>) -> Bool {
  every i in 0..8 {
    every t: Terrain {
      if piece.has(i, t) { whole.has(i, t) }
    }
  }
}

// The given covers have all that this one does.
spec fn Cover.follows_from(self, given: [Cover<n>]) -> Bool {
  opaque

  every hood: Neighborhood {
    if @has(hood) { is_in(given, hood) }
  }
}

spec fn all_follow<n>(covers: [Cover<n>], given: [Cover<n>]) -> Bool {
  every cover in covers { cover.follows_from(given) }
}

// Each cover that shares a combination with the ring, around this terrain, is in
// `nearby[from..to]`.
spec fn are_nearby<n>(
  ring: Ring<n>,
  center: Terrain,
  covers: [Cover<n>],
  nearby: [u32],
  from: Int,
  to: Int,
) -> Bool {
  0 <= from and to <= nearby.size and every i, cover in covers {
    not cover.center.has(center)
      or are_disjoint(ring, cover.ring)
      or any at in from..to { nearby[at] == i }
  }
}

spec fn are_disjoint<n>(a: Ring<n>, b: Ring<n>) -> Bool {
  every neighbors: Neighbors { not (a.allows(neighbors) and b.allows(neighbors)) }
}

spec fn are_listed_if_near<n>(
  ring: Ring<n>,
  covers: [Cover<n>],
  nearby: [u32],
  from: Int,
  i: Int,
) -> Bool {
  0 <= from
    and if covers.get(i) is some(cover) {
      are_disjoint(ring, cover.ring) or any at in from..nearby.size { nearby[at] == i }
    }
}

// The first half differs from the ring at just one neighbor, and the second is what its cover left.
proof fn halves_make_the_ring<n>(
  ring: Ring<n>,
  at: Int,
  first: Ring<n>,
  first_cover: Ring<n>,
  second: Ring<n>,
  second_cover: Ring<n>,
  joined: Ring<n>,
) {
  require is_part_of(first, first_cover), is_part_of(second, second_cover)
  require every i in 0..8 {
    every t: Terrain {
      if ring.has(i, t) {
        if i == at {
          first_cover.has(i, t) or second.has(i, t)
        } else {
          first.has(i, t) and second.has(i, t)
        }
      }
    }
  }

  require joined.is_join_of(second_cover, first_cover, at)
  claim is_part_of(ring, joined)
}

proof fn words_share<n>(a: Ring<n>, b: Ring<n>, i: Int) {
  require 0 <= i < 8, n <= 4
  claim (any w in 0..n { a.words[w][i] & b.words[w][i] != 0 })
    == any t: Terrain { a.has(i, t) and b.has(i, t) }

  prove every w in 0..n {
    shared = a.words[w][i] & b.words[w][i]
    if shared != 0 {
      a.has(i, u8(64 * w + shared.trailing_zeros()))
        and b.has(i, u8(64 * w + shared.trailing_zeros()))
    }
  }
}

// Some combination that both rings allow, unless they're apart.
spec fn shared_by<n>(a: Ring<n>, b: Ring<n>) -> Neighbors {
  opaque

  claim a.is_apart_from(b) or (a.allows(result) and b.allows(result))

  var neighbors = [u8(0); 8]
  for i in 0..8 {
    invariant a.is_apart_from(b)
      or every j in 0..i { a.has(j, neighbors[j]) and b.has(j, neighbors[j]) }

    neighbors[i] = a.get(i).intersection(b.get(i)).first() else 0
  }

  neighbors
}

pub proof fn apart_from_all<n>(ring: Ring<n>, covers: [Ring<n>]) {
  require n <= 4
  claim (every cover in covers { ring.is_apart_from(cover) }) == every neighbors: Neighbors {
    not (ring.allows(neighbors) and is_covered(covers, neighbors))
  }

  prove every cover in covers {
    ring.is_apart_from(cover)
      or (ring.allows(shared_by(ring, cover)) and is_covered(covers, shared_by(ring, cover)))
  }
}
