// When rings share a combination, and when two make up a third.

part of ring

// The first half differs from the ring at just one neighbor, and the second is what its cover left.
pub proof fn halves_make_the_ring<n>(
  ring: Ring<n>,
  at: Int,
  first: Ring<n>,
  first_cover: Ring<n>,
  second: Ring<n>,
  second_cover: Ring<n>,
  joined: Ring<n>,
) {
  require is_part_of(first, first_cover), is_part_of(second, second_cover)
  require every i in 0..8 {
    every t: Terrain {
      if ring.has(i, t) {
        if i == at {
          first_cover.has(i, t) or second.has(i, t)
        } else {
          first.has(i, t) and second.has(i, t)
        }
      }
    }
  }

  require joined.is_join_of(second_cover, first_cover, at)
  claim is_part_of(ring, joined)
}

proof fn words_share<n>(a: Ring<n>, b: Ring<n>, i: Int) {
  require 0 <= i < 8, n <= 4
  claim (any w in 0..n { a.words[w][i] & b.words[w][i] != 0 })
    == any t: Terrain { a.has(i, t) and b.has(i, t) }

  prove every w in 0..n {
    shared = a.words[w][i] & b.words[w][i]
    if shared != 0 {
      a.has(i, u8(64 * w + shared.trailing_zeros()))
        and b.has(i, u8(64 * w + shared.trailing_zeros()))
    }
  }
}

// Some combination that both rings allow, unless they're apart.
spec fn shared_by<n>(a: Ring<n>, b: Ring<n>) -> Neighbors {
  opaque

  claim a.is_apart_from(b) or (a.allows(result) and b.allows(result))

  var neighbors = [u8(0); 8]
  for i in 0..8 {
    invariant a.is_apart_from(b)
      or every j in 0..i { a.has(j, neighbors[j]) and b.has(j, neighbors[j]) }

    neighbors[i] = a.get(i).intersection(b.get(i)).first() else 0
  }

  neighbors
}

pub proof fn apart_from_all<n>(ring: Ring<n>, others: [Ring<n>]) {
  require n <= 4
  claim (every other in others { ring.is_apart_from(other) }) == every neighbors: Neighbors {
    not (ring.allows(neighbors) and is_covered(others, neighbors))
  }

  prove every other in others {
    ring.is_apart_from(other)
      or (ring.allows(shared_by(ring, other)) and is_covered(others, shared_by(ring, other)))
  }
}
